import ./links
import ./model
import ./samples { Mesh }

// For each switch, the port or trunk that a frame leaves by, given its tag and where it came in.
type Forwarding = List<Map<(Text, Text), Text>>

fn forwarding(plans: [Text]) -> Forwarding {
  plans.map(plan => {
    var exits = Map<(Text, Text), Text>()
    for row in plan.lines()[1..] {
      [tag, _, from, to] = row.split(',').map(cell => "{cell}") else panic("a row has four cells")
      expect not exits.has((tag, from)) and not exits.has((tag, to))
      exits[(tag, from)] = to
      exits[(tag, to)] = from
    }

    exits
  })
}

// Sends a frame in at a port, and returns the port where it comes out.
fn deliver(fabric: Fabric, switches: Forwarding, start: SegmentId, tag: Tag) -> SegmentId? {
  var at = fabric.port_at(start).switch, entry = start
  for _ in fabric.switches {
    exit = try switches[at].get(("{tag}", "{fabric.name_of(entry)}"))
    entry = fabric.find_trunk(exit) else return fabric.find_port(exit)
    at = try fabric.across(entry, at)
  }

  panic("the frame went around a loop")
}

test "under the plans, a frame reaches the other end of its link, and no other member" (
  more: Mesh,
  seed: u64,
) {
  mesh: Mesh = samples.line + more.first_items(4)
  fabric = samples.fabric_of(mesh)
  for case in model.random_cases(mesh, seed, 3) {
    register = links.parse(fabric, case.links)
    var peers = Map<(SegmentId, Tag), SegmentId>()
    for link in register.links {
      peers[(link.route.port_a, link.route.tag)] = link.route.port_b
      peers[(link.route.port_b, link.route.tag)] = link.route.port_a
    }

    switches = forwarding(to_csv(fabric, register))
    for start in fabric.segments.filter_map(segment => fabric.find_port(segment.name)) {
      for tag in 2..=9 {
        expect deliver(fabric, switches, start, tag) == peers.get((start, tag))
      }
    }
  }
}

test "a name with a comma or a quote stays in its own cell" {
  fabric = samples.fabric_of([])
  register = links.parse(fabric, "link,port_a,port_b,tag,via,tags\n\"a,\"\"b\",a0,b0,7,,7\n")
  expect to_csv(fabric, register)[0] == "tag,link,from,to\n7,\"a,\"\"b\",a0,b0\n"
}
