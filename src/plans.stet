// The tag plan for each switch.
import csv
import ./fabric { Fabric, SegmentId }
import ./links { Register }
import ./tags { Tag }

// A switch carries a link's tag between two of its ports or trunks.
data CrossConnect { tag: Tag, link: Str, from: SegmentId, to: SegmentId }

// Returns a CSV text for each of the fabric's switches, even those that no link passes.
pub fn to_csv(fabric: Fabric, register: Register) -> List<Text> {
  var plans = fabric.switches.map(_ => List<CrossConnect>())
  for link in register.links {
    route = link.route
    var at = fabric.port_at(route.port_a).switch, from = route.port_a
    for trunk in route.trunks {
      plans[at].push(CrossConnect { tag: route.tag, link: link.name, from, to: trunk })
      at = fabric.across(trunk, at) else panic("a link's trunks are a path")
      from = trunk
    }

    plans[at].push(CrossConnect { tag: route.tag, link: link.name, from, to: route.port_b })
  }

  plans.map(plan => plan_text(fabric, plan))
}

fn plan_text(fabric: Fabric, plan: [CrossConnect]) -> Text {
  var out = csv.Writer.for_programs(',', line_ending: :lf)
  out.write_row(["tag", "link", "from", "to"])
  for row in plan.sorted_by(row => (row.tag, row.link)) {
    out.write_row(["{row.tag}", row.link, fabric.name_of(row.from), fabric.name_of(row.to)])
  }

  out.take_text()
}
