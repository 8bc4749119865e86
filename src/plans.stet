// The tag plan for each switch.
import ./fabric { Fabric, SegmentId }
import ./paths
import ./register { Link, Register }
import ./sheet
import ./tags { Tag }

// The first line of every plan.
pub const header = "tag,link,from,to"

// A switch carries a link's tag between two of its ports or trunks.
data CrossConnect { tag: Tag, link: Str, from: SegmentId, to: SegmentId }

// Whether a row is what a link needs at this switch, which is `step` trunks from its port A.
spec fn CrossConnect.is_step(self, fabric: Fabric, switch: Int, link: Link, step: Int) -> Bool {
  route = link.route
  0 <= step <= route.trunks.size
    and fabric.switch_of(route.port_a) is some(start)
    and paths.end_of(fabric, start, route.trunks[..step]) is some(here)
    and here == switch
    and @tag == route.tag
    and @link == link.name
    and @from == (route.trunks.get(step - 1) else route.port_a)
    and @to == (route.trunks.get(step) else route.port_b)
}

type Plans = List<List<CrossConnect>>

spec fn shows_step(fabric: Fabric, plans: Plans, link: Link, step: Int) -> Bool {
  any switch, plan in plans {
    any row in plan { row.is_step(fabric, switch, link, step) }
  }
}

spec fn shows_all(fabric: Fabric, plans: Plans, links: [Link]) -> Bool {
  every link in links {
    every step in 0..=link.route.trunks.size { shows_step(fabric, plans, link, step) }
  }
}

spec fn shows_only(fabric: Fabric, plans: Plans, links: [Link]) -> Bool {
  every switch, plan in plans {
    every row in plan {
      any link in links {
        any step in 0..=link.route.trunks.size { row.is_step(fabric, switch, link, step) }
      }
    }
  }
}

// Returns a CSV text for each of the fabric's switches, even those that no link passes.
pub fn to_csv(fabric: Fabric, register: Register) -> List<Text> {
  cross_connects(fabric, register.links).map(plan => plan_text(fabric, plan))
}

// The plans show each link at every switch of its path, and nothing else.
fn cross_connects(fabric: Fabric, links: [Link]) -> Plans {
  claim result.size == fabric.switches.size
  claim shows_all(fabric, result, links) and shows_only(fabric, result, links)

  var plans = fabric.switches.map(_ => List<CrossConnect>())
  for i, link in links {
    route = link.route
    start = fabric.port_at(route.port_a).switch
    var at = start, from = route.port_a
    for step, trunk in route.trunks {
      invariant shows_all(fabric, plans, links[..i]) and shows_only(fabric, plans, links)
      invariant every done in 0..step { shows_step(fabric, plans, link, done) }
      invariant paths.end_of(fabric, start, route.trunks[..step]) == at
      invariant from == (route.trunks.get(step - 1) else route.port_a)

      row = CrossConnect { tag: route.tag, link: link.name, from, to: trunk }
      plans[at].push(row)
      at = fabric.across(trunk, at) else panic("a link's trunks are a path")
      from = trunk
    }

    last = CrossConnect { tag: route.tag, link: link.name, from, to: route.port_b }
    prove last.is_step(fabric, at, link, route.trunks.size)
    plans[at].push(last)
  }

  plans
}

fn plan_text(fabric: Fabric, plan: [CrossConnect]) -> Text {
  var out = sheet.writer()
  out.write_row(header.split(',').map(column => "{column}"))
  for row in plan.sorted_by(row => (row.tag, row.link)) {
    out.write_row(["{row.tag}", row.link, fabric.name_of(row.from), fabric.name_of(row.to)])
  }

  out.take_text()
}
