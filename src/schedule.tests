import ./booking
import ./model
import ./outcome { Outcome }
import ./samples { Mesh }
import ./links

// Unless a test adds trunks, the switches are in a line from 0 to 4.
fn rounds_for(rows: List<Text>, saved: Str = "", more: Mesh = []) -> List<Round> {
  fabric = samples.fabric_of(samples.line + more)
  before = links.parse(fabric, "link,port_a,port_b,tag,via,tags\n{saved}")
  divide(fabric, before, batch.parse(fabric, "action,link,port_a,port_b,tags\n{rows.join("\n")}"))
}

test "each part of the fabric gets a task of its own" {
  rows: List<Text> = ["reserve,w,a0,b1,", "reserve,x,a3,b4,", "reserve,y,b0,a1,", "cancel,x,,,"]
  expect rounds_for(rows) == [[[0, 2], [1, 3]]]
}

test "a request that spans two parts waits for both" {
  rows: List<Text> = ["reserve,w,a0,b1,", "reserve,x,a3,b4,", "reserve,y,b0,a4,"]
  expect rounds_for(rows) == [[[0], [1]], [[2]]]
}

test "a move or a cancellation stays ahead of the rows that may want the tag that it frees" {
  first = each("cancel,x,,,", "move,x,a3,b4,")
  expect rounds_for([first, "reserve,y,b0,a1,"], saved: "x,a0,b1,2,t0,2\n") == [[[0, 1]]]
}

test "a row that may be refused doesn't hide what its link holds from the rows below it" {
  refused = each("delete,x,,,", "reserve,x,a2,b2,", "move,x,a2,b2,")
  rows: List<Text> = ["reserve,w,a3,b4,", refused, "move,x,a3,b4,", "reserve,y,b0,a1,"]
  expect rounds_for(rows, saved: "x,a0,b1,2,t0,2\n") == [[[0], [1]], [[2, 3]]]
}

test "a link's rows keep their order even if they touch nothing" {
  expect rounds_for(["cancel,x,,,", "reserve,x,a0,b1,"]) == [[[0, 1]]]
}

test "a request stays ahead of the rows on any of its shortest paths" {
  // From 0 to 2, the first choice is through 1, and the second is through 3.
  expect rounds_for(["reserve,x,a0,b2,", "reserve,y,a3,b0,"], more: [(3, 0)]) == [[[0, 1]]]
}

// Returns what each request reads or changes when the batch runs: its link's route, and its
// corridor.
fn touched(before: Register, requests: [Request], outcomes: [Outcome]) -> List<Set<SegmentId>> {
  var held = Map.of(before.links, link => (link.name, link.route.segments()))
  List.filled_by(requests.size, i => {
    var ids = Set<SegmentId>()
    if requests[i].action is not :invalid(_) and held.get(requests[i].link) is some(route) {
      ids.extend(route)
    }

    if requests[i].action is :reserve(order) | :move(order) {
      ids.extend([order.port_a, order.port_b])
      if order.corridor is some(corridor) { ids.extend(corridor.trunks) }
    }

    if outcomes[i] is :reserved(link) | :moved(link) { held[link.name] = link.route.segments() }
    if outcomes[i] is :canceled(link) { held.swap_remove(link.name) }
    ids
  })
}

// Whether one request has ended before the other starts, however the lanes interleave.
fn is_ahead(rounds: [Round], first: Size, second: Size) -> Bool {
  early = rounds.find_where(round => round.flatten().has(first)) else return false
  late = rounds.find_where(round => round.flatten().has(second)) else return false
  early < late
    or rounds[early].any(lane => lane.has(first) and lane.has(second) and lane.is_sorted())
}

test "each request runs once, and after all the earlier ones that share a link, a port or a trunk" (
  more: Mesh,
  seed: u64,
) {
  mesh: Mesh = samples.line + more.first_items(3)
  fabric = samples.fabric_of(mesh)
  var before = Register.empty()
  for case in model.random_cases(mesh, seed, 4) {
    requests = batch.parse(fabric, case.batch)
    rounds = divide(fabric, before, requests)
    expect rounds.flatten().flatten().sorted() == List.filled_by(requests.size, i => Size(i))

    result = booking.run(fabric, before, requests)
    ids = touched(before, requests, result.outcomes)
    for second, request in requests {
      for first in 0..second {
        if requests[first].link == request.link or ids[first].has_any(ids[second]) {
          expect is_ahead(rounds, first, second)
        }
      }
    }

    before = result.register
  }
}
