// Divides a batch among tasks that work in different parts of the fabric.
//
// Two requests that could touch the same link, port or trunk keep their order. So a batch ends as
// if its rows had run one by one, and an earlier row always has first pick of the tags.
import ./batch { Request }
import ./fabric { Fabric, SegmentId }
import ./register { Register }

// The indexes of the requests that one task runs, in order.
pub type Lane = List<Size>

// A round's lanes run at the same time, once the round before has ended.
pub type Round = List<Lane>

data Slot { round: Size, lane: Size }

// What's known of a link before the batch runs: its latest request so far, and all that it may
// hold after that, whichever of its requests succeed.
data Trail { last: Slot? = none, may_hold: Set<SegmentId> = Set() }

pub fn divide(fabric: Fabric, before: Register, requests: [Request]) -> List<Round> {
  var rounds = List<Round>(), last_use = List<Slot?>.filled(fabric.segments.size, none)
  var trails = Map.of(before.links, link => {
    (link.name, Trail { may_hold: Set.of(link.route.segments()) })
  })

  for index, request in requests {
    edit trail = trails.get_or_insert(request.link, Trail {})
    if request.action is :reserve(order) | :move(order) {
      trail.may_hold.extend([order.port_a, order.port_b])
      if order.corridor is some(corridor) { trail.may_hold.extend(corridor.trunks) }
    }

    var earlier = trail.may_hold.filter_map(id => last_use[id])
    if trail.last is some(last) { earlier.push(last) }
    slot = slot_after(edit rounds, earlier)
    rounds[slot.round][slot.lane].push(index)

    trail.last = slot
    for id in trail.may_hold { last_use[id] = slot }
    if request.action is :cancel { trail.may_hold.clear() }
  }

  rounds
}

// Returns a lane whose end comes after all of the `earlier` ones. It's the latest of them if no
// other is in the same round, and otherwise a new lane.
fn slot_after(edit rounds: List<Round>, earlier: [Slot]) -> Slot {
  latest = earlier.max_by(slot => slot.round) else return add_lane(edit rounds, 0)
  if earlier.all(slot => slot.round < latest.round or slot == latest) { return latest }
  add_lane(edit rounds, latest.round + 1)
}

fn add_lane(edit rounds: List<Round>, round: Size) -> Slot {
  if round == rounds.size { rounds.push([]) }
  rounds[round].push([])
  Slot { round, lane: rounds[round].size - 1 }
}
