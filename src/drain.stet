// Moves every link that's on a closed trunk to open ones, or else moves none.
//
// Each link's path depends on all the moves before it, anywhere in the fabric, so a drain is one
// task. It works on its own copy of the links, which is what lets it give up.
import bitset { BitSet }
import ./fabric { Fabric, SegmentId }
import ./islands { Islands }
import ./links { Link, Register }
import ./paths
import ./search { Route, Snapshot, Wish }
import ./tags { TagRange }

// A link as it was, and the route that it has now.
pub data Move { link: Link, to: Route }

pub data Stuck { link: Link, obstacle: Obstacle }

pub type Obstacle = cut_off | tag_taken | range_taken

// Both lists are in order of name.
pub type Outcome = drained(List<Move>) | stuck(List<Stuck>)

pub data Result { outcome: Outcome, register: Register }

// All that a drain may do to a link. It only moves one that's on a closed trunk, and to open ones.
spec fn may_become(fabric: Fabric, was: Link, now: Link, may_retag: Bool) -> Bool {
  now == was or (not fabric.are_open(was.route.trunks) and is_rerouted(fabric, was, now, may_retag))
}

spec fn is_rerouted(fabric: Fabric, was: Link, now: Link, may_retag: Bool) -> Bool {
  now.name == was.name
    and now.tags == was.tags
    and now.route.port_a == was.route.port_a
    and now.route.port_b == was.route.port_b
    and now.route.is_path(fabric)
    and fabric.are_open(now.route.trunks)
    and (now.route.tag == was.route.tag
      or (may_retag and was.tags.low <= now.route.tag <= was.tags.high))
}

spec fn may_all_become(fabric: Fabric, was: [Link], now: [Link], may_retag: Bool) -> Bool {
  now.size == was.size and every i in 0..was.size { may_become(fabric, was[i], now[i], may_retag) }
}

spec fn has_only_open(fabric: Fabric, taken: Snapshot) -> Bool {
  every id: SegmentId {
    if taken.has(id) { fabric.is_open(id) }
  }
}

pub fn run(fabric: Fabric, before: Register, may_retag: Bool) -> Result {
  claim may_all_become(fabric, by_name(before), result.register.links, may_retag)

  // It empties every closed trunk, or else it moves nothing and names a link that's on one.
  claim match result.outcome {
    :drained(_) => every link in result.register.links { fabric.are_open(link.route.trunks) }
    :stuck(left) => result.register.links == by_name(before)
      and not left.is_empty()
      and every stuck in left {
        by_name(before).has(stuck.link) and not fabric.are_open(stuck.link.route.trunks)
      }
  }

  // No link changes without a move that says so, since that's how its members get to hear of it.
  claim if result.outcome is :drained(moves) {
    every i, link in by_name(before) {
      result.register.links[i] == link
        or moves.has(Move { link, to: result.register.links[i].route })
    }
  }

  start = by_name(before)
  var links = copy start, taken = tags_taken(fabric, start)

  // A new tag makes work for the link's members, so the links that can keep theirs go first.
  move_in_rounds(fabric, edit links, edit taken, may_retag: false)
  if may_retag {
    move_in_rounds(fabric, edit links, edit taken, may_retag: true)
  }

  left = links.filter(link => is_on_closed_trunk(fabric, link))
  if not left.is_empty() {
    stuck = left.map(link => Stuck { link, obstacle: obstacle_for(fabric, link, may_retag) })
    return Result { outcome: :stuck(stuck), register: register_of(start) }
  }

  var moves = List<Move>()
  for i, link in start {
    if links[i] != link { moves.push(Move { link, to: links[i].route }) }
  }

  Result { outcome: :drained(moves), register: register_of(links) }
}

fn by_name(register: Register) -> List<Link> {
  claim is_permutation(result, register.links)

  register.links.sorted_by(link => link.name[..])
}

fn is_on_closed_trunk(fabric: Fabric, link: Link) -> Bool {
  fabric.first_closed(link.route.trunks) is not none
}

fn register_of(take links: List<Link>) -> Register {
  Register.of(links) catch _ { panic("a drain gave one tag to two links") }
}

// Returns a snapshot of the ports and the open trunks, so that no search uses a closed one.
fn tags_taken(fabric: Fabric, links: [Link]) -> Snapshot {
  claim has_only_open(fabric, result)

  var taken: Snapshot = Map()
  for id, segment in fabric.segments {
    if not segment.is_closed { taken[id] = BitSet.new() }
  }

  for link in links { mark_taken(edit taken, link.route) }
  taken
}

fn mark_taken(edit taken: Snapshot, route: Route) {
  claim every id: SegmentId { taken.has(id) == (old taken).has(id) }

  for id in route.segments() {
    if edit taken.get(id) is some(on_segment) { on_segment.add(route.tag) }
  }
}

spec fn were_on_closed_trunks(fabric: Fabric, links: [Link], waiting: [Size]) -> Bool {
  every index in waiting {
    links.get(index) is some(link) and not fabric.are_open(link.route.trunks)
  }
}

// Goes through the links that are on closed trunks, in order, until a round moves none.
//
// There may be a round for each link, so a link isn't searched for again until it has a route. That
// can only be on a tag which a move has freed since its last turn.
fn move_in_rounds(fabric: Fabric, edit links: List<Link>, edit taken: Snapshot, may_retag: Bool) {
  proved require has_only_open(fabric, taken)
  claim has_only_open(fabric, taken) and may_all_become(fabric, old links, links, may_retag)

  var waiting = List<Size>()
  for index, link in links {
    if is_on_closed_trunk(fabric, link) { waiting.push(index) }
  }

  var is_first_round = true, islands = Islands.new()
  var freed = BitSet.new()  // by this round and the one before
  loop {
    invariant were_on_closed_trunks(fabric, old links, waiting)

    var left = List<Size>(), freed_now = BitSet.new()
    for index in waiting {
      old_tag = links[index].route.tag
      may_move = is_first_round
        or islands.has_route(
          fabric,
          taken,
          wish_for(links[index], may_retag),
          links[index].route,
          freed,
        )
      if may_move and try_move(fabric, edit links[index], edit taken, may_retag) {
        freed.add(old_tag)
        freed_now.add(old_tag)
        islands.forget(old_tag)
        islands.forget(links[index].route.tag)
      } else {
        left.push(index)
      }
    }

    if freed_now.is_empty() { return }
    (waiting, freed, is_first_round) = (left, freed_now, false)
  }
}

// Gives a link its best open route. If there's none, it changes nothing and returns false.
fn try_move(fabric: Fabric, edit link: Link, edit taken: Snapshot, may_retag: Bool) -> Bool {
  proved require has_only_open(fabric, taken)
  claim has_only_open(fabric, taken)
  claim if result { is_rerouted(fabric, old link, link, may_retag) } else { link == old link }

  search.leave_out(edit taken, link.route)
  can_move = search.can_meet(fabric, taken, wish_for(link, may_retag))
  if can_move {
    // A path with the link's own tag, however long, is better than any that needs a new one.
    keeps_tag = not may_retag or search.can_meet(fabric, taken, wish_for(link, false))
    link.route = search.find_route(
      fabric,
      taken,
      wish_for(link, not keeps_tag),
      fabric.open_trunks.size,
    ) else panic("can_meet said that there's one")
  }

  mark_taken(edit taken, link.route)
  can_move
}

fn wish_for(link: Link, may_retag: Bool) -> Wish {
  Route { tag, port_a, port_b, .. } = link.route
  Wish {
    port_a,
    port_b,
    tags: if may_retag { link.tags } else { TagRange { low: tag, high: tag } },
  }
}

fn obstacle_for(fabric: Fabric, link: Link, may_retag: Bool) -> Obstacle {
  (from, to) = (fabric.port_at(link.route.port_a).switch, fabric.port_at(link.route.port_b).switch)
  if paths.shortest(fabric, from, to) is none { return :cut_off }
  if may_retag { :range_taken } else { :tag_taken }
}
