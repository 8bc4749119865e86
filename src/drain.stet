// Moves every link that's on a closed trunk to open ones, or else moves none.
//
// Each link's path depends on all the moves before it, anywhere in the fabric, so a drain is one
// task. It works on its own copy of the links, which is what lets it give up.
//
// Only `search.find_route` chooses a route, and a drain would give the same answers with nothing
// else. But when there's no route, it may cover the whole fabric to find that out, and a drain can
// have thousands of links that wait through thousands of rounds. So a link first asks a cheaper
// question, which is just whether it has a route. `search.can_meet` answers that in the first
// round, and the islands do in the rest. Each round's comment says why, and test/drains.sh has the
// sites that need them.
import bitset { BitSet }
import ./fabric { Fabric, SegmentId }
import ./paths
import ./register { Link, Register }
import ./search { Route, Snapshot, Wish }
import ./tags { TagRange }
import ./usage { Usage }

// A link as it was, and the route that it has now.
pub data Move { link: Link, to: Route }

pub data Stuck { link: Link, obstacle: Obstacle }

pub type Obstacle = cut_off | tag_taken | range_taken

// Both lists are in order of name.
pub type Outcome = drained(List<Move>) | stuck(List<Stuck>)

pub data Result { outcome: Outcome, register: Register }

// All that a drain may do to a link. It only moves one that's on a closed trunk, and to open ones.
spec fn may_become(fabric: Fabric, was: Link, now: Link, may_retag: Bool) -> Bool {
  now == was or (not fabric.are_open(was.route.trunks) and is_rerouted(fabric, was, now, may_retag))
}

spec fn is_rerouted(fabric: Fabric, was: Link, now: Link, may_retag: Bool) -> Bool {
  now.name == was.name
    and now.tags == was.tags
    and now.route.port_a == was.route.port_a
    and now.route.port_b == was.route.port_b
    and now.route.is_path(fabric)
    and fabric.are_open(now.route.trunks)
    and (now.route.tag == was.route.tag
      or (may_retag and was.tags.low <= now.route.tag <= was.tags.high))
}

spec fn may_all_become(fabric: Fabric, was: [Link], now: [Link], may_retag: Bool) -> Bool {
  now.size == was.size and every i in 0..was.size { may_become(fabric, was[i], now[i], may_retag) }
}

spec fn has_only_open(fabric: Fabric, taken: Snapshot) -> Bool {
  every id: SegmentId {
    if taken.has(id) { fabric.is_open(id) }
  }
}

pub fn run(fabric: Fabric, before: Register, may_retag: Bool) -> Result {
  claim may_all_become(fabric, by_name(before), result.register.links, may_retag)

  // It empties every closed trunk, or else it moves nothing and names a link that's on one.
  claim match result.outcome {
    :drained(_) => every link in result.register.links { fabric.are_open(link.route.trunks) }
    :stuck(left) => result.register.links == by_name(before)
      and not left.is_empty()
      and every stuck in left {
        by_name(before).has(stuck.link) and not fabric.are_open(stuck.link.route.trunks)
      }
  }

  // No link changes without a move that says so, since that's how its members get to hear of it.
  claim if result.outcome is :drained(moves) {
    every i, link in by_name(before) {
      result.register.links[i] == link
        or moves.has(Move { link, to: result.register.links[i].route })
    }
  }

  start = by_name(before)
  links = move_all(fabric, start, may_retag)
  left = links.filter(link => is_on_closed_trunk(fabric, link))
  if not left.is_empty() {
    stuck = left.map(link => Stuck { link, obstacle: obstacle_for(fabric, link, may_retag) })
    return Result { outcome: :stuck(stuck), register: register_of(start) }
  }

  var moves = List<Move>()
  for i, link in start {
    if links[i] != link { moves.push(Move { link, to: links[i].route }) }
  }

  Result { outcome: :drained(moves), register: register_of(links) }
}

fn by_name(register: Register) -> List<Link> {
  claim is_permutation(result, register.links)

  register.links.sorted_by(link => link.name[..])
}

fn is_on_closed_trunk(fabric: Fabric, link: Link) -> Bool {
  fabric.first_closed(link.route.trunks) is not none
}

fn register_of(take links: List<Link>) -> Register {
  Register.of(links) catch _ { panic("a drain gave one tag to two links") }
}

// Returns the links once no more can move. Any that are still on a closed trunk are stuck.
fn move_all(fabric: Fabric, start: [Link], may_retag: Bool) -> List<Link> {
  claim may_all_become(fabric, start, result, may_retag)

  var links = copy start, usage = usage_of(fabric, start)

  // A new tag makes work for the link's members, so the links that can keep theirs go first.
  move_in_rounds(fabric, edit links, edit usage, may_retag: false)
  if may_retag {
    move_in_rounds(fabric, edit links, edit usage, may_retag: true)
  }

  links
}

// Its snapshot has just the ports and the open trunks, so that no search uses a closed one.
fn usage_of(fabric: Fabric, links: [Link]) -> Usage {
  claim has_only_open(fabric, result.taken)

  var nothing_taken: Snapshot = Map()
  for id, segment in fabric.segments {
    if not segment.is_closed { nothing_taken[id] = BitSet.new() }
  }

  var usage = Usage.new(nothing_taken)
  for link in links { usage.hold(link.route) }
  usage
}

// What a round leaves for the next.
data Round {
  waiting: List<Size> = [],      // the indexes of the links that couldn't move
  freed: BitSet = BitSet.new(),  // the tags that the others had before they moved
}

spec fn are_on_closed_trunks(fabric: Fabric, links: [Link], waiting: [Size]) -> Bool {
  every index in waiting {
    links.get(index) is some(link) and not fabric.are_open(link.route.trunks)
  }
}

// Goes through the links that are on closed trunks, in order, until a round moves none.
fn move_in_rounds(fabric: Fabric, edit links: List<Link>, edit usage: Usage, may_retag: Bool) {
  proved require has_only_open(fabric, usage.taken)
  claim has_only_open(fabric, usage.taken) and may_all_become(fabric, old links, links, may_retag)

  var round = first_round(fabric, edit links, edit usage, may_retag)
  while not round.freed.is_empty() {
    invariant are_on_closed_trunks(fabric, old links, round.waiting)

    round = next_round(fabric, edit links, edit usage, may_retag, round)
  }
}

// Here a link may have a route on any of its tags. One search covers them all, and soon ends if
// either port is shut in, whereas islands would take a pass over the fabric for each tag.
fn first_round(
  fabric: Fabric,
  edit links: List<Link>,
  edit usage: Usage,
  may_retag: Bool,
) -> Round {
  proved require has_only_open(fabric, usage.taken)
  claim has_only_open(fabric, usage.taken) and may_all_become(fabric, old links, links, may_retag)
  claim are_on_closed_trunks(fabric, old links, result.waiting)

  var round = Round {}
  for index, edit link in links {
    if not is_on_closed_trunk(fabric, link) { continue }
    if usage.has_route(fabric, wish_for(link, may_retag), link.route) {
      round.freed.add(link.route.tag)
      move(fabric, edit link, edit usage, may_retag)
    } else {
      round.waiting.push(index)
    }
  }

  round
}

// A link that had no route at its last turn can only have one on a tag that's been freed since, in
// the last round or in this one. Those are few and every link asks about the same ones, so islands
// answer. A search for each link in each round could be millions of searches.
fn next_round(
  fabric: Fabric,
  edit links: List<Link>,
  edit usage: Usage,
  may_retag: Bool,
  last: Round,
) -> Round {
  proved require has_only_open(fabric, usage.taken)
  claim has_only_open(fabric, usage.taken)
  claim every index in result.waiting { last.waiting.has(index) }
  claim links.size == (old links).size and every i, was in old links {
    links[i] == was or (last.waiting.has(i) and is_rerouted(fabric, was, links[i], may_retag))
  }

  var round = Round {}, candidates = copy last.freed
  for index in last.waiting {
    edit link = links[index]
    if usage.has_route_on(fabric, wish_for(link, may_retag), link.route, candidates) {
      round.freed.add(link.route.tag)
      candidates.add(link.route.tag)
      move(fabric, edit link, edit usage, may_retag)
    } else {
      round.waiting.push(index)
    }
  }

  round
}

// Gives a link that has an open route its best one.
fn move(fabric: Fabric, edit link: Link, edit usage: Usage, may_retag: Bool) {
  proved require has_only_open(fabric, usage.taken)
  claim has_only_open(fabric, usage.taken) and is_rerouted(fabric, old link, link, may_retag)

  usage.release(link.route)

  // A path with the link's own tag, however long, is better than any that needs a new one.
  needs_new_tag = may_retag and not search.can_meet(fabric, usage.taken, wish_for(link, false))
  wish = wish_for(link, needs_new_tag)
  link.route = search.find_route(fabric, usage.taken, wish, fabric.open_trunks.size)
    else panic("the link was found to have a route")
  usage.hold(link.route)
}

fn wish_for(link: Link, may_retag: Bool) -> Wish {
  Route { tag, port_a, port_b, .. } = link.route
  Wish {
    port_a,
    port_b,
    tags: if may_retag { link.tags } else { TagRange { low: tag, high: tag } },
  }
}

fn obstacle_for(fabric: Fabric, link: Link, may_retag: Bool) -> Obstacle {
  (from, to) = (fabric.port_at(link.route.port_a).switch, fabric.port_at(link.route.port_b).switch)
  if paths.shortest(fabric, from, to) is none { return :cut_off }
  if may_retag { :range_taken } else { :tag_taken }
}
