// Moves every link that's on a closed trunk to open ones, or else moves none.
//
// Each link's path depends on all the moves before it, anywhere in the fabric, so a drain is one
// task. It works on its own copy of the links, which is what lets it give up.
import bitset { BitSet }
import ./fabric { Fabric }
import ./links { Link, Register }
import ./paths
import ./search { Route, Snapshot, Wish }
import ./tags { TagRange }

// A link as it was, and the route that it has now.
pub data Move { link: Link, to: Route }

pub data Stuck { link: Link, obstacle: Obstacle }

pub type Obstacle = cut_off | tag_taken | range_taken

// Both lists are in order of name.
pub type Outcome = drained(List<Move>) | stuck(List<Stuck>)

pub data Result { outcome: Outcome, register: Register }

pub fn run(fabric: Fabric, before: Register, may_retag: Bool) -> Result {
  start = before.links.sorted_by(link => link.name[..])
  var links = copy start, taken = tags_taken(fabric, start)

  // A new tag makes work for the link's members, so no link gets one while any can move without.
  move_in_rounds(fabric, edit links, edit taken, may_retag: false)
  if may_retag {
    move_in_rounds(fabric, edit links, edit taken, may_retag: true)
  }

  left = links.filter(link => is_on_closed_trunk(fabric, link))
  if not left.is_empty() {
    stuck = left.map(link => Stuck { link, obstacle: obstacle_for(fabric, link, may_retag) })
    return Result { outcome: :stuck(stuck), register: register_of(start) }
  }

  var moves = List<Move>()
  for i, link in start {
    if links[i] != link { moves.push(Move { link, to: links[i].route }) }
  }

  Result { outcome: :drained(moves), register: register_of(links) }
}

fn is_on_closed_trunk(fabric: Fabric, link: Link) -> Bool {
  fabric.first_closed(link.route.trunks) is not none
}

fn register_of(take links: List<Link>) -> Register {
  Register.of(links) catch _ { panic("a drain gave one tag to two links") }
}

// Returns a snapshot of the ports and the open trunks, so that no search uses a closed one.
fn tags_taken(fabric: Fabric, links: [Link]) -> Snapshot {
  var taken: Snapshot = Map()
  for id, segment in fabric.segments {
    if not segment.is_closed { taken[id] = BitSet.new() }
  }

  for link in links { mark_taken(edit taken, link.route) }
  taken
}

fn mark_taken(edit taken: Snapshot, route: Route) {
  for id in route.segments() {
    if edit taken.get(id) is some(on_segment) { on_segment.add(route.tag) }
  }
}

// Goes through the links that are on closed trunks, in order, until a round moves none.
fn move_in_rounds(fabric: Fabric, edit links: List<Link>, edit taken: Snapshot, may_retag: Bool) {
  var waiting = List<Size>()
  for i, link in links {
    if is_on_closed_trunk(fabric, link) { waiting.push(i) }
  }

  loop {
    var left = List<Size>()
    for i in waiting {
      if not try_move(fabric, edit links[i], edit taken, may_retag) { left.push(i) }
    }

    if left.size == waiting.size { return }
    waiting = left
  }
}

// Gives a link its best open route. If there's none, it changes nothing and returns false.
fn try_move(fabric: Fabric, edit link: Link, edit taken: Snapshot, may_retag: Bool) -> Bool {
  search.leave_out(edit taken, link.route)
  found = best_route(fabric, taken, link, may_retag)
  if found is some(route) { link.route = route }
  mark_taken(edit taken, link.route)
  found is not none
}

// A path with the link's own tag, however long, is better than any that needs a new one.
fn best_route(fabric: Fabric, taken: Snapshot, link: Link, may_retag: Bool) -> Route? {
  Route { tag, port_a, port_b, .. } = link.route
  own_tag = Wish { port_a, port_b, tags: TagRange { low: tag, high: tag } }
  kept = search.find_route(fabric, taken, own_tag, fabric.open_trunks.size)
  if kept is not none or not may_retag { return kept }
  search.find_route(fabric, taken, Wish { ..own_tag, tags: link.tags }, fabric.open_trunks.size)
}

fn obstacle_for(fabric: Fabric, link: Link, may_retag: Bool) -> Obstacle {
  (from, to) = (fabric.port_at(link.route.port_a).switch, fabric.port_at(link.route.port_b).switch)
  if paths.shortest(fabric, from, to) is none { return :cut_off }
  if may_retag { :range_taken } else { :tag_taken }
}
