// The tags that are in use while a drain runs, and what's known of where they're free.
import bitset { BitSet }
import ./fabric { Fabric, SegmentId, SwitchId }
import ./islands
import ./search { Route, Snapshot, Wish }
import ./tags

// Only `hold` and `release` change `taken`, and they drop the tag's islands. So none is ever stale.
pub type Usage {
  pub readonly taken: Snapshot,
  islands_by_tag: List<List<SwitchId>>,  // a tag's list is empty until it's needed
}

pub fn Usage.new(take taken: Snapshot) -> Usage {
  Usage { taken, islands_by_tag: List.filled(tags.all.high + 1, List<SwitchId>()) }
}

// Marks a route's tag as taken, on those of its segments that the snapshot has.
pub fn Usage.hold(edit self, route: Route) {
  claim every id: SegmentId { @taken.has(id) == (old @taken).has(id) }

  for id in route.segments() {
    if edit @taken.get(id) is some(on_segment) { on_segment.add(route.tag) }
  }

  @islands_by_tag[route.tag].clear()
}

pub fn Usage.release(edit self, route: Route) {
  claim every id: SegmentId { @taken.has(id) == (old @taken).has(id) }

  search.leave_out(edit @taken, route)
  @islands_by_tag[route.tag].clear()
}

// Whether a link has a free route that meets its wish. What it holds, on its `own` route between
// the same ports, is free for it. This makes one search, for all of the wish's tags at once.
pub fn Usage.has_route(edit self, fabric: Fabric, wish: Wish, own: Route) -> Bool {
  claim every id: SegmentId { @taken.has(id) == (old @taken).has(id) }

  @release(own)
  is_found = search.can_meet(fabric, @taken, wish)
  @hold(own)
  is_found
}

// The same, but only on the candidate tags. This makes no search of its own. It works out a tag's
// islands from the whole fabric, and every link that asks about that tag then shares them.
// It's inline because a drain may call it for each waiting link in each of thousands of rounds.
pub inline fn Usage.has_route_on(
  edit self,
  fabric: Fabric,
  wish: Wish,
  own: Route,
  candidates: BitSet,
) -> Bool {
  claim identical(@taken, old @taken)

  (from, to) = (fabric.port_at(wish.port_a).switch, fabric.port_at(wish.port_b).switch)
  on_a = @taken.get(wish.port_a) else panic("a snapshot has the ports")
  on_b = @taken.get(wish.port_b) else panic("a snapshot has the ports")
  for tag in candidates.iter_from(wish.tags.low) {
    if tag > wish.tags.high { break }
    is_own = tag == own.tag
    if not is_own and (on_a.has(tag) or on_b.has(tag)) { continue }

    edit island_of = @islands_by_tag[tag]
    if island_of.is_empty() { island_of = islands.find(fabric, @taken, tag) }
    if island_of[from] == island_of[to] { return true }
    if is_own and islands.are_bridged(fabric, island_of, from, to, own.trunks) { return true }
  }

  false
}
