// Says whether a route exists with no search of its own, for when thousands of links ask about the
// same few tags. A tag's *islands* are the groups of switches that trunks with that tag free join.
import bitset { BitSet }
import ./fabric { Fabric, SegmentId, SwitchId }
import ./search { Route, Snapshot, Wish }
import ./tags { Tag }

// For each tag, each switch's island, which is named by its first switch. A tag's list is empty
// until it's needed.
pub type Islands { by_tag: List<List<SwitchId>> }

pub fn Islands.new() -> Islands {
  Islands { by_tag: List.filled(tags.all.high + 1, List<SwitchId>()) }
}

// This has to be called whenever a tag is taken or freed on a trunk.
pub fn Islands.forget(edit self, tag: Tag) { @by_tag[tag].clear() }

// Whether a link has a free route on one of the candidate tags that its wish allows. What it holds,
// on its `own` route between the same ports, is free for it.
pub fn Islands.has_route(
  edit self,
  fabric: Fabric,
  taken: Snapshot,
  wish: Wish,
  own: Route,
  candidates: BitSet,
) -> Bool {
  (from, to) = (fabric.port_at(wish.port_a).switch, fabric.port_at(wish.port_b).switch)
  on_a = taken.get(wish.port_a) else panic("a snapshot has the ports")
  on_b = taken.get(wish.port_b) else panic("a snapshot has the ports")
  for tag in candidates.iter_from(wish.tags.low) {
    if tag > wish.tags.high { break }
    is_own = tag == own.tag
    if not is_own and (on_a.has(tag) or on_b.has(tag)) { continue }

    edit island_of = @by_tag[tag]
    if island_of.is_empty() { island_of = find_islands(fabric, taken, tag) }
    if island_of[from] == island_of[to] { return true }
    if is_own and are_bridged(fabric, island_of, from, to, own.trunks) { return true }
  }

  false
}

fn find_islands(fabric: Fabric, taken: Snapshot, tag: Size) -> List<SwitchId> {
  var island_of = List.filled_by(fabric.switches.size, id => SwitchId(id))
  var waiting = List<SwitchId>()
  for first in 0..fabric.switches.size {
    if island_of[first] == first { waiting.push(first) }
    while waiting.pop() is some(switch) {
      for hop in fabric.switches[switch].hops {
        if island_of[hop.to] <= first or taken.get(hop.trunk)?.has(tag) != false { continue }
        island_of[hop.to] = first
        waiting.push(hop.to)
      }
    }
  }

  island_of
}

// Whether the open ones among these trunks lead from one switch's island to the other's.
fn are_bridged(
  fabric: Fabric,
  island_of: [SwitchId],
  from: SwitchId,
  to: SwitchId,
  trunks: [SegmentId],
) -> Bool {
  var reached = BitSet.of([island_of[from]])
  loop {
    var has_grown = false
    for trunk in trunks {
      if fabric.is_closed(trunk) { continue }
      :trunk(a, b) = fabric.segments[trunk].kind else panic("a route has trunks between its ports")
      if reached.has(island_of[a]) == reached.has(island_of[b]) { continue }
      reached.add(island_of[a])
      reached.add(island_of[b])
      has_grown = true
    }

    if not has_grown { return reached.has(island_of[to]) }
  }
}
