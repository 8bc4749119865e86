// A tag's *islands* are the groups of switches that trunks with that tag free join. Two switches
// have a free path on the tag just if they're on the same island.
import bitset { BitSet }
import ./fabric { Fabric, SegmentId, SwitchId }
import ./search { Snapshot }

// Returns each switch's island, which is named by its first switch.
pub fn find(fabric: Fabric, taken: Snapshot, tag: Size) -> List<SwitchId> {
  var island_of = List.filled_by(fabric.switches.size, id => SwitchId(id))
  var waiting = List<SwitchId>()
  for first in 0..fabric.switches.size {
    if island_of[first] == first { waiting.push(first) }
    while waiting.pop() is some(switch) {
      for hop in fabric.switches[switch].hops {
        if island_of[hop.to] <= first or taken.get(hop.trunk)?.has(tag) != false { continue }
        island_of[hop.to] = first
        waiting.push(hop.to)
      }
    }
  }

  island_of
}

// Whether the open ones among these trunks lead from one switch's island to the other's.
pub fn are_bridged(
  fabric: Fabric,
  island_of: [SwitchId],
  from: SwitchId,
  to: SwitchId,
  trunks: [SegmentId],
) -> Bool {
  var reached = BitSet.of([island_of[from]])
  loop {
    var has_grown = false
    for trunk in trunks {
      if fabric.is_closed(trunk) { continue }
      :trunk(a, b) = fabric.segments[trunk].kind else panic("a route has trunks between its ports")
      if reached.has(island_of[a]) == reached.has(island_of[b]) { continue }
      reached.add(island_of[a])
      reached.add(island_of[b])
      has_grown = true
    }

    if not has_grown { return reached.has(island_of[to]) }
  }
}
