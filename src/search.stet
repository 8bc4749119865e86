// Looks for a path and a tag that's free along all of it, and says why there's none.
import bitset { BitSet }
import ./fabric { Fabric, SegmentId, SwitchId }
import ./tags { Tag, TagRange }

// The tags that were taken on some segments at one moment. A search uses no other segment.
pub type Snapshot = Map<SegmentId, BitSet>

// What a link needs. A link that's moving keeps its `current` tag if it can.
pub data Wish { port_a: SegmentId, port_b: SegmentId, tags: TagRange, current: Tag? = none }

// One tag, from a port through some trunks to another port.
pub data Route { tag: Tag, port_a: SegmentId, trunks: List<SegmentId>, port_b: SegmentId }

pub spec fn Route.crosses(self, id: SegmentId) -> Bool {
  id == @port_a or id == @port_b or @trunks.has(id)
}

pub fn Route.segments(self) -> List<SegmentId> {
  claim every id: SegmentId { result.has(id) == @crosses(id) }

  [@port_a] + @trunks + [@port_b]
}

// Marks a route's tag as free, since a link that's moving may use what it already holds.
pub fn leave_out(edit taken: Snapshot, own: Route) {
  for id in own.segments() {
    if edit taken.get(id) is some(on_segment) { on_segment.remove(own.tag) }
  }
}

// Returns the shortest route with at most `max_trunks` trunks. A tie goes to the current tag, then
// to the lowest tag, and then to the trunks that the fabric lists first.
pub fn find_route(fabric: Fabric, taken: Snapshot, wish: Wish, max_trunks: Int) -> Route? {
  (from, to) = (fabric.port_at(wish.port_a).switch, fabric.port_at(wish.port_b).switch)

  // This is a breadth-first search from port B, for all the tags at once. `layers[n]` has, for each
  // switch, the tags whose shortest free path from there has n trunks.
  var layers: List<Map<SwitchId, BitSet>> = [Map.of_pairs([(to, free_on_ports(taken, wish))])]
  var seen = copy layers[0]
  while not seen.has(from) {
    if layers.size > max_trunks { return none }
    next = spread(fabric, taken, layers[layers.size - 1], edit seen)
    if next.is_empty() { return none }
    layers.push(next)
  }

  tag = try choose_tag(seen.get(from) else panic("the loop ended there"), wish.current)
  var trunks = List<SegmentId>(), at = from
  for layer in reverse layers[..layers.size - 1] {
    hop = fabric.switches[at].hops.first_where(hop => {
      taken.get(hop.trunk)?.has(tag) == false and layer.get(hop.to)?.has(tag) == true
    }) else panic("the tag came from the layer before")

    trunks.push(hop.trunk)
    at = hop.to
  }

  Route { tag, port_a: wish.port_a, trunks, port_b: wish.port_b }
}

// Carries each of a layer's tags over one more trunk, to the switches that it hasn't reached yet.
fn spread(
  fabric: Fabric,
  taken: Snapshot,
  layer: Map<SwitchId, BitSet>,
  edit seen: Map<SwitchId, BitSet>,
) -> Map<SwitchId, BitSet> {
  var next = Map<SwitchId, BitSet>()
  for switch, arrived in layer {
    for hop in fabric.switches[switch].hops {
      on_trunk = taken.get(hop.trunk) else continue
      var fresh = copy arrived
      fresh.remove_all(on_trunk)
      if seen.get(hop.to) is some(known) { fresh.remove_all(known) }
      if fresh.is_empty() { continue }
      seen.get_or_insert(hop.to, BitSet.new()).add_all(fresh)
      next.get_or_insert(hop.to, BitSet.new()).add_all(fresh)
    }
  }

  next
}

fn choose_tag(free: BitSet, current: Tag?) -> Tag? {
  if current is some(tag) and free.has(tag) { return tag }
  Tag(try free.first_from(0))
}

fn free_on_ports(taken: Snapshot, wish: Wish) -> BitSet {
  var free = wish.tags.to_set()
  for id in [wish.port_a, wish.port_b] { free.remove_all(taken_on(taken, id)) }
  free
}

fn taken_on(taken: Snapshot, id: SegmentId) -> read BitSet {
  taken.get(id) else panic("a snapshot has the ports and the path that it was made for")
}

// Where the candidate tags ran out.
pub data Blocker {
  segment: SegmentId,
  has_all: Bool,  // whether every candidate is taken there, or only those that got that far
}

// Why a path has no tag. At least one of the two is there.
pub data Shortage { at_port: Blocker?, at_trunk: Blocker? }

// Says why no tag is free on the wish's ports and all of `path`. On the trunks, the candidates are
// the tags that the ports leave free, or all that were asked for if the ports leave none.
pub fn explain(taken: Snapshot, wish: Wish, path: [SegmentId]) -> Shortage {
  asked = wish.tags.to_set()
  at_port = find_blocker(taken, asked, [wish.port_a, wish.port_b])
  candidates = if at_port is none { free_on_ports(taken, wish) } else { asked }
  Shortage { at_port, at_trunk: find_blocker(taken, candidates, path) }
}

// Returns the first segment where every candidate is taken, or else the one that has the last of
// them. Returns none if a candidate is free on all of the segments.
fn find_blocker(taken: Snapshot, candidates: BitSet, segments: [SegmentId]) -> Blocker? {
  claim if result is some(blocker) { segments.has(blocker.segment) }
  claim if result is some(blocker) and blocker.has_all {
    every tag: Int {
      if candidates.has(tag) { is_taken(taken, blocker.segment, tag) }
    }
  }

  claim (result is not none)
    == (not segments.is_empty() and every tag: Int {
      if candidates.has(tag) {
        any id in segments { is_taken(taken, id, tag) }
      }
    })

  for segment in segments {
    if taken_on(taken, segment).has_all(candidates) { return Blocker { segment, has_all: true } }
  }

  var blocked = BitSet.new()
  for i, segment in segments {
    invariant every tag: Int {
      blocked.has(tag) == any id in segments[..i] { is_taken(taken, id, tag) }
    }

    blocked.add_all(taken_on(taken, segment))
    if blocked.has_all(candidates) { return Blocker { segment, has_all: false } }
  }

  none
}

spec fn is_taken(taken: Snapshot, id: SegmentId, tag: Int) -> Bool {
  taken.get(id) is some(on_segment) and on_segment.has(tag)
}
