// Looks for a path and a tag that's free along all of it, and says why there's none.
part search_proof

import bitset { BitSet }
import ./fabric { Fabric, Hop, SegmentId, SwitchId, far_end }
import ./paths { end_of, leads }
import ./tags { Tag, TagRange }

// The tags that were taken on some segments at one moment. A search uses no other segment.
pub type Snapshot = Map<SegmentId, BitSet>

// What a link needs. A link that's moving keeps its `current` tag if it can.
pub data Wish { port_a: SegmentId, port_b: SegmentId, tags: TagRange, current: Tag? = none }

// One tag, from a port through some trunks to another port.
pub data Route { tag: Tag, port_a: SegmentId, trunks: List<SegmentId>, port_b: SegmentId }

pub spec fn Route.crosses(self, id: SegmentId) -> Bool {
  id == @port_a or id == @port_b or @trunks.has(id)
}

pub spec fn Route.uses_tag(self, id: Int, tag: Int) -> Bool {
  tag == @tag and SegmentId.of(id) is some(segment) and @crosses(segment)
}

// Whether the trunks are a path from port A's switch to port B's.
pub spec fn Route.is_path(self, fabric: Fabric) -> Bool {
  fabric.switch_of(@port_a) is some(from)
    and fabric.switch_of(@port_b) is some(to)
    and leads(fabric, from, to, @trunks)
}

// Whether a route is a path between the wish's ports, on a tag that the wish allows.
pub spec fn Route.meets(self, fabric: Fabric, wish: Wish) -> Bool {
  @port_a == wish.port_a
    and @port_b == wish.port_b
    and wish.tags.low <= @tag <= wish.tags.high
    and @is_path(fabric)
}

// Whether the snapshot shows a route's tag as free on both of its ports and all of its trunks.
pub spec fn Route.is_free_in(self, taken: Snapshot) -> Bool {
  is_free(taken, @port_a, @tag)
    and is_free(taken, @port_b, @tag)
    and every trunk in @trunks { is_free(taken, trunk, @tag) }
}

pub spec fn is_free(taken: Snapshot, id: SegmentId, tag: Int) -> Bool {
  taken.get(id) is some(on_segment) and not on_segment.has(tag)
}

pub fn Route.segments(self) -> List<SegmentId> {
  claim every id: SegmentId { result.has(id) == @crosses(id) }

  [@port_a] + @trunks + [@port_b]
}

// Marks a route's tag as free, since a link that's moving may use what it already holds.
pub fn leave_out(edit taken: Snapshot, own: Route) {
  claim every id: SegmentId {
    taken.has(id) == (old taken).has(id) and every tag: Int {
      is_taken(taken, id, tag) == (is_taken(old taken, id, tag) and not own.uses_tag(id, tag))
    }
  }

  segments = own.segments()
  for i, id in segments {
    invariant every other: SegmentId {
      taken.has(other) == (old taken).has(other) and every tag: Int {
        is_taken(taken, other, tag)
          == (is_taken(old taken, other, tag) and not (tag == own.tag and segments[..i].has(other)))
      }
    }

    if edit taken.get(id) is some(on_segment) { on_segment.remove(own.tag) }
  }
}

// The tags that a search has carried from port B to each switch.
type Layer = Map<SwitchId, BitSet>

// Returns the shortest route with at most `max_trunks` trunks. A tie goes to the current tag, then
// to the lowest tag, and then to the trunks that the fabric lists first.
pub fn find_route(fabric: Fabric, taken: Snapshot, wish: Wish, max_trunks: Size) -> Route? {
  claim if result is some(route) {
    route.meets(fabric, wish) and route.is_free_in(taken) and route.trunks.size <= max_trunks
  }

  // It misses no route, and no route is shorter.
  claim every other: Route {
    if other.meets(fabric, wish) and other.is_free_in(taken) and other.trunks.size <= max_trunks {
      result is some(route) and route.trunks.size <= other.trunks.size
    }
  }

  (from, to) = (fabric.port_at(wish.port_a).switch, fabric.port_at(wish.port_b).switch)

  // This is a breadth-first search from port B, for all the tags at once. `layers[n]` has, for each
  // switch, the tags whose shortest free path from there has n trunks.
  var layers: List<Layer> = [Map.of_pairs([(to, free_on_ports(taken, wish))])]
  var seen = copy layers[0]
  spec first = layers[0]
  spec var inner: Layer = Map()  // all but the last layer
  while not seen.has(from) {
    invariant 1 <= layers.size <= max_trunks + 1 and identical(layers[0], first)
    invariant are_linked(fabric, taken, layers)

    // No tag comes to a switch twice, so no route will.
    invariant are_disjoint(layers) and every layer in layers { includes(seen, layer) }

    // The search has followed every free route this far, and none of them was shorter.
    invariant has_routes(fabric, taken, wish, seen, layers.size - 1)
    invariant adds(inner, layers[layers.size - 1], seen) and carries(fabric, taken, inner, seen)
    invariant not has_any_tag(inner, from)
    invariant from == to or not seen.has(from) or has_any_tag(seen, from)
    invariant every other: Route {
      if other.meets(fabric, wish) and other.is_free_in(taken) {
        other.trunks.size >= layers.size - 1
      }
    }

    proof starts_at_port_a(fabric, taken, wish, seen, layers.size - 1)
    if layers.size > max_trunks { return none }
    spec inner = seen
    next = spread(fabric, taken, layers[layers.size - 1], edit seen)
    prove carries(fabric, taken, inner, seen)
    if next.is_empty() {
      proof has_longer_routes(fabric, taken, wish, seen, layers.size - 1, max_trunks)
      proof starts_at_port_a(fabric, taken, wish, seen, max_trunks)
      return none
    }

    proof has_next_routes(fabric, taken, wish, inner, seen, layers.size - 1)
    layers.push(next)
  }

  tag = try choose_tag(seen.get(from) else panic("the loop ended there"), wish.current)

  // The tag came to port A's switch in the last layer, since no other layer has a tag there.
  prove has_tag(seen, from, tag) and has_tag(layers[layers.size - 1], from, tag)
  trunks = walk_back(fabric, taken, layers[..layers.size - 1], from, tag)
  Route { tag, port_a: wish.port_a, trunks, port_b: wish.port_b }
}

// Returns the trunks that lead a tag from a switch through each of the layers, the last one first.
fn walk_back(
  fabric: Fabric,
  taken: Snapshot,
  layers: [Layer],
  from: SwitchId,
  tag: Tag,
) -> List<SegmentId> {
  proved require are_disjoint(layers) and are_linked(fabric, taken, layers)
  proved require layers.last() is none
    or leads_into(fabric, taken, from, tag, layers[layers.size - 1])
  proved require every layer in layers { not has_tag(layer, from, tag) }
  claim never panics
  claim result.size == layers.size and every trunk in result { is_free(taken, trunk, tag) }
  claim end_of(fabric, from, result) is some(end)
    and leads(fabric, from, end, result)
    and if layers.is_empty() { end == from } else { has_tag(layers[0], end, tag) }

  var trunks = List<SegmentId>(), at = from
  for left, layer in reverse layers {
    invariant trunks.size == layers.size - left
    invariant left == 0 or leads_into(fabric, taken, at, tag, layers[left - 1])
    invariant leads(fabric, from, at, trunks)
    invariant every i in 1..=trunks.size {
      end_of(fabric, from, trunks[..i]) is some(switch)
        and has_tag(layers[layers.size - i], switch, tag)
    }

    hop = fabric.switches[at].hops.first_where(hop => {
      taken.get(hop.trunk)?.has(tag) == false and layer.get(hop.to)?.has(tag) == true
    }) else panic("the tag came from the layer before")

    // The layers are disjoint, so the path hasn't been to that switch.
    prove has_tag(layers[left], hop.to, tag)
      and hop.to != from
      and every j in left + 1..layers.size { not has_tag(layers[j], hop.to, tag) }
    proof paths.extends(fabric, from, at, trunks, hop)
    trunks.push(hop.trunk)
    at = hop.to
  }

  trunks
}

// Carries each of a layer's tags over one more trunk, to the switches that it hasn't reached yet.
fn spread(fabric: Fabric, taken: Snapshot, layer: Layer, edit seen: Layer) -> Layer {
  claim adds(old seen, result, seen) and carries(fabric, taken, layer, seen)
  claim adds_no_blank(old seen, seen) and comes_from(fabric, taken, result, layer)

  var next: Layer = Map()
  for switch, arrived in layer {
    invariant every done, _ in layer {
      if not _rest.has(done) {
        done < fabric.switches.size
          and carries_over(taken, layer, done, fabric.switches[done].hops, seen)
      }
    }

    spec before = seen
    for i, hop in fabric.switches[switch].hops {
      invariant adds(old seen, next, seen) and adds_no_blank(old seen, seen)
      invariant includes(seen, before) and comes_from(fabric, taken, next, layer)
      invariant carries_over(taken, layer, switch, fabric.switches[switch].hops[..i], seen)

      on_trunk = taken.get(hop.trunk) else continue
      var fresh = copy arrived
      fresh.remove_all(on_trunk)
      if seen.get(hop.to) is some(known) { fresh.remove_all(known) }
      if fresh.is_empty() { continue }
      prove hop.to < fabric.switches.size
        and fabric.switches[hop.to].hops.has(Hop { trunk: hop.trunk, to: switch })
      seen.get_or_insert(hop.to, BitSet.new()).add_all(fresh)
      next.get_or_insert(hop.to, BitSet.new()).add_all(fresh)
    }
  }

  next
}

// One of the two halves of a search that starts from both ports.
data Side { layer: Layer, seen: Layer }

// Whether a wish has a route of any length. It searches from each port by turns, so it soon ends if
// either of them is shut in.
pub fn can_meet(fabric: Fabric, taken: Snapshot, wish: Wish) -> Bool {
  free = free_on_ports(taken, wish)
  var near = side_at(fabric, wish.port_a, free), far = side_at(fabric, wish.port_b, free)
  while not near.layer.is_empty() {
    if near.layer.any((switch, arrived) => far.seen.get(switch)?.has_any(arrived) == true) {
      return true
    }

    swap(edit near, edit far)
    near.layer = spread(fabric, taken, near.layer, edit near.seen)
  }

  false
}

fn side_at(fabric: Fabric, id: SegmentId, free: BitSet) -> Side {
  layer: Layer = Map.of_pairs([(fabric.port_at(id).switch, free)])
  Side { layer, seen: layer }
}

fn choose_tag(free: BitSet, current: Tag?) -> Tag? {
  if current is some(tag) and free.has(tag) { return tag }
  Tag(try free.first_from(0))
}

spec fn is_free_on_ports(taken: Snapshot, wish: Wish, tag: Int) -> Bool {
  wish.tags.low <= tag <= wish.tags.high
    and is_free(taken, wish.port_a, tag)
    and is_free(taken, wish.port_b, tag)
}

fn free_on_ports(taken: Snapshot, wish: Wish) -> BitSet {
  claim every tag: Int { result.has(tag) == is_free_on_ports(taken, wish, tag) }

  var free = wish.tags.to_set()
  for id in [wish.port_a, wish.port_b] { free.remove_all(taken_on(taken, id)) }
  free
}

fn taken_on(taken: Snapshot, id: SegmentId) -> read BitSet {
  taken.get(id) else panic("a snapshot has the ports and the path that it was made for")
}

// Where the candidate tags ran out.
pub data Blocker {
  segment: SegmentId,
  has_all: Bool,  // whether every candidate is taken there, or only those that got that far
}

// Why a path has no tag. At least one of the two is there.
pub data Shortage { at_port: Blocker?, at_trunk: Blocker? }

// The blocker is the first segment that has every candidate taken. If none has, it's where the last
// candidate runs out. There's no blocker if a candidate is free on all of the segments.
spec fn is_blocker(
  found: Blocker?,
  taken: Snapshot,
  candidates: BitSet,
  segments: [SegmentId],
) -> Bool {
  blocker = found else return segments.is_empty() or not uses_up(taken, candidates, segments)
  any i in 0..segments.size {
    segments[i] == blocker.segment
      and if blocker.has_all {
        is_full(taken, candidates, segments[i])
          and every id in segments[..i] { not is_full(taken, candidates, id) }
      } else {
        uses_up(taken, candidates, segments[..i + 1])
          and not uses_up(taken, candidates, segments[..i])
          and every id in segments { not is_full(taken, candidates, id) }
      }
  }
}

spec fn is_full(taken: Snapshot, candidates: BitSet, id: SegmentId) -> Bool {
  every tag: Int {
    if candidates.has(tag) { is_taken(taken, id, tag) }
  }
}

spec fn uses_up(taken: Snapshot, candidates: BitSet, segments: [SegmentId]) -> Bool {
  every tag: Int {
    if candidates.has(tag) {
      any id in segments { is_taken(taken, id, tag) }
    }
  }
}

// Says why no tag is free on the wish's ports and all of `path`.
pub fn explain(taken: Snapshot, wish: Wish, path: [SegmentId]) -> Shortage {
  claim is_blocker(result.at_port, taken, wish.tags.to_set(), [wish.port_a, wish.port_b])
  claim is_blocker(result.at_trunk, taken, trunk_candidates(taken, wish), path)

  // It names something, unless a tag that was asked for is free all the way.
  claim result.at_port is not none or result.at_trunk is not none or any tag: Int {
    is_free_on_ports(taken, wish, tag) and every trunk in path { not is_taken(taken, trunk, tag) }
  }

  at_port = find_blocker(taken, wish.tags.to_set(), [wish.port_a, wish.port_b])
  candidates = trunk_candidates(taken, wish)
  Shortage { at_port, at_trunk: find_blocker(taken, candidates, path) }
}

// Returns the tags that the ports leave free, or all that were asked for if they leave none.
fn trunk_candidates(taken: Snapshot, wish: Wish) -> BitSet {
  claim taken.has(wish.port_a) and taken.has(wish.port_b)
  claim if any tag: Int { is_free_on_ports(taken, wish, tag) } {
    every tag: Int { result.has(tag) == is_free_on_ports(taken, wish, tag) }
  } else {
    every tag: Int { result.has(tag) == (wish.tags.low <= tag <= wish.tags.high) }
  }

  free = free_on_ports(taken, wish)
  if free.is_empty() { wish.tags.to_set() } else { free }
}

// Returns the first segment where every candidate is taken, or else the one that has the last of
// them. Returns none if a candidate is free on all of the segments.
fn find_blocker(taken: Snapshot, candidates: BitSet, segments: [SegmentId]) -> Blocker? {
  claim is_blocker(result, taken, candidates, segments)
  claim (result is not none) == (not segments.is_empty() and uses_up(taken, candidates, segments))

  for i, segment in segments {
    invariant every id in segments[..i] { not is_full(taken, candidates, id) }

    if taken_on(taken, segment).has_all(candidates) { return Blocker { segment, has_all: true } }
  }

  var blocked = BitSet.new()
  for i, segment in segments {
    invariant every tag: Int {
      blocked.has(tag) == any id in segments[..i] { is_taken(taken, id, tag) }
    }

    invariant segments.is_empty() or not uses_up(taken, candidates, segments[..i])

    blocked.add_all(taken_on(taken, segment))
    if blocked.has_all(candidates) { return Blocker { segment, has_all: false } }
  }

  none
}

pub spec fn is_taken(taken: Snapshot, id: SegmentId, tag: Int) -> Bool {
  taken.get(id) is some(on_segment) and on_segment.has(tag)
}
