// The tags in use across the fabric, which tasks on several cores take and free at the same time.
//
// Calls for different links may overlap in any way. The calls for one link must not, since its
// caller is the one who knows its route.
import bitset { BitSet }
import ./fabric { Fabric, SegmentId }
import ./holdings { Holdings }
import ./paths { Corridor }
import ./search { Route, Shortage, Snapshot, Wish }
import ./tags { Tag }

// Its provider is a list with an element, and so a lock, for each of the fabric's segments.
pub port Segments {
  taken(segment: Int) readonly -> BitSet
  can_hold(segment: Int, tag: Tag, link: Str) readonly -> Bool
  hold(segment: Int, tag: Tag, link: Str)
  release(segment: Int, tag: Tag, link: Str)
}

pub locked type SegmentTags { holdings: Holdings }

pub SegmentTags is Segments {
  fn taken(self, _segment: Int) -> BitSet {
    claim every tag: Tag { result.has(tag) == @holdings.holders.has(tag) }

    @holdings.taken
  }

  fn can_hold(self, _segment: Int, tag: Tag, link: Str) -> Bool {
    claim result == not (@holdings.holders.get(tag) is some(holder) and holder != link)

    @holdings.can_hold(tag, link)
  }

  fn hold(edit self, _segment: Int, tag: Tag, link: Str) {
    claim @holdings.holders.get(tag) == link and @holdings.differs_only_at(tag, old @holdings)

    @holdings.hold(tag, link)
  }

  fn release(edit self, _segment: Int, tag: Tag, link: Str) {
    claim not @holdings.holders.has(tag) and @holdings.differs_only_at(tag, old @holdings)

    @holdings.release(tag, link)
  }
}

// Returns a provider in which every tag is free.
pub fn empty(fabric: Fabric) -> List<SegmentTags> {
  // A list of providers can't be empty, though a new site's fabric may be.
  List.filled_by(max(fabric.segments.size, 1), _ => SegmentTags { holdings: Holdings.new() })
}

pub type Placement = placed(Route) | blocked(Shortage)

// Gives a link a route in the corridor, in place of its `current` one if it has one.
pub fn place(
  fabric: Fabric,
  link: Str,
  wish: Wish,
  corridor: Corridor,
  current: Route? = none,
) -> Placement {
  segments = [wish.port_a, wish.port_b] + corridor.trunks

  // The search holds no lock, so another link may take the tag first. Then it searches again.
  loop {
    taken = snapshot(segments, current)
    route = search.find_route(fabric, taken, wish, corridor.path.size)
      else return :blocked(search.explain(taken, wish, corridor.path))
    if reserve(link, route, current) { return :placed(route) }
  }
}

// Returns the shortest route that's free anywhere in the fabric, and doesn't reserve it.
pub fn propose(fabric: Fabric, wish: Wish, current: Route?) -> Route? {
  taken = snapshot([wish.port_a, wish.port_b] + fabric.trunks, current)
  search.find_route(fabric, taken, wish, fabric.trunks.size)
}

// Returns the tags that are taken on these segments at one moment, apart from those of `own`.
fn snapshot(segments: [SegmentId], own: Route?) -> Snapshot {
  var taken = atomic Segments[..segments] { Map.of(segments, id => (id, Segments.taken(id))) }
  if own is some(route) { search.leave_out(edit taken, route) }
  taken
}

// Takes the route's tag on all of its segments, and then frees what's left of the route that it
// replaces. If another link has the tag on any of them, it changes nothing and returns false.
pub fn reserve(link: Str, route: Route, replaces: Route? = none) -> Bool {
  // It takes the tag on the whole route and nowhere else, or gives up because the tag is taken.
  claim before Segments.hold(id, tag, holder) { route.uses_tag(id, tag) and holder == link }
  claim if result { has_taken(link, route) }
  claim if not result { Segments.hold never called and Segments.release never called }
  claim result
    or any Segments.can_hold(id, tag, holder) returned false {
      route.uses_tag(id, tag) and holder == link
    }

  // It never takes a tag before it has seen that the whole route is free.
  claim before Segments.hold(_, _, _) {
    every id: SegmentId {
      if route.crosses(id) { Segments.can_hold(id, route.tag, link) returned true }
    }
  }

  // It frees just what the link no longer needs, and only once the new route is fully reserved.
  claim before Segments.release(id, tag, holder) {
    replaces is some(before)
      and before.uses_tag(id, tag)
      and not route.uses_tag(id, tag)
      and holder == link
  }

  claim before Segments.release(_, _, _) { has_taken(link, route) }
  claim if result and replaces is some(before) {
    every id: SegmentId {
      if before.crosses(id) and not route.uses_tag(id, before.tag) {
        Segments.release(id, before.tag, link) returned _
      }
    }
  }

  wanted = route.segments()
  leftovers = if replaces is some(before) { left_behind(before, route) } else { [] }
  atomic Segments[..wanted, ..leftovers] {
    for id in wanted {
      if not Segments.can_hold(id, route.tag, link) { return false }
    }

    hold_on(wanted, route.tag, link)
    if replaces is some(before) { release_on(leftovers, before.tag, link) }
  }

  true
}

spec fn has_taken(link: Str, route: Route) -> Bool {
  every id: SegmentId {
    if route.crosses(id) { Segments.hold(id, route.tag, link) returned _ }
  }
}

// Returns the segments on which a link stops holding its old tag when it moves.
fn left_behind(from: Route, to: Route) -> List<SegmentId> {
  claim every id: SegmentId {
    result.has(id) == (from.crosses(id) and not (to.crosses(id) and to.tag == from.tag))
  }

  kept = to.segments()
  from.segments().filter(id => from.tag != to.tag or not kept.has(id))
}

// Frees the route's tag on all of its segments, and nothing else.
pub fn release(link: Str, route: Route) {
  claim before Segments.release(id, tag, holder) { route.uses_tag(id, tag) and holder == link }
  claim every id: SegmentId {
    if route.crosses(id) { Segments.release(id, route.tag, link) returned _ }
  }

  claim Segments.hold never called

  held = route.segments()
  atomic Segments[..held] { release_on(held, route.tag, link) }
}

fn hold_on(segments: [SegmentId], tag: Tag, link: Str) {
  claim every id in segments { Segments.hold(id, tag, link) returned _ }

  for i, id in segments {
    invariant every done in segments[..i] { Segments.hold(done, tag, link) returned _ }

    // allow(slow-guard): it only looks through one route's segments, to see that this one is locked
    Segments.hold(id, tag, link)
  }
}

fn release_on(segments: [SegmentId], tag: Tag, link: Str) {
  claim every id in segments { Segments.release(id, tag, link) returned _ }

  for i, id in segments {
    invariant every done in segments[..i] { Segments.release(done, tag, link) returned _ }

    // allow(slow-guard): it only looks through one route's segments, to see that this one is locked
    Segments.release(id, tag, link)
  }
}
