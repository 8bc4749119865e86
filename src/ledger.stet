// The tags in use across the fabric, which tasks on several cores take and free at the same time.
//
// Calls for different links may overlap in any way. The calls for one link must not, since its
// caller is the one who knows its route.
import bitset { BitSet }
import ./fabric { Fabric, SegmentId }
import ./holdings { Holdings }
import ./paths { Corridor }
import ./search { Route, Shortage, Snapshot, Wish }
import ./tags { Tag }

// Its provider is a list with an element, and so a lock, for each of the fabric's segments.
pub port Segments {
  taken(segment: Int) readonly -> BitSet
  can_hold(segment: Int, tag: Tag, link: Str) readonly -> Bool
  hold(segment: Int, tag: Tag, link: Str)
  release(segment: Int, tag: Tag, link: Str)
}

pub locked type SegmentTags { holdings: Holdings }

pub SegmentTags is Segments {
  fn taken(self, _segment: Int) -> BitSet {
    claim every tag: Tag { result.has(tag) == @holdings.holders.has(tag) }

    @holdings.taken
  }

  fn can_hold(self, _segment: Int, tag: Tag, link: Str) -> Bool {
    claim result == not (@holdings.holders.get(tag) is some(holder) and holder != link)

    @holdings.can_hold(tag, link)
  }

  fn hold(edit self, _segment: Int, tag: Tag, link: Str) {
    claim @holdings.holders.get(tag) == link and @holdings.differs_only_at(tag, old @holdings)

    @holdings.hold(tag, link)
  }

  fn release(edit self, _segment: Int, tag: Tag, link: Str) {
    claim not @holdings.holders.has(tag) and @holdings.differs_only_at(tag, old @holdings)

    @holdings.release(tag, link)
  }
}

// Returns a provider in which every tag is free.
pub fn empty(fabric: Fabric) -> List<SegmentTags> {
  // A list of providers can't be empty, though a new site's fabric may be.
  List.filled_by(max(fabric.segments.size, 1), _ => SegmentTags { holdings: Holdings.new() })
}

pub type Placement = placed(Route) | blocked(Shortage)

// Gives a link a route in the corridor, in place of its `current` one if it has one.
pub fn place(
  fabric: Fabric,
  link: Str,
  wish: Wish,
  corridor: Corridor,
  current: Route? = none,
) -> Placement {
  // It returns the one route that it reserved. A link that's blocked keeps what it had.
  claim before reserve(name, _, replaced) {
    name == link and replaced == current and reserve never returned true
  }

  claim if result is :placed(route) {
    reserve(link, route, current) returned true
      and route.meets(fabric, wish)
      and route.trunks.size <= corridor.path.size
      and every trunk in route.trunks { corridor.trunks.has(trunk) }
  }

  claim if result is :blocked(_) { reserve never returned true }
  claim never uses Segments.hold except [reserve]
  claim never uses Segments.release except [reserve]

  // A refusal explains a snapshot of the whole corridor, in which no route was free.
  claim before snapshot(ids, own) {
    ids == [wish.port_a, wish.port_b] + corridor.trunks and own == current
  }

  claim if result is :blocked(shortage) {
    last snapshot returned taken
      and shortage == search.explain(taken, wish, corridor.path)
      and every route: Route {
        if route.meets(fabric, wish)
            and route.trunks.size <= corridor.path.size
            and every trunk in route.trunks { corridor.trunks.has(trunk) } {
          any id: SegmentId { route.crosses(id) and search.is_taken(taken, id, route.tag) }
        }
      }
  }

  segments = [wish.port_a, wish.port_b] + corridor.trunks

  // The search holds no lock, so another link may take the tag first. Then it searches again.
  loop {
    taken = snapshot(segments, current)
    route = search.find_route(fabric, taken, wish, corridor.path.size)
      else return :blocked(search.explain(taken, wish, corridor.path))
    proof search.has_only_trunks(fabric, route)
    if reserve(link, route, current) { return :placed(route) }
  }
}

// Returns the shortest open route that's free anywhere in the fabric, and doesn't reserve it.
pub fn propose(fabric: Fabric, wish: Wish, current: Route?) -> Route? {
  claim before snapshot(ids, own) {
    ids == [wish.port_a, wish.port_b] + fabric.open_trunks and own == current
  }

  claim last snapshot returned taken
    and if result is some(route) { route.meets(fabric, wish) and route.is_free_in(taken) }
  claim last snapshot returned taken and every other: Route {
    if other.meets(fabric, wish) and other.is_free_in(taken) {
      result is some(route) and route.trunks.size <= other.trunks.size
    }
  }

  claim if result is some(route) { fabric.are_open(route.trunks) }
  claim Segments.hold never called and Segments.release never called

  taken = snapshot([wish.port_a, wish.port_b] + fabric.open_trunks, current)
  prove every other: Route {
    if other.meets(fabric, wish) and other.is_free_in(taken) {
      other.trunks.size <= fabric.open_trunks.size
    }
  } by {
    search.has_only_trunks(fabric, other)
    prove fabric.are_open(other.trunks)
  }

  search.find_route(fabric, taken, wish, fabric.open_trunks.size)
}

// Whether a route is free for a link that has the `current` one.
pub fn is_free(route: Route, current: Route?) -> Bool {
  claim before snapshot(_, own) { own == current }
  claim last snapshot returned taken and result == route.is_free_in(taken)
  claim Segments.hold never called and Segments.release never called

  segments = route.segments()
  taken = snapshot(segments, current)
  segments.all(id => taken.get(id)?.has(route.tag) == false)
}

// Returns the tags that are taken on these segments at one moment, apart from those of `own`.
fn snapshot(segments: [SegmentId], own: Route?) -> Snapshot {
  claim every id: SegmentId { result.has(id) == segments.has(id) }
  claim every id in segments {
    any Segments.taken(asked) returned answer {
      asked == id and every tag: Int {
        search.is_taken(result, id, tag)
          == (answer.has(tag) and not (own is some(route) and route.uses_tag(id, tag)))
      }
    }
  }

  var taken = atomic Segments[..segments] { taken_on(segments) }
  if own is some(route) { search.leave_out(edit taken, route) }
  taken
}

// The loops that run in an `atomic` block are inline, so that the compiler can see that their
// segments are locked. Otherwise each call would search the list of them at run time.
inline fn taken_on(segments: [SegmentId]) -> Snapshot {
  claim every id: SegmentId { result.has(id) == segments.has(id) }
  claim every id in segments { is_as_read(result, id) }

  var taken: Snapshot = Map()
  taken.reserve(segments.size)
  for id in segments { taken[id] = Segments.taken(id) }
  taken
}

spec fn is_as_read(taken: Snapshot, id: SegmentId) -> Bool {
  any Segments.taken(asked) returned answer {
    asked == id and taken.get(id) is some(kept) and identical(kept, answer)
  }
}

// Takes the route's tag on all of its segments, and then frees what's left of the route that it
// replaces. If another link has the tag on any of them, it changes nothing and returns false.
pub fn reserve(link: Str, route: Route, replaces: Route? = none) -> Bool {
  // It takes the tag on the whole route and nowhere else, or gives up because the tag is taken.
  claim before Segments.hold(id, tag, holder) { route.uses_tag(id, tag) and holder == link }
  claim if result { has_taken(link, route) }
  claim if not result { Segments.hold never called and Segments.release never called }
  claim result
    or any Segments.can_hold(id, tag, holder) returned false {
      route.uses_tag(id, tag) and holder == link
    }

  // It never takes a tag before it has seen that the whole route is free.
  claim before Segments.hold(_, _, _) {
    every id: SegmentId {
      if route.crosses(id) { Segments.can_hold(id, route.tag, link) returned true }
    }
  }

  // It frees just what the link no longer needs, and only once the new route is fully reserved.
  claim before Segments.release(id, tag, holder) {
    replaces is some(before)
      and before.uses_tag(id, tag)
      and not route.uses_tag(id, tag)
      and holder == link
  }

  claim before Segments.release(_, _, _) { has_taken(link, route) }
  claim if result and replaces is some(before) {
    every id: SegmentId {
      if before.crosses(id) and not route.uses_tag(id, before.tag) {
        Segments.release(id, before.tag, link) returned _
      }
    }
  }

  wanted = route.segments()
  leftovers = if replaces is some(before) { left_behind(before, route) } else { [] }
  atomic Segments[..wanted, ..leftovers] {
    for id in wanted {
      if not Segments.can_hold(id, route.tag, link) { return false }
    }

    hold_on(wanted, route.tag, link)
    if replaces is some(before) { release_on(leftovers, before.tag, link) }
  }

  true
}

spec fn has_taken(link: Str, route: Route) -> Bool {
  every id: SegmentId {
    if route.crosses(id) { Segments.hold(id, route.tag, link) returned _ }
  }
}

// Returns the segments on which a link stops holding its old tag when it moves.
fn left_behind(from: Route, to: Route) -> List<SegmentId> {
  claim every id: SegmentId {
    result.has(id) == (from.crosses(id) and not (to.crosses(id) and to.tag == from.tag))
  }

  kept = to.segments()
  from.segments().filter(id => from.tag != to.tag or not kept.has(id))
}

// Frees the route's tag on all of its segments, and nothing else.
pub fn release(link: Str, route: Route) {
  claim before Segments.release(id, tag, holder) { route.uses_tag(id, tag) and holder == link }
  claim every id: SegmentId {
    if route.crosses(id) { Segments.release(id, route.tag, link) returned _ }
  }

  claim Segments.hold never called

  held = route.segments()
  atomic Segments[..held] { release_on(held, route.tag, link) }
}

inline fn hold_on(segments: [SegmentId], tag: Tag, link: Str) {
  claim every id in segments { Segments.hold(id, tag, link) returned _ }

  for id in segments { Segments.hold(id, tag, link) }
}

inline fn release_on(segments: [SegmentId], tag: Tag, link: Str) {
  claim every id in segments { Segments.release(id, tag, link) returned _ }

  for id in segments { Segments.release(id, tag, link) }
}
