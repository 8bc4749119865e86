// Paths through the fabric, with no regard for which tags are taken.
part paths_proof

import ./fabric { Fabric, Hop, SegmentId, SwitchId, far_end }

// The part of the fabric in which a link may be placed.
pub data Corridor {
  path: List<SegmentId>,    // the first choice, and no other choice is longer
  trunks: List<SegmentId>,  // the trunks of all the choices
}

// Whether the first choice is a shortest open path, and the corridor has every open path that's as
// short, and no closed trunk.
pub spec fn Corridor.has_shortest(self, fabric: Fabric, from: SwitchId, to: SwitchId) -> Bool {
  is_open_path(fabric, from, to, @path)
    and fabric.are_open(@trunks)
    and every other: List<SegmentId> {
      if is_open_path(fabric, from, to, other) and other.size <= @path.size {
        other.size == @path.size and every trunk in other { @trunks.has(trunk) }
      }
    }
}

// Returns the corridor of all the shortest open paths, or none if no open trunks join the two
// switches.
pub fn shortest(fabric: Fabric, from: SwitchId, to: SwitchId) -> Corridor? {
  claim if result is some(corridor) { corridor.has_shortest(fabric, from, to) }
  claim if result is none {
    every other: List<SegmentId> { not is_open_path(fabric, from, to, other) }
  }

  distances = distances_to(fabric, to)
  prove every other: List<SegmentId> {
    if is_open_path(fabric, from, to, other) {
      distance_of(distances, from) is some(least)
        and least <= other.size
        and if least == other.size { descends(fabric, distances, from, other) }
    }
  } by {
    is_no_shortcut(fabric, distances, from, to, other)
  }

  length = try distances[from]
  Corridor {
    path: first_descent(fabric, distances, from, length),
    trunks: all_descents(fabric, distances, from, length),
  }
}

// Whether any trunks join two switches, even closed ones.
pub fn are_joined(fabric: Fabric, from: SwitchId, to: SwitchId) -> Bool {
  claim if not result {
    every other: List<SegmentId> { not leads(fabric, from, to, other) }
  }

  var is_found = List.filled(fabric.switches.size, false), waiting: List<SwitchId> = [from]
  is_found[from] = true
  while waiting.pop() is some(switch) {
    // A switch that's been found is still waiting, or else its neighbors have been found too.
    invariant every id, here in fabric.switches {
      not is_found[id] or waiting.has(id) or are_found(is_found, here.hops)
    }

    for i, hop in fabric.switches[switch].hops {
      invariant every id, here in fabric.switches {
        id == switch or not is_found[id] or waiting.has(id) or are_found(is_found, here.hops)
      }

      invariant are_found(is_found, fabric.switches[switch].hops[..i])

      if is_found[hop.to] { continue }
      is_found[hop.to] = true
      waiting.push(hop.to)
    }
  }

  prove every other: List<SegmentId> {
    if leads(fabric, from, to, other) { is_found.get(to) == true }
  } by {
    stays_inside(fabric, is_found, from, other)
  }

  is_found[to]
}

// How many open trunks lie between each switch and some goal, or none where it can't be reached.
type Distances = List<Size?>

// Returns the path that leaves each switch by its first open trunk toward the goal.
fn first_descent(
  fabric: Fabric,
  distances: Distances,
  from: SwitchId,
  length: Size,
) -> List<SegmentId> {
  proved require distance_of(distances, from) == length and distances.size == fabric.switches.size
  proved require have_descents(fabric, distances)
  claim never panics
  claim result.size == length and descends(fabric, distances, from, result)

  var path = List<SegmentId>(), at = from
  for left in reverse 0..length {
    invariant path.size == length - left and end_of(fabric, from, path) == at
    invariant every i in 0..=path.size {
      is_at_distance(fabric, distances, from, path[..i], length - i)
    }

    hop = fabric.switches[at].hops.first_where(hop => {
      distances[hop.to] == left and not fabric.is_closed(hop.trunk)
    }) else panic("a switch's distance came from a neighbor's")

    path.push(hop.trunk)
    at = hop.to
  }

  path
}

// Returns the trunks of all the open paths that get nearer to the goal at every switch.
fn all_descents(
  fabric: Fabric,
  distances: Distances,
  from: SwitchId,
  length: Size,
) -> List<SegmentId> {
  claim fabric.are_open(result)
  claim every path: List<SegmentId> {
    if path.size == length and descends(fabric, distances, from, path) {
      every trunk in path { result.has(trunk) }
    }
  }

  var trunks = List<SegmentId>(), level = Set.of([from])
  for left in reverse 0..length {
    // Every such path has been followed as far as this level.
    invariant every path: List<SegmentId> {
      if path.size == length and descends(fabric, distances, from, path) {
        has_start(fabric, from, path[..length - left], trunks, level)
      }
    }

    spec before = trunks
    next = descend(fabric, distances, level, left, edit trunks)
    prove every path: List<SegmentId> {
      if path.size == length and descends(fabric, distances, from, path) {
        has_start(fabric, from, path[..length - left], trunks, next)
      }
    } by {
      prove has_start(fabric, from, path[..length - left - 1], before, level)
      prove is_at_distance(fabric, distances, from, path[..length - left], left)
    }

    level = next
  }

  trunks
}

// Adds the open trunks from a level's switches to those at the distance `left`, and returns those.
fn descend(
  fabric: Fabric,
  distances: Distances,
  level: Set<SwitchId>,
  left: Int,
  edit trunks: List<SegmentId>,
) -> Set<SwitchId> {
  claim every trunk in old trunks { trunks.has(trunk) }
  claim if fabric.are_open(old trunks) { fabric.are_open(trunks) }
  claim every switch in level {
    switch < fabric.switches.size
      and has_hops(fabric, distances, fabric.switches[switch].hops, left, trunks, result)
  }

  var next = Set<SwitchId>()
  for switch in level {
    spec next_before = next
    for i, hop in fabric.switches[switch].hops {
      invariant every reached in next_before { next.has(reached) }
      invariant has_hops(fabric, distances, fabric.switches[switch].hops[..i], left, trunks, next)

      if distances[hop.to] != left or fabric.is_closed(hop.trunk) { continue }
      trunks.push(hop.trunk)
      next.add(hop.to)
    }
  }

  next
}

fn distances_to(fabric: Fabric, goal: SwitchId) -> Distances {
  claim are_distances(fabric, result, goal) and have_descents(fabric, result)
  claim result.size == fabric.switches.size

  // `found` is the queue of a breadth-first search, and the first `done` have left it.
  var distances: Distances = List.filled(fabric.switches.size, none)
  var found: List<(SwitchId, Size)> = [(goal, 0)], done = 0
  distances[goal] = 0
  while done < found.size {
    invariant distances.size == fabric.switches.size and starts_at(distances, goal)

    // The queue is in order, so a neighbor that has a distance already is at most one further.
    invariant 0 <= done <= found.size and is_queue(distances, found)

    (switch, distance) = found[done]
    for i, hop in fabric.switches[switch].hops {
      invariant done < found.size
        and found[done] == (switch, distance)
        and is_queue(distances, found)
      invariant found[found.size - 1].1 <= distance + 1
      invariant every j in 0..done { is_settled(fabric, distances, found[j].0) }
      invariant are_within(fabric, distances, fabric.switches[switch].hops[..i], distance + 1)

      if distances[hop.to] is not none or fabric.is_closed(hop.trunk) { continue }
      prove fabric.switches[hop.to].hops.has(Hop { trunk: hop.trunk, to: switch })
      distances[hop.to] = distance + 1
      found.push((hop.to, distance + 1))
    }

    done += 1
  }

  distances
}

// The switch that the trunks lead to, or none if one of them doesn't go on from the one before.
pub spec fn end_of(fabric: Fabric, from: SwitchId, trunks: [SegmentId]) -> SwitchId? {
  last = trunks.last() else return from
  far_end(fabric.segments, last, try end_of(fabric, from, trunks[..trunks.size - 1]))
}

// Whether the trunks lead in order from one switch to the other, and pass no switch twice.
pub spec fn leads(fabric: Fabric, from: SwitchId, to: SwitchId, trunks: [SegmentId]) -> Bool {
  end_of(fabric, from, trunks) == to and every j in 0..=trunks.size {
    every i in 0..j {
      end_of(fabric, from, trunks[..i]) != end_of(fabric, from, trunks[..j])
    }
  }
}

pub spec fn is_open_path(
  fabric: Fabric,
  from: SwitchId,
  to: SwitchId,
  trunks: [SegmentId],
) -> Bool {
  leads(fabric, from, to, trunks) and fabric.are_open(trunks)
}

pub fn is_path(fabric: Fabric, from: SwitchId, to: SwitchId, trunks: [SegmentId]) -> Bool {
  claim result == leads(fabric, from, to, trunks)

  var at = from, passed = Set.of([from])
  for n, trunk in trunks {
    invariant leads(fabric, from, at, trunks[..n])
    invariant every switch: SwitchId {
      passed.has(switch) == any i in 0..=n { end_of(fabric, from, trunks[..i]) == switch }
    }

    proof if end_of(fabric, from, trunks) is not none { no_gap(fabric, from, trunks, n + 1) }
    at = fabric.across(trunk, at) else return false
    if not passed.add(at) { return false }
  }

  at == to
}
