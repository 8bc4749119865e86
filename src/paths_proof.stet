// The terms and lemmas that show that `shortest` finds all of the shortest paths.
part of paths

// If some trunks lead somewhere, so do the first few of them.
pub proof fn no_gap(fabric: Fabric, from: SwitchId, trunks: [SegmentId], n: Int) {
  require 0 <= n <= trunks.size, end_of(fabric, from, trunks) is not none
  claim end_of(fabric, from, trunks[..n]) is not none
}

// A path stays one if it goes on to a switch that it hasn't passed.
pub proof fn extends(fabric: Fabric, from: SwitchId, at: SwitchId, trunks: [SegmentId], hop: Hop) {
  require leads(fabric, from, at, trunks), far_end(fabric.segments, hop.trunk, at) == hop.to
  require every i in 0..=trunks.size { end_of(fabric, from, trunks[..i]) != hop.to }
  claim leads(fabric, from, hop.to, trunks + [hop.trunk])
}

spec fn distance_of(distances: Distances, switch: Int) -> Size? { try distances.get(switch) }

// The goal is at distance 0, and no other switch is.
spec fn starts_at(distances: Distances, goal: SwitchId) -> Bool {
  goal < distances.size
    and every switch, distance in distances { (distance == 0) == (switch == goal) }
}

spec fn are_within(fabric: Fabric, distances: Distances, hops: [Hop], limit: Int) -> Bool {
  every hop in hops {
    if fabric.is_open(hop.trunk) {
      distance_of(distances, hop.to) is some(distance) and distance <= limit
    }
  }
}

// If a switch has a distance, each neighbor across an open trunk is at most one further.
spec fn is_settled(fabric: Fabric, distances: Distances, switch: Int) -> Bool {
  distance = distance_of(distances, switch) else return true
  fabric.switches.get(switch) is some(here)
    and are_within(fabric, distances, here.hops, distance + 1)
}

spec fn are_distances(fabric: Fabric, distances: Distances, goal: SwitchId) -> Bool {
  starts_at(distances, goal)
    and every switch in 0..distances.size { is_settled(fabric, distances, switch) }
}

// Every switch with a distance, apart from the goal, has an open trunk that leads one nearer.
spec fn have_descents(fabric: Fabric, distances: Distances) -> Bool {
  every switch, here in fabric.switches {
    if distance_of(distances, switch) is some(distance) and distance > 0 {
      any hop in here.hops {
        fabric.is_open(hop.trunk)
          and distance_of(distances, hop.to) is some(nearer)
          and nearer == distance - 1
      }
    }
  }
}

// `found` has just the switches whose distances are known, the nearest first.
spec fn is_queue(distances: Distances, found: [(SwitchId, Size)]) -> Bool {
  (every j in 0..found.size {
    distance_of(distances, found[j].0) == found[j].1
      and every i in 0..j { found[i].1 <= found[j].1 }
  })
    and every switch, known in distances {
      known is none or any j in 0..found.size { found[j].0 == switch }
    }
}

spec fn is_at_distance(
  fabric: Fabric,
  distances: Distances,
  from: SwitchId,
  trunks: [SegmentId],
  left: Int,
) -> Bool {
  end_of(fabric, from, trunks) is some(switch)
    and distance_of(distances, switch) is some(distance)
    and distance == left
}

// Each trunk of the path is open and leads one nearer to the goal, and the last one gets there.
spec fn descends(fabric: Fabric, distances: Distances, from: SwitchId, path: [SegmentId]) -> Bool {
  fabric.are_open(path) and every i in 0..=path.size {
    is_at_distance(fabric, distances, from, path[..i], path.size - i)
  }
}

// `trunks` has all of a path's start, and `level` has the switch that it leads to.
spec fn has_start(
  fabric: Fabric,
  from: SwitchId,
  start: [SegmentId],
  trunks: [SegmentId],
  level: Set<SwitchId>,
) -> Bool {
  end_of(fabric, from, start) is some(switch)
    and level.has(switch)
    and every trunk in start { trunks.has(trunk) }
}

spec fn has_hops(
  fabric: Fabric,
  distances: Distances,
  hops: [Hop],
  left: Int,
  trunks: [SegmentId],
  next: Set<SwitchId>,
) -> Bool {
  every hop in hops {
    if fabric.is_open(hop.trunk)
        and distance_of(distances, hop.to) is some(distance)
        and distance == left {
      trunks.has(hop.trunk) and next.has(hop.to)
    }
  }
}

// A switch on an open path is no further from the goal than the rest of the path is long.
proof fn is_near_end(
  fabric: Fabric,
  distances: Distances,
  from: SwitchId,
  to: SwitchId,
  path: [SegmentId],
  i: Int,
) {
  require are_distances(fabric, distances, to),
    end_of(fabric, from, path) == to,
    fabric.are_open(path),
    0 <= i <= path.size
  claim end_of(fabric, from, path[..i]) is some(switch)
    and distance_of(distances, switch) is some(distance)
    and distance <= path.size - i
  decreases path.size - i

  if i < path.size { is_near_end(fabric, distances, from, to, path, i + 1) }
}

// No open path is shorter than the distance, and one that's no longer gets nearer with each trunk.
proof fn is_no_shortcut(
  fabric: Fabric,
  distances: Distances,
  from: SwitchId,
  to: SwitchId,
  path: [SegmentId],
) {
  require are_distances(fabric, distances, to),
    end_of(fabric, from, path) == to,
    fabric.are_open(path)
  claim distance_of(distances, from) is some(least)
    and least <= path.size
    and if least == path.size { descends(fabric, distances, from, path) }

  is_near_end(fabric, distances, from, to, path, 0)
  if distance_of(distances, from) == path.size {
    prove every i in 0..path.size + 1 {
      is_at_distance(fabric, distances, from, path[..i], path.size - i)
    } by {
      is_near_end(fabric, distances, from, to, path, i)
    }
  }
}

spec fn are_found(is_found: [Bool], hops: [Hop]) -> Bool {
  every hop in hops { is_found.get(hop.to) == true }
}

// No trunk leads out of the switches that have been found.
spec fn is_sealed(fabric: Fabric, is_found: [Bool]) -> Bool {
  every switch, here in fabric.switches {
    if is_found.get(switch) == true { are_found(is_found, here.hops) }
  }
}

proof fn stays_inside(fabric: Fabric, is_found: [Bool], from: SwitchId, path: [SegmentId]) {
  require is_sealed(fabric, is_found), is_found.get(from) == true
  claim if end_of(fabric, from, path) is some(end) { is_found.get(end) == true }
  decreases path.size

  if not path.is_empty() { stays_inside(fabric, is_found, from, path[..path.size - 1]) }
}
