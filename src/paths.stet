// Paths through the fabric, with no regard for which tags are taken.
import ./fabric { Fabric, SegmentId, SwitchId, far_end }

// The part of the fabric in which a link may be placed.
pub data Corridor {
  path: List<SegmentId>,    // the first choice, and no other choice is longer
  trunks: List<SegmentId>,  // the trunks of all the choices
}

// Returns the corridor of all the shortest paths, or none if no trunks join the two switches.
pub fn shortest(fabric: Fabric, from: SwitchId, to: SwitchId) -> Corridor? {
  distances = distances_to(fabric, to)
  length = try distances[from]
  var path = List<SegmentId>(), trunks = List<SegmentId>(), level = Set.of([from])
  for left in reverse 0..length {
    // Both lists keep their order, so each level's first trunk goes on from the last level's.
    first = trunks.size
    var next = Set<SwitchId>()
    for switch in level {
      for hop in fabric.switches[switch].hops {
        if distances[hop.to] != left { continue }
        trunks.push(hop.trunk)
        next.add(hop.to)
      }
    }

    path.push(trunks[first])
    level = next
  }

  Corridor { path, trunks }
}

// Returns how many trunks lie between each switch and `goal`, or none where it can't be reached.
fn distances_to(fabric: Fabric, goal: SwitchId) -> List<Int?> {
  var distances = List<Int?>.filled(fabric.switches.size, none), waiting = Deque<(SwitchId, Int)>()
  distances[goal] = 0
  waiting.push_back((goal, 0))
  while waiting.pop_front() is some((switch, distance)) {
    for hop in fabric.switches[switch].hops {
      if distances[hop.to] is not none { continue }
      distances[hop.to] = distance + 1
      waiting.push_back((hop.to, distance + 1))
    }
  }

  distances
}

// The switch that the trunks lead to, or none if one of them doesn't go on from the one before.
pub spec fn end_of(fabric: Fabric, from: SwitchId, trunks: [SegmentId]) -> SwitchId? {
  last = trunks.last() else return from
  far_end(fabric.segments, last, try end_of(fabric, from, trunks[..trunks.size - 1]))
}

// Whether the trunks lead in order from one switch to the other, and pass no switch twice.
pub spec fn leads(fabric: Fabric, from: SwitchId, to: SwitchId, trunks: [SegmentId]) -> Bool {
  end_of(fabric, from, trunks) == to and every j in 0..=trunks.size {
    every i in 0..j {
      end_of(fabric, from, trunks[..i]) != end_of(fabric, from, trunks[..j])
    }
  }
}

pub proof fn no_gap(fabric: Fabric, from: SwitchId, trunks: [SegmentId], n: Int) {
  require 0 <= n <= trunks.size, end_of(fabric, from, trunks) is not none
  claim end_of(fabric, from, trunks[..n]) is not none
}

pub fn is_path(fabric: Fabric, from: SwitchId, to: SwitchId, trunks: [SegmentId]) -> Bool {
  claim result == leads(fabric, from, to, trunks)

  var at = from, passed = Set.of([from])
  for n, trunk in trunks {
    invariant leads(fabric, from, at, trunks[..n])
    invariant every switch: SwitchId {
      passed.has(switch) == any i in 0..=n { end_of(fabric, from, trunks[..i]) == switch }
    }

    proof if end_of(fabric, from, trunks) is not none { no_gap(fabric, from, trunks, n + 1) }
    at = fabric.across(trunk, at) else return false
    if not passed.add(at) { return false }
  }

  at == to
}
