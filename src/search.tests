import sim
import ./samples { Mesh, SmallSwitch }

type SmallTag = Tag where it <= 4
type Hops = Int where 0 <= it <= 5

// Segment i has the tags of `taken[i]`.
fn snapshot_of(taken: [List<Size>]) -> Snapshot {
  Map.of_pairs(List.filled_by(taken.size, id => (SegmentId(id), BitSet.of(taken[id]))))
}

test "the route is the best of all the paths and tags" (
  mesh: Mesh,
  from: SmallSwitch,
  to: SmallSwitch,
  current: SmallTag?,
  max_trunks: Hops,
) {
  // With a ring under the mesh, most pairs of switches have several paths.
  fabric = samples.fabric_of(samples.ring + mesh.first_items(4))
  small: List<Size> = [2, 3, 4]
  taken = fabric.segments.map(_ => small.filter(_ => Sim.below(3) == 0))
  (port_a, port_b) = samples.ends_on(fabric, from, to)
  wish = Wish { port_a, port_b, tags: TagRange { low: 2, high: 4 }, current }

  var free = List<Route>()
  for trunks in samples.all_paths(fabric, from, to).filter(path => path.size <= max_trunks) {
    for tag in 2..=4 {
      if (trunks + [port_a, port_b]).any(id => taken[id].has(tag)) { continue }
      free.push(Route { tag, port_a, trunks, port_b })
    }
  }

  best = free.min_by(route => (route.trunks.size, route.tag != current, route.tag))
  expect find_route(fabric, snapshot_of(taken), wish, max_trunks) == best
}

test "a search stays on the snapshot's trunks" {
  fabric = samples.fabric_of([(0, 1), (0, 2), (2, 1)])
  var taken = snapshot_of(fabric.segments.map(_ => List<Size>()))
  taken.swap_remove(samples.id_of(fabric, "t0"))
  (port_a, port_b) = samples.ends_on(fabric, 0, 1)
  route = find_route(fabric, taken, Wish { port_a, port_b, tags: tags.all }, 5)
  expect route?.trunks == samples.ids_of(fabric, "t1 t2")
}

fn line() -> Fabric { samples.fabric_of([(0, 1), (1, 2), (2, 3)]) }

// Tags 2 and 3 are asked for along the line. `taken` has the tags on a0, b3, t0, t1 and t2.
fn shortage(taken: List<List<Size>>) -> Shortage {
  ids = samples.ids_of(line(), "a0 b3 t0 t1 t2")
  snapshot = Map.of_pairs(List.filled_by(ids.size, i => (ids[i], BitSet.of(taken[i]))))
  wish = Wish { port_a: ids[0], port_b: ids[1], tags: TagRange { low: 2, high: 3 } }
  explain(snapshot, wish, ids[2..])
}

fn blocker(name: Str, has_all: Bool) -> Blocker {
  Blocker { segment: samples.id_of(line(), name), has_all }
}

test "a trunk that has every candidate is named before one that has the last" {
  expect shortage([[], [], [2], [3], [2, 3]])
    == Shortage { at_port: none, at_trunk: blocker("t2", has_all: true) }
  expect shortage([[], [], [2], [3], [3]])
    == Shortage { at_port: none, at_trunk: blocker("t1", has_all: false) }
}

test "a tag that's taken on a port isn't a candidate on the trunks" {
  expect shortage([[], [2], [2], [3], []])
    == Shortage { at_port: none, at_trunk: blocker("t1", has_all: true) }
}

test "a full port is named, and so is a full trunk behind it" {
  expect shortage([[2], [3], [], [], []])
    == Shortage { at_port: blocker("b3", has_all: false), at_trunk: none }
  expect shortage([[2, 3], [], [], [2, 3], []])
    == Shortage { at_port: blocker("a0", has_all: true), at_trunk: blocker("t1", has_all: true) }
}

test "a wish can be met just if it has a route" (mesh: Mesh, from: SmallSwitch, to: SmallSwitch) {
  fabric = samples.fabric_of(mesh)
  small: List<Size> = [2, 3, 4]
  taken = fabric.segments.map(_ => small.filter(_ => Sim.below(3) == 0))
  (port_a, port_b) = samples.ends_on(fabric, from, to)
  wish = Wish { port_a, port_b, tags: TagRange { low: 2, high: 3 } }
  expect can_meet(fabric, snapshot_of(taken), wish)
    == (find_route(fabric, snapshot_of(taken), wish, 9) is not none)
}
