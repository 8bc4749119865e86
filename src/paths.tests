import ./samples { Mesh, SmallSwitch }

type TrunkNumber = Size where it < 9

test "a corridor has the trunks of all the shortest open paths, and no others" (
  mesh: Mesh,
  closed: List<TrunkNumber>,
) {
  fabric = samples.fabric_of(mesh, closed.first_items(3).map(i => "t{i}"))
  for from in 0..5 {
    for to in 0..5 {
      open_or_not = samples.all_paths(fabric, from, to)
      expect are_joined(fabric, from, to) == not open_or_not.is_empty()

      all = open_or_not.filter(path => not path.any(trunk => fabric.is_closed(trunk)))
      found = shortest(fabric, from, to)
      expect found?.path == all.first()
      corridor = found else continue
      ties = all.filter(path => path.size == all[0].size)
      expect corridor.trunks.sorted() == Set.of(ties.flatten()).keys().sorted()
    }
  }
}

test "is_path accepts just the paths" (from: SmallSwitch, to: SmallSwitch) {
  fabric = samples.fabric_of([(0, 1), (1, 2), (2, 0), (2, 3), (1, 0)])
  all = samples.all_paths(fabric, from, to)

  ids = samples.ids_of(fabric, "b4 t0 t1 t2 t3 t4")  // a port, and every trunk
  for a in ids {
    for b in ids {
      for c in ids {
        trunks: List<SegmentId> = [a, b, c]
        for size in 0..=3 {
          expect is_path(fabric, from, to, trunks[..size]) == all.has(trunks[..size])
        }
      }
    }
  }
}
