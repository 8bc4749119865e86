import random
import ./samples { Mesh }
import ./tags { TagRange }

const small_tags: List<Size> = [2, 3, 4, 5]

test "islands say that there's a route just if a search finds one, as tags come and go" (
  more: Mesh,
  seed: u64,
) {
  var rng = random.new(seed)
  ring: Mesh = [(0, 1), (1, 2), (2, 3), (3, 4), (4, 0)]
  closed = List.filled_by(9, i => "t{i}").filter(_ => rng.chance(0.25))
  fabric = samples.fabric_of(ring + more.first_items(4), closed)
  var taken: Snapshot = Map(), islands = Islands.new()
  for id, segment in fabric.segments {
    if not segment.is_closed {
      taken[id] = BitSet.of(small_tags.filter(_ => rng.chance(0.3)))
    }
  }

  for _ in 0..20 {
    // A link takes a tag along any path, however long.
    (from, to) = (rng.below(5), rng.below(5))
    trunks = rng.choice(samples.all_paths(fabric, from, to)) else panic("the ring joins them")
    own = Route { tag: Tag(2 + rng.below(4)), port_a: 2 * from, trunks, port_b: 2 * to + 1 }
    for id in own.segments() {
      if edit taken.get(id) is some(on_segment) { on_segment.add(own.tag) }
    }

    islands.forget(own.tag)
    var without_own = copy taken
    search.leave_out(edit without_own, own)

    range = TagRange { low: Tag(2 + rng.below(2)), high: Tag(4 + rng.below(2)) }
    wish = Wish { port_a: own.port_a, port_b: own.port_b, tags: range }
    asked = small_tags.filter(_ => rng.chance(0.5))
    is_found = asked.filter(tag => range.has(tag)).any(tag => {
      just_one = Wish { ..wish, tags: TagRange { low: Tag(tag), high: Tag(tag) } }
      search.find_route(fabric, without_own, just_one, 9) is not none
    })

    expect islands.has_route(fabric, taken, wish, own, BitSet.of(asked)) == is_found

    if rng.chance(0.7) {
      taken = without_own
      islands.forget(own.tag)
    }
  }
}
