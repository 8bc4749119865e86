import random
import ./samples { Mesh }
import ./tags { Tag, TagRange }

const small_tags: List<Size> = [2, 3, 4, 5]

test "a link is said to have a route just if a search finds one, as tags come and go" (
  more: Mesh,
  seed: u64,
) {
  var rng = random.new(seed)
  closed = List.filled_by(9, i => "t{i}").filter(_ => rng.chance(0.25))
  fabric = samples.fabric_of(samples.ring + more.first_items(4), closed)
  var taken: Snapshot = Map()
  for id, segment in fabric.segments {
    if not segment.is_closed {
      taken[id] = BitSet.of(small_tags.filter(_ => rng.chance(0.3)))
    }
  }

  var usage = Usage.new(taken)
  for _ in 0..20 {
    // A link takes a tag along any path, however long.
    (from, to) = (rng.below(5), rng.below(5))
    trunks = rng.choice(samples.all_paths(fabric, from, to)) else panic("the ring joins them")
    (port_a, port_b) = samples.ends_on(fabric, from, to)
    own = Route { tag: Tag(2 + rng.below(4)), port_a, trunks, port_b }
    usage.hold(own)
    var without_own = copy usage.taken
    search.leave_out(edit without_own, own)

    range = TagRange { low: Tag(2 + rng.below(2)), high: Tag(4 + rng.below(2)) }
    wish = Wish { port_a, port_b, tags: range }
    asked = small_tags.filter(_ => rng.chance(0.5))
    is_found = asked.filter(tag => range.has(tag)).any(tag => {
      just_one = Wish { ..wish, tags: TagRange { low: Tag(tag), high: Tag(tag) } }
      search.find_route(fabric, without_own, just_one, 9) is not none
    })

    expect usage.has_route_on(fabric, wish, own, BitSet.of(asked)) == is_found

    // This asks a copy, so that the islands only go when the tag does.
    var searched = copy usage
    expect searched.has_route(fabric, wish, own)
      == (search.find_route(fabric, without_own, wish, 9) is not none)
    expect searched.taken == usage.taken

    if rng.chance(0.7) {
      usage.release(own)
      expect usage.taken == without_own
    }
  }
}
