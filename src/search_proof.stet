// The terms and lemmas that show that `find_route` finds a path, and misses none.
part of search

spec fn has_tag(layer: Layer, switch: SwitchId, tag: Int) -> Bool {
  layer.get(switch) is some(arrived) and arrived.has(tag)
}

spec fn has_any_tag(layer: Layer, switch: SwitchId) -> Bool {
  any tag: Int { has_tag(layer, switch, tag) }
}

// A switch only gets an entry when a tag comes to it.
spec fn adds_no_blank(before: Layer, after: Layer) -> Bool {
  every switch, _ in after { before.has(switch) or has_any_tag(after, switch) }
}

// No tag is at the same switch in two layers.
spec fn are_disjoint(layers: [Layer]) -> Bool {
  every j in 0..layers.size {
    every i in 0..j {
      every switch: SwitchId {
        every tag: Int {
          not (has_tag(layers[i], switch, tag) and has_tag(layers[j], switch, tag))
        }
      }
    }
  }
}

// One of the switch's trunks has the tag free, and goes to where `layer` has it.
spec fn leads_into(
  fabric: Fabric,
  taken: Snapshot,
  switch: SwitchId,
  tag: Int,
  layer: Layer,
) -> Bool {
  switch < fabric.switches.size and any hop in fabric.switches[switch].hops {
    is_free(taken, hop.trunk, tag) and has_tag(layer, hop.to, tag)
  }
}

spec fn comes_from(fabric: Fabric, taken: Snapshot, outer: Layer, inner: Layer) -> Bool {
  every switch: SwitchId {
    every tag: Int {
      if has_tag(outer, switch, tag) { leads_into(fabric, taken, switch, tag, inner) }
    }
  }
}

spec fn are_linked(fabric: Fabric, taken: Snapshot, layers: [Layer]) -> Bool {
  every i in 1..layers.size { comes_from(fabric, taken, layers[i], layers[i - 1]) }
}

// `after` is `before` together with `fresh`, and those two have nothing in common.
spec fn adds(before: Layer, fresh: Layer, after: Layer) -> Bool {
  every switch: SwitchId {
    every tag: Int {
      has_tag(after, switch, tag) == (has_tag(before, switch, tag) or has_tag(fresh, switch, tag))
        and not (has_tag(before, switch, tag) and has_tag(fresh, switch, tag))
    }
  }
}

spec fn includes(outer: Layer, inner: Layer) -> Bool {
  every switch: SwitchId {
    every tag: Int {
      if has_tag(inner, switch, tag) { has_tag(outer, switch, tag) }
    }
  }
}

// `outer` has each tag that `inner` has at this switch, across every hop that has it free.
spec fn carries_over(
  taken: Snapshot,
  inner: Layer,
  switch: SwitchId,
  hops: [Hop],
  outer: Layer,
) -> Bool {
  every hop in hops {
    every tag: Int {
      if has_tag(inner, switch, tag) and is_free(taken, hop.trunk, tag) {
        has_tag(outer, hop.to, tag)
      }
    }
  }
}

// `outer` has each of `inner`'s tags at the far end of every trunk that has it free.
spec fn carries(fabric: Fabric, taken: Snapshot, inner: Layer, outer: Layer) -> Bool {
  every switch, here in fabric.switches { carries_over(taken, inner, switch, here.hops, outer) }
}

// Each free route's tag has been seen at all of its switches that are within `depth` trunks of its
// end.
spec fn has_routes(fabric: Fabric, taken: Snapshot, wish: Wish, seen: Layer, depth: Int) -> Bool {
  every route: Route {
    if route.meets(fabric, wish) and route.is_free_in(taken) {
      has_route(fabric, route, seen, depth)
    }
  }
}

spec fn has_route(fabric: Fabric, route: Route, seen: Layer, depth: Int) -> Bool {
  every i in max(route.trunks.size - depth, 0)..=route.trunks.size {
    fabric.switch_of(route.port_a) is some(from)
      and end_of(fabric, from, route.trunks[..i]) is some(switch)
      and has_tag(seen, switch, route.tag)
  }
}

proof fn has_next_route(
  fabric: Fabric,
  taken: Snapshot,
  route: Route,
  inner: Layer,
  outer: Layer,
  depth: Int,
) {
  require depth >= 0, route.is_free_in(taken), has_route(fabric, route, inner, depth)
  require includes(outer, inner), carries(fabric, taken, inner, outer)
  claim has_route(fabric, route, outer, depth + 1)

  i = route.trunks.size - depth - 1
  if i >= 0 and fabric.switch_of(route.port_a) is some(from) {
    prove end_of(fabric, from, route.trunks[..i + 1]) is not none
    if end_of(fabric, from, route.trunks[..i + 1]) is some(near)
        and end_of(fabric, from, route.trunks[..i]) is some(far) {
      prove far_end(fabric.segments, route.trunks[i], far) == near
      prove near < fabric.switches.size
        and fabric.switches[near].hops.has(Hop { trunk: route.trunks[i], to: far })
      prove has_tag(outer, far, route.tag)
    }
  }
}

proof fn has_next_routes(
  fabric: Fabric,
  taken: Snapshot,
  wish: Wish,
  inner: Layer,
  outer: Layer,
  depth: Int,
) {
  require depth >= 0, has_routes(fabric, taken, wish, inner, depth)
  require includes(outer, inner), carries(fabric, taken, inner, outer)
  claim has_routes(fabric, taken, wish, outer, depth + 1)

  prove every route: Route {
    if route.meets(fabric, wish) and route.is_free_in(taken) {
      has_route(fabric, route, outer, depth + 1)
    }
  } by {
    has_next_route(fabric, taken, route, inner, outer, depth)
  }
}

// Once no tag can spread any further, the search has seen routes of every length.
proof fn has_longer_routes(
  fabric: Fabric,
  taken: Snapshot,
  wish: Wish,
  seen: Layer,
  depth: Int,
  limit: Int,
) {
  require 0 <= depth <= limit,
    has_routes(fabric, taken, wish, seen, depth),
    carries(fabric, taken, seen, seen)
  claim has_routes(fabric, taken, wish, seen, limit)
  decreases limit - depth

  if depth < limit {
    has_next_routes(fabric, taken, wish, seen, seen, depth)
    has_longer_routes(fabric, taken, wish, seen, depth + 1, limit)
  }
}

// A free route that's no longer than the search is deep has brought its tag to port A's switch.
proof fn starts_at_port_a(fabric: Fabric, taken: Snapshot, wish: Wish, seen: Layer, depth: Int) {
  require has_routes(fabric, taken, wish, seen, depth)
  claim every route: Route {
    if route.meets(fabric, wish) and route.is_free_in(taken) and route.trunks.size <= depth {
      fabric.switch_of(wish.port_a) is some(from) and has_tag(seen, from, route.tag)
    }
  }
}

// A path is made of the fabric's trunks, and uses each at most once.
pub proof fn has_only_trunks(fabric: Fabric, route: Route) {
  require route.is_path(fabric)
  claim every id in route.trunks {
    fabric.switch_of(id) is none and fabric.open_trunks.has(id) == fabric.is_open(id)
  }

  claim if fabric.are_open(route.trunks) { route.trunks.size <= fabric.open_trunks.size }

  trunks = route.trunks
  if fabric.switch_of(route.port_a) is some(from) {
    prove every i in 0..trunks.size {
      end_of(fabric, from, trunks[..i]) is some(near)
        and end_of(fabric, from, trunks[..i + 1]) is some(far)
        and far_end(fabric.segments, trunks[i], near) == far
    } by {
      paths.no_gap(fabric, from, trunks, i + 1)
    }

    // To use a trunk twice, it would have to pass a switch twice.
    prove every j in 0..trunks.size {
      every i in 0..j { trunks[i] != trunks[j] }
    }

    if fabric.are_open(trunks) { pigeonhole(trunks, id => id, fabric.open_trunks) }
  }
}
