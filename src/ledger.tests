import concurrency_check { Call, Timing }
import cores
import sim
import ./samples { names_of, route_of }
import ./tags { TagRange }

// Switches 0 to 3 are a square, so opposite corners have two shortest paths.
fn square() -> Fabric { samples.fabric_of([(0, 1), (1, 2), (2, 3), (3, 0)]) }

// With only two tags, the links keep getting in each other's way.
const two_tags = TagRange { low: 2, high: 3 }
const names: List<Text> = ["red", "green", "blue"]

type Corner = Size where it < 4

// A `connect` reserves a link, or moves it if it's there already.
type Step = connect(Corner, Corner) | cancel
type Steps = List<Step> where it.size <= 4
type Answer = placed(Route) | blocked(Shortage) | released

// Takes a step from Ann's port on one switch to Bo's on another.
fn take_step(fabric: Fabric, link: Str, step: Step, current: Route?) -> Answer {
  :connect(from, to) = step else {
    if current is some(route) { release(link, route) }
    return :released
  }

  (port_a, port_b) = samples.ends_on(fabric, from, to)
  wish = Wish { port_a, port_b, tags: two_tags, current: current?.tag }
  corridor = paths.shortest(fabric, from, to) else panic("the square is connected")
  match place(fabric, link, wish, corridor, current) {
    :placed(route) => :placed(route)
    :blocked(shortage) => :blocked(shortage)
  }
}

fn route_after(answer: Answer, current: Route?) -> Route? {
  match answer {
    :placed(route) => route
    :blocked(_) => current
    :released => none
  }
}

// Returns the segments on which the ledger has a link as a tag's owner.
fn held_by(fabric: Fabric, link: Str, tag: Tag) -> List<SegmentId> {
  all = List.filled_by(fabric.segments.size, id => SegmentId(id))
  all.filter(id => Segments.can_hold(id, tag, link) and Segments.taken(id).has(tag))
}

fn names_held_by(fabric: Fabric, link: Str, tag: Tag) -> Text {
  names_of(fabric, held_by(fabric, link, tag))
}

test "a release frees the link's own segments, and no others" {
  fabric = square()
  with Segments = empty(fabric) {
    red = route_of(fabric, 2, "a0 t0 b1")
    expect reserve("red", red)
    expect reserve("green", route_of(fabric, 2, "a1 t1 b2"))
    release("red", red)
    expect names_held_by(fabric, "red", 2) == "" and names_held_by(fabric, "green", 2) == "a1 b2 t1"
  }
}

test "a move that meets a taken tag takes nothing, and keeps the old route" {
  fabric = square()
  with Segments = empty(fabric) {
    red = route_of(fabric, 2, "a0 t0 b1")
    expect reserve("red", red)
    expect reserve("green", route_of(fabric, 3, "a1 t1 a2"))
    expect not reserve("red", route_of(fabric, 3, "a0 t0 t1 b2"), red)
    expect names_held_by(fabric, "red", 2) == "a0 b1 t0" and names_held_by(fabric, "red", 3) == ""

    expect reserve("red", route_of(fabric, 2, "a0 t0 t1 b2"), red)
    expect names_held_by(fabric, "red", 2) == "a0 b2 t0 t1"
  }
}

test "a link isn't refused while another hops between its two paths, since one is always free" {
  fabric = square()
  sides = [route_of(fabric, 2, "a1 t1 a2"), route_of(fabric, 2, "a3 t2 a2")]
  (port_a, port_b) = samples.ends_on(fabric, 0, 2)
  wish = Wish { port_a, port_b, tags: TagRange { low: 2, high: 2 } }
  corridor = paths.shortest(fabric, 0, 2) else panic("the square is connected")
  simulate(only: [], () => {
    with Segments = empty(fabric) {
      expect reserve("green", sides[0])
      _ = cores.map(["red", "green"], link => {
        if link == "red" {
          expect place(fabric, link, wish, corridor) is :placed(_)
        } else {
          _ = reserve(link, sides[1], sides[0])
        }
      })
    }
  })
}

// The model is each link's route, and knows nothing of the ledger.
type Model = List<Route?>

fn is_taken(model: Model, except: Int, id: SegmentId, tag: Int) -> Bool {
  for link, held in model {
    route = held else continue
    uses_it = id == route.port_a or id == route.port_b or route.trunks.has(id)
    if link != except and route.tag == tag and uses_it { return true }
  }

  false
}

fn free_routes(fabric: Fabric, model: Model, link: Int, from: Corner, to: Corner) -> List<Route> {
  all = samples.all_paths(fabric, from, to)
  (port_a, port_b) = samples.ends_on(fabric, from, to)
  var free = List<Route>()
  for trunks in all.filter(path => path.size == all[0].size) {
    for tag in 2..=3 {
      if (trunks + [port_a, port_b]).any(id => is_taken(model, link, id, tag)) { continue }
      free.push(Route { tag, port_a, trunks, port_b })
    }
  }

  free
}

fn fits(fabric: Fabric, edit model: Model, call: Call<(Int, Step), Answer>) -> Bool {
  (link, step) = call.request
  answer = call.result else return false
  if step is :connect(from, to) {
    free = free_routes(fabric, model, link, from, to)
    is_right = if answer is :placed(route) { free.has(route) } else { free.is_empty() }
    if not is_right { return false }
  }

  model[link] = route_after(answer, model[link])
  true
}

test "reservations, moves and releases on three cores fit some sequential order" (
  red: Steps,
  green: Steps,
  blue: Steps,
) {
  fabric = square()
  plans = [red, green, blue]
  with Segments = empty(fabric) {
    records = simulate(only: [], () => cores.map([0, 1, 2], link => {
      var calls = List<Call<(Int, Step), Answer>>(), current: Route? = none
      for step in [Step.connect(0, 2)] + plans[link] {
        call = concurrency_check.call((link, step), Timing {}, _ => {
          take_step(fabric, names[link], step, current)
        })

        current = route_after(call.result else panic("no caller gives up"), current)
        calls.push(call)
      }

      calls
    }))

    start: Model = [none, none, none]
    violation = concurrency_check.find_violation(
      start,
      concurrency_check.merge(records),
      (edit model, call) => fits(fabric, edit model, call),
    )
    expect violation is none
  }
}

// What each link's task has been told. While a step runs, its link is in `busy`.
locked port Told = Beliefs { begin, end, settled, must_hold }

type Beliefs { routes: Model = [none, none, none], busy: List<Step?> = [none, none, none] }

fn Beliefs.begin(edit self, link: Int, step: Step) { @busy[link] = step }

fn Beliefs.end(edit self, link: Int, take route: Route?) {
  @routes[link] = route
  @busy[link] = none
}

fn Beliefs.settled(self, link: Int) -> Route?? uses nothing {
  if @busy[link] is none { some(@routes[link]) } else { none }
}

// A link that has a route can only be without one if it's being canceled.
fn Beliefs.must_hold(self, link: Int) -> Bool uses nothing {
  @routes[link] is not none and @busy[link] is not some(:cancel)
}

// Whether these segments are two ports and one whole path between them.
fn is_whole(fabric: Fabric, held: List<SegmentId>) -> Bool {
  trunks = held.filter(id => fabric.segments[id].kind is :trunk(_, _))
  [port_a, port_b] = held.filter(id => not trunks.has(id)) else return false
  (from, to) = (fabric.port_at(port_a).switch, fabric.port_at(port_b).switch)
  samples.all_paths(fabric, from, to).any(path => path.sorted() == trunks)
}

fn rules_hold(fabric: Fabric) -> Bool {
  var owned = Set<(SegmentId, Int)>()
  for link, name in names {
    (low, high) = (held_by(fabric, name, 2), held_by(fabric, name, 3))

    // A link holds one tag on a whole path, or nothing.
    if not low.is_empty() and not high.is_empty() { return false }
    held = low + high
    if held.is_empty() and Told.must_hold(link) { return false }
    if not held.is_empty() and not is_whole(fabric, held) { return false }

    // It holds just what its task was told, and no other task was told the same.
    told = Told.settled(link) else continue
    if held != (told?.segments() else []).sorted() { return false }
    route = told else continue
    if held_by(fabric, name, route.tag) != held { return false }
    for id in held {
      if not owned.add((id, route.tag)) { return false }
    }
  }

  true
}

test "at every step, no tag has two owners and each link holds a whole path or nothing" (
  red: Steps,
  green: Steps,
  blue: Steps,
) {
  set_time_limit(120s)
  fabric = square()
  plans = [red, green, blue]
  with Segments = empty(fabric), Told = Beliefs {} {
    sim.always(
      () => rules_hold(fabric),
      () => simulate(only: [], () => {
        _ = cores.map([0, 1, 2], link => {
          var current: Route? = none
          for step in [Step.connect(0, 2)] + plans[link] {
            Told.begin(link, step)
            current = route_after(take_step(fabric, names[link], step, current), current)
            Told.end(link, current)
          }
        })
      }),
    )
  }
}
