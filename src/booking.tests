import sim
import ./fabric { SegmentId }
import ./samples { Mesh, SmallSwitch }

// Switches 0, 1 and 2 are a triangle. Switch 0 also has a port of Cy's.
fn triangle() -> Fabric {
  var fabric = samples.fabric_of([(0, 1), (1, 2), (2, 0)])
  fabric.add_ports("port,member,switch\nc0,Cy,s0\n")
  fabric
}

fn run_rows(fabric: Fabric, rows: [Text]) -> Result {
  text = "action,link,port_a,port_b,tags,via\n{rows.join("\n")}\n"
  run(fabric, Register.empty(), batch.parse(fabric, text))
}

// Returns the last row's outcome, and the saved links without their header.
fn after(rows: List<Text>) -> (Outcome, List<Text>) {
  result = run_rows(triangle(), rows)
  saved = result.register.to_csv(triangle())
  (result.outcomes[rows.size - 1], saved.lines()[1..].map(line => "{line}"))
}

test "links take the lowest free tag, and a cancellation frees one for the rows below it" {
  (_, saved) = after([
    "reserve,x,a0,b1,,",
    "reserve,y,b0,a1,,",
    "cancel,x,,,,",
    "reserve,w,c0,a1,,",
  ])
  expect saved == ["w,c0,a1,2,t0,2-4094", "y,b0,a1,3,t0,2-4094"]
}

test "a move keeps its tag if it can, and otherwise stays in the link's range" {
  start: List<Text> = ["reserve,y,a0,b1,7,", "reserve,x,a0,b1,7-9,", "cancel,y,,,,"]
  expect after(start + ["move,x,a0,b2,,"]).1 == ["x,a0,b2,8,t2,7-9"]
  expect after(start + ["reserve,z,c0,a2,8,", "move,x,a0,b2,,"]).1[0] == "x,a0,b2,7,t2,7-9"
  expect after(start + ["move,x,a0,b1,20,t2 t1"]).1 == ["x,a0,b1,20,t2 t1,20"]
}

test "a link whose move is blocked stays where it was, and still holds its tag" {
  rows: List<Text> = ["reserve,x,a0,b1,7,", "reserve,z,c0,a2,7,", "move,x,a0,b2,,"]
  (outcome, saved) = after(rows)
  expect outcome is :blocked(_) and saved == ["x,a0,b1,7,t0,7", "z,c0,a2,7,t2,7"]
  expect after(rows + ["reserve,y,b0,a1,7,"]).0 is :blocked(_)
}

test "a request that's already met changes nothing" {
  row = each("reserve,x,a0,b1,7-9,", "reserve,x,b1,a0,,t1 t2", "move,x,a0,b1,,")
  (outcome, saved) = after(["reserve,x,a0,b1,7-9,t2 t1", row])
  expect outcome is :unchanged(_) and saved == ["x,a0,b1,7,t2 t1,7-9"]
}

test "a request that doesn't fit the links is rejected" {
  (row, reason) = each(
    ("reserve,x,a0,b2,,", "another link has that name"),
    ("reserve,x,a0,b1,8,", "another link has that name"),
    ("move,x,c0,b1,,", "a move can't change the link's members"),
    ("move,y,a0,b2,,", "there's no such link"),
    ("cancel,y,,,,", "there's no such link"),
  )
  (outcome, saved) = after(["reserve,x,a0,b1,7,", row])
  expect outcome == :rejected(reason) and saved == ["x,a0,b1,7,t0,7"]
}

// Returns the trunks and the tag that are proposed for one of the rows.
fn proposal_for(index: Int, rows: List<Text>) -> Text {
  :blocked(refusal) = run_rows(triangle(), rows).outcomes[index] else return "not blocked"
  refusal.proposal.map(route => "{route.trunks} {route.tag}") else "none"
}

test "a proposal doesn't use the tag of another link that has taken the request's name" {
  start: List<Text> = ["reserve,x,a0,b1,7,", "reserve,y,c0,a1,7,"]
  expect proposal_for(1, start) == "[12, 11] 7"
  expect proposal_for(1, start + ["reserve,y,b0,a2,7,"]) == "none"
}

test "a move's proposal may use what its link holds, but not if that's now other members' link" {
  start: List<Text> = ["reserve,x,a0,b1,7,", "reserve,y,c0,a2,7,", "move,y,c0,a1,,"]
  expect proposal_for(2, start) == "[12, 11] 7"
  expect proposal_for(2, start + ["cancel,y,,,,", "reserve,y,b0,a2,7,"]) == "none"
}

test "a trunk holds 4,093 links, from tag 2 to tag 4094, and no more" {
  rows = List.filled_by(4093, i => "reserve,x{i},a0,b1,,") + ["reserve,last,b0,a1,,"]
  result = run_rows(triangle(), rows)
  expect result.register.links.map(link => Int(link.route.tag)).sorted()
    == List.filled_by(4093, i => i + 2)
  expect result.outcomes[4093] is :blocked(refusal) and refusal.shortage.at_trunk?.segment == 10
}

// The model runs the rows one by one, and tries every path and tag for each.
type Verb = reserve | move | cancel
data ModelRow { verb: Verb, name: Text, from: SmallSwitch, to: SmallSwitch, tags: tags.TagRange }

// Few names and tags, so that the rows often meet.
fn random_row() -> ModelRow {
  low = 2 + Sim.below(2)
  ModelRow {
    verb: sim.one_of([Verb.reserve, :reserve, :reserve, :move, :move, :cancel]),
    name: "x{Sim.below(6)}",
    from: Sim.below(5),
    to: Sim.below(5),
    tags: tags.TagRange { low, high: low + Sim.below(2) },
  }
}

fn ModelRow.text(self) -> Text { "{@verb},{@name},a{@from},b{@to},{@tags}," }

fn uses_tag(link: Link, id: SegmentId, tag: Int) -> Bool {
  route = link.route
  route.tag == tag and (id == route.port_a or id == route.port_b or route.trunks.has(id))
}

fn tag_of(model: [Link], name: Str) -> Int? {
  model.first_where(link => link.name == name)?.route.tag
}

// Returns the routes that no other link is in the way of, of any length, the best first.
fn free_routes(fabric: Fabric, model: [Link], row: ModelRow, kept: Int?) -> List<Route> {
  var free = List<Route>()
  for trunks in samples.all_paths(fabric, row.from, row.to) {
    for tag in row.tags.low..=row.tags.high {
      route = Route { tag, port_a: 2 * row.from, trunks, port_b: 2 * row.to + 1 }
      is_taken = (trunks + [route.port_a, route.port_b]).any(id => {
        model.any(other => other.name != row.name and uses_tag(other, id, tag))
      })

      if not is_taken { free.push(route) }
    }
  }

  free.sorted_by(route => (route.trunks.size, route.tag != kept, route.tag))
}

// Applies a row to the model, and returns the name of its outcome.
fn model_step(fabric: Fabric, edit model: List<Link>, row: ModelRow) -> Text {
  had = copy model.first_where(link => link.name == row.name)
  if had is none and row.verb != :reserve { return "rejected" }
  if row.verb == :cancel {
    model.retain(link => link.name != row.name)
    return "canceled"
  }

  all = samples.all_paths(fabric, row.from, row.to)
  if all.is_empty() { return "rejected" }
  if had is some(link) {
    is_there = link.route.port_a == 2 * row.from and link.route.port_b == 2 * row.to + 1
    if is_there and link.tags == row.tags { return "unchanged" }
    if row.verb == :reserve { return "rejected" }
  }

  free = free_routes(fabric, model, row, tag_of(model, row.name))
  route = free.first_where(route => route.trunks.size == all[0].size) else return "blocked"
  model.retain(link => link.name != row.name)
  model.push(Link { name: row.name, tags: row.tags, route })
  if had is none { "reserved" } else { "moved" }
}

fn outcome_name(outcome: Outcome) -> Text {
  match outcome {
    :reserved(_) => "reserved"
    :moved(_) => "moved"
    :canceled(_) => "canceled"
    :unchanged(_) => "unchanged"
    :blocked(_) => "blocked"
    :rejected(_) => "rejected"
  }
}

test "however the tasks interleave, batches end as if their rows had run in order" (mesh: Mesh) {
  line: Mesh = [(0, 1), (1, 2), (2, 3)]
  fabric = samples.fabric_of(line + mesh.first_items(5))
  batches = List.filled_by(2, _ => List.filled_by(15, _ => random_row()))
  simulate(only: [], () => {
    var model = List<Link>(), register = Register.empty()
    for rows in batches {
      text = "action,link,port_a,port_b,tags,via\n{rows.map(row => row.text()).join("\n")}"
      result = run(fabric, register, batch.parse(fabric, text))
      var kept = List<Int?>()
      for index, row in rows {
        kept.push(tag_of(model, row.name))
        expect outcome_name(result.outcomes[index]) == model_step(fabric, edit model, row)
      }

      expect result.register.links == model.sorted_by(link => link.name[..])
      for index, outcome in result.outcomes {
        :blocked(refusal) = outcome else continue

        // Only a move may use what the link of its name holds.
        row = if rows[index].verb == :move {
          rows[index]
        } else {
          ModelRow { ..rows[index], name: "" }
        }

        expect refusal.proposal == free_routes(fabric, model, row, kept[index]).first()
      }

      register = result.register
    }
  })
}
