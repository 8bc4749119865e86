import ./links
import ./model { Case }
import ./plans
import ./register { Link }
import ./report
import ./samples { Mesh }
import ./search { Route }

// Switches 0, 1 and 2 are a triangle.
fn triangle() -> Fabric { samples.fabric_of([(0, 1), (1, 2), (2, 0)]) }

fn run_rows(fabric: Fabric, rows: [Text]) -> Result {
  text = "action,link,port_a,port_b,tags,via\n{rows.join("\n")}\n"
  run(fabric, Register.empty(), batch.parse(fabric, text))
}

// Returns the last row's outcome, and the saved links without their header.
fn after(rows: List<Text>) -> (Outcome, List<Text>) {
  result = run_rows(triangle(), rows)
  saved = links.to_csv(triangle(), result.register)
  (result.outcomes[rows.size - 1], saved.lines()[1..].map(line => "{line}"))
}

test "links take the lowest free tag, and a cancellation frees one for the rows below it" {
  (_, saved) = after([
    "reserve,x,a0,b1,,",
    "reserve,y,b0,a1,,",
    "cancel,x,,,,",
    "reserve,w,c0,a1,,",
  ])
  expect saved == ["w,c0,a1,2,t0,2-4094,Cy,Ann", "y,b0,a1,3,t0,2-4094,Bo,Ann"]
}

test "a move keeps its tag if it can, and otherwise stays in the link's range" {
  start: List<Text> = ["reserve,y,a0,b1,7,", "reserve,x,a0,b1,7-9,", "cancel,y,,,,"]
  expect after(start + ["move,x,a0,b2,,"]).1 == ["x,a0,b2,8,t2,7-9,Ann,Bo"]
  expect after(start + ["reserve,z,c0,a2,8,", "move,x,a0,b2,,"]).1[0] == "x,a0,b2,7,t2,7-9,Ann,Bo"
  expect after(start + ["move,x,a0,b1,20,t2 t1"]).1 == ["x,a0,b1,20,t2 t1,20,Ann,Bo"]
}

test "a link whose move is blocked stays where it was, and still holds its tag" {
  rows: List<Text> = ["reserve,x,a0,b1,7,", "reserve,z,c0,a2,7,", "move,x,a0,b2,,"]
  (outcome, saved) = after(rows)
  expect outcome is :blocked(_) and saved == ["x,a0,b1,7,t0,7,Ann,Bo", "z,c0,a2,7,t2,7,Cy,Ann"]
  expect after(rows + ["reserve,y,b0,a1,7,"]).0 is :blocked(_)
}

test "a request that's already met changes nothing" {
  row = each("reserve,x,a0,b1,7-9,", "reserve,x,b1,a0,,t1 t2", "move,x,a0,b1,,")
  (outcome, saved) = after(["reserve,x,a0,b1,7-9,t2 t1", row])
  expect outcome is :unchanged(_) and saved == ["x,a0,b1,7,t2 t1,7-9,Ann,Bo"]
}

test "a request that doesn't fit the links is rejected" {
  (row, reason) = each(
    ("reserve,x,a0,b2,,", "another link has that name"),
    ("reserve,x,a0,b1,8,", "another link has that name"),
    ("move,x,c0,b1,,", "a move can't change the link's members"),
    ("move,y,a0,b2,,", "there's no such link"),
    ("cancel,y,,,,", "there's no such link"),
  )
  (outcome, saved) = after(["reserve,x,a0,b1,7,", row])
  expect outcome == :rejected(reason) and saved == ["x,a0,b1,7,t0,7,Ann,Bo"]
}

// Returns the trunks and the tag that are proposed for one of the rows.
fn proposal_for(index: Int, rows: List<Text>) -> Text {
  :blocked(refusal) = run_rows(triangle(), rows).outcomes[index] else return "not blocked"
  refusal.proposal.map(route => "{samples.names_of(triangle(), route.trunks)} {route.tag}")
    else "none"
}

test "a proposal doesn't use the tag of another link that has taken the request's name" {
  start: List<Text> = ["reserve,x,a0,b1,7,", "reserve,y,c0,a1,7,"]
  expect proposal_for(1, start) == "t2 t1 7"
  expect proposal_for(1, start + ["reserve,y,b0,a2,7,"]) == "none"
}

test "a move's proposal may use what its link holds, but not if that's now other members' link" {
  start: List<Text> = ["reserve,x,a0,b1,7,", "reserve,y,c0,a2,7,", "move,y,c0,a1,,"]
  expect proposal_for(2, start) == "t2 t1 7"
  expect proposal_for(2, start + ["cancel,y,,,,", "reserve,y,b0,a2,7,"]) == "none"
}

test "a trunk holds 4,093 links, from tag 2 to tag 4094, and no more" {
  rows = List.filled_by(4093, i => "reserve,x{i},a0,b1,,") + ["reserve,last,b0,a1,,"]
  result = run_rows(triangle(), rows)
  expect result.register.links.map(link => Int(link.route.tag)).sorted()
    == List.filled_by(4093, i => i + 2)
  expect result.outcomes[4093] is :blocked(refusal)
    and refusal.shortage.at_trunk?.segment == samples.id_of(triangle(), "t0")
}

// Runs the batches one after another, each on the links that the last one saved.
fn expect_cases(mesh: Mesh, cases: [Case], may_accept: Bool = false) {
  var register = Register.empty()
  for case in cases {
    fabric = samples.fabric_of(mesh, case.closed)
    requests = batch.parse(fabric, case.batch)
    result = run(fabric, register, requests, may_accept)
    expect report.to_csv(fabric, requests, result.outcomes) == case.report
    expect links.to_csv(fabric, result.register) == case.links
    expect plans.to_csv(fabric, result.register) == case.plans
    register = links.parse(fabric, case.links)
  }
}

test "however the tasks interleave, batches end as if their rows had run in order" (
  more: Mesh,
  seed: u64,
  closes_trunks: Bool,
  may_accept: Bool,
) {
  line: Mesh = [(0, 1), (1, 2), (2, 3)]
  mesh: Mesh = line + more.first_items(5)
  cases = model.random_cases(mesh, seed, 2, closes_trunks, may_accept)
  simulate(only: [], () => expect_cases(mesh, cases, may_accept))
}

test "a long run of batches has every kind of answer, and each is the model's" {
  mesh: Mesh = [(0, 1), (1, 2), (2, 3), (3, 0), (2, 1)]
  cases = model.random_cases(mesh, 1, 150)
  expect_cases(mesh, cases)

  reports = cases.map(case => case.report).join("")
  for words in [
    ",reserved,",
    ",moved,",
    ",canceled,",
    ",unchanged,",
    "every candidate tag is taken on trunk",
    "every remaining candidate tag is taken on trunk",
    "every candidate tag is taken on port",
    "every remaining candidate tag is taken on port",
    "; every",
    "via isn't a path",
    "no trunks join",
    "both ports belong",
    "another link has that name",
    "can't change the link's members",
    "no such link",
  ] {
    expect reports.contains(words)
  }
}

test "a long run of batches is the model's while trunks close and reopen" {
  mesh: Mesh = [(0, 1), (1, 2), (2, 3), (3, 0), (2, 1)]
  cases = model.random_cases(mesh, 1, 150, closes_trunks: true)
  expect_cases(mesh, cases)

  reports = cases.map(case => case.report).join("")
  for words in [" is closed,", "no open trunks join", "no trunks join"] {
    expect reports.contains(words)
  }
}

test "a long run of batches is the model's while proposals are accepted" {
  mesh: Mesh = [(0, 1), (1, 2), (2, 0), (1, 3), (3, 0), (3, 4), (4, 0)]
  cases = model.random_cases(mesh, 1, 150, closes_trunks: true, may_accept: true)
  expect_cases(mesh, cases, may_accept: true)
  expect cases.any(case => case.report.contains("accepted the proposal"))
}

// Whether a saved link has a route's tag on one of its ports or trunks.
fn is_in_the_way(link: Link, route: Route) -> Bool {
  link.route.tag == route.tag and link.route.segments().any(id => route.segments().has(id))
}

test "crowded batches are the model's, and accepting harms no row" {
  fabric = samples.fabric_of(model.crowded_mesh)
  var seen = Map<Text, Int>()
  for case in model.crowded_cases(1, 1000) {
    expect_cases(model.crowded_mesh, [case], may_accept: true)

    requests = batch.parse(fabric, case.batch)
    plain = run(fabric, Register.empty(), requests)
    result = run(fabric, Register.empty(), requests, may_accept: true)
    saved = result.register.links
    for i, request in requests {
      match (plain.outcomes[i], result.outcomes[i]) {
        (:blocked(was), :accepted(link)) => {
          expect was.proposal is not none and saved.has(link)
          seen.increment(if was.proposal == link.route { "granted" } else { "granted another" })
        }
        (:blocked(was), :blocked(now)) => {
          expect now.shortage == was.shortage
          if now.proposal is some(route) {
            expect saved
              .filter(link => is_in_the_way(link, route))
              .all(link => link.name == request.link and request.action is :move(_))
          }

          if now.proposal != was.proposal {
            seen.increment(if now.proposal is none { "withdrawn" } else { "renewed" })
          }
        }
        (was, now) => expect now == was
      }
    }

    // Only the accepted rows' links differ.
    names = result.outcomes.filter_map(outcome => {
      if outcome is :accepted(link) { link.name } else { none }
    })

    expect saved.filter(link => not names.has(link.name))
      == plain.register.links.filter(link => not names.has(link.name))
  }

  expect seen.keys().sorted() == ["granted", "granted another", "renewed", "withdrawn"]
}
