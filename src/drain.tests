import ./links
import ./model { DrainCase }
import ./plans
import ./report
import ./samples { Mesh }

fn expect_cases(mesh: Mesh, cases: [DrainCase], may_retag: Bool) {
  for case in cases {
    fabric = samples.fabric_of(mesh, case.closed)
    result = run(fabric, links.parse(fabric, case.before), may_retag)
    expect report.drain_to_csv(fabric, result.outcome) == case.report
    expect links.to_csv(fabric, result.register) == case.links
    expect plans.to_csv(fabric, result.register) == case.plans
  }
}

test "a drain's report, links and plans are the model's" (more: Mesh, seed: u64, may_retag: Bool) {
  mesh: Mesh = more.first_items(4) + samples.ring
  expect_cases(mesh, model.random_drains(mesh, seed, 5, may_retag), may_retag)
}

test "many drains have every kind of answer, and each is the model's" {
  (may_retag, kinds) = each(
    (false, [",moved,", "no open trunks join", "has its tag free"]),
    (true, [",retagged,", "no open trunks join", "a free tag in its range"]),
  )
  mesh: Mesh = samples.ring + [(2, 0), (1, 3), (1, 0)]
  cases = model.random_drains(mesh, 1, 1000, may_retag)
  expect_cases(mesh, cases, may_retag)

  reports = cases.map(case => case.report).join("")
  for words in kinds { expect reports.contains(words) }
}

// Returns the report's rows, for a drain with --retag.
fn report_for(mesh: Mesh, closed: List<Text>, saved: Str) -> List<Text> {
  fabric = samples.fabric_of(mesh, closed)
  before = links.parse(fabric, "link,port_a,port_b,tag,via,tags\n{saved}\n")
  outcome = run(fabric, before, may_retag: true).outcome
  report.drain_to_csv(fabric, outcome).lines()[1..].map(line => "{line}")
}

test "a link keeps a tag that a retagged link has left, though a new one has a shorter path" {
  // Link w makes y give up tag 5, which frees it on t2 for the other link to go around v. Link x
  // has to wait a round for that, and z could take another tag on t1.
  (row, expected) = each(
    ("x,c0,a1,5,t0,5", ["x,moved,Cy,Ann,5,5,t0,t2 t3,", "y,retagged,Ann,Bo,5,6,t2 t4,t5,"]),
    ("z,c0,a1,5,t0,2-9", ["y,retagged,Ann,Bo,5,6,t2 t4,t5,", "z,moved,Cy,Ann,5,5,t0,t2 t3,"]),
  )
  mesh: Mesh = [(0, 1), (0, 1), (0, 2), (2, 1), (2, 3), (0, 3), (4, 0)]
  saved = "v,a4,b1,5,t6 t1,5\nw,b0,a3,5,t5,5\ny,a0,b3,5,t2 t4,5-6\n{row}"
  expect report_for(mesh, ["t0", "t4"], saved) == expected.map(line => "{line}")
}

test "a link takes a tag that a later link has left on either of its ports" {
  (ports, members) = each(("a0,b1", "Ann,Bo"), ("b1,a0", "Bo,Ann"))
  saved = "v,b0,c1,5,t1,5\nw,a1,c2,6,t3,6\nx,{ports},5,t0,5-6\ny,b1,a2,6,t2,6-7"
  expect report_for([(0, 1), (0, 1), (1, 2), (1, 2)], ["t0", "t2"], saved)
    == ["x,retagged,{members},5,6,t0,t1,", "y,retagged,Bo,Ann,6,7,t2,t3,"]
}

test "what a link leaves in a later round goes to the next in that round, not to the first" {
  // Links w and y both need t2. Link x leaves it in the second round, once z has left t4.
  mesh: Mesh = [(0, 1), (0, 1), (0, 1), (0, 2), (1, 2), (1, 3), (2, 3)]
  saved = "w,a1,b0,5,t0,5\nx,c1,a2,5,t2 t3,5\ny,b1,a0,5,t1,5\nz,b2,a3,5,t4 t5,5"
  expect report_for(mesh, ["t0", "t1", "t3", "t5"], saved)
    == ["w,stuck,Ann,Bo,5,,t0,,no open path has a free tag in its range"]
}

test "a link gets a trunk that's freed in a later round, though it was taken in each one before" {
  // Each link needs the trunk to switch 4 that the next one is on.
  mesh: Mesh = [(0, 4), (1, 4), (2, 4), (3, 4), (1, 0), (2, 1), (3, 2)]
  saved = "x,b1,a4,5,t4 t0,5\ny,a2,b4,5,t5 t1,5\nz,a3,c4,5,t6 t2,5"
  expect report_for(mesh, ["t4", "t5", "t6"], saved) == [
    "x,moved,Bo,Ann,5,5,t4 t0,t1,",
    "y,moved,Ann,Bo,5,5,t5 t1,t2,",
    "z,moved,Ann,Cy,5,5,t6 t2,t3,",
  ]
}

test "a link gets a trunk on a tag that another gives up in a later round" {
  // Link w leaves tag 5 in the first round, which is no use to x. In the second, y leaves it on t1,
  // once z has left tag 6 on their port.
  mesh: Mesh = [(0, 1), (0, 1), (1, 2), (1, 2), (2, 3), (2, 3), (3, 4), (3, 4)]
  in_the_way = "s,c3,a4,5,t7,5\nu,b2,c3,6,t5,6\nv,a1,c2,5,t3,5\n"
  saved = "w,a3,b4,5,t6,5-6\nx,a0,b1,5,t0,5\ny,b0,a2,5,t1 t2,5-6\nz,a2,b3,6,t4,6-7"
  expect report_for(mesh, ["t0", "t2", "t4", "t6"], in_the_way + saved) == [
    "w,retagged,Ann,Bo,5,6,t6,t7,",
    "x,moved,Ann,Bo,5,5,t0,t1,",
    "y,retagged,Bo,Ann,5,6,t1 t2,t1 t3,",
    "z,retagged,Ann,Bo,6,7,t4,t5,",
  ]
}
