import ./model { DrainCase }
import ./plans
import ./report
import ./samples { Mesh }

fn expect_cases(mesh: Mesh, cases: [DrainCase], may_retag: Bool) {
  for case in cases {
    fabric = model.fabric_of(mesh, case.closed)
    result = run(fabric, links.parse(fabric, case.before), may_retag)
    expect report.drain_to_csv(fabric, result.outcome) == case.report
    expect result.register.to_csv(fabric) == case.links
    expect plans.to_csv(fabric, result.register) == case.plans
  }
}

test "a drain's report, links and plans are the model's" (more: Mesh, seed: u64, may_retag: Bool) {
  ring: Mesh = [(0, 1), (1, 2), (2, 3), (3, 4), (4, 0)]
  mesh: Mesh = more.first_items(4) + ring
  expect_cases(mesh, model.random_drains(mesh, seed, 5, may_retag), may_retag)
}

test "many drains have every kind of answer, and each is the model's" {
  (may_retag, kinds) = each(
    (false, [",moved,", "no open trunks join", "has its tag free"]),
    (true, [",retagged,", "no open trunks join", "a free tag in its range"]),
  )
  mesh: Mesh = [(0, 1), (1, 2), (2, 3), (3, 4), (4, 0), (2, 0), (1, 3), (1, 0)]
  cases = model.random_drains(mesh, 1, 1000, may_retag)
  expect_cases(mesh, cases, may_retag)

  reports = cases.map(case => case.report).join("")
  for words in kinds { expect reports.contains(words) }
}

test "a link keeps a tag that a retagged link has left, though a new one has a shorter path" {
  // Link w makes y give up tag 5, which frees it on t2 for the other link to go around v. Link x
  // has to wait a round for that, and z could take another tag on t1.
  (row, rows_after) = each(
    ("x,c0,a1,5,t0,5", ["x,moved,Cy,Ann,5,5,t0,t2 t3,", "y,retagged,Ann,Bo,5,6,t2 t4,t5,"]),
    ("z,c0,a1,5,t0,2-9", ["y,retagged,Ann,Bo,5,6,t2 t4,t5,", "z,moved,Cy,Ann,5,5,t0,t2 t3,"]),
  )
  fabric = model.fabric_of([(0, 1), (0, 1), (0, 2), (2, 1), (2, 3), (0, 3), (4, 0)], ["t0", "t4"])
  others = "v,a4,b1,5,t6 t1,5\nw,b0,a3,5,t5,5\ny,a0,b3,5,t2 t4,5-6\n"
  before = links.parse(fabric, "link,port_a,port_b,tag,via,tags\n{others}{row}\n")
  outcome = run(fabric, before, may_retag: true).outcome
  expect report.drain_to_csv(fabric, outcome).lines()[1..] == rows_after
}
