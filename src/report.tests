import ./downtime { Outage }
import ./helpers { hour, release, run, sample_catalog, sample_ledger }
import ./requirements { Model }

// By hour 100, the small model has done all the testing that both models need.
fn tested_lab(sample: catalog.Catalog) -> Ledger {
  var lab = sample_ledger(sample)
  lab.add_run(run("S1", "wear", 0, 100))
  lab.add_run(run("S2", "wear", 0, 100))
  lab.add_run(run("S3", "shock", 0, 10))
  lab
}

fn statuses(lab: Ledger, as_of: Int) -> List<Status> {
  assess(lab, hour(as_of)).models.map(model => model.status)
}

test "a model is blocked, then conditionally approved, then qualified" {
  lab = tested_lab(sample_catalog())
  expect statuses(lab, 49) == [:blocked, :blocked]
  expect statuses(lab, each(50, 99)) == [:conditionally_approved, :conditionally_approved]
  expect statuses(lab, each(100, 1_000_000)) == [:qualified, :qualified]
}

test "hours lost to a fault are owed again" {
  var lab = tested_lab(sample_catalog())
  lab.add_fault("oven", Outage { start: hour(20), end: hour(23) })
  small = assess(lab, hour(500)).models[0]
  expect small.status == :conditionally_approved
  expect small.tests.map(test => test.full.owed.unit_hours) == [6, 0]
}

test "a change makes its model repeat only the tests that it affects" {
  var sample = sample_catalog()
  sample.add_release("small", release("ECO-1", "case", "B", 200))
  report = assess(tested_lab(sample), hour(200))
  expect report.models[0].revision == "B"
  expect report.models[0].tests.map(test => test.status) == [:qualified, :blocked]
  expect report.models[1].status == :qualified
}

test "an unexplained failure blocks even a model that takes no credit from the one that failed" {
  var lab = tested_lab(sample_catalog())
  lab.add_run(run("L1", "wear", 200, 210))
  lab.add_failure("F1", "L1 wear 200", hour(210))
  lab.add_investigation("F1", hour(300), :model_defect)
  expect statuses(lab, 209) == [:qualified, :qualified]
  expect statuses(lab, 210) == [:blocked, :blocked]
  expect statuses(lab, 300) == [:qualified, :blocked]
}

test "after a defect, a model needs the fix and a new run, which may use the unit that failed" {
  var sample = sample_catalog()
  sample.add_release("small", release("ECO-1", "firmware", "B", 200))
  var lab = tested_lab(sample)
  lab.add_failure("F1", "S1 wear 0", hour(100))
  lab.add_investigation("F1", hour(150), :family_defect, "ECO-1")
  for unit in ["S1", "S2"] { lab.add_run(run(unit, "wear", 200, 300, "B")) }
  expect statuses(lab, each(150, 200)) == [:blocked, :blocked]
  expect statuses(lab, 300) == [:qualified, :blocked]
}

test "a model's own defect ends its sharing in that test alone, from the finding on" {
  var lab = tested_lab(sample_catalog())
  lab.add_run(run("L1", "wear", 200, 210))
  lab.add_failure("F1", "L1 wear 200", hour(210))
  lab.add_investigation("F1", hour(300), :model_defect)
  lab.add_investigation("F1", hour(400), each(:external, :unexplained, :family_defect))
  finished =
    [299, 300, 400].map(n => assess(lab, hour(n)).models[1].tests.map(test => test.full.finished))
  expect finished == [[2, 1], [0, 1], [2, 1]]
}

test "a model with no requirements is blocked" {
  var sample = sample_catalog()
  sample.add_model(Model { name: "new", family: "borealis", capacity_gb: 1000 }, "A")
  expect statuses(tested_lab(sample), 100) == [:qualified, :qualified, :blocked]
}

test "a drive's hours add up across its serials before they're rounded, at any moment" {
  var lab = sample_ledger(sample_catalog())
  lab.add_unit("W1", "small", "S1")
  lab.add_unit("X1", "small", "W1")
  lab.add_run(Run { ..run("S1", "wear", 0, 40), end: hour(40) + 20s })
  lab.add_run(Run { ..run("W1", "wear", 50, 60), end: hour(60) + 20s })
  wear = [45, 500].map(n => assess(lab, hour(n)).models[1].tests[0])
  expect wear.map(test => test.samples)
    == [[UnitHours { unit: "X1", hours: 40 }], [UnitHours { unit: "X1", hours: 50.01 }]]
  expect wear[1].full.owed.top_ups == [UnitHours { unit: "X1", hours: 49.99 }]
}

test "a drive that finishes a test under two serials is one sample" {
  var lab = sample_ledger(sample_catalog())
  lab.add_unit("W1", "small", "S1")
  lab.add_run(run("S1", "wear", 0, 100))
  lab.add_run(run("W1", "wear", 100, 200))
  expect assess(lab, hour(500)).models[0].tests[0].full.finished == 1
}
