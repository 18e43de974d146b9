import ./catalog { Catalog }
import ./helpers { hour, release, run, sample_catalog, sample_ledger }

fn jobs_in(test: Str, lab: Ledger, goal: Goal = :full, as_of: Int = 500) -> List<Job> {
  make_plan(lab, goal, hour(as_of)).tests
    .filter(planned => planned.test == test)
    .flat_map(planned => planned.jobs)
}

fn top_up(unit: Str, model: Str, hours: Hours, revision: Str = "A") -> Job {
  Job { model, unit, revision, units: 1, hours }
}

fn new_units(units: Int, model: Str, hours: Hours, revision: Str = "A") -> Job {
  Job { model, revision, units, hours }
}

test "testing that models share is planned once" {
  var lab = sample_ledger(sample_catalog())
  lab.add_run(run("S1", "wear", 0, 70))
  lab.add_run(run("L1", "wear", 0, 90))
  expect jobs_in("wear", lab) == [top_up("S1", "small", 30), new_units(1, "small", 100)]
  expect make_plan(lab, :full, hour(500)).unit_hours == 140
}

test "a conditional plan stops at the checkpoint, in the tests that have one" {
  lab = sample_ledger(sample_catalog())
  expect jobs_in("wear", lab, :conditional) == [new_units(2, "small", 50)]
  expect jobs_in("shock", lab, :conditional) == [new_units(1, "small", 10)]
}

test "a plan replaces a retired unit" {
  var lab = sample_ledger(sample_catalog())
  lab.add_run(run("L1", "shock", 0, 9))
  lab.add_retirement("L1", hour(200))
  expect jobs_in("shock", lab, as_of: 199) == [top_up("L1", "large", 1)]
  expect jobs_in("shock", lab, as_of: 200) == [new_units(1, "small", 10)]
}

test "a top-up is on the latest revision that counts, and not on the one that ran last" {
  var sample = sample_catalog()
  sample.add_release("small", release("ECO-1", "label", "Z", 10))
  sample.add_release("small", release("ECO-2", "label", "B", 20))
  sample.add_release("small", release("ECO-3", "case", "C", 30))
  var lab = sample_ledger(sample)
  for n, revision in ["Z", "B", "C", "A"] {
    lab.add_run(run("S1", "shock", 40 + n, 41 + n, revision))
  }

  expect jobs_in("shock", lab) == [top_up("S1", "small", 9, "C"), top_up("S1", "small", 7, "B")]
}

test "a model with a defect of its own goes first, once its fixes are named" {
  var sample = sample_catalog()
  for id in ["ECO-9", "ECO-10"] { sample.add_release("large", release(id, "case", "B", 600)) }
  sample.add_release("large", release("ECO-2", "firmware", "B", 600))
  var lab = sample_ledger(sample)
  for (unit, test, fix) in [
    ("L1", "shock", "ECO-9"),
    ("L2", "shock", "ECO-10"),
    ("L3", "wear", "ECO-2"),
  ] {
    lab.add_run(run(unit, test, 0, 5))
    lab.add_failure(unit, "{unit} {test} 0", hour(5))
    lab.add_investigation(unit, hour(100), :model_defect)
    lab.add_investigation(unit, hour(200), :model_defect, fix)
  }

  small = new_units(1, "small", 10)
  expect jobs_in("shock", lab, as_of: 100) == [small]
  expect jobs_in("shock", lab, as_of: 200)
    == [Job { ..new_units(1, "large", 10), fixes: ["ECO-10", "ECO-9"] }, small]
  expect jobs_in("shock", lab, as_of: 600) == [new_units(1, "large", 10, "B"), small]
}

test "a failure is given once, with the models that it blocks, even if they have no jobs" {
  var sample = sample_catalog()
  sample.add_release("small", release("ECO-1", "case", "B", 300))
  var lab = sample_ledger(sample)
  for unit in ["S1", "S2"] { lab.add_run(run(unit, "shock", 0, 10)) }
  lab.add_failure("F1", "S1 shock 0", hour(10))
  lab.add_investigation("F1", hour(100), :unexplained, "ECO-1")
  lab.add_investigation("F1", hour(200), :family_defect, "ECO-1")
  lab.add_investigation("F1", hour(400), :external)

  shock = [100, 200, 300, 400].map(n => make_plan(lab, :full, hour(n)).tests[1])
  open = Hold { failure: "F1", finding: :unexplained, fix: none, models: ["small", "large"] }
  defect = Hold { ..open, finding: :family_defect, fix: "ECO-1" }
  expect shock[0].jobs.is_empty()
  expect shock.map(test => test.blockers)
    == [[open], [defect], [Hold { ..defect, models: ["large"] }], []]
}

// Each of two models needs this many samples of its own, for 0.01 h, in each of these tests.
fn lab_needing(samples: Int, tests: [Str]) -> Ledger {
  var sample = Catalog(hour(0))
  for name in ["one", "two"] {
    sample.add_model(Model { name, family: "f", capacity_gb: 1 }, "A")
  }

  for test in tests {
    sample.add_requirement(Requirement { family: "f", test, full: Target { samples, hours: 0.01 } })
  }

  Ledger(sample)
}

test "a plan may be of any size that can be counted" {
  half = Int.max_value() / 2
  expect make_plan(lab_needing(half, ["wear"]), :full, hour(0)).unit_hours.units == 2 * half
  expect make_plan(lab_needing(half + 1, ["wear"]), :full, hour(0)) fails TooManyHours {}
  expect make_plan(lab_needing(half, ["wear", "shock"]), :full, hour(0)) fails TooManyHours {}
}

test "a plan tops up a reworked drive under its newest serial, until that's retired" {
  var lab = sample_ledger(sample_catalog())
  lab.add_run(run("L1", "shock", 0, 9))
  lab.add_unit("W1", "large", "L1")
  lab.add_retirement("W1", hour(200))
  expect jobs_in("shock", lab, as_of: 199) == [top_up("W1", "large", 1)]
  expect jobs_in("shock", lab, as_of: 200) == [new_units(1, "small", 10)]
}
