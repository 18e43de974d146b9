import ./downtime { Outage }
import ./helpers { hour, release, run, sample_catalog, sample_ledger }
import ./report { assess }

fn audit_of_large_wear(as_of: Int) -> Audit {
  var sample = sample_catalog()
  for model in ["small", "large"] {
    sample.add_release(model, release("ECO-1", "firmware", "B", 100))
    sample.add_release(model, release("ECO-2", "label", "B", 100))
  }

  var lab = sample_ledger(sample)
  lab.add_run(run("L1", "wear", 0, 80))
  lab.add_run(run("S1", "wear", 100, 200, "B"))
  lab.add_run(run("L2", "wear", 100, 120, "B"))
  lab.add_run(run("L2", "wear", 150, 200, "B"))
  lab.add_fault("oven", Outage { start: hour(70), end: hour(102) })
  lab.add_failure("F1", "L2 wear 150", hour(160))
  assess(lab, hour(as_of)).models[1].tests[0].audit
}

test "each lost hour is put down to one reason" {
  expect audit_of_large_wear(500) == Audit {
    shared_from: ["small"],
    invalidated_by: ["ECO-1"],
    hours_lost_to_faults: 14,
    hours_lost_to_changes: 70,
    hours_lost_to_failures: 28,
  }
}

test "runs that haven't started aren't mentioned" {
  early = audit_of_large_wear(50)
  expect early.shared_from == [] and early.invalidated_by == []
}

// Returns the changes that the large model's report lists as voiding a small unit's run. The unit
// had the changes `tested`, and the large model has `current`. Each is named for its kind.
fn listed_in(test: Str, tested: [Str], current: [Str]) -> List<Text> {
  var sample = sample_catalog()
  for (model, ids) in [("small", tested), ("large", current)] {
    for n, id in ids {
      sample.add_release(model, release(id, id.cut(' ').0, "B{n}", n))
    }
  }

  var lab = sample_ledger(sample)
  lab.add_run(run("S1", test, 10, 20, lab.catalog.products.get("small").revision_at(hour(10))))
  report = assess(lab, hour(20)).models[1].tests.first_where(shown => shown.test == test)
    else panic("the family requires this test")
  report.audit.invalidated_by
}

test "a change is listed only under the tests that it affects" {
  expect listed_in("wear", [], ["label", "firmware"]) == ["firmware"]
  expect listed_in("shock", [], ["label", "firmware"]) == []
}

test "a run on a changed design counts until the next change that affects it" {
  expect listed_in("wear", ["firmware 1"], ["firmware 1", "label"]) == []
  expect listed_in("wear", ["firmware 1"], ["firmware 1", "label", "firmware 2"]) == ["firmware 2"]
}

test "a run doesn't count for a model that lacks a change which the unit had" {
  expect listed_in("wear", ["firmware"], []) == ["firmware"]
}

test "two models may take the same changes in different orders" {
  expect listed_in("wear", ["firmware 1", "firmware 2"], ["firmware 2", "firmware 1"]) == []
}
