import ./downtime { Outage }
import ./helpers { hour, release, run, sample_catalog, sample_ledger }

fn wear_evidence(lab: Ledger, model: Str, as_of: Int) -> List<Evidence> {
  product = lab.catalog.products.get(model)
  wear = lab.catalog.requirements[0]
  replay = Replay(lab, hour(as_of))
  design = product.design_at(hour(as_of))
  Viewpoint(replay, wear, product.model, design).usable_evidence()
}

fn wear_units(lab: Ledger, model: Str, as_of: Int) -> List<Text> {
  wear_evidence(lab, model, as_of).map(evidence => evidence.unit)
}

test "a run counts as far as it had got, less the faults of its own equipment" {
  var lab = sample_ledger(sample_catalog())
  lab.add_run(run("S1", "wear", 10, 110))
  lab.add_fault("oven", Outage { start: hour(20), end: hour(25) })
  lab.add_fault("rack", Outage { start: hour(0), end: none })
  expect wear_evidence(lab, "small", 9) == []
  expect wear_evidence(lab, "small", 22) == [Evidence { unit: "S1", sound: 10h, faulty: 2h }]
  expect wear_evidence(lab, "small", 500) == [Evidence { unit: "S1", sound: 95h, faulty: 5h }]
}

test "a failure stops the clock, and counts against the unit until it's found to be external" {
  var lab = sample_ledger(sample_catalog())
  lab.add_run(run("S1", "wear", 0, 100))
  lab.add_failure("F1", "S1 wear 0", hour(40))
  lab.add_investigation("F1", hour(200), :external)
  expect wear_evidence(lab, "small", 39) == [Evidence { unit: "S1", sound: 39h }]
  expect wear_evidence(lab, "small", 199) == [Evidence { unit: "S1", sound: 40h, has_failed: true }]
  expect wear_evidence(lab, "small", 200) == [Evidence { unit: "S1", sound: 40h }]
}

test "credit is shared only for the same test, in the allowed direction" {
  var lab = sample_ledger(sample_catalog())
  lab.add_run(run("S1", "wear", 0, 100))
  lab.add_run(run("S2", "shock", 0, 100))
  lab.add_run(run("L1", "wear", 0, 100))
  expect wear_units(lab, "small", 500) == ["S1"]
  expect wear_units(lab, "large", 500) == ["S1", "L1"]
}

test "a model uses its donor's old runs until it takes the same change, and then the new ones" {
  var sample = sample_catalog()
  sample.add_release("small", release("ECO-1", "firmware", "B", 100))
  sample.add_release("large", release("ECO-1", "firmware", "B", 300))
  var lab = sample_ledger(sample)
  lab.add_run(run("S1", "wear", 0, 200))
  lab.add_run(run("S2", "wear", 100, 200, "B"))
  expect wear_units(lab, "small", 99) == ["S1"]
  expect wear_units(lab, "small", 299) == ["S2"]
  expect wear_units(lab, "large", 299) == ["S1"]
  expect wear_units(lab, "large", 300) == ["S2"]
}
