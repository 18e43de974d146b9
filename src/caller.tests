// This imports the library by its name, so it can use only what an outside caller can.
import drivequal { Catalog, Change, Ledger, Model, Outage, Release, Requirement, Run, Target }
import ./helpers { hour }

test "a caller can add every sort of record, and read the report and the plan" {
  var drives = Catalog(now: hour(100))
  drives.add_model(Model { name: "small", family: "atlas", capacity_gb: 1000 }, "A")
  full = Target { samples: 1, hours: 50 }
  drives.add_requirement(Requirement { family: "atlas", test: "wear", full, sharing: :family })
  drives.add_impact("firmware", "wear")
  change = Change { id: "ECO-1", kind: "firmware" }
  drives.add_release("small", Release { change, revision: "B", at: hour(60) })

  var lab = Ledger(drives)
  lab.add_unit("S1", "small")
  lab.add_equipment("rack")
  (start, end) = (hour(0), hour(50))
  run = Run { id: "R1", unit: "S1", revision: "A", test: "wear", equipment: "rack", start, end }
  lab.add_run(run)
  lab.add_fault("rack", Outage { start: hour(10), end: hour(12) })
  lab.add_failure("F1", "R1", hour(50))
  lab.add_investigation("F1", hour(55), :model_defect, "ECO-1")
  lab.add_unit("W1", "small", former_serial: "S1")
  lab.add_retirement("W1", hour(55))
  expect lab.add_unit("S2", "large") fails :unknown(:model, "large")

  before = drivequal.assess(lab, hour(59)).models[0].tests[0]
  expect before.blockers.map(blocker => blocker.failure) == ["F1"]
  after = drivequal.assess(lab, hour(60)).models[0].tests[0]
  expect after.blockers.is_empty() and after.full.owed.unit_hours == 50
  expect (after.audit.hours_lost_to_changes, after.audit.hours_lost_to_faults) == (48, 2)

  job = drivequal.Job { model: "small", revision: "A", fixes: ["ECO-1"], units: 1, hours: 50 }
  expect drivequal.make_plan(lab, :full, hour(59)).tests[0].jobs == [job]
}
