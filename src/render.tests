import ./downtime { Outage }
import ./helpers { hour, release, run, sample_catalog, sample_ledger }

test "the report says what blocks each model, what it owes and what it lost" {
  var sample = sample_catalog()
  sample.add_model(requirements.Model { name: "new", family: "borealis", capacity_gb: 1000 }, "A")
  sample.add_release("small", release("ECO-1", "firmware", "B", 100))
  var lab = sample_ledger(sample)
  lab.add_run(run("S1", "wear", 0, 30))
  lab.add_run(run("S2", "wear", 100, 160, "B"))
  lab.add_run(run("S3", "shock", 0, 10))
  lab.add_fault("oven", Outage { start: hour(110), end: hour(110) + 30m })
  lab.add_failure("F1", "S1 wear 0", hour(30))
  lab.add_investigation("F1", hour(90), :family_defect, "ECO-1")

  expect text(report.assess(lab, hour(240))) == """
    As of 2026-01-11T00:00:00Z

    small, revision B: blocked
      wear: 0 of 2 samples at 100 h
        owed for conditional approval: 50 h
          1 more unit for 50 h
        owed to qualify: 140.5 h
          40.5 h more on S2
          1 more unit for 100 h
        not counted: 30 h on designs that differ by ECO-1
        not counted: 0.5 h during equipment faults
      shock: 1 of 1 sample at 10 h

    large, revision A: blocked
      wear: 0 of 2 samples at 100 h, counting runs of small
        blocked by failure F1 of S1 (small): a defect, and this model hasn't taken ECO-1
        owed for conditional approval after the fix: 50 h
          1 more unit for 50 h
        owed to qualify after the fix: 140.5 h
          40.5 h more on S2
          1 more unit for 100 h
        not counted: 59.5 h on designs that differ by ECO-1
        not counted: 0.5 h during equipment faults
        not counted: 30 h on units that failed
      shock: 1 of 1 sample at 10 h, counting runs of small

    new, revision A: blocked
      its family has no requirements

    """
}

test "a blocker says what it's waiting for" {
  open = Blocker { failure: "F1", unit: "S1", model: "small", finding: :unexplained, fix: none }
  expect blocker_line(open).ends_with("(small): unexplained")
  expect blocker_line(Blocker { ..open, finding: :model_defect }).ends_with("with no fix yet")
}

expect number(1000) == "1,000" and number(1234.5) == "1,234.5"

expect job_line(Job { model: "m1", revision: "A", fixes: ["E1", "E2"], units: 1200, hours: 1000.5 })
  == "1,200 new units for 1,000.5 h (m1, revision A with E1, E2)"
