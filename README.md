# drivequal

Replays a drive maker's test runs, failures and design changes. It reports each model as blocked,
conditionally approved or qualified, with the testing that it still owes. It's a Stet library, with
a small command that reads a folder of CSV files.

    stet build
    tmp/main example                               # where each model stands now
    tmp/main example --as-of 2026-03-01T00:00:00Z  # where it stood then
    tmp/main example --json                        # for programs, with each unit's hours

The first report ends like this:

    atlas-4tb, revision C: conditionally approved
      endurance: 0 of 2 samples at 1,000 h
        owed to qualify: 368 h
          40 h more on A4-001
          328 h more on A4-002
        not counted: 2,016 h on designs that differ by ECO-11
        not counted: 96 h during equipment faults
      vibration: 2 of 2 samples at 6 h

    borealis-512, revision A: blocked
      retention: 2 of 3 samples at 500 h
        blocked by failure F2 of B5-003 (borealis-512): unexplained
        owed to qualify: 500 h
          1 more unit for 500 h
        not counted: 504 h on units that failed

The command exits with 0 after any report, even if models are blocked. It exits with 1 for a refused
record, 2 for a wrong option or an unreadable file, and 3 if output was lost.

## How it decides
A model is **qualified** when every test has its samples, each of which has survived the full hours.
It's **conditionally approved** when every unfinished test has reached its conditional target.
Otherwise, or while a failure stands against it, it's **blocked**.

A run counts for a model if its unit is of that model, or of one that it may share with, and the
unit had the same changes as the model has, of those that affect the test.

| A failure's latest finding | Blocks | Is the unit a sample? |
|-|-|-|
| none, or `unexplained` | every model that requires the test | no |
| `external` (equipment or handling) | nothing | yes |
| `model_defect` | that model, until it takes the fix | no |
| `family_defect` | each model in the family, until it takes the fix | no |

## The files
All ten have to be there, with these columns. Cells in *italics* may be blank. Times need a zone, as
in `2026-03-01T08:00:00Z` or `2026-03-01T16:00:00+08:00`. Start from a copy of example/.

| File | Columns | Notes |
|-|-|-|
| models.csv | model, family, capacity_gb, first_revision | |
| requirements.csv | family, test, samples, hours, *conditional_samples*, *conditional_hours*, sharing | Hours are for each sample. Sharing is `own`, `from_larger`, `from_smaller` or `family`. |
| impacts.csv | kind, *test* | A row for each test that a kind of change invalidates. A harmless kind has a blank. |
| changes.csv | change, kind, model, revision, time | A row for each model that takes the change, with the revision that results. |
| units.csv | unit, model | |
| equipment.csv | equipment | |
| runs.csv | run, unit, revision, test, equipment, start, end | Log a run in progress up to its last readout. |
| faults.csv | equipment, start, *end* | A fault with no end is still going on. |
| failures.csv | failure, run, time | |
| investigations.csv | failure, time, finding, *fix* | The fix is a change in changes.csv. |

## The library
Fill a `Catalog` with the plan, and a `Ledger` with the logs, and then call `report.assess`. Each
`add_` method fails with a `Refusal` if its record is unclear. Only src/main.stet uses files or the
clock. This example is for a file in src/:

```stet
import ./catalog { Catalog }
import ./ledger { Ledger, Run }
import ./plan { Model, Requirement, Target }
import ./report

fn main() {
  end = Clock.now()
  var drives = Catalog(now: end)
  drives.add_model(Model { name: "atlas-1tb", family: "atlas", capacity_gb: 1000 }, "A")
  full = Target { samples: 2, hours: 100 }
  drives.add_requirement(Requirement { family: "atlas", test: "wear", full })

  var lab = Ledger(drives)
  lab.add_unit("U1", "atlas-1tb")
  lab.add_equipment("rack")
  start = end - 60h
  run = Run { id: "R1", unit: "U1", revision: "A", test: "wear", equipment: "rack", start, end }
  lab.add_run(run)

  model = report.assess(lab, as_of: end).models[0]
  Console.print("{model.status.name} {model.tests[0].full.owed.unit_hours}")  // blocked 140.00
}
```

## What's proved, and what's tested
Proved of the library's final report (src/report.stet):
- A model is blocked while the ledger has an unexplained failure in any test that it requires.
- A model is qualified only if, for every test that it requires, the report lists enough different
  units with enough hours each. The same goes for conditional approval, with the lower targets.

Proved of the steps that work out those hours:
- A change removes earlier credit for the tests that it affects, and for no others. A model is given
  just the runs that survive this and that it may share (src/designs.stet, src/replay.stet).
- Credit is shared only within a family, in the direction that the test allows (src/plan.stet).
- A run earns exactly its time outside the faults that it's matched with, and nothing after a
  failure that it's matched with (src/downtime.stet, src/replay.stet).
- A unit is at most one sample, with the hours of its own runs (src/credit.stet).

The rest is only tested. That includes matching runs with their faults, failures and designs,
joining the steps, blocking for a known defect, the hours owed, and that a model which deserves
approval gets it. Those are compared with an hour-by-hour model on generated histories. Example
tests cover the CSV files, the hours not counted, and the printed report.

Each record is checked as it's added, such as that a unit's runs of one test don't overlap.
