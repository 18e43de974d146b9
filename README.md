# drivequal

drivequal tells a drive maker's quality team which models are ready to ship. Sample units are tested
for weeks while engineers keep changing the design, so it's hard to know which hours still count.
The program replays the lab's test runs, failures and design changes. It reports each model as
blocked, conditionally approved or qualified, with the testing that it still owes.

It's a Stet library, with a small command that reads a folder of CSV files.

## Getting a report
Run `stet build` in this folder, and then give the command a folder of records, such as example/:

```console
$ tmp/main example --as-of 2026-05-01T00:00:00Z
As of 2026-05-01T00:00:00Z

atlas-1tb, revision B: qualified
  endurance: 2 of 2 samples at 1,000 h
  vibration: 2 of 2 samples at 6 h, counting runs of atlas-4tb

atlas-2tb, revision B: qualified
  endurance: 2 of 2 samples at 1,000 h, counting runs of atlas-1tb
  vibration: 2 of 2 samples at 6 h, counting runs of atlas-4tb

atlas-4tb, revision C: conditionally approved
  endurance: 0 of 2 samples at 1,000 h
    owed to qualify: 368 h
      40 h more on A4-001
      328 h more on A4-002
    not counted: 2,016 h on designs that differ by ECO-11
    not counted: 96 h during equipment faults
  vibration: 2 of 2 samples at 6 h

borealis-512, revision A: blocked
  retention: 2 of 3 samples at 500 h
    blocked by failure F2 of B5-003 (borealis-512): unexplained
    owed to qualify: 500 h
      1 more unit for 500 h
    not counted: 504 h on units that failed
```

Leave out `--as-of` to see where each model stands now. Add `--json` to get the report for another
program, with each unit's hours.

To report on your own lab, copy example/ and replace its rows, as [The files](#the-files) describes.
Before you rely on the answer, read
[Slips that can qualify a model by mistake](#slips-that-can-qualify-a-model-by-mistake).

## Getting a plan
In the report each model owes its testing alone, so shared testing is owed several times over.
`--plan full` prints one work order that would qualify every model:

```console
$ tmp/main example --as-of 2026-05-01T00:00:00Z --plan full
Plan to qualify, as of 2026-05-01T00:00:00Z

atlas, endurance: 368 h
  40 h more on A4-001 (atlas-4tb, revision B)
  328 h more on A4-002 (atlas-4tb, revision B)

borealis, retention: 500 h
  1 new unit for 500 h (borealis-512, revision A)
  failure F2 blocks borealis-512 until it's explained

Total: 868 h
```

`--plan conditional` plans for conditional approval instead. Both work with `--json`.

## How it decides
A model is **qualified** when every test has its samples, each of which has survived the full hours.
It's **conditionally approved** when every unfinished test has reached its conditional target.
Otherwise, or while a failure stands against it, it's **blocked**.

A run counts for a model if its unit is of that model, or of one that it may share with, and the
unit had the same changes as the model has, of those that affect the test. A run earns nothing
during its equipment's faults, or after its first failure. The testing owed *tops up* the units
that are furthest along before it asks for new ones.

### Failures
| A failure's latest finding | Blocks | Is the unit a sample? |
|-|-|-|
| none, or `unexplained` | every model that requires the test | no |
| `external` (equipment or handling) | nothing | yes |
| `model_defect` | that model, until it takes the fix | no |
| `family_defect` | each model in the family, until it takes the fix | no |

While a failure's latest finding is `model_defect`, the model that failed treats that test's sharing
as `own`, both before and after it takes the fix. Its other tests are unaffected, and other models
may still count its sound units.

While defects block a model, the report gives its testing owed **after the fix**. An unexplained
failure isn't a defect.
- In a test where one of those defects has no fix yet, that's the whole target, on new units. The
  fix may add other tests once it's named.
- In any other test that one of their named fixes affects, it's what the model would owe if it took
  all of those fixes now. A sibling that has them may lessen that, where sharing allows.

The lines for those tests say "after the fix", and a target that would be met has none. In JSON and
the library, `full` and `conditional` have `owed_after_fix` there, of the same shape as `owed`.
Statuses, samples, hours not counted and `owed` always describe the present design.

### Retired and reworked drives
From the time that a unit is **retired**, it's never topped up. It keeps its hours, and counts
toward any target that they meet.

A **reworked** drive keeps its hours under its new serial. Runs logged under a former serial count
as if they'd been logged under the newest, so they add up before they're rounded, they can't overlap
in one test, and a failure in one counts against the drive. Top-ups and the JSON report's samples
name the newest serial, even if it has no run yet. A new serial has no date, so that holds for any
`--as-of`. A failure is reported under the serial that its run was logged with.

### How a plan is made
Each of a family's tests is planned like this. One with no conditional target uses its full one.
1. Its models take turns, beginning with those that have a `model_defect` of their own in that test.
   Within each group the smallest goes first, or the largest under `from_larger`. Equal capacities
   go in listed order.
2. A model adds what it would owe if it had taken its named fixes and the jobs so far had been run.
   A top-up names the unit's own model, and the latest revision on which it has a run that counts.
   New units are of the model's present revision, "with" its awaited fixes that affect the test.
3. A model that's blocked in this test by a defect with no fix yet adds nothing. An unexplained
   failure holds back no jobs, though it still has to be explained.

In JSON a job's `hours` are for each unit, `unit` is only on a top-up, and a blocker's `fix` is only
on a defect that has one.

## The files
The folder needs all of these files except retirements.csv. Cells in *italics* may be blank. Times
need a zone, as in `2026-03-01T08:00:00Z` or `2026-03-01T16:00:00+08:00`.

| File | Columns | Notes |
|-|-|-|
| models.csv | model, family, capacity_gb, first_revision | |
| requirements.csv | family, test, samples, hours, *conditional_samples*, *conditional_hours*, sharing | Hours are for each sample, and have at most two digits after the point, so `1.000` is refused. Sharing is `own`, `from_larger`, `from_smaller` or `family`. |
| impacts.csv | kind, *test* | List each test that a kind of change invalidates, or a blank if it's harmless. A kind that has both is refused. |
| changes.csv | change, kind, model, revision, time | List each model that takes the change, with the revision that results. |
| units.csv | unit, model, *former_serial* | The former serial is the drive's before rework. Its column may be left out. |
| equipment.csv | equipment | |
| runs.csv | run, unit, revision, test, equipment, start, end | Log a run in progress up to its last readout. |
| faults.csv | equipment, start, *end* | A fault with no end is still going on. |
| failures.csv | failure, run, time | |
| investigations.csv | failure, time, finding, *fix* | The fix is a change in changes.csv. |
| retirements.csv | unit, time | A unit is retired once, and none of its runs may end after that. A failure may still be logged later. |

A column's name may be in any case, and have spaces around it. A file may have columns of your own,
such as notes, and a quoted cell may hold commas and quotes.

Every first revision is taken to be its family's original design. If a capacity was launched with
some changes already in it, give it a made-up first revision, and list those changes under its real
one.

A former serial has a row of its own, anywhere in the file, and may have a former serial too:

    unit,model,former_serial
    S1,nova-1tb,
    W1,nova-1tb,S1
    X1,nova-1tb,W1

### What's refused
The command refuses a record that's unclear, and says which file it's in. NOTES.md has the refusals
that aren't given here.
- A cell that spans lines is refused in any column, since stray quotes such as ditto marks could
  hide rows.
- A column whose name is a valid time is refused, since that's what a row looks like when it has
  lost its line break and joined the header.
- In units.csv, a misspelled `former_serial` such as `Former Serial` is refused. That's any other
  name that comes to `formerserial`, once we ignore case and all but the letters a to z and digits.
- A former serial is refused if it isn't listed, is of another model, leads back to the same unit,
  or is named by two units. So is its retirement, since a drive is retired under its newest serial.
- A failure may be logged after its run has ended, but not after a *retest* has begun. That's a run
  of the same drive and test, under any serial, on another revision, which starts at or after that
  end. The message names the retest. A failure at the very moment that it starts is accepted.

### Exit codes
| Code | Meaning |
|-|-|
| 0 | It printed a report or a plan, even if models are blocked. |
| 1 | A record was refused, or a total is too large to count. |
| 2 | An option is wrong, a file can't be read, or the files changed while they were being read. |
| 3 | Output was lost. |

## Limits and warnings
### Slips that can qualify a model by mistake
**The command gives no warning of any of these.**
- A misspelled kind or a missing row in impacts.csv keeps credit. No file lists the kinds, so
  `nnad,endurance` declares a new one, and a `nand` change then keeps its endurance credit.
- A `former_serial` that's left out leaves one drive as two units. So does a column named
  `former_serials`, `fromer_serial` or `old_serial`, since a name with other letters or digits is
  taken for one of your own. A `former_serial` that names the wrong unit of the same model joins two
  drives' hours, unless their runs overlap.
- A capacity whose first revision already had changes in it can take credit from runs on the old
  design, unless you list those changes as "The files" describes.
- Serials whose letters merely resemble each other are different units, as with O and 0, a Latin and
  a Cyrillic A, or a dash and the Japanese long-vowel mark. A drive that's listed and logged under
  both is two samples.
- A run's mistyped year or revision may be credited. A run on a first revision may start at any
  time in the past, and a unit may be on two tests at once under different revisions.
- A mistyped year in a change or a fault is accepted if it's in the past. A change that's dated too
  early is taken to be in revisions that came before it, so their runs keep credit that it should
  void. A fault that's dated a year early costs no hours.
- A file that's cut short in its last cell may still be valid. A fix of `ECO-12` becomes `ECO-1`,
  and `nand,wear` in impacts.csv becomes `nand,`, which means harmless.
- A file's only row is lost if it's joined to a header that ends in a column of your own, and none
  of its cells is then a valid time. That happens in a file that has no times, such as impacts.csv,
  if the time is mistyped, or if the row's only time is its first cell, as in
  `time,failure,run,notes2026-01-06T00:00:00Z,F1,R1,…`. In a file with more rows, the others are
  then too short, and are refused.
- An export that stays half finished, because it has paused or died between two files or two rows,
  is reported as it stands. To avoid that, write each export to a new folder, and then switch a link
  to it.

### Files that change during a report
The command answers from the files as they all stood at one moment. It reads each twice, and
compares its contents, size, times and identity, and where the folder's path leads. If it sees that
one of its files was changed, added or removed, or that a link was switched, it prints no report or
plan, and exits with 2. Run it again. Other files in the folder don't matter.

Besides a half-finished export, this check can miss a change that a network drive hides behind its
cache. It can also miss changes that are undone and made again in step with the two readings, too
quickly to alter a file's times, which some disks keep only to 2 s. The same goes for a link that's
switched and switched back within the reading of one file, both times.

### Other limits
- A model can qualify on the surviving units of a sibling that has a `model_defect`, even if most of
  that sibling's units failed. Its report does give the hours "on units that failed".
- A fix can't be named until some model has taken it, since it has to be in changes.csv with a time
  that's past. Until then, a plan may ask for hours in other tests that the fix will void.
- A run's hours after an `external` failure don't count, and no "not counted" line mentions them.
- A plan or a report may ask for a drive as it was before its rework or reflash. So one drive can be
  topped up on two revisions, which the report shows as the same line under two models.
- A plan gives no dates, and isn't always the least possible. It knows nothing of how much the
  equipment can hold, and one unit may be in several jobs. No model looks ahead, so a later model's
  jobs may make an earlier one's unnecessary.
- A misnamed retirements.csv is ignored with no warning, so retired units may be asked for more.
- A lab with 200,000 runs takes under a second, but some shapes take longer. We measured about 4 s
  when all those runs are one unit's and are listed newest first, 7 s when their rack has 10,000
  faults, and 10 s for 480 models that share 40 tests. A history of 1,000 changes, with 8 models and
  20 tests, takes about 1.1 GB of memory.

## The library
Fill a `Catalog` with the models and requirements, and a `Ledger` with the logs and retirements.
Then call `assess` for the report, or `make_plan`. The library uses no files and no clock, and
drivequal.stet lists what it offers. In your own project, run `stet add DIR lab/drivequal`, where
DIR is this folder, and then write:

```stet
import lab/drivequal { Catalog, Ledger, Model, Requirement, Run, Target }

fn main() {
  end = Clock.now()
  var drives = Catalog(now: end)
  drives.add_model(Model { name: "atlas-1tb", family: "atlas", capacity_gb: 1000 }, "A")
  full = Target { samples: 2, hours: 100 }
  drives.add_requirement(Requirement { family: "atlas", test: "wear", full })

  var lab = Ledger(drives)
  lab.add_unit("U1", "atlas-1tb")
  lab.add_equipment("rack")
  start = end - 60h
  run = Run { id: "R1", unit: "U1", revision: "A", test: "wear", equipment: "rack", start, end }
  lab.add_run(run)

  model = drivequal.assess(lab, as_of: end).models[0]
  Console.print("{model.status.name} {model.tests[0].full.owed.unit_hours}")  // blocked 140.00
}
```

Each `add_` method fails with a `Refusal` if its record is unclear. If a failure clashes with a
retest, whichever is added last is refused. Add a reworked drive's serials oldest first, as in
`lab.add_unit("W1", "nova-1tb", former_serial: "S1")`, before or after the former serial's runs.

## What's proved, and what's only tested
The proofs start at the library's `add_` methods and stop at the `Report` or the `Plan`. **Reading
the files and printing are only tested,** and so is most of the plan. The proofs don't rule out a
crash, or say how long a call takes. `stet prove --thorough` checks them, and
`stet test --thorough --scripts` runs the tests.

### Proved of the report
These hold for any records and any `--as-of` time, and src/rules.stet states them.
- A run counts for a model just when it's of the same test, on a unit that the model may share, and
  on a design that differs by no change that affects the test. Credit never leaves its family.
- A model with a defect of its own has only its own units as samples in that test.
- A run earns exactly its time on test, less its equipment's faults, up to its first failure or the
  time of the report.
- Each drive that has earned at least 0.01 h in the runs that count is one sample, under its newest
  serial, unless it failed in one and that wasn't found to be external. Its hours are added up and
  then rounded down to 0.01 h, and a new serial doesn't change them.
- No sample has more hours than have passed since the drive first went on that test.
- The failures that block a model are just those in the table of findings.
- A model is qualified, or conditionally approved, just when it has requirements, nothing blocks it,
  and its samples meet those targets. A qualified model owes nothing toward its full targets.
- The testing owed would meet its target with no unit or hour to spare, and its total adds up. It
  tops up the units that are furthest along, once each, and never a retired one. Retiring a unit
  changes no sample, blocker or status.
- The testing owed after the fix is just as "Failures" describes, and a qualified model has none.
- Each change that's listed under "not counted" affects the test, and is in just one of two designs:
  the model's, and that of a run which it could otherwise count. That the list leaves none out is
  only tested.

### Proved of the plan
No job names a retired serial, and the totals are the sums of the jobs' hours. Which jobs and
blockers a plan has is only tested, including that it names a drive by its newest serial.

### Proved of the records
- A record that's accepted is kept, and never replaces another. One that's refused changes nothing.
- A drive's runs of one test never overlap, under any of its serials.
- No two units have names that look alike. Which names look alike is only tested.
- Two serials are two drives unless `former_serial` joins them. A new serial takes over from one
  drive's newest, and a drive's serials are all listed, and of one model.
- A run is never taken for one of another test, model or design. A failure has its run's test, unit
  and model.
- A failure is never under a run when its drive had already begun a retest. That other late failures
  are accepted is only tested.
- Only a listed drive is retired, just once, under its newest serial. None of its runs ends later.
- A kind of change that's listed as harmless is never also listed as affecting a test.
- A fix affects the failed test, and wasn't in the failed run's revision, so taking it voids that
  run.

### Only tested
- A slow model checks the whole report and both plans, on generated histories that go in through the
  library and through CSV files. That covers what the proofs leave out: that valid records are
  accepted, the hours not counted, where credit came from, a blocker's details, the revision's name
  and the order of top-ups.
- On the same histories, a model that takes its named fixes owes just what the report said. Running
  a plan then leaves nothing owed toward its target, except where a fix was unnamed. A plan asks for
  no more hours than the models owe between them, after any fixes.
- Generated inputs check that stray quotes and line breaks never lose a failure, and that updates
  during a report never mix two moments' records. They also check the rules on former serials,
  retests, names that look alike and decimal places.
- Examples check the printed and JSON output, the options, the exit codes and the other refusals.
- Scripts run this page's examples, a large lab, a long history of changes against a time limit, and
  a folder whose link keeps switching on a real disk.
