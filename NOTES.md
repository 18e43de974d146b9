# Notes

## Open questions
None.

## Rules that must always hold
1. A change takes away my credit for the tests that it affects, and for no others.
2. One unit never counts as two samples, whichever serials it has had.
3. An unexplained failure blocks every model that relies on that test.
4. Hours logged during an equipment fault count for nothing.
5. A model gets credit from another only within its family, and only where the test allows it.
6. No model is called qualified while it still owes testing.
7. A model with a defect of its own passes that test only on its own units.
8. When its fixes are named, a model that takes them owes just what the report said it would owe
   after the fix.
9. A logged failure is never silently lost in reading the files. For a row that's joined to its
   header, the owner has chosen the check below, and README.md gives what it can miss.
10. If we take the named fixes and run the plan without failure or fault, no model owes testing
    toward that target, except in a test where it awaited an unnamed fix.
11. A plan never asks for more hours than the report's models owe between them, after any fixes.
12. A retired unit is never asked for more testing, and retiring one never changes a status.
13. A new serial never costs a drive any of the hours that it has earned.
14. Without former serials, every report and plan is as it was before there were any.
15. A failure is never accepted under a run when its drive had already begun that test again on
    another revision.
16. A report or a plan describes records that the folder really held at one moment. README.md gives
    what the check can miss.

## Other rules
- An unexplained failure blocks every family that requires a test of that name, whether or not it
  shares credit. To keep two families apart, give their tests different names.
- Conditional approval is a lower checkpoint of samples and hours. A test with no checkpoint has to
  be finished.
- A defect blocks its model, or each model in its family, until that model takes the fix.
- A change to one capacity ends its sharing for the tests affected, in both directions, until the
  others take the same change.
- First revisions are the family's original design.
- One refused record stops the whole report. A name that isn't listed is refused.
- A name is refused if it looks like an earlier one of its sort: if they differ only in case, in
  invisible characters, in the width of a character, or in the kind of dash or space. Letters that
  merely resemble each other, such as O and 0 or a Latin and a Cyrillic A, make different names.
- A time in the future is refused, apart from a fault's end and `--as-of`.
- A run is refused if it starts before its revision existed, is of a test that its family doesn't
  require, or overlaps another run of the same drive on the same test, under any of its serials.
- A model's revisions follow one another by time, with no branches or ties. A change has one kind.
  Undoing a change is a new change, and doesn't bring credit back.
- A unit may be reflashed to another revision, and may be a sample in several tests.
- A unit's runs add up, and the total is rounded down to 0.01 h. Its spare hours help no other unit.
- `from_larger` and `from_smaller` share nothing between two models of equal capacity.
- A model whose family has no requirements is blocked.
- A run stops earning at its first failure. A failure may be logged after its run has ended, within
  rule 15. If its drive had begun several retests, the refusal names the first. Like any refusal,
  it doesn't depend on `--as-of` or on the failure's finding.
- A failure stays unexplained until an investigation says otherwise, even if it came during an
  equipment fault or on an old revision. Two findings on one failure can't have the same time.
- A fix is refused unless it affects the failed test, and the failed unit didn't have it.
- A unit that failed can be a sample again once a change has voided the run in which it failed.
- The testing owed is the least that would meet the target, on the model's present design or after
  the fix. It assumes that units which have started can go back on test as they were, unless they're
  retired. That includes another capacity's, and one that has failed a different test.
- A header in which a column's name is a valid time is refused, in any file. The name is read as a
  cell would be, so spaces around it don't matter.
- A unit is retired from the very moment of its retirement, and a run may end at that moment. A
  report or a plan as of an earlier time may still top it up.
- If the files change while they're being read, the command exits with 2, even if they also have a
  record to refuse. It doesn't try again by itself.
- A retirements.csv that's there is checked like any other file, so one with no header is refused.
- A top-up's revision is the latest in its model's history on which the unit has a run that counts,
  even if that run earned nothing, or the unit was later reflashed to an older one.
- A model that has taken the fix for its own `model_defect` still goes first in that test's plan.
- A job's fixes are in order of their names' characters, so ECO-10 comes before ECO-9.
- A plan whose total is too large to count (over 92 quadrillion hours) is refused, with exit code 1.
- Runs logged under a former serial count for the drive's newest one, as if they'd been logged under
  it. Top-ups and samples name the newest, at any `--as-of`. A failure keeps its run's serial.
- A former serial is refused if it isn't listed, is of another model, leads back to the same unit,
  or is retired. So is one that two units name, since one drive would then be two samples.
- A drive is retired under its newest serial, and no run under any of its serials may end later.
- A new serial has no date, so a run under a former serial may be later than one under the new.
