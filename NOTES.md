# Notes

## Open questions
None.

## Rules that must always hold
1. A change takes away credit for the tests that it affects, and for no others.
2. One drive never counts as two samples, and never loses hours, however many serials it has had.
3. An unexplained failure blocks every model that requires a test of that name, in any family, and
   whether or not it shares credit.
4. Hours logged during an equipment fault count for nothing.
5. A model gets credit from another only within its family, and only where the test allows it. In a
   test where it has a defect of its own, it passes only on its own units.
6. No model is called qualified while it still owes testing.
7. When its fixes are named, a model that takes them owes just what the report said it would owe
   after the fix.
8. If we take the named fixes and run the plan without failure or fault, no model owes testing
   toward that target, except in a test where it awaited an unnamed fix.
9. A plan never asks for more hours than the report's models owe between them, after any fixes.
10. A retired unit is never asked for more testing, and retiring one never changes a status.
11. A failure is never accepted under a run when its drive had already begun that test again on
    another revision.
12. A logged failure is never silently lost in reading the files. For a row that's joined to its
    header, the owner has chosen the check that README.md gives, along with what it can miss.
13. A report or a plan describes records that the folder really held at one moment. README.md gives
    what the check can miss.

## Other rules
These are the ones that neither SPEC.md nor README.md gives.

### Refusals
- One refused record stops the whole report, whatever `--as-of` is.
- A name that isn't listed is refused. So is one that looks like an earlier one of its sort: they
  differ only in case, in invisible characters, in the width of a character, or in the kind of dash
  or space.
- A time in the future is refused, apart from a fault's end and `--as-of`.
- A model's revisions follow one another by time, with no branches or ties. A change has one kind.
- A run is refused if it starts before its revision existed, or is of a test that its family doesn't
  require.
- A failure that comes after a retest is refused whatever its finding. If its drive had begun
  several retests, the refusal names the first.
- Two findings on one failure can't have the same time.
- Spaces around a column's name don't keep it from being taken for a time.
- A retirements.csv that's there is checked like any other file, so one with no header is refused.
- If the files change while they're being read, the command exits with 2, even if they also have a
  record to refuse.
- A plan's total is too large to count when it's over 92 quadrillion hours.

### Credit
- A test with no conditional target has to be finished, even for conditional approval.
- A model whose family has no requirements is blocked.
- A change to one capacity ends its sharing for the tests affected, in both directions, until the
  others take the same change. Undoing a change is a new change, and doesn't bring credit back.
- `from_larger` and `from_smaller` share nothing between two models of equal capacity.
- A unit may be reflashed to another revision, and may be a sample in several tests. Its spare hours
  help no other unit.
- A run under a former serial may be later than one under the new serial.
- A failure stays unexplained until an investigation says otherwise, even if it came during an
  equipment fault or on an old revision.
- A unit that failed can be a sample again once a change has voided the run in which it failed.

### Testing owed and plans
- The testing owed may top up another capacity's unit, or one that has failed a different test.
- A report or a plan as of a time before a unit's retirement may still top it up.
- A top-up's revision is the latest by its model's history, even if the run on it earned nothing, or
  the unit was later reflashed to an older one.
- A model that has taken the fix for its own `model_defect` still goes first in that test's plan.
- A job's fixes are in order of their names' characters, so ECO-10 comes before ECO-9.
