# Notes

## Open questions
- **Which models rely on a test?** We take the widest reading, which is the safest: every model that
  is required to pass a test of that name, in any family, whether or not it shares credit. To keep
  two families apart, give their tests different names. Should a failure stop at its own family?
- **What earns conditional approval?** The spec doesn't say. We let each requirement give a lower
  checkpoint of samples and hours. A test with no checkpoint has to be finished.
- **What follows a failure that is explained, and is the drive's fault?** We keep the model, or its
  whole family, blocked until it takes the change that the investigation names as the fix.
- **May a capacity use credit from one that has a `model_defect`?** We say yes, from the units that
  didn't fail, since the finding clears the other models. So a model can be qualified wholly on the
  runs of one that's blocked. Should the defect end that sharing?
- **May a fix for a `model_defect` be retested on another capacity?** We say yes, where the test
  allows sharing. So if a sibling has already passed with that change, the model qualifies the moment
  that it takes the fix, though none of its own units has run with it. Should it need its own runs?
- **What does a model owe while a defect blocks it?** We give what its present design lacks, which
  may be "4 h more on S2" or nothing. But the fix will void all its credit for that test, so those
  hours would be wasted. Should the report give what will be owed after the fix?
- **What has a capacity that joins its family late got built in?** We take every first revision to
  be the family's original design. So a new capacity can qualify on old runs that a change has voided
  for its siblings, unless the team lists its changes as README.md says. Should a model have a date?
- **Should a file list the kinds of change?** None does, so `nnad,endurance` in impacts.csv declares a
  new kind, and a `nand` change then keeps its endurance credit. A test's cell that's left blank by
  mistake does the same, even if the kind has other rows. Neither gives a warning.
- **Should a cell be allowed to span lines?** We allow it, as CSV does, for a team's own notes. But
  two stray quotes, such as ditto marks in a column of notes, then make the rows between them part of
  one cell, and a failure there is lost without a warning.
- **Should a run that's unlikely be refused?** We accept one that starts years too early on a first
  revision, so a mistyped year can finish a sample. We also accept a unit that's on two tests at once
  under different revisions, and credit both.
- **May capacities share credit once their designs differ?** We say not for a test that the
  difference affects. So a change to one capacity alone ends its sharing for those tests, in both
  directions, until the others take the same change.

## Rules that must always hold
1. A change takes away my credit for the tests that it affects, and for no others.
2. One unit never counts as two samples.
3. An unexplained failure blocks every model that relies on that test.
4. Hours logged during an equipment fault count for nothing.
5. A model gets credit from another only within its family, and only where the test allows it.
6. No model is called qualified while it still owes testing.

## Other rules
- One refused record stops the whole report. A name that isn't listed is refused.
- A name is refused if it looks like an earlier one of its sort: if they differ only in case, in
  invisible characters, in the width of a character, or in the kind of dash or space. Letters that
  merely resemble each other, such as O and 0 or a Latin and a Cyrillic A, make different names.
- A time in the future is refused, apart from a fault's end and `--as-of`.
- A run is refused if it starts before its revision existed, is of a test that its family doesn't
  require, or overlaps another run of the same unit on the same test.
- A model's revisions follow one another by time, with no branches or ties. A change has one kind.
  Undoing a change is a new change, and doesn't bring credit back.
- A unit may be reflashed to another revision, and may be a sample in several tests.
- A unit's runs add up, and the total is rounded down to 0.01 h. Its spare hours help no other unit.
- `from_larger` and `from_smaller` share nothing between two models of equal capacity.
- A model whose family has no requirements is blocked.
- A run stops earning at its first failure. A failure may be logged after its run has ended.
- A failure stays unexplained until an investigation says otherwise, even if it came during an
  equipment fault or on an old revision. Two findings on one failure can't have the same time.
- A fix is refused unless it affects the failed test, and the failed unit didn't have it.
- A unit that failed can be a sample again once a change has voided the run in which it failed.
- The testing owed is the least that would meet the target on the model's present design. It assumes
  that units which have started can go back on test as they were, including another capacity's and
  one that has failed a different test.
