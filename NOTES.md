# Notes

## Open questions
- **Which models rely on a test?** We take the widest reading, which is the safest: every model that
  is required to pass a test of that name, in any family, whether or not it shares credit. To keep
  two families apart, give their tests different names. Should a failure stop at its own family?
- **What earns conditional approval?** The spec doesn't say. We let each requirement give a lower
  checkpoint of samples and hours. A test with no checkpoint has to be finished.
- **What follows a failure that is explained, and is the drive's fault?** We keep the model, or its
  whole family, blocked until it takes the change that the investigation names as the fix.
- **May capacities share credit once their designs differ?** We say not for a test that the
  difference affects. So a change to one capacity alone ends its sharing for those tests, in both
  directions, until the others take the same change.

## Rules that must always hold
1. A change takes away my credit for the tests that it affects, and for no others.
2. One unit never counts as two samples.
3. An unexplained failure blocks every model that relies on that test.
4. Hours logged during an equipment fault count for nothing.
5. A model gets credit from another only within its family, and only where the test allows it.
6. No model is called qualified while it still owes testing.
