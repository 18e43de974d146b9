// Decides whether a test of one design says anything about another.

// One engineering change. It has the same id in every model that takes it.
pub data Change { id: Text, kind: Text }

// A design is all the changes that a model has taken since its first revision.
pub type Design = List<Change>

// The quality team's table: for each kind of change, the tests that it invalidates.
pub data Impacts { tests_by_kind: Map<Text, Set<Text>> = Map() }

pub spec fn Impacts.lists(self, kind: Str, test: Str) -> Bool {
  @tests_by_kind.has(kind) and @tests_by_kind[kind].has(test)
}

pub spec fn Impacts.is_harmless(self, kind: Str) -> Bool {
  @tests_by_kind.has(kind) and @tests_by_kind[kind].is_empty()
}

pub fn Impacts.affects(self, change: Change, test: Str) -> Bool {
  // A kind that the table doesn't have is never taken to be harmless.
  claim result == (not @tests_by_kind.has(change.kind) or @tests_by_kind[change.kind].has(test))

  tests = @tests_by_kind.get(change.kind) else return true
  tests.has(test)
}

// Credit carries over when the two designs have the same changes, of those that affect the test.
// This one rule serves both for two revisions of a model and for two capacities.
pub spec fn Impacts.carries(self, test: Str, tested: [Change], current: [Change]) -> Bool {
  (every change in current { tested.has(change) or not @affects(change, test) })
    and (every change in tested { current.has(change) or not @affects(change, test) })
}

// Returns the changes that keep a run on the design `tested` from counting for `current`.
pub fn Impacts.invalidating(self, test: Str, tested: [Change], current: [Change]) -> List<Change> {
  claim result.is_empty() == @carries(test, tested, current)
  claim every change in result {
    @affects(change, test) and tested.has(change) != current.has(change)
  }

  current.filter(change => @affects(change, test) and not tested.has(change))
    + tested.filter(change => @affects(change, test) and not current.has(change))
}

// A new change removes all earlier credit for the tests that it affects, and none for the others.
pub proof fn a_change_removes_only_affected_credit(
  impacts: Impacts,
  test: Str,
  tested: [Change],
  current: [Change],
  change: Change,
) {
  require not tested.has(change)

  claim impacts.carries(test, tested, current + [change])
    == (impacts.carries(test, tested, current) and not impacts.affects(change, test))
}
