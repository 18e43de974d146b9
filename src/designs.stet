// Decides whether a test of one design says anything about another.

// One engineering change. It has the same id in every model that takes it.
pub data Change { id: Text, kind: Text }

// A design is all the changes that a model has taken since its first revision.
pub type Design = List<Change>

// The quality team's table: for each kind of change, the tests that it invalidates.
pub data Impacts { tests_by_kind: Map<Text, Set<Text>> = Map() }

pub spec fn Impacts.lists(self, kind: Str, test: Str) -> Bool {
  @tests_by_kind.has(kind) and @tests_by_kind[kind].has(test)
}

pub spec fn Impacts.is_harmless(self, kind: Str) -> Bool {
  @tests_by_kind.has(kind) and @tests_by_kind[kind].is_empty()
}

pub fn Impacts.affects(self, change: Change, test: Str) -> Bool {
  // A kind that the table doesn't have is never taken to be harmless.
  claim result == (not @tests_by_kind.has(change.kind) or @tests_by_kind[change.kind].has(test))

  tests = @tests_by_kind.get(change.kind) else return true
  tests.has(test)
}

// Credit carries over when the two designs have the same changes, of those that affect the test.
// This one rule serves both for two revisions of a model and for two capacities.
pub spec fn Impacts.carries(self, test: Str, tested: [Change], current: [Change]) -> Bool {
  (every change in current { tested.has(change) or not @affects(change, test) })
    and (every change in tested { current.has(change) or not @affects(change, test) })
}

// Returns the design as one test sees it. Credit carries between two designs just when these are
// equal, which is quick to tell however long their history is.
pub fn Impacts.relevant(self, test: Str, design: [Change]) -> Set<Change> {
  claim @are_relevant(result, test, design)

  var changes = Set<Change>()
  for change in design {
    if @affects(change, test) { changes.add(change) }
  }

  changes
}

pub spec fn Impacts.are_relevant(self, changes: Set<Change>, test: Str, design: [Change]) -> Bool {
  every change: Change {
    changes.has(change) == (design.has(change) and @affects(change, test))
  }
}

pub proof fn equal_changes_carry_credit(
  impacts: Impacts,
  test: Str,
  tested: [Change],
  tested_changes: Set<Change>,
  current: [Change],
  current_changes: Set<Change>,
) {
  require impacts.are_relevant(tested_changes, test, tested)
  require impacts.are_relevant(current_changes, test, current)

  claim (tested_changes == current_changes) == impacts.carries(test, tested, current)
}

// A new change removes all earlier credit for the tests that it affects, and none for the others.
pub proof fn a_change_removes_only_affected_credit(
  impacts: Impacts,
  test: Str,
  tested: [Change],
  current: [Change],
  change: Change,
) {
  require not tested.has(change)

  claim impacts.carries(test, tested, current + [change])
    == (impacts.carries(test, tested, current) and not impacts.affects(change, test))
}
