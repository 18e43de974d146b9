// Shows that each change which an audit lists did void a run's credit.
part of audit

spec fn differs_by(id: Str, results: Results, current: Set<Change>) -> Bool {
  any change: Change {
    change.id == id and results.relevant_changes.has(change) != current.has(change)
  }
}

spec fn is_offered(results: Results, view: Viewpoint) -> Bool {
  view.results().has(results)
    and results.evidence.size > 0
    and view.requirement.sharing.allows(results.batch.model, view.model)
}

// A change by which offered results differ is one by which their runs' design differs.
proof fn a_difference_voids_credit(id: Str, view: Viewpoint) {
  require any results in view.results() {
    is_offered(results, view) and differs_by(id, results, view.relevant_changes)
  }

  claim rules.voids_credit(
    id, view.requirement, view.model, view.design, view.replay.ledger, view.replay.as_of,
  )
}
