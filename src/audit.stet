// Explains a model's credit for one test: where it came from, and why other hours don't count.
// Nothing here affects a model's status.
part proofs/audit

import ./credit { Evidence }
import ./designs { Change }
import ./replay { Results }
import ./requirements { Hours, total_hours }
import ./rules
import ./viewpoint { Viewpoint }

// An hour that's lost for several reasons is put under the first of them.
pub data Audit {
  shared_from: List<Text>,
  invalidated_by: List<Text>,
  hours_lost_to_faults: Hours,
  hours_lost_to_changes: Hours,
  hours_lost_to_failures: Hours,
}

pub fn explain(view: Viewpoint) -> Audit {
  claim every id in result.invalidated_by {
    rules.voids_credit(
      id, view.requirement, view.model, view.design, view.replay.ledger, view.replay.as_of,
    )
  } by {
    a_difference_voids_credit(id, view)
  }

  var usable = List<Evidence>(), voided = List<Evidence>()
  var donors = Set<Text>(), voided_results = List<read Results>()
  for results in view.results() {
    invariant every known in voided_results { is_offered(known, view) }

    if results.evidence.is_empty() { continue }
    donor = results.batch.model
    match view.standing_of(donor, results.relevant_changes) {
      :not_offered => {}
      :counts => {
        usable.extend(results.evidence)
        if donor != view.model { donors.add(donor.name) }
      }
      :voided => {
        voided.extend(results.evidence)
        voided_results.push(results)
      }
    }
  }

  failed_units = Set.of(usable.filter(run => run.has_failed).map(run => run.unit))
  of_failed_units = usable.filter(run => failed_units.has(run.unit))
  Audit {
    shared_from: donors.keys().sorted(),
    invalidated_by: differing_changes(voided_results, view.relevant_changes),
    hours_lost_to_faults: total_hours(usable + voided, run => run.faulty),
    hours_lost_to_changes: total_hours(voided, run => run.sound),
    hours_lost_to_failures: total_hours(of_failed_units, run => run.sound),
  }
}

// The positions of two of one model's results.
data Span { oldest: Int, newest: Int }

// Returns the ids of the changes by which any of these results differs from `current`, in order.
fn differing_changes(all_results: [read Results], current: Set<Change>) -> List<Text> {
  claim every id in result { all_results.any(results => differs_by(id, results, current)) }

  var spans = Map<Text, Span>()
  for at, results in all_results {
    edit span = spans.get_or_insert(results.batch.model.name, Span { oldest: at, newest: at })
    size = results.relevant_changes.size
    if size < all_results[span.oldest].relevant_changes.size { span.oldest = at }
    if size > all_results[span.newest].relevant_changes.size { span.newest = at }
  }

  // A revision keeps every earlier change. So a model's oldest design lacks all that any of its
  // designs lacks, and its newest has all that any has.
  var ids = Set<Text>()
  for _, Span { oldest, newest } in spans {
    for change in current {
      if not all_results[oldest].relevant_changes.has(change) { ids.add(change.id) }
    }

    for change in all_results[newest].relevant_changes {
      if not current.has(change) { ids.add(change.id) }
    }
  }

  ids.keys().sorted()
}
