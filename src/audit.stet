// Explains a model's credit for one test: where it came from, and why other hours don't count.
// Nothing here affects a model's status.
import ./credit { Evidence }
import ./requirements { Hours, total_hours }
import ./viewpoint { Viewpoint }

// An hour that's lost for several reasons is put under the first of them.
pub data Audit {
  shared_from: List<Text>,
  invalidated_by: List<Text>,
  hours_lost_to_faults: Hours,
  hours_lost_to_changes: Hours,
  hours_lost_to_failures: Hours,
}

// The positions of two of one model's results.
data Span { oldest: Int, newest: Int }

pub fn explain(view: Viewpoint) -> Audit {
  all_results = view.results()
  current = view.relevant_changes
  var usable = List<Evidence>(), voided = List<Evidence>()
  var donors = Set<Text>(), voided_spans = Map<Text, Span>()
  for at, results in all_results {
    if results.evidence.is_empty() { continue }
    donor = results.batch.model
    match view.standing_of(donor, results.relevant_changes) {
      :not_offered => {}
      :counts => {
        usable.extend(results.evidence)
        if donor != view.model { donors.add(donor.name) }
      }
      :voided => {
        voided.extend(results.evidence)
        edit span = voided_spans.get_or_insert(donor.name, Span { oldest: at, newest: at })
        size = results.relevant_changes.size
        if size < all_results[span.oldest].relevant_changes.size { span.oldest = at }
        if size > all_results[span.newest].relevant_changes.size { span.newest = at }
      }
    }
  }

  // A revision keeps every earlier change. So a model's oldest design lacks all that any of its
  // designs lacks, and its newest has all that any has.
  var change_ids = Set<Text>()
  for _, Span { oldest, newest } in voided_spans {
    for change in current {
      if not all_results[oldest].relevant_changes.has(change) { change_ids.add(change.id) }
    }

    for change in all_results[newest].relevant_changes {
      if not current.has(change) { change_ids.add(change.id) }
    }
  }

  failed_units = Set.of(usable.filter(run => run.has_failed).map(run => run.unit))
  of_failed_units = usable.filter(run => failed_units.has(run.unit))
  Audit {
    shared_from: donors.keys().sorted(),
    invalidated_by: change_ids.keys().sorted(),
    hours_lost_to_faults: total_hours(usable + voided, run => run.faulty),
    hours_lost_to_changes: total_hours(voided, run => run.sound),
    hours_lost_to_failures: total_hours(of_failed_units, run => run.sound),
  }
}
