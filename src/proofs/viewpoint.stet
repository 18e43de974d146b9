// Joins the steps that lead from the ledger's runs to a model's samples.
part of viewpoint

// In the first `count` batches of the test, the evidence that a model may use is that of the runs
// which count for it.
proof fn usable_runs_count(view: Viewpoint, all_results: [Results], count: Int) {
  spec ledger = view.replay.ledger
  spec as_of = view.replay.as_of
  spec batches = batches_of(view.requirement.test, ledger.runs.batches)

  require are_results_of(all_results, batches, ledger, as_of), 0 <= count <= batches.size
  decreases count

  spec usable = all_results[..count]
    .filter(results => is_usable(results, view))
    .flat_map(results => results.evidence)
  spec counted = batches[..count]
    .flat_map(batch => batch.runs)
    .filter(run => rules.counts(run, view.requirement, view.model, view.design, ledger, as_of))

  claim rules.shows(usable, counted, ledger, as_of)

  if count > 0 {
    usable_runs_count(view, all_results, count - 1)
    runs = batches[count - 1].runs
    last = all_results[count - 1]

    designs.equal_changes_carry_credit(
      ledger.catalog.impacts,
      view.requirement.test,
      batches[count - 1].design,
      last.relevant_changes,
      view.design,
      view.relevant_changes,
    )

    // The ledger files each run under its own model and design, so a batch counts as a whole.
    prove every run in runs {
      rules.counts(run, view.requirement, view.model, view.design, ledger, as_of)
        == (is_usable(last, view) and run.start <= as_of)
    }

    prove runs.filter(
      run => rules.counts(run, view.requirement, view.model, view.design, ledger, as_of)
    ) == if is_usable(last, view) { runs.filter(run => run.start <= as_of) } else { [] }
  }
}

proof fn other_tests_never_count(view: Viewpoint, batches: [Batch]) {
  spec ledger = view.replay.ledger
  spec as_of = view.replay.as_of

  require every batch in batches {
    every run in batch.runs { run.test == batch.test }
  }

  decreases batches.size

  claim runs_in(batches_of(view.requirement.test, batches))
      .filter(run => rules.counts(run, view.requirement, view.model, view.design, ledger, as_of))
    == runs_in(batches)
      .filter(run => rules.counts(run, view.requirement, view.model, view.design, ledger, as_of))

  if batches.size > 0 { other_tests_never_count(view, batches[..batches.size - 1]) }
}

// What samples_in claims of the evidence is then true of the runs.
proof fn samples_follow_runs(
  samples: [UnitHours],
  evidence: [Evidence],
  runs: [Run],
  ledger: Ledger,
  as_of: Moment,
) {
  require rules.shows(evidence, runs, ledger, as_of)
  require credit.has_each_unit_once(samples), credit.leaves_none_out(samples, evidence)
  require every sample in samples { sample.hours > 0 and credit.is_earned(sample, evidence) }

  claim rules.are_samples_of(samples, runs, ledger, as_of)

  prove every sample in samples {
    sample.hours.units == rules.credit_of(sample.unit, runs, ledger, as_of)
  } by {
    unit_totals_agree(sample.unit, evidence, runs, ledger, as_of)
  }

  prove every at, run in runs {
    unit = ledger.serials.newest(run.unit)
    rules.credit_of(unit, runs, ledger, as_of) <= 0 or samples.any(sample => sample.unit == unit)
  } by {
    unit_totals_agree(ledger.serials.newest(run.unit), evidence, runs, ledger, as_of)
    prove run.is_of(evidence[at].unit, ledger.serials)
  }
}

proof fn unit_totals_agree(
  unit: Str,
  evidence: [Evidence],
  runs: [Run],
  ledger: Ledger,
  as_of: Moment,
) {
  require rules.shows(evidence, runs, ledger, as_of)
  decreases runs.size

  spec own_evidence = evidence.filter(run => run.unit == unit)
  spec own_runs = runs.filter(run => run.is_of(unit, ledger.serials))

  claim own_evidence.any(run => run.has_failed)
    == own_runs.any(run => rules.has_failed(run, ledger, as_of))
  claim own_evidence.sum(run => run.sound.micros())
    == own_runs.sum(run => rules.earned_microseconds(run, ledger, as_of))

  if runs.size > 0 {
    unit_totals_agree(unit, evidence[..runs.size - 1], runs[..runs.size - 1], ledger, as_of)
  }
}
