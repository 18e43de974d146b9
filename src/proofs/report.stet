// Joins the steps that lead from the ledger's runs to a report's samples.
part of report

// In the first `count` batches, the evidence that a model may use is that of the runs which count
// for it.
proof fn usable_runs_count(
  replay: Replay,
  count: Int,
  requirement: Requirement,
  model: Model,
  design: [Change],
  changes: Set<Change>,
) {
  spec ledger = replay.ledger
  spec as_of = replay.as_of

  require 0 <= count <= ledger.runs.batches.size
  require ledger.catalog.impacts.are_relevant(changes, requirement.test, design)
  decreases count

  spec usable = replay.results[..count]
    .filter(results => results.is_usable(requirement, model, changes))
    .flat_map(results => results.evidence)
  spec counted = ledger.runs.batches[..count]
    .flat_map(batch => batch.runs)
    .filter(run => rules.counts(run, requirement, model, design, ledger, as_of))

  claim rules.shows(usable, counted, ledger, as_of)

  if count > 0 {
    usable_runs_count(replay, count - 1, requirement, model, design, changes)
    runs = ledger.runs.batches[count - 1].runs
    is_usable = replay.results[count - 1].is_usable(requirement, model, changes)

    if replay.results[count - 1].batch.test == requirement.test {
      designs.equal_changes_carry_credit(
        ledger.catalog.impacts,
        requirement.test,
        ledger.runs.batches[count - 1].design,
        replay.results[count - 1].changes,
        design,
        changes,
      )
    }

    // The ledger files each run under its own model and design, so a batch counts as a whole.
    prove every run in runs {
      rules.counts(run, requirement, model, design, ledger, as_of)
        == (is_usable and run.start <= as_of)
    }

    prove runs.filter(run => rules.counts(run, requirement, model, design, ledger, as_of))
      == if is_usable { runs.filter(run => run.start <= as_of) } else { [] }
  }
}

// What samples_in claims of the evidence is then true of the runs.
proof fn samples_follow_runs(
  samples: [UnitHours],
  evidence: [Evidence],
  runs: [Run],
  ledger: Ledger,
  as_of: Moment,
) {
  require rules.shows(evidence, runs, ledger, as_of)
  require credit.has_each_unit_once(samples), credit.leaves_none_out(samples, evidence)
  require every sample in samples { sample.hours > 0 and credit.is_earned(sample, evidence) }

  claim rules.are_samples_of(samples, runs, ledger, as_of)

  prove every sample in samples {
    sample.hours.units == rules.credit_of(sample.unit, runs, ledger, as_of)
  } by {
    unit_totals_agree(sample.unit, evidence, runs, ledger, as_of)
  }

  prove every at, run in runs {
    unit = ledger.serials.newest(run.unit)
    rules.credit_of(unit, runs, ledger, as_of) <= 0 or samples.any(sample => sample.unit == unit)
  } by {
    unit_totals_agree(ledger.serials.newest(run.unit), evidence, runs, ledger, as_of)
    prove run.is_of(evidence[at].unit, ledger.serials)
  }
}

proof fn unit_totals_agree(
  unit: Str,
  evidence: [Evidence],
  runs: [Run],
  ledger: Ledger,
  as_of: Moment,
) {
  require rules.shows(evidence, runs, ledger, as_of)
  decreases runs.size

  spec own_evidence = evidence.filter(run => run.unit == unit)
  spec own_runs = runs.filter(run => run.is_of(unit, ledger.serials))

  claim own_evidence.any(run => run.has_failed)
    == own_runs.any(run => rules.has_failed(run, ledger, as_of))
  claim own_evidence.sum(run => run.sound.micros())
    == own_runs.sum(run => rules.earned_microseconds(run, ledger, as_of))

  if runs.size > 0 {
    unit_totals_agree(unit, evidence[..runs.size - 1], runs[..runs.size - 1], ledger, as_of)
  }
}

// A sample has a run that counts, and its newest serial is of the same model as that run's.
proof fn samples_are_shared(
  samples: [UnitHours],
  requirement: Requirement,
  model: Model,
  design: [Change],
  ledger: Ledger,
  as_of: Moment,
) {
  spec runs = rules.counted_runs(requirement, model, design, ledger, as_of)

  require rules.are_samples_of(samples, runs, ledger, as_of)

  claim every sample in samples {
    ledger.product_of(sample.unit) is some(donor) and requirement.sharing.allows(donor.model, model)
  }

  prove every sample in samples { runs.any(run => run.is_of(sample.unit, ledger.serials)) }
}

// The order of a design's changes doesn't matter, and nor does one that's listed twice.
proof fn only_members_matter(
  one: [Change],
  other: [Change],
  requirement: Requirement,
  model: Model,
  ledger: Ledger,
  as_of: Moment,
) {
  require every change: Change { one.has(change) == other.has(change) }

  claim rules.counted_runs(requirement, model, one, ledger, as_of)
    == rules.counted_runs(requirement, model, other, ledger, as_of)

  filter_same(
    ledger.all_runs(),
    run => rules.counts(run, requirement, model, one, ledger, as_of),
    run => rules.counts(run, requirement, model, other, ledger, as_of),
  )
}

// Each defect is in a test that its family requires, so it blocks one of the model's tests.
proof fn retests_need_a_blocker(
  tests: [TestReport],
  product: Product,
  ledger: Ledger,
  as_of: Moment,
) {
  spec model = product.model
  spec design = product.changes_by(as_of)
  spec required =
    ledger.catalog.requirements.filter(requirement => requirement.family == model.family)

  require tests.size == required.size
  require every at, test in tests {
    test.status == :blocked
      or not rules.has_open_defect(ledger, required[at].test, model, design, as_of)
  }

  claim tests.any(test => test.status == :blocked) or every _, failure in ledger.failures.entries {
    not failure.is_open_defect(model, design, as_of)
  }
}
