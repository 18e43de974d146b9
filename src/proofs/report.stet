// Shows whose units a report's samples are, and what it says is owed after a fix.
part of report

// A sample has a run that counts, and its newest serial is of the same model as that run's.
proof fn samples_are_shared(
  samples: [UnitHours],
  requirement: Requirement,
  model: Model,
  design: [Change],
  ledger: Ledger,
  as_of: Moment,
) {
  spec runs = rules.counted_runs(requirement, model, design, ledger, as_of)

  require rules.are_samples_of(samples, runs, ledger, as_of)

  claim every sample in samples {
    ledger.product_of(sample.unit) is some(donor) and requirement.sharing.allows(donor.model, model)
  }

  prove every sample in samples { runs.any(run => run.is_of(sample.unit, ledger.serials)) }
}

// The order of a design's changes doesn't matter, and nor does one that's listed twice.
proof fn only_members_matter(
  one: [Change],
  other: [Change],
  requirement: Requirement,
  model: Model,
  ledger: Ledger,
  as_of: Moment,
) {
  require every change: Change { one.has(change) == other.has(change) }

  claim rules.counted_runs(requirement, model, one, ledger, as_of)
    == rules.counted_runs(requirement, model, other, ledger, as_of)

  filter_same(
    ledger.all_runs(),
    run => rules.counts(run, requirement, model, one, ledger, as_of),
    run => rules.counts(run, requirement, model, other, ledger, as_of),
  )
}

// Each defect is in a test that its family requires, so it blocks one of the model's tests.
proof fn defects_block_a_test(
  tests: [TestReport],
  product: Product,
  ledger: Ledger,
  as_of: Moment,
) {
  spec model = product.model
  spec design = product.changes_by(as_of)
  spec required =
    ledger.catalog.requirements.filter(requirement => requirement.family == model.family)

  require tests.size == required.size
  require every at, test in tests {
    test.status == :blocked
      or not rules.has_open_defect(ledger, required[at].test, model, design, as_of)
  }

  claim tests.any(test => test.status == :blocked) or every _, failure in ledger.failures.entries {
    not failure.is_open_defect(model, design, as_of)
  }
}
