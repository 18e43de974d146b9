// Shows that a new serial neither makes a drive two samples, nor costs it any of its hours.
part of report

// Each sample goes by its newest serial, so no two are of the same drive.
pub proof fn a_drive_is_one_sample(
  samples: [UnitHours],
  runs: [Run],
  ledger: Ledger,
  as_of: Moment,
) {
  require rules.are_samples_of(samples, runs, ledger, as_of)

  claim every at, sample in samples {
    not ledger.serials.is_former(sample.unit)
      and samples[..at].all(other => ledger.serials.newest(other.unit) != sample.unit)
  }

  prove every sample in samples { runs.any(run => run.is_of(sample.unit, ledger.serials)) }
}

// Returns none if the ledger refuses the unit. Only the claim below calls this.
fn with_unit(ledger: Ledger, serial: Str, model: Str, former: Str) -> Ledger? {
  var after = ledger
  after.add_unit(serial, model, former) catch _ { return none }
  after
}

// Returns the hundredths of an hour that the drive which has had this serial gives the model.
spec fn drive_credit(
  unit: Str,
  requirement: Requirement,
  model: Model,
  design: [Change],
  ledger: Ledger,
  as_of: Moment,
) -> Int {
  runs = rules.counted_runs(requirement, model, design, ledger, as_of)
  rules.credit_of(ledger.serials.newest(unit), runs, ledger, as_of)
}

// Every listed drive keeps just the credit that it had, whether or not it's the reworked one.
pub proof fn a_new_serial_keeps_credit(
  before: Ledger,
  after: Ledger,
  serial: Str,
  serial_model: Str,
  former: Str,
  unit: Str,
  requirement: Requirement,
  model: Model,
  design: [Change],
  as_of: Moment,
) {
  require identical(with_unit(before, serial, serial_model, former), some(after))
  require before.product_of(unit) is not none

  claim drive_credit(unit, requirement, model, design, after, as_of)
    == drive_credit(unit, requirement, model, design, before, as_of)

  same_runs_count(before, after, requirement, model, design, as_of)
  runs = rules.counted_runs(requirement, model, design, before, as_of)
  filter_same(
    runs,
    run => run.is_of(before.serials.newest(unit), before.serials),
    run => run.is_of(after.serials.newest(unit), after.serials),
  )
  same_earnings(
    runs.filter(run => run.is_of(before.serials.newest(unit), before.serials)),
    before,
    after,
    as_of,
  )
}

// Listing another unit doesn't change which runs count.
proof fn same_runs_count(
  before: Ledger,
  after: Ledger,
  requirement: Requirement,
  model: Model,
  design: [Change],
  as_of: Moment,
) {
  require identical(before.catalog, after.catalog), before.runs.batches == after.runs.batches
  require every unit: Text {
    before.product_of(unit) is none or before.product_of(unit) == after.product_of(unit)
  }

  claim rules.counted_runs(requirement, model, design, before, as_of)
    == rules.counted_runs(requirement, model, design, after, as_of)

  prove every run in before.all_runs() { before.product_of(run.unit) is not none }

  filter_same(
    before.all_runs(),
    run => rules.counts(run, requirement, model, design, before, as_of),
    run => rules.counts(run, requirement, model, design, after, as_of),
  )
}

// What a run earns depends only on the faults and the failures.
proof fn same_earnings(runs: [Run], one: Ledger, other: Ledger, as_of: Moment) {
  require identical(one.equipment, other.equipment), identical(one.failures, other.failures)
  decreases runs.size

  claim runs.sum(run => rules.earned_microseconds(run, one, as_of))
    == runs.sum(run => rules.earned_microseconds(run, other, as_of))

  if runs.last() is some(run) { same_earnings(runs[..runs.size - 1], one, other, as_of) }
}
