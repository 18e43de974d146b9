// Shows that no hour is counted twice, however a unit's runs were logged.
part of report

proof fn samples_fit(
  report: TestReport,
  requirement: Requirement,
  model: Model,
  design: [Change],
  ledger: Ledger,
  as_of: Moment,
) {
  spec runs = rules.counted_runs(requirement, model, design, ledger, as_of)

  require report.test == requirement.test, rules.are_samples_of(report.samples, runs, ledger, as_of)

  claim rules.fits_on_the_clock(report, ledger, as_of)

  prove every sample in report.samples {
    every since: Moment {
      if since <= as_of and rules.starts_since(sample.unit, report.test, ledger, since) {
        sample.hours.units * 36_000_000 <= as_of.micros() - since.micros()
      }
    }
  } by {
    credit_fits(sample.unit, requirement, model, design, ledger, as_of, since)
  }
}

proof fn credit_fits(
  unit: Str,
  requirement: Requirement,
  model: Model,
  design: [Change],
  ledger: Ledger,
  as_of: Moment,
  since: Moment,
) {
  require since <= as_of
  require rules.starts_since(unit, requirement.test, ledger, since)

  spec counted = rules.counted_runs(requirement, model, design, ledger, as_of)

  claim rules.credit_of(unit, counted, ledger, as_of) * 36_000_000
    <= as_of.micros() - since.micros()

  own = counted.filter(run => run.is_of(unit, ledger.serials))
  all_runs_are_apart(ledger.runs.batches, ledger.serials)
  runs_never_overlap(ledger)
  prove are_apart(counted, ledger.serials)

  // The unit's runs fit between `since` and `as_of`, and none earns more than its length.
  stays_fit(own, ledger.serials, since.micros(), as_of.micros())
  prove every run in own {
    rules.earned_microseconds(run, ledger, as_of) <= time_before(run, as_of.micros())
  } by {
    earned_at_most(run, run.end.micros(), ledger, as_of)
  }

  sum_le(
    own,
    run => rules.earned_microseconds(run, ledger, as_of),
    run => time_before(run, as_of.micros()),
  )
}

spec fn are_apart(runs: [Run], serials: Serials) -> Bool {
  every at, run in runs {
    every before in 0..at { not runs[before].overlaps(run, serials) }
  }
}

// Returns how many of the run's microseconds come before `limit`.
spec fn time_before(run: Run, limit: Int) -> Int {
  max(0, min(run.end.micros(), limit) - run.start.micros())
}

proof fn all_runs_are_apart(batches: [Batch], serials: Serials) {
  decreases batches.size

  claim if has_no_overlaps(batches, serials) { are_apart(runs_in(batches), serials) }

  if batches.size > 0 { all_runs_are_apart(batches[..batches.size - 1], serials) }
}

proof fn earned_at_most(run: Run, to: Int, ledger: Ledger, as_of: Moment) {
  decreases to - run.start.micros()

  claim range_list(run.start.micros(), to)
      .count(microsecond => rules.earns(run, microsecond, ledger, as_of))
    <= max(0, min(to, as_of.micros()) - run.start.micros())

  if run.start.micros() < to { earned_at_most(run, to - 1, ledger, as_of) }
}

// Runs that don't overlap can't add up to more than the time that has passed.
proof fn stays_fit(runs: [Run], serials: Serials, since: Int, limit: Int) {
  require since <= limit, are_apart(runs, serials)
  require every run in runs {
    since <= run.start.micros()
      and run.is_of(serials.newest(runs[0].unit), serials)
      and run.test == runs[0].test
  }

  decreases limit - since

  claim runs.sum(run => time_before(run, limit)) <= limit - since

  if since < limit {
    stays_fit(runs, serials, since, limit - 1)
    one_at_a_time(runs, serials, limit)
  }
}

// One more microsecond adds at most one to the total.
proof fn one_at_a_time(runs: [Run], serials: Serials, limit: Int) {
  require are_apart(runs, serials)
  require every run in runs {
    run.is_of(serials.newest(runs[0].unit), serials) and run.test == runs[0].test
  }

  decreases runs.size

  claim runs.sum(run => time_before(run, limit))
    == runs.sum(run => time_before(run, limit - 1))
      + if runs.any(run => run.start.micros() < limit <= run.end.micros()) { 1 } else { 0 }

  if runs.size > 0 { one_at_a_time(runs[..runs.size - 1], serials, limit) }
}
