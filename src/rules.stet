// What a report or a plan has to say, in terms of the ledger's records. Only claims use this, and
// it has to stay apart from the code that it judges.
import ./catalog { Product }
import ./credit { Evidence, Owed, UnitHours }
import ./designs { Change }
import ./ledger { Ledger }
import ./planner { Job, Plan }
import ./report { ModelReport, Progress, Status, TestReport }
import ./requirements { Model, Requirement, Target }
import ./run_log { Run }

// A model that may ship has no unexplained failure or open defect in any test that it relies on,
// and has enough different units with enough hours in every one of them.
pub spec fn is_safe(report: ModelReport, product: Product, ledger: Ledger, as_of: Moment) -> Bool {
  model = product.model
  report.model == model.name and every requirement in ledger.catalog.requirements {
    if requirement.family == model.family and report.status != :blocked {
      not has_unexplained_failure(ledger, requirement.test, as_of)
        and not has_open_defect(ledger, requirement.test, model, product.changes_by(as_of), as_of)
        and any test in report.tests { supports(test, requirement, report.status) }
    }
  }
}

pub spec fn has_unexplained_failure(ledger: Ledger, test: Str, as_of: Moment) -> Bool {
  any _, failure in ledger.failures.entries {
    failure.test == test and failure.is_unexplained(as_of)
  }
}

pub spec fn has_open_defect(
  ledger: Ledger,
  test: Str,
  model: Model,
  design: [Change],
  as_of: Moment,
) -> Bool {
  any _, failure in ledger.failures.entries {
    failure.test == test and failure.is_open_defect(model, design, as_of)
  }
}

// The model has failed this test, and the latest finding is that its own design was at fault.
pub spec fn has_own_defect(ledger: Ledger, test: Str, model: Model, as_of: Moment) -> Bool {
  any _, failure in ledger.failures.entries {
    (failure.test, failure.model) == (test, model)
      and failure.at <= as_of
      and failure.conclusion(as_of).finding == :model_defect
  }
}

// Where a model has had a defect of its own, each of its samples is one of its own units.
pub spec fn passes_on_own_units(
  report: TestReport,
  model: Model,
  ledger: Ledger,
  as_of: Moment,
) -> Bool {
  not has_own_defect(ledger, report.test, model, as_of)
    or every sample in report.samples { ledger.product_of(sample.unit)?.model == model }
}

pub spec fn supports(report: TestReport, requirement: Requirement, status: Status) -> Bool {
  is_enough = meets(report.samples, requirement.full)
    or (status != :qualified
      and requirement.conditional is some(early)
      and meets(report.samples, early))
  report.test == requirement.test and credit.has_each_unit_once(report.samples) and is_enough
}

pub spec fn meets(samples: [UnitHours], target: Target) -> Bool {
  samples.count(sample => sample.hours >= target.hours) >= target.samples
}

// The report has each test that the model's family requires, with the samples, blockers and testing
// owed that the ledger gives it, and lists no change that didn't void credit. The model has the
// worst of their statuses.
pub spec fn is_right(report: ModelReport, product: Product, ledger: Ledger, as_of: Moment) -> Bool {
  (model, design) = (product.model, product.changes_by(as_of))
  required = ledger.catalog.requirements.filter(requirement => requirement.family == model.family)
  has_tests = report.tests.size > 0
  report.tests.size == required.size
    and (every at, test in report.tests {
      applied = as_applied(required[at], model, ledger, as_of)
      runs = counted_runs(applied, model, design, ledger, as_of)
      are_samples_of(test.samples, runs, ledger, as_of)
        and follows_from_samples(test, required[at], ledger, as_of)
        and lists_blockers(test, model, design, ledger, as_of)
        and shows_testing_after_fix(test, applied, model, design, ledger, as_of)
        and test.audit.invalidated_by.all(
          id => voids_credit(id, applied, model, design, ledger, as_of)
        )
    })
    and (report.status == :qualified)
      == (has_tests and report.tests.all(test => test.status == :qualified))
    and (report.status != :blocked)
      == (has_tests and report.tests.all(test => test.status != :blocked))
}

// The blockers are the failures in this test that stand against the model, and no others.
pub spec fn lists_blockers(
  report: TestReport,
  model: Model,
  design: [Change],
  ledger: Ledger,
  as_of: Moment,
) -> Bool {
  report.blockers.map(blocker => blocker.failure)
    == ledger.failures.entries.values()
      .filter(
        failure => failure.test == report.test and failure.stands_against(model, design, as_of)
      )
      .map(failure => failure.id)
}

// The status and the testing owed are those that the samples and the blockers call for.
pub spec fn follows_from_samples(
  report: TestReport,
  requirement: Requirement,
  ledger: Ledger,
  as_of: Moment,
) -> Bool {
  is_clear = report.blockers.size == 0
  is_finished = meets(report.samples, requirement.full)
  has_checkpoint = requirement.conditional is some(early) and meets(report.samples, early)
  report.test == requirement.test
    and (report.status == :qualified) == (is_clear and is_finished)
    and (report.status != :blocked) == (is_clear and (is_finished or has_checkpoint))
    and shows_progress(report.full, report.samples, requirement.full, ledger, as_of)
    and match (report.conditional, requirement.conditional) {
      (some(shown), some(target)) => shows_progress(shown, report.samples, target, ledger, as_of)
      (none, none) => true
      else => false
    }
}

pub spec fn shows_progress(
  shown: Progress,
  samples: [UnitHours],
  target: Target,
  ledger: Ledger,
  as_of: Moment,
) -> Bool {
  shown.target == target
    and shown.finished == samples.count(sample => sample.hours >= target.hours)
    and is_least(shown.owed, samples, target, ledger, as_of)
}

pub spec fn is_least(
  owed: Owed,
  samples: [UnitHours],
  target: Target,
  ledger: Ledger,
  as_of: Moment,
) -> Bool {
  owed.is_enough(samples, target)
    and owed.uses_best_units(samples, target, ledger.retirements, as_of)
    and owed.top_ups.all(top_up => not credit.is_retired(top_up.unit, ledger.retirements, as_of))
    and credit.has_each_unit_once(owed.top_ups)
}

// A test that has a defect with no fix yet will start again with no samples. Any other that a named
// fix affects will have the samples of the design that has every named fix.
pub spec fn shows_testing_after_fix(
  report: TestReport,
  requirement: Requirement,
  model: Model,
  design: [Change],
  ledger: Ledger,
  as_of: Moment,
) -> Bool {
  fixes = named_fixes(model, design, ledger, as_of)
  if lacks_a_fix(requirement.test, model, design, ledger, as_of) {
    owes_after_fix(report, [], ledger, as_of)
  } else if fixes.any(fix => ledger.catalog.impacts.affects(fix, requirement.test)) {
    runs = counted_runs(requirement, model, design + fixes, ledger, as_of)
    any samples: List<UnitHours> {
      are_samples_of(samples, runs, ledger, as_of)
        and owes_after_fix(report, samples, ledger, as_of)
    }
  } else {
    shows_nothing_after_fix(report)
  }
}

pub spec fn named_fixes(model: Model, design: [Change], ledger: Ledger, as_of: Moment) -> [Change] {
  ledger.failures.entries.values()
    .filter(failure => failure.is_open_defect(model, design, as_of))
    .filter_map(failure => failure.conclusion(as_of).fix)
}

pub spec fn lacks_a_fix(
  test: Str,
  model: Model,
  design: [Change],
  ledger: Ledger,
  as_of: Moment,
) -> Bool {
  any _, failure in ledger.failures.entries {
    failure.test == test
      and failure.is_open_defect(model, design, as_of)
      and failure.conclusion(as_of).fix is none
  }
}

pub spec fn owes_after_fix(
  report: TestReport,
  samples: [UnitHours],
  ledger: Ledger,
  as_of: Moment,
) -> Bool {
  shows_owed_after_fix(report.full, samples, ledger, as_of)
    and if report.conditional is some(early) { shows_owed_after_fix(early, samples, ledger, as_of) }
}

pub spec fn shows_owed_after_fix(
  shown: Progress,
  samples: [UnitHours],
  ledger: Ledger,
  as_of: Moment,
) -> Bool {
  shown.owed_after_fix is some(owed) and is_least(owed, samples, shown.target, ledger, as_of)
}

pub spec fn shows_nothing_after_fix(report: TestReport) -> Bool {
  report.full.owed_after_fix is none and report.conditional?.owed_after_fix is none
}

pub spec fn owes_nothing(report: ModelReport) -> Bool {
  every test in report.tests {
    owed = test.full.owed
    owed.top_ups.size == 0
      and owed.new_units == 0
      and owed.unit_hours == 0
      and shows_nothing_after_fix(test)
  }
}

// No sample has more hours than have passed since its unit first went on that test.
pub spec fn fits_on_the_clock(report: TestReport, ledger: Ledger, as_of: Moment) -> Bool {
  every sample in report.samples {
    every since: Moment {
      if since <= as_of and starts_since(sample.unit, report.test, ledger, since) {
        sample.hours.units * 36_000_000 <= as_of.micros() - since.micros()
      }
    }
  }
}

pub spec fn starts_since(unit: Str, test: Str, ledger: Ledger, since: Moment) -> Bool {
  every run in ledger.all_runs() {
    not run.is_of(unit, ledger.serials) or run.test != test or since <= run.start
  }
}

// A run earns each microsecond that's past, unless its equipment was faulty or it had failed.
pub spec fn earns(run: Run, microsecond: Int, ledger: Ledger, as_of: Moment) -> Bool {
  run.start.micros() <= microsecond < min(run.end, as_of).micros()
    and ledger.equipment.entries.get(run.equipment) is some(downtime)
    and not downtime.outages.any(outage => outage.covers(microsecond))
    and every _, failure in ledger.failures.entries {
      failure.run != run.id or microsecond < failure.at.micros()
    }
}

pub spec fn earned_microseconds(run: Run, ledger: Ledger, as_of: Moment) -> Int {
  range_list(run.start.micros(), run.end.micros())
    .count(microsecond => earns(run, microsecond, ledger, as_of))
}

// The run has had a failure, which hasn't been put down to the equipment or the handling.
pub spec fn has_failed(run: Run, ledger: Ledger, as_of: Moment) -> Bool {
  any _, failure in ledger.failures.entries {
    failure.run == run.id and failure.at <= as_of and failure.conclusion(as_of).finding != :external
  }
}

// Each piece of evidence is what the ledger says of the run in the same position.
pub spec fn shows(evidence: [Evidence], runs: [Run], ledger: Ledger, as_of: Moment) -> Bool {
  evidence.size == runs.size
    and every at, run in runs { shows_run(evidence[at], run, ledger, as_of) }
}

pub spec fn shows_run(evidence: Evidence, run: Run, ledger: Ledger, as_of: Moment) -> Bool {
  run.is_of(evidence.unit, ledger.serials)
    and evidence.sound.micros() == earned_microseconds(run, ledger, as_of)
    and evidence.has_failed == has_failed(run, ledger, as_of)
}

// A model's own defect makes that test's sharing `own`.
pub spec fn as_applied(
  requirement: Requirement,
  model: Model,
  ledger: Ledger,
  as_of: Moment,
) -> Requirement {
  is_alone = has_own_defect(ledger, requirement.test, model, as_of)
  Requirement { ..requirement, sharing: if is_alone { :own } else { requirement.sharing } }
}

// The run has started, is of this test, is on a unit whose credit the model may share, and is on a
// design that differs from `design` by no change that affects the test.
pub spec fn counts(
  run: Run,
  requirement: Requirement,
  model: Model,
  design: [Change],
  ledger: Ledger,
  as_of: Moment,
) -> Bool {
  run.start <= as_of
    and run.test == requirement.test
    and ledger.product_of(run.unit) is some(donor)
    and requirement.sharing.allows(donor.model, model)
    and ledger.catalog.impacts.carries(run.test, donor.changes_in(run.revision), design)
}

// The change with this id affects the test, and is in just one of two designs: `design`, and that
// of a run which has started, of this test, on a unit whose credit the model may share.
pub spec fn voids_credit(
  id: Str,
  requirement: Requirement,
  model: Model,
  design: [Change],
  ledger: Ledger,
  as_of: Moment,
) -> Bool {
  any run in ledger.all_runs() {
    run.start <= as_of
      and run.test == requirement.test
      and ledger.product_of(run.unit) is some(donor)
      and requirement.sharing.allows(donor.model, model)
      and any change: Change {
        change.id == id
          and ledger.catalog.impacts.affects(change, run.test)
          and donor.changes_in(run.revision).has(change) != design.has(change)
      }
  }
}

pub spec fn counted_runs(
  requirement: Requirement,
  model: Model,
  design: [Change],
  ledger: Ledger,
  as_of: Moment,
) -> [Run] {
  ledger.all_runs().filter(run => counts(run, requirement, model, design, ledger, as_of))
}

// Returns the whole hundredths of an hour that a drive has earned in these runs, under any of its
// serials. A drive that failed in one has none, and nor does a former serial.
pub spec fn credit_of(unit: Str, runs: [Run], ledger: Ledger, as_of: Moment) -> Int {
  own = runs.filter(run => run.is_of(unit, ledger.serials))
  if own.any(run => has_failed(run, ledger, as_of)) { return 0 }
  own.sum(run => earned_microseconds(run, ledger, as_of)) / 36_000_000
}

// The samples are the units that have credit from these runs, once each and with just that credit.
pub spec fn are_samples_of(
  samples: [UnitHours],
  runs: [Run],
  ledger: Ledger,
  as_of: Moment,
) -> Bool {
  credit.has_each_unit_once(samples)
    and (every sample in samples {
      sample.hours > 0 and sample.hours.units == credit_of(sample.unit, runs, ledger, as_of)
    })
    and every run in runs {
      unit = ledger.serials.newest(run.unit)
      credit_of(unit, runs, ledger, as_of) <= 0 or samples.any(sample => sample.unit == unit)
    }
}

// The plan asks nothing of a retired unit, and its totals are those of its jobs.
pub spec fn is_sound_plan(order: Plan, ledger: Ledger, as_of: Moment) -> Bool {
  order.unit_hours.units == order.tests.sum(test => test.unit_hours.units)
    and every test in order.tests {
      test.unit_hours.units == hours_in(test.jobs)
        and spares_retired_units(test.jobs, ledger, as_of)
    }
}

// This is in hundredths of an hour.
pub spec fn hours_in(jobs: [Job]) -> Int { jobs.sum(job => job.units * job.hours.units) }

pub spec fn spares_retired_units(jobs: [Job], ledger: Ledger, as_of: Moment) -> Bool {
  every job in jobs {
    if job.unit is some(unit) { not credit.is_retired(unit, ledger.retirements, as_of) }
  }
}
