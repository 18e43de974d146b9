// Says where each model stands, and what testing it still owes.
part proofs/clock, proofs/report, proofs/rework

import json { Json }
import ./audit { Audit, explain }
import ./catalog { Product }
import ./credit { Owed, UnitHours }
import ./designs { Change }
import ./failures { Blocker }
import ./fixes { Awaited }
import ./ledger { Ledger, runs_never_overlap }
import ./replay { Replay }
import ./requirements { Model, Requirement, Target }
import ./rules {
  has_unexplained_failure, is_right, is_safe, meets, owes_nothing, passes_on_own_units, supports,
}
import ./run_log { Batch, Run, has_no_overlaps, runs_in }
import ./serials { Serials }
import ./viewpoint { Viewpoint }

pub type Status = blocked | conditionally_approved | qualified

pub data Report is Json { as_of: Moment, models: List<ModelReport> }

pub data ModelReport { model: Text, revision: Text, status: Status, tests: List<TestReport> }

pub data TestReport {
  test: Text,
  status: Status,
  full: Progress,
  conditional: Progress?,
  samples: List<UnitHours>,  // This has every unit that counts, including unfinished ones.
  blockers: List<Blocker>,
  audit: Audit,
}

pub data Progress {
  target: Target,
  finished: Int,
  owed: Owed,
  // This is given while a defect blocks the model, if a fix is known to affect this test.
  owed_after_fix: Owed? = none,
}

pub fn assess(ledger: Ledger, as_of: Moment) -> Report {
  spec products = ledger.catalog.products.entries.values()

  claim result.models.size == products.size
  claim every at, report in result.models { is_safe(report, products[at], ledger, as_of) }
  claim every at, report in result.models { is_right(report, products[at], ledger, as_of) }
  claim every report in result.models { report.status != :qualified or owes_nothing(report) }
  claim every report in result.models {
    every test in report.tests { rules.fits_on_the_clock(test, ledger, as_of) }
  }

  claim every at, report in result.models {
    every test in report.tests { passes_on_own_units(test, products[at].model, ledger, as_of) }
  }

  replay = Replay(ledger, as_of)
  models = ledger.catalog.products.entries.values().map(product => assess_model(replay, product))
  Report { as_of, models }
}

fn assess_model(replay: Replay, product: Product) -> ModelReport {
  spec ledger = replay.ledger
  spec as_of = replay.as_of

  claim is_safe(result, product, ledger, as_of)
  claim is_right(result, product, ledger, as_of)
  claim result.status != :qualified or owes_nothing(result)
  claim every test in result.tests { rules.fits_on_the_clock(test, ledger, as_of) }
  claim every test in result.tests { passes_on_own_units(test, product.model, ledger, as_of) }

  model = product.model
  awaited = fixes.awaited_by(model, product.design_at(replay.as_of), replay.ledger, replay.as_of)
  tests = replay.ledger.catalog.requirements
    .filter(requirement => requirement.family == model.family)
    .map(requirement => assess_test(replay, requirement, product, awaited))
  proof defects_block_a_test(tests, product, ledger, as_of)

  // These steps keep the proof that a qualified model owes nothing from needing a long search.
  prove every test in tests {
    owed = test.full.owed
    test.status != :qualified
      or (owed.top_ups.size == 0 and owed.new_units == 0 and owed.unit_hours == 0)
  }

  prove tests.any(test => test.status == :blocked)
    or tests.all(test => rules.shows_nothing_after_fix(test))
  ModelReport {
    model: model.name,
    revision: product.revision_at(replay.as_of),
    status: worst_status(tests),
    tests,
  }
}

// With no requirements there's no evidence, so forgetting them can't qualify a model.
fn worst_status(tests: [TestReport]) -> Status {
  if tests.is_empty() or tests.any(test => test.status == :blocked) { return :blocked }
  if tests.all(test => test.status == :qualified) { :qualified } else { :conditionally_approved }
}

fn assess_test(
  replay: Replay,
  requirement: Requirement,
  product: Product,
  awaited: Awaited,
) -> TestReport {
  proved require awaited.is_right(
    product.model,
    product.changes_by(replay.as_of),
    replay.ledger,
    replay.as_of,
  )

  spec ledger = replay.ledger
  spec as_of = replay.as_of
  spec whole_design = product.changes_by(as_of)
  spec rule = rules.as_applied(requirement, product.model, ledger, as_of)
  spec runs = rules.counted_runs(rule, product.model, whole_design, ledger, as_of)

  claim if has_unexplained_failure(ledger, requirement.test, as_of) { result.status == :blocked }
  claim if rules.has_open_defect(ledger, requirement.test, product.model, whole_design, as_of) {
    result.status == :blocked
  }

  claim result.status == :blocked or supports(result, requirement, result.status)
  claim rules.follows_from_samples(result, requirement, ledger, as_of)
  claim rules.lists_blockers(result, product.model, whole_design, ledger, as_of)
  claim rules.shows_testing_after_fix(result, rule, product.model, whole_design, ledger, as_of)
  claim rules.are_samples_of(result.samples, runs, ledger, as_of)
  claim result.audit.invalidated_by.all(
    id => rules.voids_credit(id, rule, product.model, whole_design, ledger, as_of)
  )
  claim passes_on_own_units(result, product.model, ledger, as_of) by {
    samples_are_shared(result.samples, rule, product.model, whole_design, ledger, as_of)
  }

  claim rules.fits_on_the_clock(result, ledger, as_of) by {
    samples_fit(result, rule, product.model, whole_design, ledger, as_of)
  }

  model = product.model
  design = product.design_at(replay.as_of)
  view = Viewpoint(replay, requirement, model, design)
  samples = view.samples()
  after_fix = samples_after_fix(view, awaited)
  full = progress(replay, samples, after_fix, requirement.full)
  conditional = requirement.conditional.map(target => progress(replay, samples, after_fix, target))

  var blockers = List<Blocker>()
  for _, failure in replay.ledger.failures.entries {
    if failure.test == requirement.test and failure.blocks(model, design, replay.as_of) {
      blockers.push(failure.blocker(replay.as_of))
    }
  }

  status = test_status(
    not blockers.is_empty(),
    full.is_met(),
    conditional is some(early) and early.is_met(),
  )
  audit = explain(view)
  TestReport { test: requirement.test, status, full, conditional, samples, blockers, audit }
}

// Returns the samples that the model would have once it took the fixes that it's waiting for, or
// none if they aren't known to affect this test.
fn samples_after_fix(view: Viewpoint, awaited: Awaited) -> List<UnitHours>? {
  spec ledger = view.replay.ledger
  spec as_of = view.replay.as_of
  spec named = rules.named_fixes(view.model, view.design, ledger, as_of)
  spec runs = rules.counted_runs(view.requirement, view.model, view.design + named, ledger, as_of)

  proved require awaited.is_right(view.model, view.design, ledger, as_of)

  claim if rules.lacks_a_fix(view.requirement.test, view.model, view.design, ledger, as_of) {
    result is some(left) and left.is_empty()
  } else if named.any(fix => ledger.catalog.impacts.affects(fix, view.requirement.test)) {
    result is some(left) and rules.are_samples_of(left, runs, ledger, as_of)
  } else {
    result is none
  }

  // Whatever the fix turns out to be, it has to affect the test that failed.
  if awaited.tests_with_no_fix.has(view.requirement.test) { return List<UnitHours>() }
  impacts = view.replay.ledger.catalog.impacts
  if not awaited.named.any(fix => impacts.affects(fix, view.requirement.test)) { return none }

  prove every fix in awaited.named { named.has(fix) }
  fixed = view.design + awaited.named
  proof only_members_matter(fixed, view.design + named, view.requirement, view.model, ledger, as_of)
  view.with_design(fixed).samples()
}

table test_status(has_blocker: Bool, meets_full: Bool, meets_conditional: Bool) -> Status {
  true  | _     | _     => :blocked
  false | true  | _     => :qualified
  false | false | true  => :conditionally_approved
  false | false | false => :blocked
}

fn progress(
  replay: Replay,
  samples: [UnitHours],
  after_fix: List<UnitHours>?,
  target: Target,
) -> Progress {
  spec ledger = replay.ledger
  spec as_of = replay.as_of

  claim result.is_met() == meets(samples, target)
  claim result.is_met() == (result.owed.top_ups.is_empty() and result.owed.new_units == 0)
  claim if credit.has_each_unit_once(samples) {
    rules.shows_progress(result, samples, target, ledger, as_of)
  }

  claim match after_fix {
    some(left) =>
      not credit.has_each_unit_once(left) or rules.shows_owed_after_fix(result, left, ledger, as_of)
    none => result.owed_after_fix is none
  }

  Progress {
    target,
    finished: credit.count_finished(samples, target),
    owed: credit.owed(samples, target, replay.ledger.retirements, replay.as_of),
    owed_after_fix: after_fix.map(
      left => credit.owed(left, target, replay.ledger.retirements, replay.as_of)
    ),
  }
}

pub fn Progress.is_met(self) -> Bool { @finished >= @target.samples }
