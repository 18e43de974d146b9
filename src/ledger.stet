// The lab's logs, each checked against the catalog and the other logs.
// Each method either accepts its record, or fails with a Refusal and changes nothing. A record has
// to come after those that it names, but needn't be in order of time.
import ./catalog { Catalog, Product }
import ./credit { Retirements }
import ./designs { Change }
import ./downtime { Downtime, Outage }
import ./failures { Failure, Finding, Investigation }
import ./refusals { Refusal }
import ./register { Register }
import ./requirements { Model }
import ./run_log { Run, RunLog, has_no_overlaps, runs_in }
import ./schedules { LateFailure, ScheduleKey, Schedules }
import ./serials { Serials }

pub type Ledger {
  internal readonly catalog: Catalog,
  internal readonly runs: RunLog,
  internal readonly equipment: Register<Downtime>,
  internal readonly failures: Register<Failure>,
  internal readonly retirements: Retirements = Map(),
  internal readonly serials: Serials,
  unit_models: Register<Text>,
  schedules: Schedules,
}
  claim every batch in @runs.batches {
    every run in batch.runs { run.start <= run.end }
  }
  claim @schedules.are_of(@runs.batches, @serials)
  // Each run is filed under its unit's model and its revision's design.
  claim @runs.follows(@catalog)
  claim every batch in @runs.batches {
    every run in batch.runs {
      @equipment.entries.has(run.equipment)
        and @unit_models.entries.get(run.unit) == batch.model.name
    }
  }
  // Only a test that the model requires is run, so each failure is in its own model's report.
  claim every batch in @runs.batches { @catalog.requires(batch.model.family, batch.test) }
  // A drive's serials are all listed, and of one model.
  claim every serial: Text { not @serials.has(serial) or @unit_models.entries.has(serial) }
  claim every serial, model in @unit_models.entries {
    @unit_models.entries.get(@serials.newest(serial)) == model
  }
  // Only a listed drive is retired, under its newest serial, and none of its runs ends after that.
  claim every unit, _ in @retirements {
    @unit_models.entries.has(unit) and not @serials.is_former(unit)
  }
  claim every batch in @runs.batches {
    every run in batch.runs {
      if @retirements.get(@serials.newest(run.unit)) is some(at) { run.end <= at }
    }
  }
  // A failure has the test, the unit and the model of the run that it names.
  claim every id, failure in @failures.entries {
    failure.id == id
      and @runs.positions.entries.get(failure.run) is some(position)
      and position.find_in(@runs.batches) is some(run)
      and (failure.test, failure.unit) == (run.test, run.unit)
      and failure.model == @runs.batches[position.batch].model
  }
  // A failure is never under a run when its drive had begun that test again on another revision.
  claim every _, failure in @failures.entries {
    @runs.positions.entries.get(failure.run)?.find_in(@runs.batches) is some(named)
      and every batch in @runs.batches {
        every run in batch.runs {
          not run.is_retest_of(named, @serials) or failure.at <= run.start
        }
      }
  }
  // Each late failure is in its drive's schedule, so that a new run is checked against it.
  claim every _, failure in @failures.entries {
    @runs.positions.entries.get(failure.run) is some(position)
      and position.find_in(@runs.batches) is some(named)
      and (failure.at <= named.end
        or @schedules.late_failures_of(ScheduleKey(named.unit, named.test, @serials)).any(
          late => late.at == failure.at
            and late.batch == position.batch
            and late.run_end == named.end
        ))
  }
  // Only one finding can be the latest, and a fix always voids the run that failed.
  claim every _, failure in @failures.entries {
    every at, given in failure.investigations {
      failure.investigations[..at].all(other => other.at != given.at)
        and (if given.fix is some(fix) {
          @catalog.impacts.affects(fix, failure.test)
            and not @runs.batches[@runs.positions.entries[failure.run].batch].design.has(fix)
        })
    }
  }
  claim every method {
    if fails { identical(self, old self) }
  }
  // Only a log's own methods change it, so nothing that was accepted is lost.
  claim every method { identical(@catalog, old @catalog) }
  claim every method except [add_unit] { identical(@unit_models, old @unit_models) }
  claim every method except [add_unit] { identical(@serials, old @serials) }
  claim every method except [add_equipment, add_fault] { identical(@equipment, old @equipment) }
  claim every method except [add_run] { identical(@runs, old @runs) }
  claim every method except [add_failure, add_investigation] { identical(@failures, old @failures) }
  claim every method except [add_retirement] { identical(@retirements, old @retirements) }

internal spec fn Ledger.all_runs(self) -> [Run] { runs_in(@runs.batches) }

internal spec fn Ledger.product_of(self, unit: Str) -> Product? {
  @catalog.products.entries.get(try @unit_models.entries.get(unit))
}

// A drive's runs of one test never overlap, so their sum counts no hour twice.
pub proof fn runs_never_overlap(ledger: Ledger) {
  claim has_no_overlaps(ledger.runs.batches, ledger.serials)
}

pub fn Ledger.new(take catalog: Catalog) -> Ledger {
  claim identical(result.catalog, old catalog)
  claim every serial: Text { result.serials.newest(serial) == serial }

  Ledger {
    catalog,
    equipment: Register.new(:equipment),
    failures: Register.new(:failure),
    serials: Serials(),
    unit_models: Register.new(:unit),
    runs: RunLog(),
    schedules: Schedules(),
  }
}

// A reworked drive names the serial that it had before, which has to have been added already. So no
// serial can lead back to itself.
pub fn Ledger.add_unit(edit self, serial: Str, model: Str, former_serial: Str? = none)
    fails Refusal {
  claim every known, before in old @unit_models.entries {
    @unit_models.entries.get(known) == before
  }

  claim if succeeds { @product_of(serial)?.model.name == model }

  // The new serial takes over all the serials of that one drive, and no others.
  claim if succeeds and former_serial is some(former) { not (old @serials).is_former(former) }
  claim if succeeds {
    every other: Text {
      before = (old @serials).newest(other)
      @serials.newest(other) == if former_serial == before { serial } else { before }
    }
  }

  name = @catalog.products.get(model).model.name
  if former_serial is some(former) { @check_former_serial(former, model) }
  @unit_models.add(serial, name)
  if former_serial is some(former) { @serials.replace(former, serial) }
}

fn Ledger.check_former_serial(self, former: Str, model: Str) {
  if @unit_models.get(former) != model { fail Refusal.former_serial_of_other_model(former) }

  // One drive would otherwise become two samples.
  if @serials.is_former(former) { fail Refusal.former_serial_of_two_units(former) }
  if @retirements.has(former) { fail Refusal.former_serial_retired(former) }
}

pub fn Ledger.add_equipment(edit self, name: Str) fails Refusal {
  claim if succeeds {
    @equipment.entries.has(name) and @equipment.entries[name].outages.is_empty()
  }

  claim every known, before in old @equipment.entries { @equipment.entries.get(known) == before }

  @equipment.add(name, Downtime())
}

pub fn Ledger.add_fault(edit self, equipment: Str, outage: Outage) fails Refusal {
  // The fault is kept for this equipment alone, and no other fault is lost.
  claim if succeeds { @equipment.entries.has(equipment) }
  claim every name, before in old @equipment.entries {
    @equipment.entries.get(name) is some(after) and every other: Outage {
      after.outages.has(other)
        == (before.outages.has(other) or (succeeds and name == equipment and other == outage))
    }
  }

  @catalog.check_past(outage.start)
  if outage.end is some(end) and end < outage.start { fail Refusal.ends_before_start }
  @equipment.get(equipment).add(outage)
}

pub fn Ledger.add_run(edit self, take run: Run) fails Refusal {
  claim if succeeds {
    is_permutation(@all_runs(), (old self).all_runs() + [old run])
  }

  product = @catalog.products.get(@unit_models.get(run.unit))
  @check_run(run, product)
  key = ScheduleKey(run.unit, run.test, @serials)
  position = @runs.next_position(run, product.model)
  slot = @schedules.slot_for(key, run, position.batch, @runs)
  prove every _, failure in @failures.entries {
    @runs.positions.entries.get(failure.run)?.find_in(@runs.batches) is some(named)
      and (not run.is_retest_of(named, @serials) or failure.at <= run.start)
  }

  @runs.add(run, product, position)
  @schedules.add_run(key, slot, position)
  proof schedules.a_new_run_is_scheduled(
    old @schedules,
    @schedules,
    slot,
    position,
    (old @runs).batches,
    @runs.batches,
    @serials,
  )
}

// Checks the run against everything but its drive's other runs and failures.
fn Ledger.check_run(self, run: Run, product: Product) {
  // A failure in such a run wouldn't appear in its own model's report.
  if not @catalog.requires(product.model.family, run.test) { fail Refusal.not_required(run.test) }
  _ = @equipment.get(run.equipment)
  @catalog.check_past(run.end)
  if run.end < run.start { fail Refusal.ends_before_start }
  if product.released_at(run.revision) is some(at) and run.start < at {
    fail Refusal.run_before_revision(run.revision)
  }

  newest = @serials.newest(run.unit)
  if @retirements.get(newest) is some(at) and run.end > at {
    fail Refusal.run_after_retirement(run: run.id, unit: newest)
  }
}

// From `at` on, the unit keeps its hours, but is never asked for more.
pub fn Ledger.add_retirement(edit self, unit: Str, at: Moment) fails Refusal {
  // Only this unit is retired, and no retirement is moved or lost.
  claim if succeeds {
    not (old @retirements).has(unit) and @retirements.get(unit) == at
  }

  claim every other: Text {
    other == unit or @retirements.get(other) == (old @retirements).get(other)
  }

  _ = @unit_models.get(unit)
  if @serials.is_former(unit) { fail Refusal.former_serial_retired(unit) }
  if @retirements.has(unit) { fail Refusal.retired_twice(unit) }
  if at > @catalog.now { fail Refusal.retired_in_the_future(unit) }
  for requirement in @catalog.requirements {
    last = @schedules.last_run(ScheduleKey(unit, requirement.test, @serials)) else continue
    run = @runs.at(last)
    if run.end > at { fail Refusal.run_after_retirement(run: run.id, unit: unit) }
  }

  // This step keeps the proof that no run ends after a retirement from needing a long search.
  prove every batch in @runs.batches {
    every run in batch.runs { not run.is_of(unit, @serials) or run.end <= at }
  }

  @retirements[unit] = at
}

// A failure may be later than the end of its run, since some only show at a readout. But once the
// drive is back on that test with another revision, nothing says which design failed.
pub fn Ledger.add_failure(edit self, id: Str, run_id: Str, at: Moment) fails Refusal {
  // A new failure has no explanation, and no other failure is lost.
  claim if succeeds {
    @failures.entries.get(id) is some(added)
      and added.run == run_id
      and added.at == at
      and added.investigations.is_empty()
  }

  claim every name, before in old @failures.entries { @failures.entries.get(name) == before }

  position = @runs.positions.get(run_id)
  run = copy @runs.at(position)
  @catalog.check_past(at)
  if at < run.start { fail Refusal.failure_before_run }
  key = ScheduleKey(run.unit, run.test, @serials)
  late = LateFailure { id, at, batch: position.batch, run_end: run.end }
  is_late = at > run.end
  if is_late { @schedules.check_failure(key, late, @runs) }

  model = @runs.batches[position.batch].model
  @failures.add(id, Failure { id, at, run: run.id, test: run.test, unit: run.unit, model })
  if is_late { @schedules.add_failure(key, late) }
}

pub fn Ledger.add_investigation(
  edit self,
  failure_id: Str,
  at: Moment,
  finding: Finding,
  fix_id: Str? = none,
) fails Refusal {
  // The finding is kept for this failure alone.
  claim if succeeds {
    @failures.entries.get(failure_id)?.investigations.last() is some(added)
      and (added.at, added.finding) == (at, finding)
      and added.fix?.id == fix_id
      and (old @failures.entries).get(failure_id) is some(before)
      and @failures.entries.get(failure_id)
        == Failure { ..before, investigations: before.investigations + [added] }
  }

  claim every name, before in old @failures.entries {
    name == failure_id or @failures.entries.get(name) == before
  }

  failure = @failures.get(failure_id)
  @catalog.check_past(at)
  if at < failure.at { fail Refusal.finding_before_failure }
  if failure.investigations.any(other => other.at == at) { fail Refusal.findings_tie }
  fix = fix_id.map(id => @checked_fix(failure, id))
  @failures.get(failure_id).investigations.push(Investigation { at, finding, fix })
}

// These checks make sure that taking the fix voids the run that failed.
fn Ledger.checked_fix(self, failure: Failure, id: Str) -> Change {
  fix = @catalog.changes.get(id)
  if not @catalog.impacts.affects(fix, failure.test) {
    fail Refusal.fix_needs_no_retest(fix: id, test: failure.test)
  }

  if @runs.batches[@runs.positions.get(failure.run).batch].design.has(fix) {
    fail Refusal.fix_was_in_failed_unit(id)
  }

  fix
}
