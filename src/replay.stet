// Replays the logs up to a moment, and finds what each run had shown by then.
import ./credit { Evidence }
import ./designs { Change }
import ./downtime { Downtime, Outage, sound_microseconds }
import ./failures { Failure }
import ./ledger { Ledger }
import ./requirements { Model }
import ./rules
import ./run_log { Batch, Run }

// What a batch of runs has shown.
pub data Results {
  batch: read Batch,
  relevant_changes: Set<Change>,  // These are the changes in its design that affect its test.
  evidence: List<Evidence>,
}

// The lab as it stood at one moment.
pub type Replay {
  pub readonly ledger: read Ledger,
  pub readonly as_of: Moment,
  results_by_test: Map<Text, List<Results>>,
}
  claim every test: Text {
    are_results_of(
      @results_by_test.get(test) else [],
      batches_of(test, @ledger.runs.batches),
      @ledger,
      @as_of,
    )
  }

pub spec fn batches_of(test: Str, batches: [Batch]) -> [Batch] {
  batches.filter(batch => batch.test == test)
}

// Each batch has its results, with evidence for each of its runs that has started.
pub spec fn are_results_of(
  all_results: [Results],
  batches: [Batch],
  ledger: Ledger,
  as_of: Moment,
) -> Bool {
  all_results.size == batches.size and every at, batch in batches {
    results = all_results[at]
    results.batch == batch
      and ledger.catalog.impacts.are_relevant(results.relevant_changes, batch.test, batch.design)
      and rules.shows(results.evidence, batch.runs.filter(run => run.start <= as_of), ledger, as_of)
  }
}

pub fn Replay.new(ledger: Ledger, as_of: Moment) -> Replay {
  claim identical(result.ledger, ledger) and result.as_of == as_of

  failures_by_run = ledger.failures.entries.values().group_by(failure => failure.run)
  var results_by_test = Map<Text, List<Results>>()
  for at, batch in ledger.runs.batches {
    invariant every test: Text {
      are_results_of(
        results_by_test.get(test) else [],
        batches_of(test, ledger.runs.batches[..at]),
        ledger,
        as_of,
      )
    }

    evidence = evidence_in(batch.runs, ledger, failures_by_run, as_of)
    relevant_changes = ledger.catalog.impacts.relevant(batch.test, batch.design)
    results_by_test.get_or_insert(batch.test, [])
      .push(Results { batch, relevant_changes, evidence })
  }

  Replay { ledger, as_of, results_by_test }
}

pub fn Replay.results_in(self, test: Str) -> [Results] {
  from self

  claim are_results_of(result, batches_of(test, @ledger.runs.batches), @ledger, @as_of)

  @results_by_test.get(test) else []
}

// Matches each run with the faults of its equipment, and with its own failures.
fn evidence_in(
  runs: [Run],
  ledger: Ledger,
  failures_by_run: Map<Text, List<Failure>>,
  as_of: Moment,
) -> List<Evidence> {
  proved require every run in runs {
    (failures_by_run.get(run.id) else [])
      == ledger.failures.entries.values().filter(failure => failure.run == run.id)
  }

  claim rules.shows(result, runs.filter(run => run.start <= as_of), ledger, as_of)

  var found = List<Evidence>()
  for at, run in runs {
    invariant rules.shows(found, runs[..at].filter(done => done.start <= as_of), ledger, as_of)

    downtime = ledger.equipment.entries[run.equipment]
    failures = failures_by_run.get(run.id) else []
    unit = ledger.serials.newest(run.unit)
    evidence = evidence_of(run, unit, downtime, failures, as_of) else continue
    prove rules.shows_run(evidence, run, ledger, as_of) by {
      sound_time_is_earned(run, failures, ledger, as_of)
    }

    found.push(evidence)
  }

  found
}

// Returns none if the run hasn't started. `unit` is its drive's newest serial, and `failures` are
// those of this run.
fn evidence_of(
  run: Run,
  unit: Str,
  downtime: Downtime,
  failures: [Failure],
  as_of: Moment,
) -> Evidence? {
  claim (result is none) == (as_of < run.start)
  claim if result is some(evidence) {
    evidence.unit == unit
      and evidence.has_failed == failures.any(
        failure => failure.at <= as_of and failure.conclusion(as_of).finding != :external
      )
      and evidence.sound.micros() == sound_microseconds(
        downtime.outages,
        run.start.micros(),
        cutoff(run, failures, as_of).micros(),
      )
  }

  if as_of < run.start { return none }
  end = cutoff(run, failures, as_of)
  sound = downtime.sound_time(run.start, end)
  has_failed =
    failures.any(failure => failure.at <= as_of and failure.conclusion(as_of).finding != :external)
  Evidence { unit, sound, faulty: end - run.start - sound, has_failed }
}

// A run stops earning hours at its first failure, even if the unit was left in the chamber.
fn cutoff(run: Run, failures: [Failure], as_of: Moment) -> Moment {
  claim result <= run.end and result <= as_of and failures.all(failure => result <= failure.at)
  claim result == run.end or result == as_of or failures.any(failure => result == failure.at)

  var end = min(run.end, as_of)
  for failure in failures { end = min(end, failure.at) }
  end
}

pub fn Replay.has_own_defect(self, model: Model, test: Str) -> Bool {
  @ledger.failures.entries.any(
    (_, failure) => failure.test == test and failure.is_own_defect(model, @as_of)
  )
}

// The sound time up to a run's cutoff is just the time that the rules say it has earned.
proof fn sound_time_is_earned(run: Run, failures: [Failure], ledger: Ledger, as_of: Moment) {
  require ledger.equipment.entries.has(run.equipment)
  require failures == ledger.failures.entries.values().filter(failure => failure.run == run.id)

  spec outages = ledger.equipment.entries[run.equipment].outages
  spec stop = cutoff(run, failures, as_of).micros()

  claim sound_microseconds(outages, run.start.micros(), stop)
    == rules.earned_microseconds(run, ledger, as_of)

  earned_so_far(run, outages, stop, run.end.micros(), ledger, as_of)
}

proof fn earned_so_far(
  run: Run,
  outages: [Outage],
  stop: Int,
  to: Int,
  ledger: Ledger,
  as_of: Moment,
) {
  spec start = run.start.micros()

  require every microsecond in start..to {
    rules.earns(run, microsecond, ledger, as_of)
      == (microsecond < stop and not outages.any(outage => outage.covers(microsecond)))
  }

  decreases to - start

  claim sound_microseconds(outages, start, min(stop, to))
    == range_list(start, to).count(microsecond => rules.earns(run, microsecond, ledger, as_of))

  if start < to { earned_so_far(run, outages, stop, to - 1, ledger, as_of) }
}
