// Keeps each drive's runs of each test in order of time, and refuses a run or a failure that
// clashes with them. A retest is a drive's later run of the same test, on another revision.
part proofs/schedules

import ./refusals { Refusal }
import ./run_log { Batch, Run, RunLog, RunPosition, gains_only }
import ./serials { Serials }

// A drive goes by its first serial here, since that never changes.
pub data ScheduleKey { drive: Text, test: Text }

pub fn ScheduleKey.new(unit: Str, test: Str, serials: Serials) -> ScheduleKey {
  ScheduleKey { drive: serials.first(unit), test }
}

// A failure that was logged after the end of its run. `batch` and `run_end` are that run's.
pub data LateFailure { id: Text, at: Moment, batch: Int, run_end: Moment }

// Says whether the drive's run in `batch` is a retest that began before this failure. Nothing would
// then say which design failed, so whichever of the two is added last is refused.
// `start` is a function, since looking it up for every run of a long schedule would be slow.
fn LateFailure.is_after_retest(self, batch: Int, start: pure fn() -> Moment) -> Bool {
  // One drive's runs of one test are in the same batch just when they're on the same revision.
  batch != @batch and @run_end <= start() < @at
}

data Schedule { runs: List<RunPosition> = [], late_failures: List<LateFailure> = [] }

pub type Schedules { by_key: Map<ScheduleKey, Schedule> = Map() }

pub fn Schedules.new() -> Schedules { Schedules {} }

pub spec fn Schedules.runs_of(self, key: ScheduleKey) -> [RunPosition] {
  @by_key.get(key)?.runs else []
}

pub spec fn Schedules.late_failures_of(self, key: ScheduleKey) -> [LateFailure] {
  @by_key.get(key)?.late_failures else []
}

// Each run is in its drive's schedule, where it ends before the next one starts.
pub spec fn Schedules.are_of(self, batches: [Batch], serials: Serials) -> Bool {
  (every key: ScheduleKey { is_in_order(@runs_of(key), batches) })
    and (every key: ScheduleKey {
      every position in @runs_of(key) {
        position.find_in(batches) is some(run)
          and serials.first(run.unit) == key.drive
          and run.test == key.test
      }
    })
    and every b, batch in batches {
      every r, run in batch.runs {
        @runs_of(ScheduleKey(run.unit, run.test, serials))
          .any(position => position.batch == b and position.run == r)
      }
    }
}

// Returns the place in the schedule for a new run, which will be in `batch`.
pub fn Schedules.slot_for(self, key: ScheduleKey, run: Run, batch: Int, log: RunLog) -> Int
    fails Refusal {
  proved require is_in_order(@runs_of(key), log.batches)

  claim if succeeds { fits_at(result, run, @runs_of(key), log.batches) }
  claim if succeeds {
    every late in @late_failures_of(key) {
      batch == late.batch or not (late.run_end <= run.start < late.at)
    }
  }

  schedule = @by_key.get(key) else return 0
  slot = schedule.runs.partition_point(position => log.at(position).end <= run.start)

  // An overlap would count the same hours twice.
  if schedule.runs.get(slot) is some(next) and log.at(next).start < run.end {
    fail Refusal.runs_overlap(log.at(next).id)
  }

  for late in schedule.late_failures {
    if late.is_after_retest(batch, () => run.start) {
      fail Refusal.failure_after_retest(failure: late.id, retest: run.id)
    }
  }

  slot
}

pub fn Schedules.add_run(edit self, take key: ScheduleKey, slot: Int, position: RunPosition) {
  claim @inserts(position, old key, slot, old self)
  claim every other: ScheduleKey {
    @late_failures_of(other) == (old self).late_failures_of(other)
  }

  @by_key.get_or_insert(key, Schedule {}).runs.insert(slot, position)
}

// If the drive had begun several retests, the refusal names the first.
pub fn Schedules.check_failure(self, key: ScheduleKey, late: LateFailure, log: RunLog)
    fails Refusal {
  proved require is_in_order(@runs_of(key), log.batches)

  claim if succeeds {
    every position in @runs_of(key) {
      position.batch == late.batch
        or (position.find_in(log.batches) is some(run)
          and not (late.run_end <= run.start < late.at))
    }
  }

  // Only the runs that began between the end of its run and the failure need to be tried.
  runs = @by_key[key].runs
  begun = runs[..runs.partition_point(position => log.at(position).start < late.at)]
  since = begun[begun.partition_point(position => log.at(position).start < late.run_end)..]
  for position in since {
    if late.is_after_retest(position.batch, () => log.at(position).start) {
      fail Refusal.failure_after_retest(failure: late.id, retest: log.at(position).id)
    }
  }
}

pub fn Schedules.add_failure(edit self, key: ScheduleKey, take late: LateFailure) {
  @by_key[key].late_failures.push(late)
}

pub fn Schedules.last_run(self, key: ScheduleKey) -> RunPosition? { @by_key.get(key)?.runs.last() }
