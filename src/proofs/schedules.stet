// Shows that the schedules stay in order, and have every run, as runs are added.
part of schedules

// Every run ends before the later ones start.
spec fn is_in_order(positions: [RunPosition], batches: [Batch]) -> Bool {
  every at, position in positions {
    position.find_in(batches) is some(run) and run.start <= run.end and every before in 0..at {
      positions[before].find_in(batches) is some(earlier) and earlier.end <= run.start
    }
  }
}

spec fn fits_at(slot: Int, run: Run, positions: [RunPosition], batches: [Batch]) -> Bool {
  0 <= slot <= positions.size and every at, position in positions {
    position.find_in(batches) is some(other)
      and if at < slot { other.end <= run.start } else { run.end <= other.start }
  }
}

// The only change since `before` is that `position` is at `slot` in the schedule of `key`.
spec fn Schedules.inserts(
  self,
  position: RunPosition,
  key: ScheduleKey,
  slot: Int,
  before: Schedules,
) -> Bool {
  every other: ScheduleKey {
    known = before.runs_of(other)
    if other == key {
      0 <= slot <= known.size and @runs_of(other) == known[..slot] + [position] + known[slot..]
    } else {
      @runs_of(other) == known
    }
  }
}

// Putting a new run in a slot that it fits brings the schedules up to date with the batches.
pub proof fn a_new_run_is_scheduled(
  before: Schedules,
  after: Schedules,
  slot: Int,
  position: RunPosition,
  old_batches: [Batch],
  batches: [Batch],
  serials: Serials,
) {
  require before.are_of(old_batches, serials), gains_only(position, old_batches, batches)
  require position.find_in(batches) is some(run)
    and run.start <= run.end
    and fits_at(slot, run, before.runs_of(ScheduleKey(run.unit, run.test, serials)), old_batches)
    and after.inserts(position, ScheduleKey(run.unit, run.test, serials), slot, before)

  claim after.are_of(batches, serials)
}
