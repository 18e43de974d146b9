// Turns runs into samples, and works out what a target still lacks.
import ./requirements { Hours, Target, total_hours }

// What one run has shown. Its time is split by whether the equipment was sound or faulty. From here
// on, a unit goes by its newest serial.
pub data Evidence { unit: Text, sound: Elapsed, faulty: Elapsed = 0s, has_failed: Bool = false }
pub type Elapsed = Duration where it >= 0s

pub data UnitHours { unit: Text, hours: Hours }

// When each unit was taken out of service, by its name.
pub type Retirements = Map<Text, Moment>

pub data Owed {
  top_ups: List<UnitHours>,  // These units have started, and need this many more hours.
  new_units: Int,            // These need the target's whole hours.
  unit_hours: Hours,         // This is the total of both.
}

pub spec fn has_each_unit_once(samples: [UnitHours]) -> Bool {
  every i in 0..samples.size {
    every j in 0..i { samples[i].unit != samples[j].unit }
  }
}

// The unit never failed, and has just the sound time of its own runs, in whole hundredths of an
// hour.
pub spec fn is_earned(sample: UnitHours, evidence: [Evidence]) -> Bool {
  own = evidence.filter(run => run.unit == sample.unit)
  not own.any(run => run.has_failed)
    and sample.hours.units == own.sum(run => run.sound.micros()) / 36_000_000
}

// The unit has earned some hours, and hasn't failed.
pub spec fn has_credit(unit: Str, evidence: [Evidence]) -> Bool {
  own = evidence.filter(run => run.unit == unit)
  not own.any(run => run.has_failed) and own.sum(run => run.sound.micros()) >= 36_000_000
}

pub spec fn leaves_none_out(samples: [UnitHours], evidence: [Evidence]) -> Bool {
  every run in evidence {
    not has_credit(run.unit, evidence) or samples.any(sample => sample.unit == run.unit)
  }
}

// Returns one sample for each unit that has earned any hours.
pub fn samples_in(evidence: [Evidence]) -> List<UnitHours> {
  claim has_each_unit_once(result)
  claim every sample in result { sample.hours > 0 and is_earned(sample, evidence) }
  claim leaves_none_out(result, evidence)

  var samples = List<UnitHours>()
  runs_by_unit = evidence.group_by(run => run.unit)
  for unit, runs in runs_by_unit {
    // Each unit that's done has its sample, and no other unit has one yet.
    invariant has_each_unit_once(samples)
    invariant every sample in samples {
      not _rest.has(sample.unit) and sample.hours > 0 and is_earned(sample, evidence)
    }

    invariant every done, _ in runs_by_unit {
      _rest.has(done)
        or not has_credit(done, evidence)
        or samples.any(sample => sample.unit == done)
    }

    if runs.any(run => run.has_failed) { continue }
    hours = total_hours(runs, run => run.sound)
    if hours > 0 { samples.push(UnitHours { unit, hours }) }
  }

  samples
}

pub fn count_finished(samples: [UnitHours], target: Target) -> Int {
  samples.count(sample => sample.hours >= target.hours)
}

// Doing this testing would meet the target, with no unit and no hour to spare.
pub spec fn Owed.is_enough(self, samples: [UnitHours], target: Target) -> Bool {
  missing = max(0, target.samples - samples.count(sample => sample.hours >= target.hours))
  @new_units >= 0
    and @top_ups.size + @new_units == missing
    and @unit_hours.units
      == @top_ups.sum(top_up => top_up.hours.units) + @new_units * target.hours.units
    and every top_up in @top_ups {
      top_up.hours > 0 and any sample in samples {
        sample.unit == top_up.unit and sample.hours.units + top_up.hours.units == target.hours.units
      }
    }
}

pub spec fn is_retired(unit: Str, retirements: Retirements, as_of: Moment) -> Bool {
  retirements.has(unit) and retirements[unit] <= as_of
}

// An unfinished unit that we still have is passed over only for ones that are as far along, and
// never for a new one.
pub spec fn Owed.uses_best_units(
  self,
  samples: [UnitHours],
  target: Target,
  retirements: Retirements,
  as_of: Moment,
) -> Bool {
  every sample in samples {
    lacking = target.hours.units - sample.hours.units
    lacking <= 0
      or is_retired(sample.unit, retirements, as_of)
      or @top_ups.any(top_up => top_up.unit == sample.unit)
      or (@new_units == 0 and @top_ups.all(top_up => top_up.hours.units <= lacking))
  }
}

// Returns the least testing that would meet the target, by using the units that are furthest along.
// A retired unit counts if it has finished, but is never topped up.
pub fn owed(samples: [UnitHours], target: Target, retirements: Retirements, as_of: Moment) -> Owed {
  claim result.is_enough(samples, target)
  claim result.uses_best_units(samples, target, retirements, as_of)
  claim every top_up in result.top_ups { not is_retired(top_up.unit, retirements, as_of) }
  claim if has_each_unit_once(samples) { has_each_unit_once(result.top_ups) }

  // A target that isn't met never shows as "0 h owed".
  claim (result.unit_hours > 0)
    == (samples.count(sample => sample.hours >= target.hours) < target.samples)

  missing = max(0, target.samples - count_finished(samples, target))
  var top_ups = samples
    .filter(sample => sample.hours < target.hours)
    .filter(sample => not (retirements.get(sample.unit) is some(at) and at <= as_of))
    .map(sample => UnitHours { unit: sample.unit, hours: target.hours - sample.hours })
  top_ups.sort_by(top_up => (top_up.hours, top_up.unit[..]))
  top_ups.truncate(missing)

  new_units = missing - top_ups.size
  unit_hours = top_ups.sum(top_up => top_up.hours) + target.hours * new_units
  Owed { top_ups, new_units, unit_hours }
}
