// Turns runs into samples, and works out what a target still lacks.
import ./plan { Hours, Target, total_hours }

// What one run has shown. Its time is split by whether the equipment was sound or faulty.
pub data Evidence { unit: Text, sound: Elapsed, faulty: Elapsed = 0s, has_failed: Bool = false }
pub type Elapsed = Duration where it >= 0s

pub data UnitHours { unit: Text, hours: Hours }

pub data Owed {
  top_ups: List<UnitHours>,  // These units have started, and need this many more hours.
  new_units: Int,            // These need the target's whole hours.
  unit_hours: Hours,         // This is the total of both.
}

pub spec fn has_each_unit_once(samples: [UnitHours]) -> Bool {
  every i in 0..samples.size {
    every j in 0..i { samples[i].unit != samples[j].unit }
  }
}

// The unit never failed, and has just the sound time of its own runs, in whole hundredths of an
// hour.
pub spec fn is_earned(sample: UnitHours, evidence: [Evidence]) -> Bool {
  own = evidence.filter(run => run.unit == sample.unit)
  not own.any(run => run.has_failed)
    and sample.hours.units == own.sum(run => run.sound.micros()) / 36_000_000
}

// Returns one sample for each unit that has earned any hours.
pub fn samples_in(evidence: [Evidence]) -> List<UnitHours> {
  claim has_each_unit_once(result)
  claim every sample in result { is_earned(sample, evidence) }

  var samples = List<UnitHours>()
  for unit, runs in evidence.group_by(run => run.unit) {
    if runs.any(run => run.has_failed) { continue }
    hours = total_hours(runs, run => run.sound)
    if hours > 0 { samples.push(UnitHours { unit, hours }) }
  }

  samples
}

pub fn count_finished(samples: [UnitHours], target: Target) -> Int {
  samples.count(sample => sample.hours >= target.hours)
}

// Returns the least testing that would meet the target, by using the units that are furthest along.
pub fn owed(samples: [UnitHours], target: Target) -> Owed {
  claim result.top_ups.size + result.new_units
    == max(0, target.samples - samples.count(sample => sample.hours >= target.hours))
  claim result.new_units >= 0

  missing = max(0, target.samples - count_finished(samples, target))
  var top_ups = samples
    .filter(sample => sample.hours < target.hours)
    .map(sample => UnitHours { unit: sample.unit, hours: target.hours - sample.hours })
  top_ups.sort_by(top_up => (top_up.hours, top_up.unit[..]))
  top_ups.truncate(missing)

  new_units = missing - top_ups.size
  unit_hours = top_ups.sum(top_up => top_up.hours) + target.hours * new_units
  Owed { top_ups, new_units, unit_hours }
}
