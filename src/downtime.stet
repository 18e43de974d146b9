// The faults of one piece of test equipment, and how much of a run's time they leave.

// A fault lasts from `start` up to `end`. One with no end is still going on.
pub data Outage { start: Moment, end: Moment? }

pub spec fn Outage.covers(self, microsecond: Int) -> Bool {
  @start.micros() <= microsecond and (if @end is some(end) { microsecond < end.micros() })
}

// Outages may overlap. They're kept in order of their starts.
pub type Downtime { pub readonly outages: List<Outage> }
  claim every i in 0..@outages.size {
    every j in i..@outages.size { @outages[i].start <= @outages[j].start }
  }

pub fn Downtime.new() -> Downtime { Downtime { outages: [] } }

pub fn Downtime.add(edit self, outage: Outage) {
  claim every other: Outage {
    @outages.has(other) == (other == outage or (old @outages).has(other))
  }

  @outages.insert(@outages.partition_point(other => other.start <= outage.start), outage)
}

// Counts the microseconds from `start` up to `end` that no outage covers, one at a time.
pub spec fn sound_microseconds(outages: [Outage], start: Int, end: Int) -> Int {
  decreases end - start

  if end <= start { return 0 }
  is_lost = any outage in outages { outage.covers(end - 1) }
  sound_microseconds(outages, start, end - 1) + if is_lost { 0 } else { 1 }
}

// Returns how long the equipment was free of faults between `start` and `end`.
pub fn Downtime.sound_time(self, start: Moment, end: Moment) -> Duration {
  require start <= end

  // Time during a fault counts for nothing, and all other time counts once.
  claim result.micros() == sound_microseconds(@outages, start.micros(), end.micros())

  var sound = 0s, reached = start
  for at, outage in @outages {
    invariant start <= reached <= end and 0s <= sound <= reached - start
    invariant sound.micros() == sound_microseconds(@outages, start.micros(), reached.micros())
    invariant reached == end
      or every done in @outages[..at] { done.end is some(over) and over <= reached }

    down = min(max(outage.start, reached), end)
    up = min(max(outage.end else end, down), end)

    // Earlier outages are over by `reached`, and later ones don't start before `down`.
    proof sound_stretch(@outages, start.micros(), reached.micros(), down.micros())

    // This outage covers everything from `down` to `up`.
    proof lost_stretch(@outages, outage, start.micros(), down.micros(), up.micros())
    sound += down - reached
    reached = up
  }

  // No outage is left to cover the rest.
  proof sound_stretch(@outages, start.micros(), reached.micros(), end.micros())
  sound + (end - reached)
}

// A stretch that no outage touches adds its whole length.
proof fn sound_stretch(outages: [Outage], start: Int, from: Int, to: Int) {
  require start <= from <= to
  require from == to or every outage in outages {
    to <= outage.start.micros() or (outage.end is some(end) and end.micros() <= from)
  }

  decreases to - from

  claim sound_microseconds(outages, start, to)
    == sound_microseconds(outages, start, from) + to - from

  if from < to { sound_stretch(outages, start, from, to - 1) }
}

// Leaving a unit on test during a fault earns it nothing, however long that lasts.
pub proof fn lost_stretch(outages: [Outage], outage: Outage, start: Int, from: Int, to: Int) {
  require start <= from <= to, outages.has(outage)
  require from == to or (outage.covers(from) and outage.covers(to - 1))
  decreases to - from

  claim sound_microseconds(outages, start, to) == sound_microseconds(outages, start, from)

  if from < to { lost_stretch(outages, outage, start, from, to - 1) }
}
