import ./helpers { hour }

type Hour = Int where 0 <= it <= 20

fn downtime_of(faults: [(Int, Int?)]) -> Downtime {
  var downtime = Downtime()
  for (start, end) in faults {
    downtime.add(Outage { start: hour(start), end: end.map(n => hour(n)) })
  }

  downtime
}

test "a fault takes only the hours that it covers" {
  expect downtime_of([]).sound_time(hour(10), hour(20)) == 10h
  expect downtime_of([(12, 15)]).sound_time(hour(10), hour(20)) == 7h
  expect downtime_of([(0, 10), (20, 30)]).sound_time(hour(10), hour(20)) == 10h
  expect downtime_of([(0, 30)]).sound_time(hour(10), hour(20)) == 0h
}

test "faults that overlap take an hour once, in whatever order they were logged" {
  expect downtime_of([(14, 18), (12, 16), (13, 14)]).sound_time(hour(10), hour(20)) == 4h
}

test "a fault that hasn't ended takes everything after its start" {
  expect downtime_of([(13, none)]).sound_time(hour(10), hour(20)) == 3h
}

test "matches counting the hours one by one" (
  faults: List<(Hour, Hour?)>,
  start: Hour,
  length: Hour,
) {
  var expected = 0h
  for n in start..start + length {
    if not faults.any(((from, to)) => from <= n < (to else 99)) { expected += 1h }
  }

  downtime = downtime_of(faults.map(((from, to)) => (Int(from), to.map(n => Int(n)))))
  expect downtime.sound_time(hour(start), hour(start + length)) == expected
}
