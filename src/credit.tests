import ./helpers { hour }

fn ran(unit: Str, sound: Elapsed) -> Evidence { Evidence { unit, sound } }
fn at(unit: Str, hours: Hours) -> UnitHours { UnitHours { unit, hours } }

fn owed_for_three(samples: [UnitHours], retirements: Retirements = Map()) -> Owed {
  owed(samples, Target { samples: 3, hours: 100 }, retirements, as_of: hour(500))
}

test "a unit's runs add up to one sample" {
  expect samples_in([ran("a", 100h), ran("b", 30m), ran("a", 150h)]) == [at("a", 250), at("b", 0.5)]
}

test "short runs are added before they're rounded" {
  expect samples_in([ran("a", 20s), ran("a", 20s), ran("b", 20s)]) == [at("a", 0.01)]
}

test "a unit that failed isn't a sample, even if it passes later" {
  expect samples_in([Evidence { unit: "a", sound: 5h, has_failed: true }, ran("a", 100h)]) == []
}

test "one unit's spare hours don't make up for another unit" {
  expect owed_for_three([at("a", 900), at("b", 99.99)])
    == Owed { top_ups: [at("b", 0.01)], new_units: 1, unit_hours: 100.01 }
}

test "the units that are furthest along are finished first, and a tie goes by name" {
  expect owed_for_three([at("a", 10), at("d", 60), at("c", 60), at("b", 100), at("e", 70)])
    == Owed { top_ups: [at("e", 30), at("c", 40)], new_units: 0, unit_hours: 70 }
}

test "everything is owed at first, and nothing once the target is met" {
  expect owed_for_three([]) == Owed { top_ups: [], new_units: 3, unit_hours: 300 }
  expect owed_for_three([at("a", 100), at("b", 100), at("c", 100), at("d", 1)])
    == Owed { top_ups: [], new_units: 0, unit_hours: 0 }
}

test "a retired unit counts if it has finished, and is never topped up" {
  retirements: Retirements = Map.of_pairs([("a", hour(1)), ("b", hour(500)), ("c", hour(501))])
  expect owed_for_three([at("a", 100), at("b", 99), at("c", 10)], retirements)
    == Owed { top_ups: [at("c", 90)], new_units: 1, unit_hours: 190 }
}
