fn model(name: Str, family: Str, capacity_gb: Int) -> Model { Model { name, family, capacity_gb } }

fn donors_to_medium(sharing: Sharing) -> List<Text> {
  medium = model("medium", "atlas", 2000)
  models = [
    model("small", "atlas", 1000),
    medium,
    model("twin", "atlas", 2000),
    model("large", "atlas", 4000),
    model("stranger", "borealis", 4000),
  ]

  models.filter(donor => sharing.allows(donor, medium)).map(donor => donor.name)
}

test "credit comes only from the capacities that the test allows" {
  expect donors_to_medium(:own) == ["medium"]
  expect donors_to_medium(:from_larger) == ["medium", "large"]
  expect donors_to_medium(:from_smaller) == ["small", "medium"]
  expect donors_to_medium(:family) == ["small", "medium", "twin", "large"]
}

test "hours are never rounded up" {
  expect total_hours([1000h], time => time) == 1000
  expect total_hours([1000h - 1us], time => time) == 999.99
  expect total_hours([90m], time => time) == 1.5
}
