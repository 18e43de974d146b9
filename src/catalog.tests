import ./helpers { hour, release, sample_catalog }
import ./requirements { Target }

test "revisions follow their times, and each has all the changes so far" {
  var sample = sample_catalog()
  sample.add_release("small", release("ECO-3", "label", "C", 20))
  sample.add_release("small", release("ECO-1", "firmware", "B", 10))
  sample.add_release("small", release("ECO-2", "case", "B", 10))
  small = sample.products.get("small")
  expect [9, 10, 19, 20].map(n => small.revision_at(hour(n))) == ["A", "B", "B", "C"]
  expect [9, 10, 19, 20].map(n => small.design_at(hour(n)).size) == [0, 2, 2, 3]
  expect sample.products.get("large").revision_at(hour(20)) == "A"
}

test "a model needs a new name and a capacity" {
  var sample = sample_catalog()
  model = Model { name: "Small", family: "atlas", capacity_gb: 1 }
  expect sample.add_model(model, "A") fails :duplicate(:model, "Small")
  expect sample.add_model(Model { ..model, capacity_gb: 0 }, "A") fails :bad_capacity
}

test "a requirement that could be lost or misread is refused" {
  var sample = sample_catalog()
  heat = Requirement { family: "atlas", test: "heat", full: Target { samples: 2, hours: 10 } }
  expect sample.add_requirement(Requirement { ..heat, family: "altas" }) fails :unknown(:family, _)
  expect sample.add_requirement(Requirement { ..heat, test: "wear" }) fails :duplicate(:test, _)

  huge = Target { samples: Int.max_value(), hours: 1 }
  expect sample.add_requirement(Requirement { ..heat, full: huge }) fails :target_too_large

  conditional = each(Target { samples: 3, hours: 1 }, Target { samples: 1, hours: 11 })
  expect sample.add_requirement(Requirement { ..heat, conditional }) fails :checkpoint_above_target
}

test "the table of impacts can't name a test that nobody requires" {
  var sample = sample_catalog()
  expect sample.add_impact("nand", "ware") fails :unknown(:test, "ware")
  expect not sample.impacts.tests_by_kind.has("nand")
}

fn add_impacts(rows: [(Text, Text?)]) {
  var sample = sample_catalog()
  for (kind, test) in rows { sample.add_impact(kind, test) }
}

test "impacts are accepted just when no kind has both a blank row and a row with a test" {
  choices: List<(Text, Text?)> = [
    ("nand", none),
    ("nand", "wear"),
    ("nand", "shock"),
    ("glue", none),
    ("glue", "wear"),
  ]
  rows = [each(choices), each(choices), each(choices)]
  is_mixed =
    rows.any(blank => blank.1 is none and rows.any(row => row.0 == blank.0 and row.1 is not none))
  if is_mixed {
    expect add_impacts(rows) fails :harmless_kind_has_test(_)
  } else {
    expect add_impacts(rows) succeeds
  }
}

// Otherwise a change or a failure would silently miss the rows that have the other spelling.
test "a family, a test or a kind of change has one spelling" {
  var sample = sample_catalog()
  other = Model { name: "other", family: "Atlas", capacity_gb: 1 }
  expect sample.add_model(other, "A") fails :spelled_two_ways(:family, "Atlas", "atlas")
  sample.add_model(Model { ..other, family: "borealis" }, "A")

  wear = Requirement { family: "borealis", test: "Wear", full: Target { samples: 1, hours: 1 } }
  expect sample.add_requirement(wear) fails :spelled_two_ways(:test, "Wear", "wear")
  expect sample.add_requirement(Requirement { ..wear, test: "wear" }) succeeds

  expect sample.add_impact("FIRMWARE", "shock") fails :spelled_two_ways(:kind, _, "firmware")
  expect sample.add_impact("firmware", "shock") succeeds
}

// Both models are at revision B since hour 10: the small one by ECO-1, and the large one by ECO-2.
fn change_small(id: Str, kind: Str, revision: Str, at: Int) {
  var sample = sample_catalog()
  sample.add_release("small", release("ECO-1", "firmware", "B", 10))
  sample.add_release("large", release("ECO-2", "case", "B", 10))
  sample.add_release("small", release(id, kind, revision, at))
}

test "a change that leaves a model's history unclear is refused" {
  expect change_small("ECO-2", "case", "C", 1000) succeeds
  expect change_small("ECO-3", "paint", "C", 20) fails :unknown(:kind, "paint")
  expect change_small("ECO-3", "case", "C", 1001) fails :in_the_future
  expect change_small("ECO-3", "case", "A", 20) fails :change_in_first_revision("A")
  expect change_small("ECO-3", "case", "B", 20) fails :revision_has_two_times("B")
  expect change_small("ECO-3", "case", "C", 10) fails :revisions_tie("B", "C")
  expect change_small("ECO-1", "firmware", "C", 20) fails :duplicate(:change, "ECO-1")
  expect change_small("ECO-2", "label", "C", 20) fails :change_has_two_kinds("ECO-2")
}
