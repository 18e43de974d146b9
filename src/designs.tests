// audit.tests checks which changes void a run, as the report lists them.
const flash = Change { id: "ECO-1", kind: "nand" }
const sticker = Change { id: "ECO-3", kind: "label" }

fn sample_impacts() -> Impacts {
  var impacts = Impacts {}
  impacts.tests_by_kind["label"] = Set()
  impacts.tests_by_kind.get_or_insert("nand", Set()).add("endurance")
  impacts
}

test "a change is relevant only to the tests that the table lists" {
  expect sample_impacts().relevant("endurance", [sticker, flash]) == Set.of([flash])
  expect sample_impacts().relevant("vibration", [sticker, flash]).is_empty()
}

test "a kind that the table doesn't have is relevant to every test" {
  mystery = Change { id: "ECO-4", kind: "mystery" }
  expect sample_impacts().relevant("vibration", [mystery]) == Set.of([mystery])
}
