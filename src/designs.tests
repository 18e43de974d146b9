const flash = Change { id: "ECO-1", kind: "nand" }
const more_flash = Change { id: "ECO-2", kind: "nand" }
const sticker = Change { id: "ECO-3", kind: "label" }

// Returns the changes that keep a run on the design `tested` from counting for `current`.
fn invalidating(test: Str, tested: [Change], current: [Change]) -> List<Change> {
  var impacts = Impacts {}
  impacts.tests_by_kind["label"] = Set()
  impacts.tests_by_kind.get_or_insert("nand", Set()).add("endurance")
  (before, after) = (impacts.relevant(test, tested), impacts.relevant(test, current))
  after.difference(before).keys() + before.difference(after).keys()
}

test "a change invalidates only the tests that the table lists" {
  expect invalidating("endurance", [], [sticker, flash]) == [flash]
  expect invalidating("vibration", [], [sticker, flash]) == []
}

test "a run on a changed design counts until the next change that affects it" {
  expect invalidating("endurance", [flash], [flash, sticker]) == []
  expect invalidating("endurance", [flash], [flash, sticker, more_flash]) == [more_flash]
}

test "a run doesn't count for a model that lacks a change which the unit had" {
  expect invalidating("endurance", [flash], []) == [flash]
}

test "two models may take the same changes in different orders" {
  expect invalidating("endurance", [flash, more_flash], [more_flash, flash]) == []
}

test "a kind that the table doesn't have invalidates everything" {
  mystery = Change { id: "ECO-4", kind: "mystery" }
  expect invalidating("vibration", [], [mystery]) == [mystery]
}
