import ./helpers { hour }

const failed = Model { name: "failed", family: "atlas", capacity_gb: 1000 }
const sibling = Model { name: "sibling", family: "atlas", capacity_gb: 2000 }
const stranger = Model { name: "stranger", family: "borealis", capacity_gb: 1000 }
const patch = Change { id: "ECO-1", kind: "firmware" }
const other_patch = Change { id: "ECO-2", kind: "firmware" }

fn found(at: Int, finding: Finding, fix: Change? = none) -> Investigation {
  Investigation { at: hour(at), finding, fix }
}

// Lists the models that a failure at hour 10 blocks.
fn blocked(investigations: [Investigation], design: [Change] = [], as_of: Int = 100) -> List<Text> {
  failure = Failure {
    id: "F1",
    at: hour(10),
    run: "R1",
    test: "wear",
    unit: "U1",
    model: failed,
    investigations,
  }

  [failed, sibling, stranger]
    .filter(model => failure.blocks(model, design, hour(as_of)))
    .map(model => model.name)
}

const everyone: List<Text> = ["failed", "sibling", "stranger"]

test "a failure blocks everyone from when it happens until it's explained" {
  expect blocked([]) == everyone
  expect blocked([found(20, :external)], as_of: 9) == []
  expect blocked([found(20, :external)], as_of: each(10, 19)) == everyone
  expect blocked([found(20, :external)], as_of: 20) == []
}

test "a design change doesn't clear an unexplained failure" {
  expect blocked([found(20, :unexplained, patch)], [patch]) == everyone
}

test "the latest investigation stands, in whatever order they were logged" {
  expect blocked([found(30, :unexplained), found(20, :external)]) == everyone
  expect blocked([found(30, :external), found(20, :unexplained)]) == []
}

test "a defect blocks its model or its family until each takes the fix" {
  expect blocked([found(20, :model_defect)], [patch]) == ["failed"]
  expect blocked([found(20, :family_defect, patch)], [other_patch]) == ["failed", "sibling"]
  expect blocked([found(20, each(:model_defect, :family_defect), patch)], [patch]) == []
}
