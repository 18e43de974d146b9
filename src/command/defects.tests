// What the command reports of a model that has a defect, before and after it takes the fix.
import json
import server/scenarios
import ./lab { Lab, with_tool }

// m2 fails wear, and takes the fix on January 31. m1 has passed with that change by January 22.
fn tested_sibling(finding: Str, last_day_of_s2: Int = 22) -> Lab {
  Lab {
    models: ["m1,f,1000,A", "m2,f,2000,A"],
    requirements: ["f,wear,2,240,,,family"],
    impacts: ["firmware,wear"],
    changes: ["ECO-1,firmware,m1,B,2026-01-11T00:00Z", "ECO-1,firmware,m2,B,2026-01-31T00:00Z"],
    units: ["S1,m1", "S2,m1", "L1,m2", "L2,m2"],
    runs: [
      "R1,L1,A,wear,rack,2026-01-01T00:00Z,2026-01-05T00:00Z",
      "R2,L2,A,wear,rack,2026-01-01T00:00Z,2026-01-10T00:00Z",
      "R3,S1,B,wear,rack,2026-01-12T00:00Z,2026-01-22T00:00Z",
      "R4,S2,B,wear,rack,2026-01-12T00:00Z,2026-01-{last_day_of_s2}T00:00Z",
    ],
    failures: ["F1,R1,2026-01-05T00:00Z"],
    investigations: ["F1,2026-01-10T00:00Z,{finding},ECO-1"],
  }
}

// m2 fails wear. It's found to be a defect on January 9, and the fix is named on January 16.
const awaiting_fix = Lab {
  models: ["m2,f,2000,A"],
  requirements: ["f,wear,2,240,1,120,own", "f,power,1,24,,,own", "f,shock,1,48,,,own"],
  impacts: ["firmware,wear", "firmware,power"],
  changes: ["ECO-1,firmware,m2,B,2026-01-31T00:00Z"],
  units: ["L1,m2", "L2,m2", "L3,m2", "L4,m2"],
  runs: [
    "R1,L1,A,wear,rack,2026-01-01T00:00Z,2026-01-05T00:00Z",
    "R2,L2,A,wear,rack,2026-01-01T00:00Z,2026-01-10T00:00Z",
    "R3,L3,A,wear,rack,2026-01-01T00:00Z,2026-01-11T00:00Z",
    "R4,L4,A,power,rack,2026-01-01T00:00Z,2026-01-02T00:00Z",
    "R5,L4,A,shock,rack,2026-01-03T00:00Z,2026-01-04T00:00Z",
  ],
  failures: ["F1,R1,2026-01-05T00:00Z"],
  investigations: ["F1,2026-01-09T00:00Z,model_defect,", "F1,2026-01-16T00:00Z,model_defect,ECO-1"],
}

test "a model can't qualify on a fix that only its sibling ran" with scenarios {
  with_tool(() => {
    expect tested_sibling("model_defect").run_as_of("2026-02-01").stdout == """
      As of 2026-02-01T00:00:00Z

      m1, revision B: qualified
        wear: 2 of 2 samples at 240 h
          not counted: 312 h on designs that differ by ECO-1

      m2, revision B: blocked
        wear: 0 of 2 samples at 240 h
          owed to qualify: 480 h
            2 more units for 240 h
          not counted: 312 h on designs that differ by ECO-1

      """
  })
}

test "a model that had a defect passes on its own units, which others may count" with scenarios {
  with_tool(() => {
    var lab = tested_sibling("model_defect")
    lab.runs += [
      "R5,L1,B,wear,rack,2026-02-01T00:00Z,2026-02-11T00:00Z",
      "R6,L2,B,wear,rack,2026-02-01T00:00Z,2026-02-11T00:00Z",
    ]
    expect lab.run_as_of("2026-02-12").stdout == """
      As of 2026-02-12T00:00:00Z

      m1, revision B: qualified
        wear: 4 of 2 samples at 240 h, counting runs of m2
          not counted: 312 h on designs that differ by ECO-1

      m2, revision B: qualified
        wear: 2 of 2 samples at 240 h
          not counted: 312 h on designs that differ by ECO-1

      """
  })
}

test "a later finding of another sort restores a model's sharing" with scenarios {
  with_tool(() => {
    var lab = tested_sibling("model_defect")
    lab.investigations.push("F1,2026-02-01T00:00Z,family_defect,ECO-1")
    expect lab.run_as_of("2026-02-02").stdout == """
      As of 2026-02-02T00:00:00Z

      m1, revision B: qualified
        wear: 2 of 2 samples at 240 h
          not counted: 312 h on designs that differ by ECO-1

      m2, revision B: qualified
        wear: 2 of 2 samples at 240 h, counting runs of m1
          not counted: 312 h on designs that differ by ECO-1

      """
  })
}

test "testing is owed after the fix in each test that a named fix affects" with scenarios {
  with_tool(() => {
    expect awaiting_fix.run_as_of("2026-01-21").stdout == """
      As of 2026-01-21T00:00:00Z

      m2, revision A: blocked
        wear: 1 of 2 samples at 240 h
          blocked by failure F1 of L1 (m2): a defect, and this model hasn't taken ECO-1
          owed for conditional approval after the fix: 120 h
            1 more unit for 120 h
          owed to qualify after the fix: 480 h
            2 more units for 240 h
          not counted: 96 h on units that failed
        power: 1 of 1 sample at 24 h
          owed to qualify after the fix: 24 h
            1 more unit for 24 h
        shock: 0 of 1 sample at 48 h
          owed to qualify: 24 h
            24 h more on L4

      """
  })
}

test "a defect with no fix yet owes the whole of its own test" with scenarios {
  with_tool(() => {
    expect awaiting_fix.run_as_of("2026-01-13").stdout == """
      As of 2026-01-13T00:00:00Z

      m2, revision A: blocked
        wear: 1 of 2 samples at 240 h
          blocked by failure F1 of L1 (m2): a defect with no fix yet
          owed for conditional approval after the fix: 120 h
            1 more unit for 120 h
          owed to qualify after the fix: 480 h
            2 more units for 240 h
          not counted: 96 h on units that failed
        power: 1 of 1 sample at 24 h
        shock: 0 of 1 sample at 48 h
          owed to qualify: 24 h
            24 h more on L4

      """
  })
}

test "a sibling that has a family defect's fix lessens the testing owed after it" with scenarios {
  with_tool(() => {
    lab = tested_sibling("family_defect", last_day_of_s2: 19)
    expect lab.run_as_of("2026-01-26").stdout == """
      As of 2026-01-26T00:00:00Z

      m1, revision B: blocked
        wear: 1 of 2 samples at 240 h
          owed to qualify: 72 h
            72 h more on S2
          not counted: 312 h on designs that differ by ECO-1

      m2, revision A: blocked
        wear: 0 of 2 samples at 240 h
          blocked by failure F1 of L1 (m2): a defect, and this model hasn't taken ECO-1
          owed to qualify after the fix: 72 h
            72 h more on S2
          not counted: 408 h on designs that differ by ECO-1
          not counted: 96 h on units that failed

      """
  })
}

test "the testing owed after the fix passes over a retired unit" with scenarios {
  with_tool(() => {
    var lab = tested_sibling("family_defect", last_day_of_s2: 19)
    lab.retirements.push("S2,2026-01-20T00:00Z")
    expect lab.run_as_of("2026-01-26").stdout
      .contains("owed to qualify after the fix: 240 h\n      1 more unit for 240 h\n")
  })
}

test "a target that would be met after the fix has no owed lines" with scenarios {
  with_tool(() => {
    output = tested_sibling("family_defect").run_as_of("2026-01-26").stdout
    expect output.contains("m2, revision A: blocked\n  wear: 0 of 2 samples")
    expect not output.contains("owed")
  })
}

test "--json keeps owed, and adds owed_after_fix in just the tests to repeat" with scenarios {
  with_tool(() => {
    output = json.parse(awaiting_fix.run_as_of("2026-01-21", "--json").stdout)
    tests = output.at("models").item(0).at("tests")
    wear = tests.item(0)
    expect wear.at("full").at("owed").at("unit_hours").float() == 24.0
    expect wear.at("full").at("owed_after_fix").json()
      == `{"top_ups":[],"new_units":2,"unit_hours":480.00}`
    expect wear.at("conditional").at("owed_after_fix").at("unit_hours").float() == 120.0
    expect tests.item(1).at("full").at("owed_after_fix").at("unit_hours").float() == 24.0
    expect not tests.item(2).json().contains("owed_after_fix")
  })
}
