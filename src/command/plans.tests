// The work orders that --plan prints.
import server/scenarios { run_command }
import ./lab { Lab, refused, restarted, with_tool }

// Wear is shared upward and shock downward. S1 has 216 h of wear, and L1 has 192 h.
const three_capacities = Lab {
  models: ["m4,f,4000,A", "m1,f,1000,A", "m2,f,2000,A"],
  requirements: ["f,wear,2,240,2,200,from_smaller", "f,shock,2,24,,,from_larger"],
  units: ["S1,m1", "L1,m4"],
  runs: [
    "R1,S1,A,wear,rack,2026-01-01T00:00Z,2026-01-10T00:00Z",
    "R2,L1,A,wear,rack,2026-01-01T00:00Z,2026-01-09T00:00Z",
  ],
}

// m4 has a defect of its own in wear, and only m1 has taken the fix.
const largest_has_defect = Lab {
  models: ["m1,f,1000,A", "m2,f,2000,A", "m4,f,4000,A"],
  requirements: ["f,wear,2,240,,,family"],
  impacts: ["firmware,wear"],
  changes: ["ECO-1,firmware,m1,B,2026-01-21T00:00Z"],
  units: ["S1,m1", "L1,m4"],
  runs: [
    "R1,S1,A,wear,rack,2026-01-01T00:00Z,2026-01-10T00:00Z",
    "R2,L1,A,wear,rack,2026-01-01T00:00Z,2026-01-06T00:00Z",
  ],
  failures: ["F1,R2,2026-01-06T00:00Z"],
  investigations: ["F1,2026-01-22T00:00Z,model_defect,ECO-1"],
}

test "--plan full does shared testing once" with scenarios {
  with_tool(() => {
    expect three_capacities.run_as_of("2026-01-31", "--plan full").stdout == """
      Plan to qualify, as of 2026-01-31T00:00:00Z

      f, wear: 264 h
        24 h more on S1 (m1, revision A)
        1 new unit for 240 h (m1, revision A)

      f, shock: 48 h
        2 new units for 24 h (m4, revision A)

      Total: 312 h

      """
  })
}

test "--plan conditional aims at the checkpoints, and names models with no requirements"
    with scenarios {
  with_tool(() => {
    var lab = three_capacities
    lab.models.push("x1,g,500,A")
    lab.units.push("L2,m4")
    lab.runs += [
      "R3,L1,A,shock,rack,2026-01-11T00:00Z,2026-01-12T00:00Z",
      "R4,L2,A,shock,rack,2026-01-11T00:00Z,2026-01-11T20:00Z",
    ]
    expect lab.run_as_of("2026-01-31", "--plan conditional").stdout == """
      Plan for conditional approval, as of 2026-01-31T00:00:00Z

      f, wear: 200 h
        1 new unit for 200 h (m1, revision A)

      f, shock: 4 h
        4 h more on L2 (m4, revision A)

      No requirements: x1

      Total: 204 h

      """
  })
}

test "a top-up is on its unit's latest revision, and a new unit on its model's" with scenarios {
  with_tool(() => {
    lab = Lab {
      requirements: ["f,wear,2,240,,,own"],
      impacts: ["label,"],
      changes: [
        "ECO-1,label,m1,Z,2026-01-02T00:00Z",
        "ECO-2,label,m1,B,2026-01-03T00:00Z",
        "ECO-3,label,m1,C,2026-01-21T00:00Z",
      ],
      units: ["S1,m1"],
      runs: [
        "R1,S1,Z,wear,rack,2026-01-04T00:00Z,2026-01-05T00:00Z",
        "R2,S1,B,wear,rack,2026-01-05T00:00Z,2026-01-07T00:00Z",
        "R3,S1,A,wear,rack,2026-01-07T00:00Z,2026-01-10T00:00Z",
      ],
    }

    expect lab.run_as_of("2026-01-31", "--plan full").stdout == """
      Plan to qualify, as of 2026-01-31T00:00:00Z

      f, wear: 336 h
        96 h more on S1 (m1, revision B)
        1 new unit for 240 h (m1, revision C)

      Total: 336 h

      """
  })
}

test "a plan starts with the model that has a defect, and names its fix" with scenarios {
  with_tool(() => {
    var lab = largest_has_defect
    lab.requirements.push("f,shock,1,24,,,from_larger")
    expect lab.run_as_of("2026-01-31", "--plan full").stdout == """
      Plan to qualify, as of 2026-01-31T00:00:00Z

      f, wear: 744 h
        2 new units for 240 h (m4, revision A with ECO-1)
        24 h more on S1 (m1, revision A)
        1 new unit for 240 h (m2, revision A)
        failure F1 blocks m4 until ECO-1 is taken

      f, shock: 24 h
        1 new unit for 24 h (m4, revision A)

      Total: 768 h

      """
  })
}

test "a defect with no fix holds back jobs, and an unexplained failure doesn't" with scenarios {
  with_tool(() => {
    lab = Lab {
      models: ["m2,f,2000,A", "m1,f,1000,A"],
      requirements: ["f,wear,2,240,,,family", "f,shock,2,24,,,own", "f,power,1,24,,,family"],
      units: ["S1,m1", "S2,m1", "L1,m2"],
      runs: [
        "R1,S1,A,wear,rack,2026-01-01T00:00Z,2026-01-10T00:00Z",
        "R2,L1,A,wear,rack,2026-01-01T00:00Z,2026-01-06T00:00Z",
        "R3,S2,A,shock,rack,2026-01-01T00:00Z,2026-01-02T00:00Z",
        "R4,S1,A,shock,rack,2026-01-11T00:00Z,2026-01-12T00:00Z",
        "R5,S1,A,power,rack,2026-01-13T00:00Z,2026-01-14T00:00Z",
      ],
      failures: ["F1,R2,2026-01-06T00:00Z", "F2,R3,2026-01-01T12:00Z"],
      investigations: ["F1,2026-01-22T00:00Z,family_defect,"],
    }

    expect lab.run_as_of("2026-01-31", "--plan full").stdout == """
      Plan to qualify, as of 2026-01-31T00:00:00Z

      f, wear: 0 h
        failure F1 blocks m2, m1 until a fix is named, taken and tested

      f, shock: 72 h
        1 new unit for 24 h (m1, revision A)
        2 new units for 24 h (m2, revision A)
        failure F2 blocks m2, m1 until it's explained

      Total: 72 h

      """
  })
}

test "--json gives the plan to another program" with scenarios {
  with_tool(() => {
    var lab = largest_has_defect
    lab.units.push("S2,m1")
    lab.runs.push("R3,S2,A,wear,rack,2026-01-01T00:00Z,2026-01-09T00:00Z")
    lab.retirements.push("S1,2026-01-13T00:00Z")
    expect lab.run_as_of("2026-01-31", "--plan full --json").stdout
      == `{"as_of":"2026-01-31T00:00:00Z","target":"full",`
        + `"tests":[{"family":"f","test":"wear","jobs":[`
        + `{"model":"m4","revision":"A","fixes":["ECO-1"],"units":2,"hours":240.00},`
        + `{"model":"m1","unit":"S2","revision":"A","fixes":[],"units":1,"hours":48.00},`
        + `{"model":"m2","revision":"A","fixes":[],"units":1,"hours":240.00}],`
        + `"blockers":[{"failure":"F1","finding":"model_defect","fix":"ECO-1","models":["m4"]}],`
        + `"unit_hours":768.00}],"no_requirements":[],"unit_hours":768.00}`
        + "\n"
  })
}

test "a plan with nothing in it still has its total" with scenarios {
  with_tool(() => {
    expect restarted.run_as_of("2026-01-31", "--plan full").stdout
      == "Plan to qualify, as of 2026-01-31T00:00:00Z\n\nTotal: 0 h\n"
  })
}

test "there's no plan for an unknown target, or if its total can't be counted" with scenarios {
  with_tool(() => {
    for word in ["", "qualified", "Full", "cond"] {
      expect run_command("lab --plan {word}").exit_code == 2
    }

    lab = Lab {
      models: ["m1,f,1000,A", "m2,f,2000,A"],
      requirements: ["f,wear,9000000000,9000000,,,own"],
    }

    lab.write()
    expect run_command("lab --plan full") == refused("the plan's total is too large to count")
  })
}
