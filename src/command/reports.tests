// Whole reports, as the command prints them.
import server/scenarios
import ./lab { Lab, with_tool }

test "hours that aren't counted name each change that affects the test and differs" with scenarios {
  with_tool(() => {
    lab = Lab {
      models: ["m1,f,1000,A", "m2,f,2000,A"],
      requirements: ["f,wear,2,240,,,family"],
      impacts: ["nand,wear", "label,"],
      changes: [
        "ECO-1,nand,m1,B,2026-01-04T00:00Z",
        "ECO-2,label,m1,C,2026-01-07T00:00Z",
        "ECO-3,nand,m1,D,2026-01-10T00:00Z",
        "ECO-4,nand,m1,E,2026-01-21T00:00Z",
        "ECO-1,nand,m2,B,2026-01-05T00:00Z",
        "ECO-5,nand,m2,C,2026-01-13T00:00Z",
      ],
      units: ["S1,m1", "L1,m2"],
      runs: [
        "R1,S1,D,wear,rack,2026-01-10T00:00Z,2026-01-12T00:00Z",
        "R2,S1,B,wear,rack,2026-01-04T00:00Z,2026-01-06T00:00Z",
        "R3,S1,C,wear,rack,2026-01-07T00:00Z,2026-01-08T00:00Z",
        "R4,L1,B,wear,rack,2026-01-05T00:00Z,2026-01-09T00:00Z",
        "R5,L1,C,wear,rack,2026-01-13T00:00Z,2026-01-16T00:00Z",
      ],
    }

    expect lab.run_as_of("2026-01-31").stdout == """
      As of 2026-01-31T00:00:00Z

      m1, revision E: blocked
        wear: 0 of 2 samples at 240 h
          owed to qualify: 480 h
            2 more units for 240 h
          not counted: 288 h on designs that differ by ECO-3, ECO-4, ECO-5

      m2, revision C: blocked
        wear: 0 of 2 samples at 240 h
          owed to qualify: 408 h
            168 h more on L1
            1 more unit for 240 h
          not counted: 216 h on designs that differ by ECO-3, ECO-5

      """
  })
}

test "a run earns nothing during faults, or after a failure that was external" with scenarios {
  with_tool(() => {
    lab = Lab {
      requirements: ["f,wear,2,240,1,48,own"],
      units: ["S1,m1", "S2,m1"],
      equipment: ["rack", "oven"],
      runs: [
        "R1,S1,A,wear,rack,2026-01-01T00:00Z,2026-01-11T00:00Z",
        "R2,S2,A,wear,oven,2026-01-01T00:00Z,2026-01-11T00:00Z",
      ],
      faults: [
        "rack,2026-01-02T00:00Z,2026-01-02T12:00Z",
        "rack,2026-01-02T06:00Z,2026-01-03T00:00Z",
        "oven,2026-01-08T23:59Z,",
      ],
      failures: ["F1,R1,2026-01-05T00:00Z"],
      investigations: ["F1,2026-01-13T00:00Z,external,"],
    }

    expect lab.run_as_of("2026-01-31").stdout == """
      As of 2026-01-31T00:00:00Z

      m1, revision A: conditionally approved
        wear: 0 of 2 samples at 240 h
          owed to qualify: 216.02 h
            48.02 h more on S2
            168 h more on S1
          not counted: 72.01 h during equipment faults

      """
  })
}

// m1 and m2 have the same capacity, so they share nothing in wear. x1 has no requirements.
test "an unexplained failure blocks every family that requires its test" with scenarios {
  with_tool(() => {
    lab = Lab {
      models: ["m1,f,1000,A", "m2,f,1000,A", "g1,g,500,A", "x1,h,500,A"],
      requirements: ["f,wear,1,24,,,from_larger", "g,shock,1,24,,,own", "f,shock,1,24,,,family"],
      units: ["S1,m1", "G1,g1"],
      runs: [
        "R1,S1,A,wear,rack,2026-01-01T00:00Z,2026-01-02T00:00Z",
        "R2,S1,A,shock,rack,2026-01-02T00:00Z,2026-01-03T00:00Z",
        "R3,G1,A,shock,rack,2026-01-01T00:00Z,2026-01-02T00:00Z",
      ],
      failures: ["F1,R3,2026-01-02T00:00Z"],
    }

    expect lab.run_as_of("2026-01-31").stdout == """
      As of 2026-01-31T00:00:00Z

      m1, revision A: blocked
        wear: 1 of 1 sample at 24 h
        shock: 1 of 1 sample at 24 h
          blocked by failure F1 of G1 (g1): unexplained

      m2, revision A: blocked
        wear: 0 of 1 sample at 24 h
          owed to qualify: 24 h
            1 more unit for 24 h
        shock: 1 of 1 sample at 24 h, counting runs of m1
          blocked by failure F1 of G1 (g1): unexplained

      g1, revision A: blocked
        shock: 0 of 1 sample at 24 h
          blocked by failure F1 of G1 (g1): unexplained
          owed to qualify: 24 h
            1 more unit for 24 h
          not counted: 24 h on units that failed

      x1, revision A: blocked
        its family has no requirements

      """
  })
}

test "--json gives every part of a test's report" with scenarios {
  with_tool(() => {
    lab = Lab {
      requirements: ["f,wear,2,240,1,120,own"],
      impacts: ["nand,wear"],
      changes: ["ECO-1,nand,m1,B,2026-02-10T00:00Z"],
      units: ["S1,m1", "S2,m1"],
      runs: [
        "R1,S1,A,wear,rack,2026-01-01T00:00Z,2026-01-10T00:00Z",
        "R2,S2,A,wear,rack,2026-01-01T00:00Z,2026-01-05T00:00Z",
      ],
      faults: ["rack,2026-01-02T00:00Z,2026-01-02T06:00Z"],
      failures: ["F1,R2,2026-01-05T00:00Z"],
      investigations: ["F1,2026-01-13T00:00Z,model_defect,ECO-1"],
    }

    expect lab.run_as_of("2026-01-31", "--json").stdout
      == `{"as_of":"2026-01-31T00:00:00.000Z",`
        + `"models":[{"model":"m1","revision":"A","status":"blocked",`
        + `"tests":[{"test":"wear","status":"blocked",`
        + `"full":{"target":{"samples":2,"hours":240.00},"finished":0,`
        + `"owed":{"top_ups":[{"unit":"S1","hours":30.00}],"new_units":1,"unit_hours":270.00},`
        + `"owed_after_fix":{"top_ups":[],"new_units":2,"unit_hours":480.00}},`
        + `"conditional":{"target":{"samples":1,"hours":120.00},"finished":1,`
        + `"owed":{"top_ups":[],"new_units":0,"unit_hours":0.00},`
        + `"owed_after_fix":{"top_ups":[],"new_units":1,"unit_hours":120.00}},`
        + `"samples":[{"unit":"S1","hours":210.00}],`
        + `"blockers":[{"failure":"F1","unit":"S2","model":"m1",`
        + `"finding":"model_defect","fix":"ECO-1"}],`
        + `"audit":{"shared_from":[],"invalidated_by":[],"hours_lost_to_faults":12.00,`
        + `"hours_lost_to_changes":0.00,"hours_lost_to_failures":90.00}}]}]}`
        + "\n"
  })
}
