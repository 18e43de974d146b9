// Which failures the command accepts after their runs have ended.
import server/scenarios
import ./lab { Lab, refused, with_tool }

// m1 takes ECO-1 on January 8, and that's later named as the fix for F1.
const fixed = Lab {
  requirements: ["f,wear,1,240,,,own"],
  impacts: ["nand,wear"],
  changes: ["ECO-1,nand,m1,B,2026-01-08T00:00Z"],
  units: ["S1,m1"],
  investigations: ["F1,2026-01-21T00:00Z,model_defect,ECO-1"],
}

const failure_after_r2 = `failures.csv: failure "F1" comes after the unit began this test again`
  + ` on another revision, in run "R2", on line 2`

test "a failure can't name an earlier run, if its drive was running with the fix" with scenarios {
  with_tool(() => {
    lab = Lab {
      ..fixed,
      runs: [
        "R1,S1,A,wear,rack,2026-01-01T00:00Z,2026-01-07T00:00Z",
        "R2,S1,B,wear,rack,2026-01-09T00:00Z,2026-01-19T00:00Z",
      ],
      failures: ["F1,R1,2026-01-14T00:00Z"],
    }

    expect lab.run_as_of("2026-01-31") == refused(failure_after_r2)
  })
}

test "a failure can't name an earlier run, if its drive finished a retest under a new serial"
    with scenarios {
  with_tool(() => {
    lab = Lab {
      ..fixed,
      unit_header: "unit,model,former_serial",
      units: ["S1,m1,", "W1,m1,S1"],
      runs: [
        "R1,S1,A,wear,rack,2026-01-01T00:00Z,2026-01-09T00:00Z",
        "R2,W1,B,wear,rack,2026-01-09T00:00Z,2026-01-19T00:00Z",
      ],
      failures: ["F1,R1,2026-01-20T00:00Z"],
    }

    expect lab.run_as_of("2026-01-31") == refused(failure_after_r2)
  })
}

// F1 is just as R2 starts. F2 follows a run on the same revision, and a run of another test.
test "a failure may be logged after its run, if no retest had begun" with scenarios {
  with_tool(() => {
    lab = Lab {
      ..fixed,
      requirements: ["f,wear,2,240,,,own", "f,shock,1,24,,,own"],
      units: ["S1,m1", "S2,m1"],
      runs: [
        "R1,S1,A,wear,rack,2026-01-01T00:00Z,2026-01-09T00:00Z",
        "R2,S1,B,wear,rack,2026-01-09T00:00Z,2026-01-19T00:00Z",
        "R3,S2,A,wear,rack,2026-01-01T00:00Z,2026-01-03T00:00Z",
        "R4,S2,A,wear,rack,2026-01-04T00:00Z,2026-01-07T00:00Z",
        "R5,S2,B,shock,rack,2026-01-09T00:00Z,2026-01-10T00:00Z",
      ],
      failures: ["F1,R1,2026-01-09T00:00Z", "F2,R3,2026-01-11T00:00Z"],
      investigations: fixed.investigations + ["F2,2026-01-21T00:00Z,model_defect,ECO-1"],
    }

    expect lab.run_as_of("2026-01-31").stdout == """
      As of 2026-01-31T00:00:00Z

      m1, revision B: blocked
        wear: 1 of 2 samples at 240 h
          owed to qualify: 240 h
            1 more unit for 240 h
          not counted: 312 h on designs that differ by ECO-1
        shock: 1 of 1 sample at 24 h

      """
  })
}
