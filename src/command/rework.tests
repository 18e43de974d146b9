// How the command follows a reworked drive from one serial to the next.
import json
import server/scenarios
import ./lab { Lab, refused, with_tool }

// S1 has been reworked as W1.
const reworked = Lab {
  models: ["nova-1tb,nova,1000,A"],
  requirements: ["nova,endurance,1,240,,,own"],
  impacts: ["firmware,endurance", "label,"],
  unit_header: "unit,model,former_serial",
  units: ["S1,nova-1tb,", "W1,nova-1tb,S1"],
}

test "a reworked drive keeps its hours" with scenarios {
  with_tool(() => {
    lab = Lab {
      ..reworked,
      requirements: ["nova,endurance,2,240,,,own"],
      units: ["S1,nova-1tb,", "S2,nova-1tb,", "W1,nova-1tb,S1"],
      runs: [
        "R1,S1,A,endurance,rack,2026-01-01T00:00Z,2026-01-07T00:00Z",
        "R2,S2,A,endurance,rack,2026-01-01T00:00Z,2026-01-11T00:00Z",
        "R3,W1,A,endurance,rack,2026-01-09T00:00Z,2026-01-13T00:00Z",
      ],
    }

    expect lab.run_as_of("2026-01-31").stdout == """
      As of 2026-01-31T00:00:00Z

      nova-1tb, revision A: qualified
        endurance: 2 of 2 samples at 240 h

      """
    output = json.parse(lab.run_as_of("2026-01-05", "--json").stdout)
    expect output.at("models").item(0).at("tests").item(0).at("samples").json()
      == `[{"unit":"W1","hours":96.00},{"unit":"S2","hours":96.00}]`
  })
}

test "a plan names a drive's newest serial, though that has no run yet" with scenarios {
  with_tool(() => {
    lab = Lab {
      ..reworked,
      models: reworked.models + ["nova-2tb,nova,2000,A"],
      requirements: ["nova,endurance,1,240,,,from_smaller"],
      changes: ["ECO-1,label,nova-1tb,B,2026-01-06T00:00Z"],
      units: ["X1,nova-1tb,W1", "W1,nova-1tb,S1", "S1,nova-1tb,"],
      runs: [
        "R1,S1,A,endurance,rack,2026-01-01T00:00Z,2026-01-05T00:00Z",
        "R2,W1,B,endurance,rack,2026-01-07T00:00Z,2026-01-10T00:00Z",
      ],
    }

    expect lab.run_as_of("2026-01-31", "--plan full").stdout == """
      Plan to qualify, as of 2026-01-31T00:00:00Z

      nova, endurance: 72 h
        72 h more on X1 (nova-1tb, revision B)

      Total: 72 h

      """
  })
}

test "changes and faults apply to a former serial's runs" with scenarios {
  with_tool(() => {
    lab = Lab {
      ..reworked,
      requirements: ["nova,endurance,1,240,,,own", "nova,retention,1,120,,,own"],
      changes: ["ECO-2,firmware,nova-1tb,B,2026-01-11T00:00Z"],
      equipment: ["rack", "oven"],
      faults: ["oven,2026-01-08T00:00Z,2026-01-08T06:00Z"],
      runs: [
        "R1,S1,A,endurance,rack,2026-01-01T00:00Z,2026-01-06T00:00Z",
        "R2,S1,A,retention,oven,2026-01-07T00:00Z,2026-01-09T00:00Z",
        "R3,W1,B,endurance,rack,2026-01-12T00:00Z,2026-01-15T00:00Z",
        "R4,W1,B,retention,oven,2026-01-16T00:00Z,2026-01-17T00:00Z",
      ],
    }

    expect lab.run_as_of("2026-01-31").stdout == """
      As of 2026-01-31T00:00:00Z

      nova-1tb, revision B: blocked
        endurance: 0 of 1 sample at 240 h
          owed to qualify: 168 h
            168 h more on W1
          not counted: 120 h on designs that differ by ECO-2
        retention: 0 of 1 sample at 120 h
          owed to qualify: 54 h
            54 h more on W1
          not counted: 6 h during equipment faults

      """
  })
}

test "a failure follows its drive, and is reported under its run's serial" with scenarios {
  with_tool(() => {
    lab = Lab {
      ..reworked,
      runs: [
        "R1,S1,A,endurance,rack,2026-01-01T00:00Z,2026-01-05T00:00Z",
        "R2,W1,A,endurance,rack,2026-01-07T00:00Z,2026-01-10T00:00Z",
      ],
      failures: ["F1,R1,2026-01-05T00:00Z"],
    }

    expect lab.run_as_of("2026-01-31").stdout == """
      As of 2026-01-31T00:00:00Z

      nova-1tb, revision A: blocked
        endurance: 0 of 1 sample at 240 h
          blocked by failure F1 of S1 (nova-1tb): unexplained
          owed to qualify: 240 h
            1 more unit for 240 h
          not counted: 168 h on units that failed

      """
  })
}

test "there's no report if a former serial is refused" with scenarios {
  with_tool(() => {
    var lab = reworked
    lab.models.push("nova-2tb,nova,2000,A")
    lab.units = ["S1,nova-1tb,", "W1,nova-1tb,S77"]
    expect lab.run_as_of("2026-01-31") == refused(`units.csv: unknown unit "S77", on line 3`)

    lab.units = ["S1,nova-2tb,", "W1,nova-1tb,S1"]
    expect lab.run_as_of("2026-01-31")
      == refused(`units.csv: former serial "S1" is of another model, on line 3`)

    lab.units = ["SN-71,nova-1tb,SN-72", "SN-72,nova-1tb,SN-71"]
    expect lab.run_as_of("2026-01-31")
      == refused(`units.csv: former serial "SN-71" leads back to the same unit, on line 3`)

    lab.units = reworked.units
    lab.retirements = ["S1,2026-01-06T00:00Z"]
    expect lab.run_as_of("2026-01-31") == refused(
      `retirements.csv: "S1" is a former serial, but a drive is retired under its newest one,`
        + " on line 2"
    )
  })
}

test "runs that overlap under a drive's two serials are refused" with scenarios {
  with_tool(() => {
    lab = Lab {
      requirements: ["f,wear,1,240,,,own"],
      unit_header: "unit,model,former_serial",
      units: ["S1,m1,", "W1,m1,S1"],
      runs: [
        "R1,S1,A,wear,rack,2026-01-01T00:00Z,2026-01-07T00:00Z",
        "R2,W1,A,wear,rack,2026-01-06T00:00Z,2026-01-11T00:00Z",
      ],
    }

    expect lab.run_as_of("2026-01-31")
      == refused(`runs.csv: the unit was already on this test then, in run "R1", on line 3`)
  })
}

test "two units can't have the same former serial" with scenarios {
  with_tool(() => {
    lab = Lab {
      requirements: ["f,wear,2,240,,,own"],
      unit_header: "unit,model,former_serial",
      units: ["S1,m1,", "W1,m1,S1", "W2,m1,S1"],
      runs: ["R1,S1,A,wear,rack,2026-01-01T00:00Z,2026-01-11T00:00Z"],
    }

    expect lab.run_as_of("2026-01-31")
      == refused(`units.csv: two units have the former serial "S1", on line 4`)
  })
}
