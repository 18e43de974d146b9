// How the command reads retirements.csv, and what it asks of retired units.
import server/scenarios { run_command, write_file }
import ../helpers { example_files }
import ./lab { Lab, refused, with_tool }

// Each unit has had one run of wear, for 240, 216, 48 and 96 hours.
const four_units = Lab {
  requirements: ["f,wear,4,240,2,120,own"],
  units: ["S1,m1", "S2,m1", "S3,m1", "S4,m1"],
  runs: [
    "R1,S1,A,wear,rack,2026-01-01T00:00Z,2026-01-11T00:00Z",
    "R2,S2,A,wear,rack,2026-01-01T00:00Z,2026-01-10T00:00Z",
    "R3,S3,A,wear,rack,2026-01-01T00:00Z,2026-01-03T00:00Z",
    "R4,S4,A,wear,rack,2026-01-01T00:00Z,2026-01-05T00:00Z",
  ],
}

test "retirements.csv may be missing, but not empty" with scenarios {
  with_tool(() => {
    for name, text in example_files() {
      if name != "retirements.csv" { write_file("older/{name}", text) }
    }

    as_of = "--as-of 2026-05-01T00:00:00Z"
    expect run_command("older {as_of}") == run_command("lab {as_of}")
    write_file("older/retirements.csv", "")
    expect run_command("older") == refused(`retirements.csv: there's no column "unit"`)
  })
}

test "a run that ends after its unit's retirement is refused" with scenarios {
  with_tool(() => {
    lab = Lab { ..four_units, retirements: ["S2,2026-01-09T00:00:00Z"] }
    expect lab.run_as_of("2026-01-31")
      == refused(`retirements.csv: run "R2" ends after unit "S2" is retired, on line 2`)
  })
}

test "the testing owed passes over a unit from the time that it's retired" with scenarios {
  with_tool(() => {
    var lab = four_units
    lab.retirements = [
      "S1,2026-01-11T00:00:00Z", "S2,2026-01-31T00:00:00Z", "S4,2026-02-10T00:00:00Z",
    ]
    expect lab.run_as_of("2026-01-31").stdout == """
      As of 2026-01-31T00:00:00Z

      m1, revision A: conditionally approved
        wear: 1 of 4 samples at 240 h
          owed to qualify: 576 h
            144 h more on S4
            192 h more on S3
            1 more unit for 240 h

      """
  })
}
