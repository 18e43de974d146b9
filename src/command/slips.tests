// Slips in the files that the command refuses, since they could qualify a model by mistake.
import server/scenarios { run_command, write_file }
import ./lab { Lab, refused, restarted, with_tool }

test "ditto marks are refused, since they'd swallow a failure" with scenarios {
  with_tool(() => {
    var lab = restarted
    lab.investigations = ["F1,2026-01-04T00:00Z,external,", "F2,2026-01-04T00:00Z,external,"]
    lab.write()
    write_file(
      "lab/failures.csv",
      """
        failure,run,time,notes
        F1,R1,2026-01-03T00:00Z,dropped off the bus
        F2,R2,2026-01-03T00:00Z,"
        F3,R3,2026-01-13T00:00Z,"

        """,
    )
    expect run_command("lab --as-of 2026-01-21T00:00:00Z")
      == refused("failures.csv: a cell can't span lines, but a quote isn't closed, on line 3")
  })
}

test "a failure that's joined to its header is refused, and not lost" with scenarios {
  with_tool(() => {
    Lab { ..restarted, requirements: ["f,wear,1,240,,,own"] }.write()
    write_file("lab/failures.csv", "failure,run,time,notesF1,R1,2026-01-06T00:00:00Z,ran hot")
    expect run_command("lab --as-of 2026-01-31T00:00:00Z") == refused(
      `failures.csv: a column is named "2026-01-06T00:00:00Z", so a row may have joined the header`
    )
  })
}

test "a forgotten test in impacts.csv is refused, since it would keep credit" with scenarios {
  with_tool(() => {
    var lab = restarted
    lab.requirements.push("f,power,1,24,,,own")
    lab.impacts = ["firmware,power", "firmware,"]
    lab.changes = ["ECO-1,firmware,m1,B,2026-01-16T00:00Z"]
    lab.runs += [
      "R5,S1,A,power,rack,2026-01-14T00:00Z,2026-01-15T00:00Z",
      "R6,S1,B,power,rack,2026-01-17T00:00Z,2026-01-18T00:00Z",
    ]
    expect lab.run_as_of("2026-01-21")
      == refused(`impacts.csv: kind "firmware" has both a blank test and a named one, on line 3`)
  })
}

test "a target of 1.000 hours is refused, since it may mean a thousand" with scenarios {
  with_tool(() => {
    var lab = Lab {
      requirements: ["f,wear,1,1.000,,,own"],
      impacts: ["nand,wear"],
      units: ["S1,m1"],
      runs: ["R1,S1,A,wear,rack,2026-01-01T00:00Z,2026-01-02T00:00Z"],
    }

    expect lab.run_as_of("2026-01-31")
      == refused(`requirements.csv: hours: "1.000" has more than 2 decimal places, on line 2`)

    lab.requirements = ["f,wear,1,2000,1,1.500,own"]
    expect lab.run_as_of("2026-01-31") == refused(
      `requirements.csv: conditional_hours: "1.500" has more than 2 decimal places, on line 2`
    )
  })
}

// One drive runs 144 h as S1, and 144 h as W1.
const one_drive = Lab {
  requirements: ["f,wear,2,144,,,own"],
  impacts: ["nand,wear"],
  unit_header: "unit,model,former_serial",
  units: ["S1,m1,", "W1,m1,S1"],
  runs: [
    "R1,S1,A,wear,rack,2026-01-01T00:00Z,2026-01-07T00:00Z",
    "R2,W1,A,wear,rack,2026-01-08T00:00Z,2026-01-14T00:00Z",
  ],
}

test "a misspelled former_serial is refused, since one drive would be two samples" with scenarios {
  with_tool(() => {
    for name in ["Former Serial", "former_serial\u{a0}"] {
      expect Lab { ..one_drive, unit_header: "unit,model,{name}" }.run_as_of("2026-01-31")
        == refused("units.csv: column \"{name}\" has to be spelled exactly \"former_serial\"")
    }
  })
}

test "two decimal places, a loosely typed former_serial and a longer name are read" with scenarios {
  with_tool(() => {
    lab = Lab {
      ..one_drive,
      requirements: ["f,wear,2,1000.00,1,1.50,own"],
      unit_header: "unit,model, Former_Serial ,former_serial_notes",
      units: ["S1,m1,,", "W1,m1,S1,new label"],
    }

    expect lab.run_as_of("2026-01-31").stdout == """
      As of 2026-01-31T00:00:00Z

      m1, revision A: conditionally approved
        wear: 0 of 2 samples at 1,000 h
          owed to qualify: 1,712 h
            712 h more on W1
            1 more unit for 1,000 h

      """
  })
}
