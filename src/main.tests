// These tests run the real main on a simulated machine, with the example's files in lab/.
import file_details
import sim
import server/scenarios { CommandResult, read_file, run_command, start_command, write_file }
import ./command/lab { refused, with_tool }
import ./helpers { example_files }

fn verdicts(arguments: Str) -> List<Text> {
  run_command(arguments).stdout
    .lines()
    .filter(line => line.contains(", revision "))
    .map(line => "{line}")
}

test "the command reports on every model" with scenarios {
  with_tool(() => {
    expect run_command("lab").stderr == ""
    expect verdicts("lab") == [
      "atlas-1tb, revision B: qualified",
      "atlas-2tb, revision B: qualified",
      "atlas-4tb, revision C: conditionally approved",
      "borealis-512, revision A: blocked",
    ]
  })
}

test "--as-of replays up to an earlier time" with scenarios {
  with_tool(() => {
    expect verdicts("lab --as-of 2026-03-01T23:59:59Z")[2] == "atlas-4tb, revision A: qualified"
    expect verdicts("lab --as-of 2026-03-02T00:00:00Z")[2] == "atlas-4tb, revision B: blocked"
    expect run_command("lab --as-of yesterday").exit_code == 2
  })
}

test "--json gives the report to another program" with scenarios {
  with_tool(() => {
    output = json.parse(run_command("lab --json").stdout)
    large = output.at("models").item(2)
    expect large.at("status").text() == "conditionally_approved"
    expect large.at("tests").item(0).at("full").at("owed").at("unit_hours").float() == 368.0
  })
}

test "there's no report if a record is refused or a file is missing" with scenarios {
  with_tool(() => {
    write_file("lab/faults.csv", "equipment,start,end\nrack1,2026-03-20T00:00Z,\n")
    expect run_command("lab") == CommandResult {
      exit_code: 1,
      stderr: "drivequal: faults.csv: unknown equipment \"rack1\", on line 2\n",
    }

    expect run_command("x") == CommandResult {
      exit_code: 2,
      stderr: "drivequal: \"x/models.csv\": no such file or folder\n",
    }
  })
}

test "a reader that goes away ends the tool with 141" with scenarios {
  with_tool(() => {
    process = start_command("lab")
    process.close_output()
    expect process.wait_for_exit(1m) == 141
  })
}

// Replaces the rows of these files, and empties the others. The only equipment is a rack.
fn write_lab(rows: [(Str, [Str])]) {
  for name, text in example_files() { write_file("lab/{name}", "{text.lines()[0]}\n") }
  write_file("lab/equipment.csv", "equipment\nrack\n")
  for (name, lines) in rows { add_rows(name, lines) }
}

fn add_rows(name: Str, lines: [Str]) {
  before = read_file("lab/{name}") else panic("the lab has every file")
  write_file("lab/{name}", before + lines.join("\n") + "\n")
}

// S1 and S2 are stopped on January 3, and then both run the whole of wear.
fn write_lab_with_restarts(requirements: [Str]) {
  write_lab([
    ("models.csv", ["m1,f,1000,A"]),
    ("requirements.csv", requirements),
    ("units.csv", ["S1,m1", "S2,m1"]),
    (
      "runs.csv",
      [
        "R1,S1,A,wear,rack,2026-01-01T00:00Z,2026-01-03T00:00Z",
        "R2,S2,A,wear,rack,2026-01-01T00:00Z,2026-01-03T00:00Z",
        "R3,S1,A,wear,rack,2026-01-04T00:00Z,2026-01-14T00:00Z",
        "R4,S2,A,wear,rack,2026-01-04T00:00Z,2026-01-14T00:00Z",
      ],
    ),
  ])
}

test "ditto marks are refused, since they'd swallow a failure" with scenarios {
  with_tool(() => {
    write_lab_with_restarts(["f,wear,2,240,,,family"])
    write_file("lab/failures.csv", "failure,run,time,notes\n")
    add_rows("failures.csv", [
      "F1,R1,2026-01-03T00:00Z,dropped off the bus",
      `F2,R2,2026-01-03T00:00Z,"`,
      `F3,R3,2026-01-13T00:00Z,"`,
    ])
    add_rows("investigations.csv", [
      "F1,2026-01-04T00:00Z,external,", "F2,2026-01-04T00:00Z,external,",
    ])
    expect run_command("lab --as-of 2026-01-21T00:00:00Z") == CommandResult {
      exit_code: 1,
      stderr: "drivequal: failures.csv: a cell can't span lines, but a quote isn't closed, on line 3\n",
    }
  })
}

test "a forgotten test in impacts.csv is refused, since it would keep credit" with scenarios {
  with_tool(() => {
    write_lab_with_restarts(["f,wear,2,240,,,family", "f,power,1,24,,,own"])
    add_rows("impacts.csv", ["firmware,power", "firmware,"])
    add_rows("changes.csv", ["ECO-1,firmware,m1,B,2026-01-16T00:00Z"])
    add_rows("runs.csv", [
      "R5,S1,A,power,rack,2026-01-14T00:00Z,2026-01-15T00:00Z",
      "R6,S1,B,power,rack,2026-01-17T00:00Z,2026-01-18T00:00Z",
    ])
    expect run_command("lab --as-of 2026-01-21T00:00:00Z") == CommandResult {
      exit_code: 1,
      stderr: "drivequal: impacts.csv: kind \"firmware\" has both a blank test and a named one, on line 3\n",
    }
  })
}

test "a failure that's joined to its header is refused, and not lost" with scenarios {
  with_tool(() => {
    write_lab_with_restarts(["f,wear,1,240,,,own"])
    write_file("lab/failures.csv", "failure,run,time,notesF1,R1,2026-01-06T00:00:00Z,ran hot")
    expect run_command("lab --as-of 2026-01-31T00:00:00Z") == CommandResult {
      exit_code: 1,
      stderr: "drivequal: failures.csv: a column is named \"2026-01-06T00:00:00Z\", so a row may have joined the header\n",
    }
  })
}

// m1 has these targets in wear, which is affected by changes of the kind nand.
fn write_wear_lab(targets: Str, rows: [(Str, [Str])]) {
  write_lab([
    ("models.csv", ["m1,f,1000,A"]),
    ("requirements.csv", ["f,wear,{targets},own"]),
    ("impacts.csv", ["nand,wear"]),
  ])
  for (name, lines) in rows { add_rows(name, lines) }
}

test "a target of 1.000 hours is refused, since it may mean a thousand" with scenarios {
  with_tool(() => {
    rows: [(Str, [Str])] = [
      ("units.csv", ["S1,m1"]),
      ("runs.csv", ["R1,S1,A,wear,rack,2026-01-01T00:00Z,2026-01-02T00:00Z"]),
    ]

    write_wear_lab("1,1.000,,", rows)
    expect run_command("lab --as-of 2026-01-31T00:00:00Z")
      == refused(`requirements.csv: hours: "1.000" has more than 2 decimal places, on line 2`)

    write_wear_lab("1,2000,1,1.500", rows)
    expect run_command("lab --as-of 2026-01-31T00:00:00Z") == refused(
      `requirements.csv: conditional_hours: "1.500" has more than 2 decimal places, on line 2`
    )
  })
}

// One drive runs 144 h as S1, and 144 h as W1.
fn write_lab_with_unit_list(targets: Str, units: Str) {
  write_wear_lab(targets, [
    (
      "runs.csv",
      [
        "R1,S1,A,wear,rack,2026-01-01T00:00Z,2026-01-07T00:00Z",
        "R2,W1,A,wear,rack,2026-01-08T00:00Z,2026-01-14T00:00Z",
      ],
    ),
  ])
  write_file("lab/units.csv", units)
}

test "a misspelled former_serial is refused, since one drive would be two samples" with scenarios {
  with_tool(() => {
    for name in ["Former Serial", "former_serial\u{a0}"] {
      write_lab_with_unit_list("2,144,,", "unit,model,{name}\nS1,m1,\nW1,m1,S1\n")
      expect run_command("lab --as-of 2026-01-31T00:00:00Z")
        == refused("units.csv: column \"{name}\" has to be spelled exactly \"former_serial\"")
    }
  })
}

test "two decimal places, a loosely typed former_serial and a longer name are read" with scenarios {
  with_tool(() => {
    write_lab_with_unit_list(
      "2,1000.00,1,1.50",
      "unit,model, Former_Serial ,former_serial_notes\nS1,m1,,\nW1,m1,S1,new label\n",
    )
    expect run_command("lab --as-of 2026-01-31T00:00:00Z").stdout == """
      As of 2026-01-31T00:00:00Z

      m1, revision A: conditionally approved
        wear: 0 of 2 samples at 1,000 h
          owed to qualify: 1,712 h
            712 h more on W1
            1 more unit for 1,000 h

      """
  })
}

// S1 has its 240 h, and an unexplained failure.
fn write_blocked_lab() {
  write_wear_lab("1,240,,", [
    ("units.csv", ["S1,m1"]),
    ("runs.csv", ["R1,S1,A,wear,rack,2026-01-01T00:00Z,2026-01-11T00:00Z"]),
    ("failures.csv", ["F1,R1,2026-01-11T00:00Z"]),
  ])
}

const files_changed = CommandResult {
  exit_code: 2,
  stderr: "drivequal: the files changed while they were being read, so try again\n",
}

// Runs the command again and again, each time after `reset`, and with `update` called just before
// the next of its file operations. Returns what each run gave.
fn results_during(
  command: Str,
  reset: fn() fails io.Error,
  update: concurrent fn() fails io.Error,
) -> List<CommandResult> {
  var results = List<CommandResult>()
  loop {
    reset()
    (output, updated) =
      sim.pause_at_file_operation(results.size + 1, 1m, () => run_command(command), _ => update())
    results.push(output)
    if updated is none { return results }
  }
}

test "updates during a report can't qualify a model that's blocked throughout" with scenarios {
  with_tool(() => {
    reports = results_during("lab", write_blocked_lab, () => {
      add_rows("changes.csv", ["ECO-1,nand,m1,B,2026-01-12T00:00Z"])
      add_rows("investigations.csv", ["F1,2026-01-13T00:00Z,external,"])
    })

    for report in reports {
      expect report == files_changed or report.stdout.lines()[2].ends_with(": blocked")
    }
  })
}

test "other files may be saved in the folder during a report" with scenarios {
  with_tool(() => {
    command = "lab --as-of 2026-05-01T00:00:00Z"
    expected = run_command(command)
    reports = results_during(command, () => io.remove("lab/x"), () => write_file("lab/x", ""))
    expect reports.all(report => report == expected)
  })
}

type Sheet = changes | units | runs | failures | investigations | retirements

type Update =
  | add_row(Sheet)
  | retype(Sheet)  // This keeps the file's size.
  | remove(Sheet)
  | switch_link

type Updates = List<Update> where 1 <= it.size <= 4

// Each of these changes the output, and some are refused until another file has its row.
table row_for(sheet: Sheet) -> Str {
  :changes        => "ECO-1,nand,m1,B,2026-01-12T00:00Z"
  :units          => "S2,m1"
  :runs           => "R2,S2,A,wear,rack,2026-01-01T00:00Z,2026-01-11T00:00Z"
  :failures       => "F2,R1,2026-01-05T00:00Z"
  :investigations => "F1,2026-01-13T00:00Z,external,"
  :retirements    => "S1,2026-01-14T00:00Z"
}

fn point_link_at(folder: Path) {
  file_details.make_symlink(folder, "new_link")
  io.rename("new_link", "current")
}

// The link named current leads to lab/, which has no retirements.csv. next/ is a later export.
fn write_exports() {
  write_blocked_lab()
  for name in example_files().keys() { io.copy_file("lab/{name}", "next/{name}") }
  io.remove("lab/retirements.csv")
  point_link_at("lab")
  for sheet in [Sheet.changes, :investigations, :retirements] {
    io.append_lines("next/{sheet.name}.csv", row_for(sheet) + "\n")
  }
}

fn Update.apply(self) {
  match self {
    :add_row(sheet) => {
      name = "{sheet.name}.csv"
      before = read_file("lab/{name}") else "{example_files()[name].lines()[0]}\n"
      write_file("lab/{name}", "{before}{row_for(sheet)}\n")
    }
    :retype(sheet) => if read_file("lab/{sheet.name}.csv") is some(before) {
      write_file("lab/{sheet.name}.csv", before.replace("01-11", "01-10"))
    }
    :remove(sheet) => io.remove("lab/{sheet.name}.csv")
    :switch_link => point_link_at("next")
  }
}

test "the output is that of records which the folder held at one moment, or else there's none" (
  updates: Updates,
  is_plan: Bool,
) with scenarios {
  set_time_limit(120s)
  command = "current --as-of 2026-01-31T00:00:00Z {if is_plan { "--plan full" } else { "" }}"
  with_tool(() => {
    io.make_folders("next")
    write_exports()
    var allowed: List<CommandResult> = [files_changed, run_command(command)]
    expect allowed[1].exit_code == 0
    for update in updates {
      update.apply()
      allowed.push(run_command(command))
    }

    outputs = results_during(command, write_exports, () => {
      for update in updates { update.apply() }
    })

    for output in outputs { expect allowed.has(output) }
  })
}
