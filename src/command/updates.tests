// What the command says when its files are updated while it's reading them.
import file_details
import io
import sim
import server/scenarios { CommandResult, read_file, run_command, write_file }
import ../helpers { example_files }
import ./lab { Lab, header_of, with_tool }

// S1 has its 240 h, and an unexplained failure.
const blocked = Lab {
  requirements: ["f,wear,1,240,,,own"],
  impacts: ["nand,wear"],
  units: ["S1,m1"],
  runs: ["R1,S1,A,wear,rack,2026-01-01T00:00Z,2026-01-11T00:00Z"],
  failures: ["F1,R1,2026-01-11T00:00Z"],
}

const files_changed = CommandResult {
  exit_code: 2,
  stderr: "drivequal: the files changed while they were being read, so try again\n",
}

type Sheet = changes | units | runs | failures | investigations | retirements

type Update =
  | add_row(Sheet)
  | retype(Sheet)  // This keeps the file's size.
  | remove(Sheet)
  | switch_link

type Updates = List<Update> where 1 <= it.size <= 4

// Each of these changes the output, and some are refused until another file has its row.
table row_for(sheet: Sheet) -> Str {
  :changes        => "ECO-1,nand,m1,B,2026-01-12T00:00Z"
  :units          => "S2,m1"
  :runs           => "R2,S2,A,wear,rack,2026-01-01T00:00Z,2026-01-11T00:00Z"
  :failures       => "F2,R1,2026-01-05T00:00Z"
  :investigations => "F1,2026-01-13T00:00Z,external,"
  :retirements    => "S1,2026-01-14T00:00Z"
}

fn point_link_at(folder: Path) {
  file_details.make_symlink(folder, "new_link")
  io.rename("new_link", "current")
}

// The link named current leads to lab/, which has no retirements.csv. next/ is a later export.
fn reset_exports() {
  blocked.write()
  for name in example_files().keys() { io.copy_file("lab/{name}", "next/{name}") }
  io.remove("lab/retirements.csv")
  point_link_at("lab")
  for sheet in [Sheet.changes, :investigations, :retirements] {
    io.append_lines("next/{sheet.name}.csv", row_for(sheet) + "\n")
  }
}

fn Update.apply(self) {
  match self {
    :add_row(sheet) => {
      name = "{sheet.name}.csv"
      before = read_file("lab/{name}") else "{header_of(name)}\n"
      write_file("lab/{name}", "{before}{row_for(sheet)}\n")
    }
    :retype(sheet) => if read_file("lab/{sheet.name}.csv") is some(before) {
      write_file("lab/{sheet.name}.csv", before.replace("01-11", "01-10"))
    }
    :remove(sheet) => io.remove("lab/{sheet.name}.csv")
    :switch_link => point_link_at("next")
  }
}

// Runs the command again and again, each time after `reset`, and with `update` called just before
// the next of its file operations. Returns what each run gave.
fn results_during(
  command: Str,
  reset: fn() fails io.Error,
  update: concurrent fn() fails io.Error,
) -> List<CommandResult> {
  var results = List<CommandResult>()
  loop {
    reset()
    (output, updated) =
      sim.pause_at_file_operation(results.size + 1, 1m, () => run_command(command), _ => update())
    results.push(output)
    if updated is none { return results }
  }
}

test "updates during a report can't qualify a model that's blocked throughout" with scenarios {
  with_tool(() => {
    reports = results_during(
      "lab",
      () => blocked.write(),
      () => {
        Update.add_row(:changes).apply()
        Update.add_row(:investigations).apply()
      },
    )

    for report in reports {
      expect report == files_changed or report.stdout.lines()[2].ends_with(": blocked")
    }
  })
}

test "other files may be saved in the folder during a report" with scenarios {
  with_tool(() => {
    command = "lab --as-of 2026-05-01T00:00:00Z"
    expected = run_command(command)
    reports = results_during(command, () => io.remove("lab/x"), () => write_file("lab/x", ""))
    expect reports.all(report => report == expected)
  })
}

test "the output is that of records which the folder held at one moment, or else there's none" (
  updates: Updates,
  is_plan: Bool,
) with scenarios {
  set_time_limit(120s)
  command = "current --as-of 2026-01-31T00:00:00Z {if is_plan { "--plan full" } else { "" }}"
  with_tool(() => {
    io.make_folders("next")
    reset_exports()
    var allowed: List<CommandResult> = [files_changed, run_command(command)]
    expect allowed[1].exit_code == 0
    for update in updates {
      update.apply()
      allowed.push(run_command(command))
    }

    outputs = results_during(command, reset_exports, () => {
      for update in updates { update.apply() }
    })

    for output in outputs { expect allowed.has(output) }
  })
}
