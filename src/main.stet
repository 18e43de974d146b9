import cli
import io
import json
import system
import ./ledger { Ledger }
import ./planner { Goal }
import ./render
import ./report
import ./sheets
import ./snapshot { FilesChanged, Snapshot }

// Says how much test credit each drive model still has, and what testing it owes.
data Options {
  folder: cli.File,  // the folder that has the CSV files
  // replay up to this time, such as 2026-03-01T00:00:00Z, and not up to now
  as_of: Moment?,
  plan: Goal?,  // print a plan for this target, in place of the report
  json: Bool,   // print the report or the plan as JSON
}

Options is cli.Cli {
  folder as "FOLDER", as_of as "--as-of TIME", plan as "--plan"
}

// Prints the message on standard error, with any control characters escaped, and returns the code.
fn report_error(exit_code: u8, message: Str) -> u8 {
  io.report(exit_code, "drivequal: {system.unquoted_line(message)}")
}

// The clock is read after the files, so that a record which was just logged isn't in the future.
fn load(folder: Path) -> Ledger {
  files = Snapshot(folder, sheets.file_names)
  sheets.load(Clock.now(), name => files.read(name), name => files.has(name))
}

fn output_for(options: Options, lab: Ledger, as_of: Moment) -> Text {
  if options.plan is some(goal) {
    order = planner.make_plan(lab, goal, as_of)
    return if options.json { json.encode(order) + "\n" } else { render.plan_text(order) }
  }

  assessed = report.assess(lab, as_of)
  if options.json { json.encode(assessed) + "\n" } else { render.text(assessed) }
}

fn main() -> u8 {
  options = cli.read<Options>("drivequal") catch e { return cli.report(e) }
  lab = load(options.folder.path()) catch e {
    return match e {
      sheets.BadSheet(problem) => report_error(1, "{problem}")
      FilesChanged(problem) => report_error(2, "{problem}")
      io.Error(problem) => report_error(2, "{problem}")
    }
  }

  output = output_for(options, lab, options.as_of else lab.catalog.now) catch e {
    return report_error(1, "{e}")
  }

  io.with_stdout(add => add(output)) catch e {
    return report_error(3, "the output is incomplete: {e}")
  }

  0
}
