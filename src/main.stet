import cli
import io
import json
import system
import ./render
import ./report
import ./sheets

// Says how much test credit each drive model still has, and what testing it owes.
data Options {
  folder: cli.File,  // the folder that has the CSV files
  // replay up to this time, such as 2026-03-01T00:00:00Z, and not up to now
  as_of: Moment?,
  json: Bool,  // print the report as JSON
}

Options is cli.Cli { folder as "FOLDER", as_of as "--as-of TIME" }

// Prints the message on standard error, with any control characters escaped, and returns the code.
fn report_error(exit_code: u8, message: Str) -> u8 {
  io.report(exit_code, "drivequal: {system.unquoted_line(message)}")
}

fn main() -> u8 {
  options = cli.read<Options>("drivequal") catch e { return cli.report(e) }
  now = Clock.now()
  folder = options.folder.path()
  lab = sheets.load(
    now,
    name => io.read_text("{folder}/{name}"),
    name => io.exists("{folder}/{name}"),
  ) catch e {
    return match e {
      sheets.BadSheet(problem) => report_error(1, "{problem}")
      io.Error(problem) => report_error(2, "{problem}")
    }
  }

  assessed = report.assess(lab, options.as_of else now)
  output = if options.json { json.encode(assessed) + "\n" } else { render.text(assessed) }
  io.with_stdout(add => add(output)) catch e {
    return report_error(3, "the output is incomplete: {e}")
  }

  0
}
