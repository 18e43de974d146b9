// Helpers for the tests in this folder, which run the real main on a simulated machine.
import server/scenarios { CommandResult, run_command, write_file }
import ../helpers { example_files }
import ../main

// The scene starts with the example's files in lab/.
pub fn with_tool(scene: fn()) {
  scenarios.run(main.main, autostart: false, () => {
    for name, text in example_files() { write_file("lab/{name}", text) }
    scene()
  })
}

// The rows of each file, without its header.
pub data Lab {
  models: List<Text> = ["m1,f,1000,A"],
  requirements: List<Text> = [],
  impacts: List<Text> = [],
  changes: List<Text> = [],
  unit_header: Text = "unit,model",
  units: List<Text> = [],
  equipment: List<Text> = ["rack"],
  runs: List<Text> = [],
  faults: List<Text> = [],
  failures: List<Text> = [],
  investigations: List<Text> = [],
  retirements: List<Text> = [],
}

// S1 and S2 are stopped on January 3, and then both run the whole of wear.
pub const restarted = Lab {
  requirements: ["f,wear,2,240,,,family"],
  units: ["S1,m1", "S2,m1"],
  runs: [
    "R1,S1,A,wear,rack,2026-01-01T00:00Z,2026-01-03T00:00Z",
    "R2,S2,A,wear,rack,2026-01-01T00:00Z,2026-01-03T00:00Z",
    "R3,S1,A,wear,rack,2026-01-04T00:00Z,2026-01-14T00:00Z",
    "R4,S2,A,wear,rack,2026-01-04T00:00Z,2026-01-14T00:00Z",
  ],
}

pub fn header_of(file: Str) -> Text { example_files()[file].lines()[0] }

// Replaces all the files in lab/.
pub fn Lab.write(self) {
  for (file, rows) in [
    ("models.csv", @models),
    ("requirements.csv", @requirements),
    ("impacts.csv", @impacts),
    ("changes.csv", @changes),
    ("units.csv", @units),
    ("equipment.csv", @equipment),
    ("runs.csv", @runs),
    ("faults.csv", @faults),
    ("failures.csv", @failures),
    ("investigations.csv", @investigations),
    ("retirements.csv", @retirements),
  ] {
    header = if file == "units.csv" { @unit_header } else { header_of(file) }
    write_file("lab/{file}", ([header] + rows).join("\n") + "\n")
  }
}

// Writes the files, and runs the command on them as of the start of that day.
pub fn Lab.run_as_of(self, day: Str, options: Str = "") -> CommandResult {
  @write()
  run_command("lab --as-of {day}T00:00:00Z {options}")
}

pub fn refused(message: Str) -> CommandResult {
  CommandResult { exit_code: 1, stderr: "drivequal: {message}\n" }
}
