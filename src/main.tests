// The command's options and exit codes, on the example's files. command/ has its other tests.
import server/scenarios { CommandResult, remove_file, run_command, start_command, write_file }
import ./command/lab { refused, with_tool }

fn verdicts(arguments: Str) -> List<Text> {
  run_command(arguments).stdout
    .lines()
    .filter(line => line.contains(", revision "))
    .map(line => "{line}")
}

test "the command reports on every model" with scenarios {
  with_tool(() => {
    expect run_command("lab").stderr == ""
    expect verdicts("lab") == [
      "atlas-1tb, revision B: qualified",
      "atlas-2tb, revision B: qualified",
      "atlas-4tb, revision C: conditionally approved",
      "borealis-512, revision A: blocked",
    ]
  })
}

test "--as-of replays up to an earlier time" with scenarios {
  with_tool(() => {
    expect verdicts("lab --as-of 2026-03-01T23:59:59Z")[2] == "atlas-4tb, revision A: qualified"
    expect verdicts("lab --as-of 2026-03-02T00:00:00Z")[2] == "atlas-4tb, revision B: blocked"
    expect run_command("lab --as-of yesterday").exit_code == 2
  })
}

test "--json gives the report to another program" with scenarios {
  with_tool(() => {
    output = json.parse(run_command("lab --json").stdout)
    large = output.at("models").item(2)
    expect large.at("status").text() == "conditionally_approved"
    expect large.at("tests").item(0).at("full").at("owed").at("unit_hours").float() == 368.0
  })
}

test "there's no report if a record is refused or a file is missing" with scenarios {
  with_tool(() => {
    write_file("lab/faults.csv", "equipment,start,end\nrack1,2026-03-20T00:00Z,\n")
    expect run_command("lab") == refused(`faults.csv: unknown equipment "rack1", on line 2`)
    expect run_command("x") == CommandResult {
      exit_code: 2,
      stderr: "drivequal: \"x/models.csv\": no such file or folder\n",
    }
  })
}

test "a missing failures.csv is an error, and not a log with no failures" with scenarios {
  with_tool(() => {
    remove_file("lab/failures.csv")
    expect run_command("lab --as-of 2026-01-31T00:00:00Z") == CommandResult {
      exit_code: 2,
      stderr: "drivequal: \"lab/failures.csv\": no such file or folder\n",
    }
  })
}

test "a reader that goes away ends the tool with 141" with scenarios {
  with_tool(() => {
    process = start_command("lab")
    process.close_output()
    expect process.wait_for_exit(1m) == 141
  })
}
