import ./helpers { example_files, hour }
import ./report { Report, assess }

// Reports on the example, with one of its files replaced.
fn assess_with(file: Str, text: Str) -> Report {
  var files = example_files()
  files[file] = text
  assess(load(hour(8000), name => files[name]), hour(8000))
}

fn problem_with(file: Str, text: Str) -> Text {
  _ = assess_with(file, text) catch e { return "{e}" }
  "accepted"
}

fn problem_adding(file: Str, row: Str) -> Text { problem_with(file, example_files()[file] + row) }

test "the example has a model of each status" {
  expect assess_with("unused", "").models.map(model => model.status)
    == [:qualified, :qualified, :conditionally_approved, :blocked]
}

test "a sheet may have spaces, capitals in its header, blank rows and columns of its own" {
  sheet = "\u{feff}Note, End ,Equipment,Start\r\n,,,\r\n"
    + "\"fan, again\", 2026-03-22T02:00+02:00 , rack-1 ,2026-03-20T00:00Z\r\n"
  expect assess_with("faults.csv", sheet) == assess_with("unused", "")
}

test "a fault with no end is still going on" {
  sheet = "equipment,start,end\nrack-1,2026-03-20T00:00Z,\n"
  expect assess_with("faults.csv", sheet).models[2].status == :blocked
}

test "an empty file isn't an empty log" {
  expect problem_with("failures.csv", "") == `failures.csv: there's no column "failure"`
}

test "a bad row is reported with its file and line" {
  expect problem_adding("units.csv", "a1-001,atlas-2tb")
    == `units.csv: unit "a1-001" is listed twice, on line 9`
  expect problem_adding("impacts.csv", "NAND,vibration")
    == `impacts.csv: kind "NAND" was spelled "nand" before, on line 7`
  expect problem_adding("failures.csv", "F3,R1,2062-01-15T00:00Z")
    == "failures.csv: the time is in the future, on line 4"
  expect problem_adding("failures.csv", "F3,R1,2026-01-15")
    == "failures.csv: time: must be a date and time, such as 2026-01-02T03:04:05Z, on line 4"
}

test "a target can't be empty or half given" {
  target = each("0,5,,", "5,0,,", "5,-1,,", "5,5,1,", "5,5,,1", "5,5,0,1")
  expect problem_adding("requirements.csv", "atlas,heat,{target},own")
    == "requirements.csv: a target needs both samples and hours, each above 0, on line 5"
}

test "a damaged file never causes a panic" (which: u8, position: u16, new_byte: u8?) {
  files = example_files()
  file = files.key_at(Int(which) % files.size)
  var damaged = copy files[file].bytes
  index = Int(position) % damaged.size
  if new_byte is some(byte) { damaged[index] = byte } else { damaged.truncate(index) }
  _ = problem_with(file, damaged.utf8_lossy())
}

test "a name that only looks like an earlier one is refused" {
  expect problem_adding("units.csv", "A1-001\u{200b},atlas-1tb").contains("is listed twice")
  expect problem_adding("units.csv", "A1\u{2011}001,atlas-1tb").contains("is listed twice")
  expect problem_adding("impacts.csv", "\u{feff}nand,vibration").contains(`spelled "nand" before`)
}

test "a model's revision has one spelling" {
  expect problem_adding("changes.csv", "ECO-13,firmware,atlas-1tb,a,2026-04-01T00:00Z")
    == `changes.csv: revision "a" was spelled "A" before, on line 6`
}
