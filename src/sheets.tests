import random
import ./helpers { example_files, hour }
import ./report { Report, assess }

// Reports on the example, with one of its files replaced.
fn assess_with(file: Str, text: Str) -> Report {
  var files = example_files()
  files[file] = text
  assess(load(hour(8000), name => files[name], name => files.has(name)), hour(8000))
}

fn problem_with(file: Str, text: Str) -> Text {
  _ = assess_with(file, text) catch e { return "{e}" }
  "accepted"
}

fn problem_adding(file: Str, row: Str) -> Text { problem_with(file, example_files()[file] + row) }

test "the example has a model of each status" {
  expect assess_with("unused", "").models.map(model => model.status)
    == [:qualified, :qualified, :conditionally_approved, :blocked]
}

test "a sheet may have spaces, capitals in its header, blank rows and columns of its own" {
  sheet = "\u{feff}Note, End ,Equipment,Start\r\n,,,\r\n"
    + "\"fan, again\", 2026-03-22T02:00+02:00 , rack-1 ,2026-03-20T00:00Z\r\n"
  expect assess_with("faults.csv", sheet) == assess_with("unused", "")
}

test "a fault with no end is still going on" {
  sheet = "equipment,start,end\nrack-1,2026-03-20T00:00Z,\n"
  expect assess_with("faults.csv", sheet).models[2].status == :blocked
}

test "an empty file isn't an empty log" {
  expect problem_with("failures.csv", "") == `failures.csv: there's no column "failure"`
}

test "a bad row is reported with its file and line" {
  expect problem_adding("units.csv", "a1-001,atlas-2tb")
    == `units.csv: unit "a1-001" is listed twice, on line 9`
  expect problem_adding("impacts.csv", "NAND,vibration")
    == `impacts.csv: kind "NAND" was spelled "nand" before, on line 7`
  expect problem_adding("failures.csv", "F3,R1,2062-01-15T00:00Z")
    == "failures.csv: the time is in the future, on line 4"
  expect problem_adding("failures.csv", "F3,R1,2026-01-15")
    == "failures.csv: time: must be a date and time, such as 2026-01-02T03:04:05Z, on line 4"
}

test "a target can't be empty or half given" {
  target = each("0,5,,", "5,0,,", "5,-1,,", "5,5,1,", "5,5,,1", "5,5,0,1")
  expect problem_adding("requirements.csv", "atlas,heat,{target},own")
    == "requirements.csv: a target needs both samples and hours, each above 0, on line 5"
}

test "a damaged file never causes a panic" (which: u8, position: u16, new_byte: u8?) {
  files = example_files()
  file = files.key_at(Int(which) % files.size)
  var damaged = copy files[file].bytes
  index = Int(position) % damaged.size
  if new_byte is some(byte) { damaged[index] = byte } else { damaged.truncate(index) }
  _ = problem_with(file, damaged.utf8_lossy())
}

test "a name that only looks like an earlier one is refused" {
  expect problem_adding("units.csv", "A1-001\u{200b},atlas-1tb").contains("is listed twice")
  expect problem_adding("units.csv", "A1\u{2011}001,atlas-1tb").contains("is listed twice")
  expect problem_adding("impacts.csv", "\u{feff}nand,vibration").contains(`spelled "nand" before`)
}

test "a model's revision has one spelling" {
  expect problem_adding("changes.csv", "ECO-13,firmware,atlas-1tb,a,2026-04-01T00:00Z")
    == `changes.csv: revision "a" was spelled "A" before, on line 6`
}

const line_endings: List<Text> = ["\n", "\r\n", "\r"]

const notes: List<Text> = [
  "",
  "",
  "ok",
  `"`,
  `"`,
  `""`,
  `"fan, again"`,
  `"2.5"" bay"`,
  `"see`,
  `above"`,
]

fn draw(choices: [Text], edit rng: random.Rng) -> Text { choices[rng.below(choices.size)] }

test "every failure that's logged is read, or else the file is refused" (seed: u64) {
  var rng = random.new(seed), files = example_files()
  files["investigations.csv"] = "failure,time,finding,fix\n"
  ids = List.filled_by(1 + rng.below(4), n => "F{n}")
  for _ in 0..20 {
    var sheet = "failure,run,time,{draw(notes, edit rng)}"
    for id in ids {
      sheet += draw(line_endings, edit rng)
      sheet += "{id},R1,2026-01-15T00:00Z,{draw(notes, edit rng)}"
    }

    files["failures.csv"] = sheet
    lab = load(hour(8000), name => files[name], name => files.has(name)) catch e {
      expect e.file == "failures.csv"
      continue
    }

    expect lab.failures.entries.keys() == ids
  }
}

// Returns the cells of one of the example's files, with a column of notes and a row that's blank.
fn cells_with_notes(file: Str) -> List<List<Text>> {
  var rows = csv.rows(example_files()[file], ',').map(row => row + [""])
  rows.push(List.filled(rows[0].size, ""))
  rows
}

// The first line is empty, so the header is on line 2.
fn joined(rows: [List<Text>]) -> Text { "\n" + rows.map(row => row.join(",")).join("\n") }

test "a cell that spans lines is refused wherever it is, with its row's first line" (seed: u64) {
  var rng = random.new(seed)
  file = draw(example_files().keys(), edit rng)
  var rows = cells_with_notes(file)
  row = rng.below(rows.size)
  edit cell = rows[row][rng.below(rows[row].size)]
  cell = "\"{cell}{draw(line_endings, edit rng)}{draw(notes, edit rng)}\""
  expect problem_with(file, joined(rows))
    == "{file}: a cell can't span lines, but a quote isn't closed, on line {row + 2}"
}

test "a quoted cell on one line may hold commas and quotes" {
  file = each(example_files().keys())
  var rows = cells_with_notes(file)
  for edit row in rows[..rows.size - 1] { row[row.size - 1] = `"a 2.5"" bay, and """""` }
  expect assess_with(file, joined(rows)) == assess_with("unused", "")
}

test "a quote inside an unquoted cell gets its own advice" {
  expect problem_adding("equipment.csv", `19" rack`)
    .contains("an unquoted cell contains a quote, on line 5")
}

fn problem_with_column(file: Str, name: Str) -> Text {
  var rows = cells_with_notes(file)
  rows[0][rows[0].size - 1] = name
  problem_with(file, joined(rows))
}

test "a column that's named with a time is refused in any file" {
  file = each(example_files().keys())
  expect problem_with_column(file, " 2026-01-06T00:00:00Z ")
    == "{file}: a column is named \"2026-01-06T00:00:00Z\", so a row may have joined the header"
}

test "a column's name is refused just when a cell would take it for a time" {
  day = each("2026-01-15", "2026-02-30", "due 2026-01-15")
  clock = each("", "T08:00", "t08:00:00", " 08:00:00.5", "T08")
  zone = each("", "Z", "z", "+08:00", "+0800", " UTC")
  spelling = "{day}{clock}{zone}"
  is_time = problem_adding("failures.csv", "F3,R1,{spelling}") == "accepted"
  expect (problem_with_column("failures.csv", spelling) != "accepted") == is_time
}

test "a retirement that's refused names its unit" {
  expect problem_adding("retirements.csv", "A9-001,2026-05-01T00:00Z")
    == `retirements.csv: unknown unit "A9-001", on line 3`
  expect problem_adding("retirements.csv", "B5-003,2026-05-01T00:00Z")
    == `retirements.csv: unit "B5-003" is already retired, on line 3`
  expect problem_adding("retirements.csv", "A1-001,2062-05-01T00:00Z")
    == `retirements.csv: the retirement of unit "A1-001" is in the future, on line 3`
  expect problem_adding("retirements.csv", "A1-001,2026-02-01T00:00Z")
    == `retirements.csv: run "R1" ends after unit "A1-001" is retired, on line 3`
}

// The example's units come after these rows, with a blank former serial.
fn units_after(rows: [Str]) -> Text {
  others = example_files()["units.csv"].lines()[1..].map(row => "{row}, \n")
  "unit,model, Former_Serial\n" + rows.map(row => "{row}\n").join("") + others.join("")
}

test "a column of blank former serials changes nothing" {
  expect assess_with("units.csv", units_after([])) == assess_with("unused", "")
}

test "a drive's serials may be listed in any order" (seed: u64) {
  var rng = random.new(seed)
  var rows: List<Str> = ["W,atlas-4tb,A4-002", "X,atlas-4tb, W ", "Y,atlas-4tb,X", "Z,atlas-4tb,Y"]
  rng.shuffle(edit rows)
  endurance = assess_with("units.csv", units_after(rows)).models[2].tests[0]
  expect endurance.full.owed.top_ups.map(top_up => top_up.unit) == ["A4-001", "Z"]
}

test "a former serial that's refused is named, with its own row's line" {
  expect problem_with("units.csv", units_after(["X,atlas-1tb,W", "W,atlas-1tb,a1-001"]))
    == `units.csv: unknown unit "a1-001", on line 3`
  expect problem_with("units.csv", units_after(["W,atlas-1tb,A4-001"]))
    == `units.csv: former serial "A4-001" is of another model, on line 2`
  expect problem_with("units.csv", units_after(["W,atlas-1tb,A1-001", "X,atlas-1tb,A1-001"]))
    == `units.csv: two units have the former serial "A1-001", on line 3`
  expect problem_with("units.csv", units_after(["W,atlas-1tb,W"]))
    == `units.csv: former serial "W" leads back to the same unit, on line 2`
  expect problem_with("units.csv", units_after(["Y,atlas-1tb,X", "X,atlas-1tb,W", "W,atlas-1tb,X"]))
    == `units.csv: former serial "X" leads back to the same unit, on line 4`
}

test "a reworked unit is listed once" {
  again = each("W,atlas-1tb,A1-001", "W,atlas-1tb,A1-002", "W,atlas-1tb,")
  expect problem_with("units.csv", units_after(["W,atlas-1tb,A1-001", again]))
    .contains(`unit "W" is listed twice`)
}

type Former = Int where 0 <= it <= 5

test "former serials are accepted just when they form separate chains" (formers: [Former?; 5]) {
  rows = List.filled_by(5, n => "W{n},atlas-1tb,{formers[n].map(other => "W{other}") else ""}")

  // W5 isn't listed, and a chain of five serials reaches its first within five steps.
  named = formers.filter_map(former => former)
  var ancestors = copy named
  for _ in 0..5 {
    ancestors = ancestors.filter_map(n => formers.get(n) else none)
  }

  is_valid = not named.has(5) and Set.of(named).size == named.size and ancestors.is_empty()
  expect (problem_with("units.csv", units_after(rows.map(row => row[..]))) == "accepted")
    == is_valid
}

type Whole = Int where 1 <= it <= 999
type Digits = List<Digit> where it.size <= 6
type Digit = Int where 0 <= it <= 9

// Returns the full and the conditional hours of a new test, whose row has these cells for them.
fn hours_read(full: Str, conditional: Str) -> (Hours, Hours?) {
  file = "requirements.csv"
  sheet = example_files()[file] + "atlas,heat,1,{full},1,{conditional},own"
  heat = assess_with(file, sheet).models[0].tests[2]
  (heat.full.target.hours, heat.conditional?.target.hours)
}

test "hours are read as written with up to two decimal places, and refused with more" (
  whole: Whole,
  digits: Digits,
  are_zeros: Bool,
  is_quoted: Bool,
) {
  fraction = digits.map(digit => if are_zeros { "0" } else { "{digit}" }).join("")
  cell = if is_quoted { "\" {whole}.{fraction} \"" } else { "{whole}.{fraction}" }
  if fraction.size > 2 {
    expect hours_read(cell, "1") fails BadSheet { file: "requirements.csv", .. }
    expect hours_read("1000", cell) fails BadSheet { file: "requirements.csv", .. }
  } else {
    hundredths = "{whole}{fraction.pad_end(2, '0')}".to_int() else panic("those are digits")
    expect hours_read(cell, cell) == (Hours.units(hundredths), Hours.units(hundredths))
  }
}

test "an exponent isn't a decimal place" {
  expect hours_read("150e-1", "1.50e-1") == (15, 0.15)
  expect hours_read("10.000e-1", "1") fails BadSheet { .. }
}

test "a column of the team's own that's named hours isn't checked" {
  sheet = "equipment,start,end,hours\nrack-1,2026-03-20T00:00Z,,1.000\n"
  expect problem_with("faults.csv", sheet) == "accepted"
}

const stray_marks: List<Text> = [
  "",
  " ",
  "_",
  "__",
  "-",
  ".",
  "#",
  "\t",
  "\u{a0}",
  "\u{200b}",
  "\u{feff}",
  "\u{e9}",
]

// Returns former_serial in any case, and with marks that may be anywhere in it.
fn draw_heading(edit rng: random.Rng) -> Text {
  var parts = ["former", "_", "serial"].map(part => "{part}")
  if rng.below(2) == 0 { parts[1] = draw(stray_marks, edit rng) }
  var chars = parts.join("").chars.map(c => "{c}")
  for edit c in chars {
    if rng.below(4) == 0 { c = c.upper_ascii() }
  }

  for _ in 0..rng.below(3) {
    chars.insert(rng.below(chars.size + 1), draw(stray_marks, edit rng))
  }

  chars.join("")
}

fn units_under(heading: Str) -> Text {
  units_after(["W,atlas-4tb,A4-002"]).replace(" Former_Serial", heading)
}

test "however former_serial is typed, it's read or refused, and never ignored" (seed: u64) {
  var rng = random.new(seed)
  heading = draw_heading(edit rng)
  if heading.trim().lower_ascii() == "former_serial" {
    endurance = assess_with("units.csv", units_under(heading)).models[2].tests[0]
    expect endurance.samples.any(sample => sample.unit == "W")
  } else {
    expect problem_with("units.csv", units_under(heading))
      == "units.csv: column \"{heading.trim()}\" has to be spelled exactly \"former_serial\""
  }
}

test "a misspelled former_serial is refused with no rows, or beside the real one" {
  sheet = each("unit,model,FormerSerial\n", "unit,model,former_serial,FormerSerial\n")
  expect problem_with("units.csv", sheet).starts_with(`units.csv: column "FormerSerial"`)
}

test "a name with other letters or digits, or in another file, is the team's own" {
  heading = each("former_serial_2", "former serials", "old_serial", "former")
  expect assess_with("units.csv", units_under(heading)) == assess_with("unused", "")
  expect problem_with_column("runs.csv", "Former Serial") == "accepted"
}
