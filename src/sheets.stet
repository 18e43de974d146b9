// Reads the team's CSV files into a Ledger.
import csv
import ./catalog { Catalog, Release }
import ./designs { Change }
import ./downtime { Outage }
import ./failures { Finding }
import ./ledger { Ledger }
import ./plan { Hours, Model, Requirement, Sharing, Target }
import ./refusals { Refusal }
import ./run_log { Run }

pub const file_names: List<Text> = [
  "models.csv", "requirements.csv", "impacts.csv", "changes.csv", "units.csv", "equipment.csv",
  "runs.csv", "faults.csv", "failures.csv", "investigations.csv", "retirements.csv",
]

pub data BadSheet { file: Text, problem: Text }

BadSheet is Shown {
  fn text(self) -> Text { "{@file}: {@problem}" }
}

data ModelRow is csv.Csv { model: Text, family: Text, capacity_gb: Int, first_revision: Text }
data ImpactRow is csv.Csv { kind: Text, test: Text? }
data ChangeRow is csv.Csv { change: Text, kind: Text, model: Text, revision: Text, time: Moment }
data UnitRow is csv.Csv { unit: Text, model: Text, former_serial: Text? }
data EquipmentRow is csv.Csv { equipment: Text }
data FaultRow is csv.Csv { equipment: Text, start: Moment, end: Moment? }
data FailureRow is csv.Csv { failure: Text, run: Text, time: Moment }
data RetirementRow is csv.Csv { unit: Text, time: Moment }
data InvestigationRow is csv.Csv { failure: Text, time: Moment, finding: Finding, fix: Text? }

data RequirementRow is csv.Csv {
  family: Text,
  test: Text,
  samples: Int,
  hours: Hours,
  conditional_samples: Int?,
  conditional_hours: Hours?,
  sharing: Sharing,
}

// `read_file` is given one of `file_names`, and returns that file's text. `has_file` is asked first
// if the file is optional.
pub fn load<E>(
  now: Moment,
  read_file: fn(Str) -> Text fails E,
  has_file: fn(Str) -> Bool fails E,
) -> Ledger {
  var lab = Ledger(load_catalog(now, read_file))
  units = read_file("units.csv")
  add_units(edit lab, units) catch e { fail BadSheet { file: "units.csv", problem: "{e}" } }
  each_row("equipment.csv", read_file, (row: EquipmentRow) => lab.add_equipment(row.equipment))
  each_row("runs.csv", read_file, (run: Run) => lab.add_run(run))
  each_row("faults.csv", read_file, (row: FaultRow) => {
    lab.add_fault(row.equipment, Outage { start: row.start, end: row.end })
  })

  each_row("failures.csv", read_file, (row: FailureRow) => {
    lab.add_failure(row.failure, row.run, row.time)
  })

  each_row("investigations.csv", read_file, (row: InvestigationRow) => {
    lab.add_investigation(row.failure, row.time, row.finding, row.fix)
  })

  if has_file("retirements.csv") {
    each_row("retirements.csv", read_file, (row: RetirementRow) => {
      lab.add_retirement(row.unit, row.time)
    })
  }

  lab
}

fn load_catalog<E>(now: Moment, read_file: fn(Str) -> Text fails E) -> Catalog {
  var loaded = Catalog(now)
  each_row("models.csv", read_file, (row: ModelRow) => {
    model = Model { name: row.model, family: row.family, capacity_gb: row.capacity_gb }
    loaded.add_model(model, row.first_revision)
  })

  each_row("requirements.csv", read_file, (row: RequirementRow) => {
    loaded.add_requirement(row.requirement())
  })

  each_row("impacts.csv", read_file, (row: ImpactRow) => loaded.add_impact(row.kind, row.test))
  each_row("changes.csv", read_file, (row: ChangeRow) => {
    change = Change { id: row.change, kind: row.kind }
    loaded.add_release(row.model, Release { change, revision: row.revision, at: row.time })
  })

  loaded
}

data Rework { unit: Text, model: Text, former_serial: Text, line: Int }

// A former serial's row may come later in the file, so reworked units wait until it's all read.
fn add_units(edit lab: Ledger, text: Str) {
  var waiting = Map<Text, Rework>()
  parse_rows(text, ["former_serial"], (row: UnitRow, line: Int) => {
    UnitRow { unit, model, .. } = row
    match row.former_serial {
      none => lab.add_unit(unit, model)
      some(_) if waiting.has(unit) => fail Refusal.duplicate(:unit, unit)
      some(former_serial) => waiting[unit] = Rework { unit, model, former_serial, line }
    }
  })

  for serial in waiting.keys() {
    for Rework { unit, model, former_serial, line } in reverse take_chain(edit waiting, serial) {
      lab.add_unit(unit, model, former_serial) catch e { fail RowProblem.refused(e, line: line) }
    }
  }
}

// Removes and returns this serial's row, then its former serial's, and so on while they're waiting.
fn take_chain(edit waiting: Map<Text, Rework>, serial: Str) -> List<Rework> {
  var chain = List<Rework>(), next: Text = serial
  while waiting.swap_remove(next) is some(rework) {
    next = rework.former_serial
    chain.push(rework)
  }

  if chain.last() is some(last) and chain.any(rework => rework.unit == next) {
    fail RowProblem.serials_loop(former: next, line: last.line)
  }

  chain
}

fn RequirementRow.requirement(self) -> Requirement {
  conditional: Target? = match (@conditional_samples, @conditional_hours) {
    (some(samples), some(hours)) => checked_target(samples, hours)
    (none, none) => none
    else => fail Refusal.bad_target
  }

  full = checked_target(@samples, @hours)
  Requirement { family: @family, test: @test, full, conditional, sharing: @sharing }
}

fn checked_target(samples: Int, hours: Hours) -> Target {
  if samples <= 0 or hours <= 0 { fail Refusal.bad_target }
  Target { samples, hours }
}

fn each_row<Row: csv.Csv + Owned, E>(
  file: Str,
  read_file: fn(Str) -> Text fails E,
  add: fn(Row) fails Refusal,
) {
  text = read_file(file)
  parse_rows(text, [], (row: Row, _line: Int) => add(row)) catch e {
    fail BadSheet { file, problem: "{e}" }
  }
}

type RowProblem =
  | missing_column(Text)
  | misspelled_column(Text, known: Text)
  | time_in_header(Text)
  | cell_spans_lines(line: Int)
  | too_many_decimals(column: Text, cell: Text, line: Int)
  | serials_loop(former: Text, line: Int)
  | refused(Refusal, line: Int)

RowProblem is Shown {
  fn text(self) -> Text {
    match self {
      :missing_column(name) => "there's no column \"{name}\""
      :misspelled_column(name, known) => "column \"{name}\" has to be spelled exactly \"{known}\""
      :time_in_header(name) => "a column is named \"{name}\", so a row may have joined the header"
      :cell_spans_lines(line) => "a cell can't span lines, but a quote isn't closed, on line {line}"
      :too_many_decimals(column, cell, line) =>
        "{column}: \"{cell}\" has more than 2 decimal places, on line {line}"
      :serials_loop(former, line) =>
        "former serial \"{former}\" leads back to the same unit, on line {line}"
      :refused(refusal, line) => "{refusal}, on line {line}"
    }
  }
}

// `add` is given each row and its line.
fn parse_rows<Row: csv.Csv + Owned>(
  text: Str,
  optional_columns: [Str],
  add: fn(Row, Int) fails Refusal,
) {
  // CSV lets a cell span lines, but then two stray quotes would swallow the rows between them.
  if text.lines().find_where(ends_inside_quotes) is some(at) {
    fail RowProblem.cell_spans_lines(line: at + 1)
  }

  var reader = csv.named_reader(text, ',')

  // A row that has lost its line break would otherwise pass for more of the team's own columns.
  if reader.names.first_where(is_time) is some(name) { fail RowProblem.time_in_header(name.trim()) }
  for known in optional_columns { check_near_misses(reader.names, known) }
  reader.rename_columns(column_key)

  // This is checked even with no rows, so that a failed export isn't read as "no failures".
  for name in csv.column_names<Row>() {
    if not reader.names.has(name) and not optional_columns.has(name) {
      fail RowProblem.missing_column(name)
    }
  }

  hours_columns = csv.column_names<Row>().filter(name => name is "hours" | "conditional_hours")
  while reader.next() {
    if reader.row.all(cell => cell.is_blank()) { continue }
    row = reader.decode<Row>(csv.RecordOptions {
      allow_missing: optional_columns,
      trim_cells: true,
    })

    for column in hours_columns { check_decimals(reader, column) }
    add(row, reader.line) catch refusal { fail RowProblem.refused(refusal, line: reader.line) }
  }
}

fn column_key(name: Str) -> Text { name.trim().lower_ascii() }

// A column that may be left out would never be missed, if it passed for one of the team's own.
fn check_near_misses(names: [Text], known: Str) {
  for name in names {
    if column_key(name) != known and letters_and_digits(name) == letters_and_digits(known) {
      fail RowProblem.misspelled_column(name.trim(), known: known)
    }
  }
}

fn letters_and_digits(name: Str) -> List<u8> {
  name.lower_ascii().bytes.filter(byte => byte.is_letter() or byte.is_digit())
}

// Decoding drops extra zeros, but 1.000 is how much of Europe writes a thousand.
fn check_decimals(reader: csv.Reader, column: Str) {
  cell = reader.get(column) else panic("the header has been checked")
  (_, some(fraction)) = cell.cut('.') else return
  if fraction.size > 2 and fraction.bytes[..3].all(byte => byte.is_digit()) {
    fail RowProblem.too_many_decimals(column: column, cell: cell.trim(), line: reader.line)
  }
}

// A lone CR ends a line too. A quote that's misplaced in another way is left to the CSV reader.
fn ends_inside_quotes(line: Str) -> Bool {
  (start, _) = line.cut('\r')
  if start.count("\"") % 2 == 0 { return false }
  _ = csv.rows(start, ',') catch e { return e.kind == :unclosed_quote }
  false
}

data TimeRow is csv.Csv { time: Moment }

// This reads the text as a cell, since a cell may spell a time in more ways than `time.parse`
// knows.
fn is_time(cell: Text) -> Bool {
  var sheet = "time\n"
  csv.add_exact_row(edit sheet, [cell], ',')
  rows = csv.decode<TimeRow>(sheet, ',', csv.RecordOptions { trim_cells: true }) catch _ {
    return false
  }

  not rows.is_empty()
}
