// Reads the rows of one CSV file, and refuses damage that could hide a row or change its meaning.
import csv
import ./refusals { Refusal }

// The columns of a file that need more than their row's type says.
pub data Columns {
  optional: [Str] = [],      // These may be left out, but not misspelled.
  two_decimals: [Str] = [],  // These can't have more digits after the point, even zeros.
}

pub data RefusedRow { refusal: Refusal, line: Int }

RefusedRow is Shown {
  fn text(self) -> Text { "{@refusal}, on line {@line}" }
}

type Damage =
  | missing_column(Text)
  | misspelled_column(Text, known: Text)
  | time_in_header(Text)
  | cell_spans_lines(line: Int)
  | too_many_decimals(column: Text, cell: Text, line: Int)

Damage is Shown {
  fn text(self) -> Text {
    match self {
      :missing_column(name) => "there's no column \"{name}\""
      :misspelled_column(name, known) => "column \"{name}\" has to be spelled exactly \"{known}\""
      :time_in_header(name) => "a column is named \"{name}\", so a row may have joined the header"
      :cell_spans_lines(line) => "a cell can't span lines, but a quote isn't closed, on line {line}"
      :too_many_decimals(column, cell, line) =>
        "{column}: \"{cell}\" has more than 2 decimal places, on line {line}"
    }
  }
}

// `add` is given each row and its line.
pub fn each_row<Row: csv.Csv + Owned>(
  text: Str,
  columns: Columns = Columns {},
  add: fn(Row, Int) fails Refusal,
) {
  // CSV lets a cell span lines, but then two stray quotes would swallow the rows between them.
  if text.lines().find_where(ends_inside_quotes) is some(at) {
    fail Damage.cell_spans_lines(line: at + 1)
  }

  var reader = csv.named_reader(text, ',')

  // A row that has lost its line break would otherwise pass for more of the team's own columns.
  if reader.names.first_where(is_time) is some(name) { fail Damage.time_in_header(name.trim()) }
  for known in columns.optional { check_near_misses(reader.names, known) }
  reader.rename_columns(column_key)

  // This is checked even with no rows, so that a failed export isn't read as "no failures".
  for name in csv.column_names<Row>() {
    if not reader.names.has(name) and not columns.optional.has(name) {
      fail Damage.missing_column(name)
    }
  }

  while reader.next() {
    if reader.row.all(cell => cell.is_blank()) { continue }
    row = reader.decode<Row>(csv.RecordOptions {
      allow_missing: columns.optional,
      trim_cells: true,
    })

    for column in columns.two_decimals { check_decimals(reader, column) }
    add(row, reader.line) catch refusal { fail RefusedRow { refusal, line: reader.line } }
  }
}

fn column_key(name: Str) -> Text { name.trim().lower_ascii() }

// A column that may be left out would never be missed, if it passed for one of the team's own.
fn check_near_misses(names: [Text], known: Str) {
  for name in names {
    if column_key(name) != known and letters_and_digits(name) == letters_and_digits(known) {
      fail Damage.misspelled_column(name.trim(), known: known)
    }
  }
}

fn letters_and_digits(name: Str) -> List<u8> {
  name.lower_ascii().bytes.filter(byte => byte.is_letter() or byte.is_digit())
}

// Decoding drops extra zeros, but 1.000 is how much of Europe writes a thousand.
fn check_decimals(reader: csv.Reader, column: Str) {
  cell = reader.get(column) else panic("the header has been checked")
  (_, some(fraction)) = cell.cut('.') else return
  if fraction.size > 2 and fraction.bytes[..3].all(byte => byte.is_digit()) {
    fail Damage.too_many_decimals(column: column, cell: cell.trim(), line: reader.line)
  }
}

// A lone CR ends a line too. A quote that's misplaced in another way is left to the CSV reader.
fn ends_inside_quotes(line: Str) -> Bool {
  (start, _) = line.cut('\r')
  if start.count("\"") % 2 == 0 { return false }
  _ = csv.rows(start, ',') catch e { return e.kind == :unclosed_quote }
  false
}

data TimeRow is csv.Csv { time: Moment }

// This reads the text as a cell, since a cell may spell a time in more ways than `time.parse`
// knows.
fn is_time(cell: Text) -> Bool {
  var sheet = "time\n"
  csv.add_exact_row(edit sheet, [cell], ',')
  rows = csv.decode<TimeRow>(sheet, ',', csv.RecordOptions { trim_cells: true }) catch _ {
    return false
  }

  not rows.is_empty()
}
