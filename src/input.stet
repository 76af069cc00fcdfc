// What the readers of the user's input have in common.
import csv
import system
import unicode

// A mistake in the input, with its line if it's on one.
pub data Mistake { line: Int? = none, message: Text }

pub fn column_name(heading: Str) -> Text { unicode.trim(heading).lower_ascii() }

pub fn has_column(text: Str, name: Str) -> Bool {
  header = Header.find(text.split_inclusive('\n')) else return false
  header.cells.any(cell => column_name(cell) == name)
}

// Passes each row of a CSV table to `handle`, with its line. Columns are found by their names,
// and only the optional ones may be missing.
pub fn each_row<Row: csv.Csv + Owned>(
  text: Str,
  handle: fn(Row, Int) fails Mistake,
  optional: [Str] = [],
) {
  lines = text.split_inclusive('\n')
  header = Header.find(lines) else return

  // Unlike a `csv.Reader`, this can go on after an empty row that has the wrong number of cells.
  var reader = csv.named_line_reader_with(csv.Options { max_row_bytes: system.no_limit })
  if reader.add_line(header.line_for<Row>()) is :invalid(kind) { fail malformed(kind, header.line) }

  for line in header.line + 1..=lines.size {
    match read_row(edit reader, lines[line - 1], line) {
      :need_input => {}
      :invalid(:wrong_cell_count) if is_empty_line(lines[line - 1]) => {}
      :invalid(kind) => fail malformed(kind, line)
      :row => if not is_empty_row(reader.row) {
        options = csv.RecordOptions { trim_cells: true, allow_missing: optional }
        row = reader.decode<Row>(options) catch e {
          fail Mistake { line, message: "{e.column}: {e.message}" }
        }

        handle(row, line)
      }
    }
  }
}

// Reads one line as a whole row. CSV would let a quoted cell go on to later lines, so two ditto
// marks would make one cell of all the rows between them.
fn read_row(edit reader: csv.LineReader, text: Str, line: Int) -> csv.LineResult {
  outcome = reader.add_line(text)
  if outcome is :invalid(:bare_cr) { return outcome }
  if reader.is_mid_row() or text.trim_suffix("\r\n").has('\r') {
    fail Mistake {
      line,
      message: "a quote isn't closed on its line. "
        + "A cell can't span lines, and a ditto mark may be the cause",
    }
  }

  outcome
}

// A table's first row that isn't empty.
data Header { cells: List<Text>, line: Size }

fn Header.find(lines: [Str]) -> Header? {
  var reader = csv.line_reader_with(csv.Options { max_row_bytes: system.no_limit })
  for line in 1..=lines.size {
    match read_row(edit reader, lines[line - 1], line) {
      :need_input => {}
      :invalid(kind) => fail malformed(kind, line)
      :row => if not is_empty_row(reader.row) { return Header { cells: reader.row, line } }
    }
  }

  none
}

// The header as one line, in which other columns have no names, so that they may share one.
fn Header.line_for<Row: csv.Csv>(self) -> Text {
  wanted = csv.column_names<Row>()
  var names = @cells.map(cell => column_name(cell))
  for edit name in names {
    if not wanted.has(name) { name.clear() }
  }

  var line = ""
  csv.add_exact_row(edit line, names, ',')
  line
}

// A spreadsheet saves an empty row as a line of commas.
fn is_empty_row(cells: [Text]) -> Bool { cells.all(cell => cell.is_blank()) }

fn is_empty_line(line: Str) -> Bool {
  rows = csv.rows(line, ',') catch _ { return false }
  rows.all(row => is_empty_row(row))
}

fn malformed(kind: csv.ErrorKind, line: Int) -> Mistake {
  Mistake { line, message: "{kind.message()}" }
}
