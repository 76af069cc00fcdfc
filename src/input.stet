// What the readers of the user's input have in common.
import csv
import system
import unicode

// A mistake in the input, with its line if it's on one.
pub data Mistake { line: Int? = none, message: Text }

pub fn column_name(heading: Str) -> Text { unicode.trim(heading).lower_ascii() }

// Passes each row of a CSV table to `handle`, with its line. Columns are found by their names.
pub fn each_row<Row: csv.Csv + Owned>(text: Str, handle: fn(Row, Int) fails Mistake) {
  header = Header.find(text) else return

  // Unlike a `csv.Reader`, this can go on after an empty row that has the wrong number of cells.
  var reader = csv.named_line_reader_with(csv.Options { max_row_bytes: system.no_limit })
  if reader.add_line(header.line_for<Row>()) is :invalid(kind) {
    fail malformed(kind, header.first_line)
  }

  skipped = header.last_line - 1
  for line in text.split_inclusive('\n')[header.last_line..] {
    match reader.add_line(line) {
      :need_input => {}
      :invalid(:wrong_cell_count) if is_empty_line(reader.raw_lines()) => {}
      :invalid(kind) => fail malformed(kind, skipped + reader.error_line())
      :row => if not is_empty_row(reader.row) {
        row = reader.decode<Row>(csv.RecordOptions { trim_cells: true }) catch e {
          fail Mistake { line: skipped + e.line, message: "{e.column}: {e.message}" }
        }

        handle(row, skipped + reader.line)
      }
    }
  }

  if reader.end() is :invalid(kind) { fail malformed(kind, skipped + reader.error_line()) }
}

// A table's first row that isn't empty.
data Header { cells: List<Text>, first_line: Size, last_line: Size }

fn Header.find(text: Str) -> Header? {
  var reader = csv.reader(text, ',')
  while (reader.next() catch e { fail malformed(e.kind, e.line) }) {
    if is_empty_row(reader.row) { continue }
    last_line = reader.line + reader.row.sum(cell => cell.count("\n"))
    return Header { cells: reader.row, first_line: reader.line, last_line }
  }

  none
}

// The header as one line, in which other columns have no names, so that they may share one.
fn Header.line_for<Row: csv.Csv>(self) -> Text {
  wanted = csv.column_names<Row>()
  var names = @cells.map(cell => column_name(cell))
  for edit name in names {
    if not wanted.has(name) { name.clear() }
  }

  var line = ""
  csv.add_exact_row(edit line, names, ',')
  line
}

// A spreadsheet saves an empty row as a line of commas.
fn is_empty_row(cells: [Text]) -> Bool { cells.all(cell => cell.is_blank()) }

fn is_empty_line(line: [u8]) -> Bool {
  rows = csv.rows(line.utf8_lossy(), ',') catch _ { return false }
  rows.all(row => is_empty_row(row))
}

fn malformed(kind: csv.ErrorKind, line: Int) -> Mistake {
  Mistake { line, message: "{kind.message()}" }
}
