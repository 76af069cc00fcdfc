// What the readers of the user's input have in common.
import csv
import unicode

// A mistake in the input, with its line if it's on one.
pub data Mistake { line: Int? = none, message: Text }

pub fn column_name(heading: Str) -> Text { unicode.trim(heading).lower_ascii() }

// Passes each row of a CSV table to `handle`, with its line. Columns are found by their names.
pub fn each_row<Row: csv.Csv + Owned>(text: Str, handle: fn(Row, Int) fails Mistake) {
  {
    var reader = csv.named_reader(text, ',')
    reader.rename_columns(name => column_name(name))
    while reader.next() {
      // A spreadsheet saves an empty row as a line of commas.
      if reader.row.all(cell => cell.is_blank()) { continue }
      handle(reader.decode<Row>(csv.RecordOptions { trim_cells: true }), reader.line)
    }
  } catch failure {
    fail match failure {
      Mistake(mistake) => mistake
      csv.ParseError(e) => Mistake { line: e.line, message: "{e.kind.message()}" }
      csv.RecordError(e) => Mistake { line: e.line, message: "{e.column}: {e.message}" }
    }
  }
}
