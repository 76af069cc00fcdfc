// Writes rows of CSV that are safe to open in a spreadsheet.
import csv

// `more` has the headings of any amounts that follow a row's own cells.
pub fn header<Row: csv.Csv>(more: [Text] = []) -> Text {
  (csv.column_names<Row>() + more).join(",") + "\n"
}

pub fn text_of<Row: csv.Csv>(rows: [Row]) -> Text {
  var out = writer<Row>()
  for row in rows { write(edit out, row) }
  out.take_text()
}

// Writes each row's cells and then its amounts. The writer isn't given the amounts, since it would
// put a whole row in quotes for the minus sign of a loss. They're in quotes if the cell before them
// is, as when a name has that effect.
pub fn text_with_amounts<Row, Cells: csv.Csv>(
  rows: [Row],
  cells_of: fn(Row) -> read Cells,
  amounts_of: fn(Row) -> List<Text>,
) -> Text {
  var out = writer<Cells>(), starts: List<Size> = [0]
  for row in rows {
    write(edit out, cells_of(row))
    starts.push(out.pending_bytes())
  }

  lines = out.take_text()
  var text = ""
  for i, row in rows {
    text.add(lines[starts[i]..starts[i + 1]].trim_suffix("\n"))
    is_quoted = text.ends_with("\"")
    for amount in amounts_of(row) {
      text.push(',')
      if is_quoted { text.add("\"{amount}\"") } else { text.add(amount) }
    }

    text.push('\n')
  }

  text
}

fn writer<Row: csv.Csv>() -> csv.Writer {
  // Only a cell that could run as a formula is escaped, so that tags still match the input's.
  formats = List<csv.ColumnFormat>.filled(csv.column_names<Row>().size, :general)
  var out = csv.Writer.for_people(',', formats, line_ending: :lf)

  // A writer treats the start of a file specially, and these rows aren't that.
  out.write_header<Row>()
  _ = out.take_text()
  out
}

fn write<Row: csv.Csv>(edit out: csv.Writer, row: Row) {
  out.write_record(row) catch _ { panic("a row has the columns of its own header") }
}
