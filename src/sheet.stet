// Writes rows of CSV that are safe to open in a spreadsheet.
import csv

pub fn header<Row: csv.Csv>() -> Text { csv.column_names<Row>().join(",") + "\n" }

pub fn writer<Row: csv.Csv>() -> csv.Writer {
  // Only a cell that could run as a formula is escaped, so that tags still match the input's.
  formats = List<csv.ColumnFormat>.filled(csv.column_names<Row>().size, :general)
  var out = csv.Writer.for_people(',', formats, line_ending: :lf)

  // A writer treats the start of a file specially, and these rows aren't that.
  out.write_header<Row>()
  _ = out.take_text()
  out
}

pub fn write<Row: csv.Csv>(edit out: csv.Writer, row: Row) {
  out.write_record(row) catch _ { panic("a row has the columns of its own header") }
}

pub fn text_of<Row: csv.Csv>(rows: [Row]) -> Text {
  var out = writer<Row>()
  for row in rows { write(edit out, row) }
  out.take_text()
}
