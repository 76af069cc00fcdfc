import sim
import ./samples { open_quote, summary_of }

data Pair { a: Text, b: Int }
Pair is csv.Csv

// Each row with its line, and then the mistake if there is one.
fn read_all(text: Str) -> List<Text> {
  var found = List<Text>()
  each_row<Pair>(text, (row, line) => found.push("{line}: {row.a}/{row.b}")) catch mistake {
    found.push(summary_of(mistake))
  }

  found
}

fn any_empty_rows(ending: Str) -> Text {
  var text = ""
  for _ in 0..Sim.below(3) {
    cells = List.filled_by(Sim.below(5), _ => sim.one_of(["", "", " ", "\t", "\"\"", "\u{3000}"]))
    text.add(cells.join(",") + ending)
  }

  text
}

test "empty rows of any width change only the line numbers, wherever they are" (has_cr: Bool) {
  ending = if has_cr { "\r\n" } else { "\n" }
  var text = sim.one_of(["", "\u{feff}"]) + any_empty_rows(ending) + "a,b{ending}"
  var expected = List<Text>()
  for i in 0..Sim.below(3) {
    text.add(any_empty_rows(ending))
    expected.push("{text.count("\n") + 1}: x,/{i}")
    text.add("\"x,\",{i}{ending}")
  }

  text.add(any_empty_rows(ending))
  expect read_all(text) == expected

  // A row that has anything in it is never taken for an empty one.
  (row, message) = sim.one_of([
    ("x", "a row has a different number of cells than the header"),
    (",,1", "a row has a different number of cells than the header"),
    ("x,1,", "a row has a different number of cells than the header"),
    ("\",\"", "a row has a different number of cells than the header"),
    (",\"", open_quote),
    ("\"\r\"", open_quote),
    ("x,2\" scar", "an unquoted cell contains a quote"),
    (" \"\"", "an unquoted cell contains a quote"),
    (",\r,", "a CR isn't followed by an LF"),
  ])
  expect read_all(text + row + ending) == expected + ["{text.count("\n") + 1}: {message}"]
}

test "lines are counted from the top of the file" {
  expect read_all("\n,\na,note,b\nx,,1\ny,,z\n").map(line => line.cut(':').0) == ["4", "5"]
  expect read_all("\n,\na,\"two\nlines\",b\nx,,1\ny,,z\n") == ["3: {open_quote}"]
  expect read_all(" \na,b,A\n") == ["2: two columns have the same name"]
}

test "in a table that's accepted, each line that isn't empty is one row" (has_cr: Bool) {
  ending = if has_cr { "\r\n" } else { "\n" }
  cells = ["x", "x", "", "\"", "\"", "\"x", "x\"", "\"x,y\"", "\"\"\"\""]
  var text = "a,b,{sim.one_of(["note", "note", "\""])}{ending}", lines = List<Int>()
  for i in 0..1 + Sim.below(4) {
    text.add(any_empty_rows(ending))
    lines.push(text.count("\n") + 1)
    text.add("{sim.one_of(["x", "x", "\""])},{i},{sim.one_of(cells)}{ending}")
  }

  var found = List<Int>()
  each_row<Pair>(text, (_, line) => found.push(line)) catch _ { return }
  expect found == lines
}
