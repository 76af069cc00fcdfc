import sim
import ./input
import ./samples { tree_header }

// What the plain reader makes of the text, or none if it refuses it.
fn plain_entries(text: Str) -> List<stand.Entry>? {
  (stand.parse(text) catch _ { return none }).entries()
}

test "a file is read in sections, wherever they're cut and however it ends" {
  text = tree_header
    + "a8,Ann,30,20,0\na9,Ann,31,,1.5\n\nb,\"Bo, Jr\",32,21.25,2"
    + each("", "\n", "\n\n")
  expect plain_entries(text)?.size == 3
  expect from_text(text, each(1..=56))?.entries() == plain_entries(text)
}

test "a section may take several reads" {
  set_time_limit(120s)
  var text: Text = tree_header
  for i in 0..700 {
    text.add("{"tag".repeat(i % 70)}{i},owner {i / 100},{1 + i % 90},{2 + i % 30},{i % 7}\n")
  }

  expect text.size > buffer_bytes
  expect from_text(text, 1 << 20)?.entries() == plain_entries(text)
}

test "the plain reader gets what sections can't settle" {
  text =
    each("\n" + tree_header + "a,Ann,30,20,0", tree_header + "a,{"n".repeat(buffer_bytes)},30,20,0")

  expect from_text(text, 10) is none
  expect parse(text, 10).entries() == plain_entries(text)
}

test "a cell isn't taken for rows when sections are cut inside it" {
  text = tree_header + "a,\"Ann\nb,Bo,30,20,0\n\",30,20,0\n"
  expect parse(text, each(1..=32)) fails input.Mistake { line: some(2), .. }
}

test "a CR that ends the file is a mistake, and not half of a line's ending" {
  text = tree_header.replace("\n", "\r\n") + "a,Ann,30,20,0\r"
  expect from_text(text, 100)?.entries() == plain_entries(text)
}

fn any_cell(column: Str, serial: Int) -> Text {
  if Sim.below(60) == 0 {
    return sim.one_of([
      "",
      " ",
      "0",
      "1.",
      ".5",
      "1e1",
      "+7",
      "1000",
      "7.125",
      " 7",
      "7\t",
      "\"7\"",
      "\"",
      "\r",
      "\n",
      "P1-9",
      "\u{a0}",
      "\u{feff}7",
      "\u{c}7",
    ])
  }

  match column {
    "tree" => "P{serial / 50}-{serial}"
    "owner" => sim.one_of(["Ann", "Ann", "Ann", "Ann", "Ann", "Anne", "森", "Co."])
    "height_m" => sim.one_of(["", "", "9", "20.5", "31.07", "119.99"])
    "note" => sim.one_of(["", "1.", "2.5", "rot"])
    else => "{1 + Sim.below(99)}{sim.one_of(["", ".0", ".7", ".30"])}"
  }
}

test "sections have what the plain reader finds, and are given up if it refuses" (bytes_each: u8) {
  var columns: List<Str> = ["tree", "owner", "diameter_cm", "height_m", "bend_cm"]
  if Sim.below(3) == 0 { columns.push("note") }
  for i in 0..Sim.below(2) * columns.size { columns.swap(i, Sim.below(i + 1)) }

  (ending, first) = (sim.one_of(["\n", "\r\n"]), sim.one_of([1, 45, 95, 995]))
  var text = columns.join(",")
  for serial in first..first + Sim.below(14) {
    text.add(ending + columns.map(column => any_cell(column, serial)).join(","))
  }

  text.add(sim.one_of(["", ending]))
  trace(text)
  found = from_text(text, 40 + 2 * Int(bytes_each))?.entries()
  expect found == plain_entries(text)
}

// Unicode's White_Space characters.
const spaces = (
  "\t\n\u{b}\u{c}\r \u{85}\u{a0}\u{1680}\u{2000}\u{2001}\u{2002}\u{2003}\u{2004}\u{2005}\u{2006}"
    + "\u{2007}\u{2008}\u{2009}\u{200a}\u{2028}\u{2029}\u{202f}\u{205f}\u{3000}"
).char_list()

fn padded(name: Str) -> Text {
  space = sim.one_of(spaces)
  cell = sim.one_of(["{name}", "{name}", "{space}{name}", "{name}{space}"])
  if cell.has('\n') or cell.has('\r') { "\"{cell}\"" } else { cell }
}

test "spaces around a name change nothing, for either reader, unless they break the line" (
  has_note: Bool,
  pads_header: Bool,
) {
  var rows: List<List<Str>> = [tree_header.trim().split(',').list()]
  for _ in 0..1 + Sim.below(3) {
    tag = sim.one_of(["1", "2", "3", "木 4", "木\u{3000}4", ""])
    rows.push([tag, sim.one_of(["Ann", "Ann", "森", "森\u{3000}林", ""]), "30", "20", "0"])
  }

  var bare = "", text = ""
  for i, row in rows {
    (start, rest) = (if has_note { "note," } else { "" }, row[2..].join(","))
    bare.add("{start}{row[0]},{row[1]},{rest}\n")
    names = row[..2].map(name => if i > 0 or pads_header { padded(name) } else { "{name}" })
    text.add("{start}{names.join(",")},{rest}\n")
  }

  expected = plain_entries(bare)
  if expected is some(entries) {
    expect entries.map(entry => [entry.tag[..], entry.owner[..]].join(","))
      == rows[1..].map(row => row[..2].join(","))
  }

  // Only a name with a line break is in quotes.
  wanted = if text.has('"') { none } else { expected }
  expect plain_entries(text) == wanted
  expect from_text(text, 100)?.entries() == wanted
}

test "other columns change nothing, and a column that's read can't be there twice" (
  is_ambiguous: Bool,
) {
  var columns: List<(Str, Str)> = [
    ("tree", "7"),
    ("owner", "Ann"),
    ("diameter_cm", "30"),
    ("height_m", "20"),
    ("bend_cm", "1"),
  ]
  if is_ambiguous { columns.push((columns[Sim.below(5)].0, "9")) }
  for _ in 0..Sim.below(5) {
    heading = sim.one_of(["note", "Note", "", " ", "price", "\"a,b\""])
    columns.insert(Sim.below(columns.size + 1), (heading, sim.one_of(["", "9", "rot"])))
  }

  headings = columns.map(column => sim.one_of(["{column.0}", column.0.upper_ascii()]))
  text = "{headings.join(",")}\n{columns.map(column => column.1).join(",")}\n"
  expected = if is_ambiguous { none } else { plain_entries(tree_header + "7,Ann,30,20,1") }
  expect plain_entries(text) == expected
  expect from_text(text, 100)?.entries() == expected
}

test "a line break in any cell gets the file refused at that cell's line, by either reader" (
  bytes_each: u8,
) {
  var rows: List<List<Text>> = [["tree", "owner", "diameter_cm", "height_m", "bend_cm", "note"]]
  for tag in 0..1 + Sim.below(4) { rows.push(["{tag}", "Ann", "30", "20", "0", ""]) }
  for _ in 0..Sim.below(3) {
    rows.insert(Sim.below(rows.size + 1), List.filled(1 + Sim.below(7), ""))
  }

  ending = sim.one_of(["\n", "\r\n"])
  expect plain_entries(rows.map(row => row.join(",")).join(ending)) is not none

  broken = Sim.below(rows.size)
  edit cell = rows[broken][Sim.below(rows[broken].size)]
  line_break = sim.one_of(["\n", "\r", "\r\n"])
  cell = sim.one_of(["\"{cell}{line_break}\"", "\"{line_break}{cell}\""])
  text = rows.map(row => row.join(",")).join(ending) + sim.one_of(["", ending])

  _ = parse(text, 1 + Int(bytes_each)) catch mistake {
    expect mistake.line == broken + 1 and mistake.message.contains("cell can't span lines")
    return
  }

  panic("the file is refused")
}

test "a file is refused just if an owner is a ditto mark, however it's written, by either reader" (
  bytes_each: u8,
  is_reordered: Bool,
) {
  marks = ["\"", "''", "“", "”", "\u{3003}", "同上"]
  var text: Text = if is_reordered {
    "owner,tree,diameter_cm,height_m,bend_cm\n"
  } else {
    tree_header
  }

  var owners = List<Text>()
  for i in 0..1 + Sim.below(4) {
    mark = sim.one_of(marks)
    owner =
      sim.one_of<Text>(["Ann", "Ann", "'", "々", mark, mark, mark + mark, "{mark}Bo", "森 {mark}"])
    space = sim.one_of(["", "", "", " ", "\u{3000}"])
    cells = [if i == 1 { "{mark}" } else { "{i}" }, space + owner + space].map(cell => {
      if cell.has('"') or Sim.below(8) == 0 { "\"{cell.replace("\"", "\"\"")}\"" } else { cell }
    })

    text.add("{cells[Int(is_reordered)]},{cells[Int(not is_reordered)]},30,20,0\n")
    owners.push(owner)
  }

  first = owners.find_where(owner => marks.has(owner))
  found = parse(text, 1 + Int(bytes_each)) catch mistake {
    expect first is some(row) and mistake.line == row + 2
    expect mistake.message.contains("write the name out")
    return
  }

  expect first is none and found.entries().map(entry => entry.owner) == owners
}
