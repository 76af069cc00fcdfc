import ./samples { tree_header }

// The same rows, in a layout that isn't the standard one.
fn scanned_with_note(rows: Str) -> List<Text>? {
  scanned(
    "note,{tree_header}",
    rows.split('\n').list().map(row => if row == "" { "" } else { "n,{row}" }).join("\n"),
  )
}

// Returns each tree as text, or none if the scanner leaves the rows to the plain reader.
fn scanned(first_line: Str, rows: [u8]) -> List<Text>? {
  var buffer = List.filled(buffer_bytes, u8('\n')), draft = Draft {}
  buffer[margin..margin + rows.size].copy_from(rows)
  var scanner = Scanner.new(try Layout.of(first_line))
  if not scanner.scan(buffer, margin, margin + rows.size, edit draft) {
    expect draft.names.runs.is_empty() and draft.names.owners.is_empty() and draft.trees.is_empty()
    return none
  }

  var found = List<Text>()
  for i, run in draft.names.runs {
    for before in 0..Int(run.trees) {
      tree = draft.trees[found.size]
      (mm, cm) = (measurements.diameter_of(tree), measurements.height_of(tree))
      found.push(
        "{draft.names.tag(i, before)}/{draft.names.owner(i)}/{mm}/{cm}/{measurements.bend_of(tree)}"
      )
    }
  }

  expect found.size == draft.trees.size
  found
}

test "numbers are read with up to two decimals" {
  expect scanned(
    tree_header,
    "a,Ann,0.1,1.31,0\nb,Bo,999.90,120,100\nc,森 林,7,,0.5\nd,Bo,30.5,20.5,09\n",
  ) == ["a/Ann/1/131/0", "b/Bo/9999/12000/1000", "c/森 林/70/0/5", "d/Bo/305/2050/90"]
}

test "columns may come in any order, with others, and lines may end in CR LF" {
  first_line = "\u{feff}Height_m, note ,bend_cm,OWNER,diameter_cm,tree\r\n"
  expect scanned(first_line, ",x.,1,Ann,30,7\r\n20,,2,Ann,31,8\r\n,,3,Ann,32,9\r\n")
    == ["7/Ann/300/0/10", "8/Ann/310/2000/20", "9/Ann/320/0/30"]
}

test "a run ends at the first tree that doesn't follow on" {
  (tag, owner) = each(
    ("P1-14", "Ann"),
    ("P2-13", "Ann"),
    ("P1-130", "Ann"),
    ("P1-1", "Ann"),
    ("P1-13", "An"),
    ("P1-13", "Anne"),
    ("P1-13", "Anm"),
  )
  rows = "P1-10,Ann,1,,0\nP1-11,Ann,1,,0\nP1-12,Ann,1,,0\n{tag},{owner},1,,0\n"
  expect scanned(tree_header, rows)?.last() == "{tag}/{owner}/10/0/0"
  expect scanned_with_note(rows) == scanned(tree_header, rows)
}

test "anything else is left to the plain reader" {
  row = each(
    "",
    ",,,,",
    "b,Bo,30,20",
    "b,Bo,30,20,0,",
    "b,Bo,30,20\n0,c,Bo,30,20,0",
    "b,Bo,30,20,0\r",
    "b\r,30,20,0",
    "\"b\",Bo,30,20,0",
    ",Bo,30,20,0",
    "b, Bo,30,20,0",
    "b\t,Bo,30,20,0",
    "b,Bo,,20,0",
    "b,Bo,30,20,",
    "b,Bo,0,20,0",
    "b,Bo,1000.1,20,0",
    "b,Bo,30.01,20,0",
    "b,Bo,30,1.3,0",
    "b,Bo,30,0,0",
    "b,Bo,30,120.01,0",
    "b,Bo,30,20.001,0",
    "b,Bo,30,20,100.1",
    "b,Bo,30,20,-1",
    "b,Bo,3e1,20,0",
    "b,Bo,30.,20,0",
    "b,Bo,.5,20,0",
    "b,Bo,3..5,20,0",
    "b,Bo,3 0,20,0",
    "b,Bo,30, ,0",
  )

  expect scanned(tree_header, "a,Ann,30,20,0\n{row}\n") is none
  expect scanned(tree_header, "a1,Ann,30,20,0\na2,Ann,30,20,0\n{row.replace("b,Bo", "a3,Ann")}\n")
    is none
  expect scanned_with_note("a,Ann,30,20,0\n{row}\n") is none
}

expect scanned(tree_header, concat(["a,Ann", [u8(255)], ",30,20,0\n"])) is none
expect Layout.of("tree,owner,diameter_cm,height_m\n") is none
expect Layout.of("tree,owner,diameter_cm,height_m,bend_cm,Tree\n") is none
expect Layout.of("tree,owner,diameter_cm,height_m,bend_cm,\"a\rb\"\n") is none

test "standard rows may end in CR LF, and have long names" {
  owner = "n".repeat(each(1, 28, 59, 60, 61, 200))
  rows = "a1,{owner},1,,0\r\na2,{owner},2,3,4\r\na3,{owner}s,5,,6\r\n"
  expect scanned(tree_header.replace("\n", "\r\n"), rows)
    == ["a1/{owner}/10/0/0", "a2/{owner}/20/300/40", "a3/{owner}s/50/0/60"]
  expect scanned(tree_header.replace("\n", "\r\n"), rows.replace("4\r", "44")) is none
}
