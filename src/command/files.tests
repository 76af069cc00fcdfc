// How the files are read, and what's said of a mistake in one.
import csv
import server/scenarios { CommandResult, read_file, run_command, write_file }
import ../main {
  curved_options, curved_taper, field_prices, five_trees, left_whole_line, noted_header, one_tree,
  owners_listed, pattern_file, price_file, refused, run_on, spans_lines, three_lengths, tree_file,
  usual, with_tool,
}
import ../patterns
import ../prices { PriceList }
import ./model { in_cm }

test "a spreadsheet's file of trees is read, with its columns in another order" with scenarios {
  header = "\u{feff}Owner,Tree,note,Bend_cm,Height_m,Diameter_cm\r\n"
  trees = "Aoki,1,,0.5,14.5,16.2\r\n Aoki ,2,\"leans, a little\",1,,24.5\r\n,,,,,\r\n"
    + "Mori,3,,1.5,22.30,31\r\nMori,4,,0,,38.6\r\nUeda,5,,2,27.5,47\r\n"
  listed = "300 ...\n400 400 300 ...\n600 400 300 ...\n"
  stdout = """
    tree,owner,diameter_cm,height_cm,height_source,pattern,logs,logs_cm,saw_cuts_cm,stump_cm,top_cm,value
    1,Aoki,16.2,1450,measured,400 400 300 ...,0,0,2,30,1418,0.00
    2,Aoki,24.5,1951,estimated,400 400 300 ...,4,1400,10,30,511,2140.00
    3,Mori,31.0,2230,measured,400 400 300 ...,5,1700,12,30,488,4160.00
    4,Mori,38.6,2505,estimated,400 400 300 ...,6,2000,14,30,461,10491.00
    5,Ueda,47.0,2750,measured,600 400 300 ...,6,2200,14,30,506,18051.00

    """
  with_tool(() => {
    expect run_on(
      trees,
      three_lengths,
      listed,
      "{curved_options} --list trees",
      header,
      curved_taper,
    ) == CommandResult { stdout, stderr: left_whole_line("1", "1, 16.2") }
  })
}

test "an empty row is ignored, even above the header or with too few cells" with scenarios {
  with_tool(() => {
    expected = run_command(usual)
    write_file("trees", ",,,,\n{tree_file}")
    expect run_command(usual) == expected
    write_file("prices", "{price_file} \n")
    expect run_command(usual) == expected
  })
}

test "a wide space after a name makes neither a new owner nor a new tree" with scenarios {
  with_tool(() => {
    owners = run_command("{usual} --list owners")
    write_file("trees", tree_file.replace("3,Bo,", "3,Bo\u{3000},"))
    expect run_command("{usual} --list owners") == owners
    write_file("trees", "{tree_file}\n2\u{a0},Bo,20,19.3,0")
    expect run_command(usual) == refused(1, "trees:8: tree 2 is already on line 3")
  })
}

test "quotes within a line are read, and trees right on a limit aren't doubted" with scenarios {
  trees = "1,\"Aoki\",30,60,0,\"tall, with a 2\"\" scar\"\n"
    + "2,Aoki,60,12,0,\"\"\"\"\n3,Mori,22.5,,0,\"\"\n4,Mori,80,,0,\n"
  with_tool(() => {
    expect run_on(trees, field_prices, "400 ...\n", "--list owners", header: noted_header)
      == owners_listed("Aoki,2,0,23920.00\nMori,2,2,27940.00\n", [])
  })
}

test "a heading can't span lines either" with scenarios {
  header = noted_header.replace("note", "\"surveyor's\nnote\"")
  with_tool(() => {
    expect run_on("1,Aoki,30,20,0,\n", field_prices, "400 ...\n", "--list owners", header: header)
      == spans_lines("trees:1")
  })
}

test "a mistake in a file exits with 1, and says where it is" with scenarios {
  with_tool(() => {
    write_file("trees", "{tree_file}\n2,Cy,20,,0")
    expect run_command(usual) == refused(1, "trees:8: tree 2 is already on line 3")
    write_file("patterns", "300\n500")
    expect run_command(usual) == refused(1, "patterns:2: the price list has no logs of 500 cm")
    write_file("prices", "")
    expect run_command(usual) == refused(1, "prices: there are no prices")
  })
}

test "a row with no price is refused at its line" with scenarios {
  listed = "length_cm,diameter_cm,price\n400,14,860\n400,20,\n"
  with_tool(() => {
    expect run_on(one_tree, listed, "400 ...\n", "")
      == refused(1, "prices:3: price: is empty, but must be a number with at most 2 decimal places")
  })
}

test "a row with both a price and a rate is refused at its line" with scenarios {
  both = "length_cm,diameter_cm,price,price_per_m3\n400,8,150,\n400,14,860,11000\n"
  with_tool(() => {
    expect run_on(five_trees, both, "400 ...\n", "")
      == refused(1, "prices:3: a row needs a price or a price_per_m3, but not both")
  })
}

table Input   | file: Str  | text: Str {
  of_trees    | "trees"    | tree_file
  of_prices   | "prices"   | price_file
  of_patterns | "patterns" | pattern_file
}

// How each warning should end, going by a short list of trees.
fn warning_endings(tree_list: Str) -> List<Text> {
  trees = csv.rows(tree_list, ',')[1..].map(cells => {
    mm = cells[2].replace(".", "").to_int() else panic("a diameter")
    (mm, cells[3].to_int() else panic("a height"), cells[4] == "measured")
  })

  sampled = trees.filter(tree => tree.2).map(tree => tree.0).sorted()
  (from, to) = (sampled[0], sampled[sampled.size - 1])
  trees.filter_map(((mm, cm, is_measured)) => {
    start = ": {in_cm(mm)} cm thick"
    if is_measured and (cm < 2 * mm or cm > 20 * mm) {
      some("{start} and {cm / 100}.{(cm % 100).zero_pad(2)} m tall")
    } else if not is_measured and (4 * mm < 3 * from or 3 * mm > 4 * to) {
      some("{start}, but heights were measured only from {in_cm(from)} to {in_cm(to)} cm")
    } else {
      none
    }
  })
}

// The warning about trees that are left whole, if any, going by a run with each pattern alone.
fn left_whole_ending(tree_list: Str) -> Text {
  price_list = PriceList.parse(read_file("prices") else panic("it was read"))
  by_pattern = patterns.parse(read_file("patterns") else panic("it was read"), price_list)
    .map(pattern => {
      write_file("alone", "{pattern}")
      csv.rows(run_command("trees prices alone --taper x --list trees").stdout, ',')
    })

  var left = List<List<Text>>()
  for i, cells in csv.rows(tree_list, ',') {
    if cells[6] == "0" and by_pattern.any(rows => rows[i][6] != "0") { left.push(cells) }
  }

  thickest = left.min_by(cells => -(cells[2].to_float() else panic("a diameter"))) else return ""
  left_whole_line("{left.size}", "{thickest[0]}, {thickest[2]}")
}

test "a damaged file is read or refused, without a panic" (
  damaged: Input,
  position: u16,
  new_byte: u8?,
) with scenarios {
  var bytes = copy damaged.text.bytes
  index = Int(position) % bytes.size
  if new_byte is some(byte) { bytes[index] = byte } else { bytes.truncate(index) }
  with_tool(() => {
    write_file(damaged.file, bytes)
    result = run_command(usual)
    if bytes.utf8() is none {
      expect result.exit_code == 2
    } else if result.stdout == "" {
      expect result.exit_code == 1 and result.stderr.starts_with("cedars: ")
    } else {
      tree_list = run_command("{usual} --list trees").stdout
      (endings, last) = (warning_endings(tree_list), left_whole_ending(tree_list))
      lines = result.stderr.lines()
      expect result.exit_code == 0 and lines.size == endings.size + Int(last != "")
      expect result.stderr.ends_with(last)
      for i, line in lines[..endings.size] {
        expect line.starts_with("cedars: check tree ") and line.ends_with(endings[i])
      }
    }
  })
}
