// These tests run the real main on a simulated machine.
import sim
import server/scenarios { CommandResult, read_file, run_command, start_command, write_file }
import ./samples { tree_header }

// With the taper "x", each of these loses a tenth of its diameter in every 180 cm.
pub const tree_file = tree_header + """
  1,Ann,30.9,19.3,0
  2,Bo,20,19.3,0
  3,Bo,30,,0
  4,Ann,30.5,19.3,9
  5,Cy,8,19.3,0
  6,Cy,24.5,19.3,0.4
  """
pub const price_file = "length_cm,diameter_cm,price\n300,14,600\n400,19,1400\n600,20,2500.50\n"
pub const pattern_file = "300 ...\n400\n600\n"
pub const usual = "trees prices patterns --taper x"

const usual_warnings =
  "cedars: check tree 5: 8.0 cm thick and 19.30 m tall\n" + left_whole_line("1", "4, 30.5")

pub fn with_tool(scene: fn()) {
  files = [("trees", tree_file), ("prices", price_file), ("patterns", pattern_file)]
  scenarios.run(main, autostart: false, files: files.map(x => (x.0, x.1.bytes)), scene)
}

// Replaces the three files, and runs the command on them.
pub fn run_on(
  tree_rows: Str,
  price_text: Str,
  pattern_text: Str,
  options: Str,
  header: Str = tree_header,
  taper: Str = "x",
) -> CommandResult {
  write_file("trees", header + tree_rows)
  write_file("prices", price_text)
  write_file("patterns", pattern_text)
  run_command("trees prices patterns --taper {taper} {options}".trim())
}

pub fn refused(exit_code: u8, message: Str) -> CommandResult {
  CommandResult { exit_code, stderr: "cedars: {message}\n" }
}

test "the report on a stand that was worked out by hand" with scenarios {
  expected = """
    Tree diameter  Logs from the stump up (cm)  Trees     Value
    under 24 cm    300 ...                          2  1,200.00
    24 to 29.9 cm  400                              1  1,400.00
    30 cm and up   600                              3  5,001.00

    Dots mean to repeat the last length.
    Stop before a log whose thin end, without bark or bow, would be under:
      14 cm for a log of 300 cm
      19 cm for a log of 400 cm
      20 cm for a log of 600 cm

    Owner        Trees  Estimated heights  Proceeds
    Ann              2                  0  2,500.50
    Bo               2                  1  3,700.50
    Cy               2                  0  1,400.00

    Whole stand      6                  1  7,601.00

    Cutting each tree by its own best pattern would earn 1,200.00 more.

    """
  with_tool(() => {
    expect run_command(usual) == CommandResult { stdout: expected, stderr: usual_warnings }
  })
}

test "one rule covers trees of any size" with scenarios {
  with_tool(() => {
    expect run_command("{usual} --rules 1").stdout.lines()[1].words().list()
      == ["any", "300", "...", "6", "7,200.00"]
  })
}

test "the crew gets as many rules as pay, up to the number asked for" with scenarios {
  // Each tree's first log is one class above the last tree's, and the two lengths pay in turn.
  var trees = "", listed = "length_cm,diameter_cm,price\n"
  for cm in 10..50 {
    trees.add("{cm},Ann,{cm}.9,100,0\n")
    listed.add("120,{cm},{cm % 2}\n121,{cm},{1 - cm % 2}\n")
  }

  with_tool(() => {
    for (limit, rules, forgone) in [(18, 18, 11), (40, 40, 0), (99, 40, 0)] {
      printed = run_on(trees, listed, "120\n121\n", "--rules {limit}").stdout
      expect printed.lines().find("") == 1 + rules
      expect printed.ends_with("would earn {forgone}.00 more.\n")
    }
  })
}

test "the lists of trees, logs and owners" with scenarios {
  tree_list = """
    tree,owner,diameter_cm,height_cm,height_source,pattern,logs,logs_cm,saw_cuts_cm,stump_cm,top_cm,value
    1,Ann,30.9,1930,measured,600,1,600,2,20,1308,2500.50
    2,Bo,20.0,1930,measured,300 ...,2,600,3,20,1307,1200.00
    3,Bo,30.0,1930,estimated,600,1,600,2,20,1308,2500.50
    4,Ann,30.5,1930,measured,600,0,0,1,20,1909,0.00
    5,Cy,8.0,1930,measured,300 ...,0,0,1,20,1909,0.00
    6,Cy,24.5,1930,measured,400,1,400,2,20,1508,1400.00

    """
  log_list = """
    tree,owner,height_source,log,start_cm,length_cm,thin_end_cm,bow_cm,class_cm,price
    1,Ann,measured,1,21,600,22.4,0.0,20,2500.50
    2,Bo,measured,1,21,300,17.8,0.0,14,600.00
    2,Bo,measured,2,322,300,14.5,0.0,14,600.00
    3,Bo,estimated,1,21,600,21.8,0.0,20,2500.50
    6,Cy,measured,1,21,400,20.5,0.4,19,1400.00

    """
  owner_list = """
    owner,trees,estimated_heights,proceeds
    Ann,2,0,2500.50
    Bo,2,1,3700.50
    Cy,2,0,1400.00

    """
  with_tool(() => {
    for (list, stdout) in [("trees", tree_list), ("logs", log_list), ("owners", owner_list)] {
      expect run_command("{usual} --list {list}")
        == CommandResult { stdout, stderr: usual_warnings }
    }
  })
}

test "a stand with nothing to sell still has a plan, and a header for its logs" with scenarios {
  with_tool(() => {
    write_file("trees", "{tree_header}1,Ann,5,3,0")
    expect run_command(usual).stdout.contains("\nany ")
    expect run_command("{usual} --list logs").stdout.lines().size == 1
  })
}

test "an owner's name can't run in a spreadsheet or a terminal" with scenarios {
  with_tool(() => {
    write_file("trees", "{tree_header}1,\"=A1,\u{1b}\",5,3,0")
    expect run_command("{usual} --list owners").stdout.contains("\n\"'=A1,")
    expect run_command(usual).stdout.contains("\n=A1,\u{fffd} ")
  })
}

pub const noted_header = tree_header.replace("\n", ",note\n")

pub const field_prices =
  "length_cm,diameter_cm,price\n400,10,360\n400,14,860\n400,18,1680\n400,24,3690\n"

pub fn spans_lines(place: Str) -> CommandResult {
  refused(
    1,
    "{place}: a quote isn't closed on its line. A cell can't span lines, and a ditto mark may be the cause",
  )
}

pub fn owners_listed(rows: Str, warnings: [Text]) -> CommandResult {
  CommandResult {
    stdout: "owner,trees,estimated_heights,proceeds\n{rows}",
    stderr: warnings.map(warning => "cedars: {warning}\n").join(""),
  }
}

pub const rates = """
  length_cm,diameter_cm,price_per_m3
  400,8,7000
  400,14,11000.50
  400,20,14000
  300,8,9000
  300,16,12000
  """

pub const five_trees =
  "1,Aoki,14,14,0\n2,Aoki,24,19,0\n3,Mori,30.5,22,1.5\n4,Mori,37,,0\n5,Ueda,42,26,0\n"

pub const three_patterns = "400 ...\n300 ...\n400 400 300 ...\n"

test "the mill's list has a row for each class that gets a log, with or without costs"
    with scenarios {
  hauled = """
    length_cm,class_cm,logs,estimated_logs,volume_m3,sales
    300,8,6,1,0.209,1881.00
    300,16,2,2,0.196,2352.00
    400,14,3,0,0.309,3399.14
    400,20,7,2,2.167,30338.00

    """
  plain = """
    length_cm,class_cm,logs,estimated_logs,volume_m3,sales
    300,14,2,0,0.144,1200.00
    400,19,1,0,0.160,1400.00
    600,20,2,1,0.554,5001.00

    """
  with_tool(() => {
    expect run_command("{usual} --list mill")
      == CommandResult { stdout: plain, stderr: usual_warnings }
    expect run_on(five_trees, rates, three_patterns, "--hauling 8000 --list mill")
      == CommandResult { stdout: hauled }
    expect run_on(five_trees, rates, three_patterns, "--hauling 20000 --list mill").stdout
      == hauled.lines()[0] + "\n"
  })
}

test "a loss gets no mark and no quotes of its own, whoever's it is" with scenarios {
  trees = "1,Aoki,5,3,0\n2,\"Mori, K\",5,3,0\n3,-Ueda,5,3,0\n4,森,20,12,0\n5,-7,5,3,0\n"
  stdout = """
    owner,trees,estimated_heights,proceeds,volume_m3,sales,costs
    Aoki,1,0,-120.00,0.000,0.00,120.00
    "Mori, K",1,0,-120.00,0.000,0.00,120.00
    "'-Ueda","1","0","-120.00","0.000","0.00","120.00"
    森,1,0,738.03,0.078,858.03,120.00
    "-7","1","0","-120.00","0.000","0.00","120.00"

    """
  with_tool(() => {
    expect run_on(trees, rates, "400", "--felling 120 --list owners") == CommandResult { stdout }
  })
}

test "large volumes and losses have commas" with scenarios {
  listed = "length_cm,diameter_cm,price\n6000,1,0.01\n6000,2,0\n"
  with_tool(() => {
    printed = run_on("1,Aoki,1000,120,0", listed, "6000", "--felling 123456 --hauling 1").stdout
    expect printed.lines()[7].words().list()[1..]
      == ["1", "0", "1,518.054", "0.00", "124,974.05", "-124,974.05"]
  })
}

pub const one_tree = "1,Aoki,30,22,0\n"
pub const one_rate = "length_cm,diameter_cm,price_per_m3\n400,14,12000\n"

pub fn left_whole_line(count: Str, thickest: Str) -> Text {
  "cedars: trees with no log by the plan, but some by another pattern: {count} "
    + "(the thickest is tree {thickest} cm)\n"
}

pub const curved_taper = "2.1x-2.2x^2+1.25x^3"
pub const curved_options = "--bark 4.5 --stump 30 --kerf 2 --rules 2"

pub const three_lengths = """
  length_cm,diameter_cm,price
  300,8,210
  300,14,640
  300,20,1350.50
  400,14,860
  400,20,2240
  400,28,4700
  600,22,4100
  600,30,9800
  """

test "the report follows the taper, bark, stump and kerf that are given" with scenarios {
  trees = "1,Aoki,16.2,14.5,0.5\n2,Aoki,24.5,,1\n3,Mori,31,22.3,1.5\n4,Mori,38.6,,0\n"
    + "5,Ueda,47,27.5,2\n"
  listed = "# From the stump up\n300 ...\n\n400 400 300... # posts\n600 400 300 ...\n"
  stdout = """
    Tree diameter  Logs from the stump up (cm)  Trees      Value
    under 47 cm    400 400 300 ...                  4  16,791.00
    47 cm and up   600 400 300 ...                  1  18,051.00

    Dots mean to repeat the last length.
    Stop before a log whose thin end, without bark or bow, would be under:
      8 cm for a log of 300 cm
      14 cm for a log of 400 cm
      22 cm for a log of 600 cm

    Owner        Trees  Estimated heights   Proceeds
    Aoki             2                  1   2,140.00
    Mori             2                  1  14,651.00
    Ueda             1                  0  18,051.00

    Whole stand      5                  2  34,842.00

    Cutting each tree by its own best pattern would earn 1,151.50 more.

    """
  with_tool(() => {
    expect run_on(trees, three_lengths, listed, curved_options, taper: curved_taper)
      == CommandResult { stdout, stderr: left_whole_line("1", "1, 16.2") }
  })
}

test "a tree's loss is in quotes only if its tag or its owner puts the row in them" with scenarios {
  trees = "1,Aoki,30,22,0\n=2,Mori,12,11,0\n3,-Ueda,24,19,0\n4,Abe,12,11,0\n"
  stdout = """
    tree,owner,diameter_cm,height_cm,height_source,pattern,logs,logs_cm,saw_cuts_cm,stump_cm,top_cm,value,volume_m3,sales,costs
    1,Aoki,30.0,2200,measured,400 ...,3,1200,4,20,976,5064.00,0.472,5664.00,600.00
    "'=2","Mori","12.0","1100","measured","400 ...","0","0","1","20","1079","-600.00","0.000","0.00","600.00"
    "3","'-Ueda","24.0","1900","measured","400 ...","2","800","3","20","1077","2256.00","0.238","2856.00","600.00"
    4,Abe,12.0,1100,measured,400 ...,0,0,1,20,1079,-600.00,0.000,0.00,600.00

    """
  with_tool(() => {
    expect run_on(trees, one_rate, "400 ...\n", "--felling 600 --list trees")
      == CommandResult { stdout }
  })
}
