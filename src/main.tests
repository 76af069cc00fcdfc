// These tests run the real main on a simulated machine.
import sim
import server/scenarios { CommandResult, read_file, run_command, start_command, write_file }
import ./command/model {
  ModelRun, ModelTerms, ModelTree, in_cm, in_money, model_command, model_logs, model_patterns,
}
import ./samples { tree_header }

// With the taper "x", each of these loses a tenth of its diameter in every 180 cm.
pub const tree_file = tree_header + """
  1,Ann,30.9,19.3,0
  2,Bo,20,19.3,0
  3,Bo,30,,0
  4,Ann,30.5,19.3,9
  5,Cy,8,19.3,0
  6,Cy,24.5,19.3,0.4
  """
pub const price_file = "length_cm,diameter_cm,price\n300,14,600\n400,19,1400\n600,20,2500.50\n"
pub const pattern_file = "300 ...\n400\n600\n"
pub const usual = "trees prices patterns --taper x"

const usual_warnings =
  "cedars: check tree 5: 8.0 cm thick and 19.30 m tall\n" + left_whole_line("1", "4, 30.5")

pub fn with_tool(scene: fn()) {
  files = [("trees", tree_file), ("prices", price_file), ("patterns", pattern_file)]
  scenarios.run(main, autostart: false, files: files.map(x => (x.0, x.1.bytes)), scene)
}

// Replaces the three files, and runs the command on them.
pub fn run_on(
  tree_rows: Str,
  price_text: Str,
  pattern_text: Str,
  options: Str,
  header: Str = tree_header,
  taper: Str = "x",
) -> CommandResult {
  write_file("trees", header + tree_rows)
  write_file("prices", price_text)
  write_file("patterns", pattern_text)
  run_command("trees prices patterns --taper {taper} {options}".trim())
}

pub fn refused(exit_code: u8, message: Str) -> CommandResult {
  CommandResult { exit_code, stderr: "cedars: {message}\n" }
}

test "the report on a stand that was worked out by hand" with scenarios {
  expected = """
    Tree diameter  Logs from the stump up (cm)  Trees     Value
    under 24 cm    300 ...                          2  1,200.00
    24 to 29.9 cm  400                              1  1,400.00
    30 cm and up   600                              3  5,001.00

    Dots mean to repeat the last length.
    Stop before a log whose thin end, without bark or bow, would be under:
      14 cm for a log of 300 cm
      19 cm for a log of 400 cm
      20 cm for a log of 600 cm

    Owner        Trees  Estimated heights  Proceeds
    Ann              2                  0  2,500.50
    Bo               2                  1  3,700.50
    Cy               2                  0  1,400.00

    Whole stand      6                  1  7,601.00

    Cutting each tree by its own best pattern would earn 1,200.00 more.

    """
  with_tool(() => {
    expect run_command(usual) == CommandResult { stdout: expected, stderr: usual_warnings }
  })
}

test "one rule covers trees of any size" with scenarios {
  with_tool(() => {
    expect run_command("{usual} --rules 1").stdout.lines()[1].words().list()
      == ["any", "300", "...", "6", "7,200.00"]
  })
}

test "the crew gets as many rules as pay, up to the number asked for" with scenarios {
  // Each tree's first log is one class above the last tree's, and the two lengths pay in turn.
  var trees = "", listed = "length_cm,diameter_cm,price\n"
  for cm in 10..50 {
    trees.add("{cm},Ann,{cm}.9,100,0\n")
    listed.add("120,{cm},{cm % 2}\n121,{cm},{1 - cm % 2}\n")
  }

  with_tool(() => {
    for (limit, rules, forgone) in [(18, 18, 11), (40, 40, 0), (99, 40, 0)] {
      printed = run_on(trees, listed, "120\n121\n", "--rules {limit}").stdout
      expect printed.lines().find("") == 1 + rules
      expect printed.ends_with("would earn {forgone}.00 more.\n")
    }
  })
}

test "the lists of trees, logs and owners" with scenarios {
  tree_list = """
    tree,owner,diameter_cm,height_cm,height_source,pattern,logs,logs_cm,saw_cuts_cm,stump_cm,top_cm,value
    1,Ann,30.9,1930,measured,600,1,600,2,20,1308,2500.50
    2,Bo,20.0,1930,measured,300 ...,2,600,3,20,1307,1200.00
    3,Bo,30.0,1930,estimated,600,1,600,2,20,1308,2500.50
    4,Ann,30.5,1930,measured,600,0,0,1,20,1909,0.00
    5,Cy,8.0,1930,measured,300 ...,0,0,1,20,1909,0.00
    6,Cy,24.5,1930,measured,400,1,400,2,20,1508,1400.00

    """
  log_list = """
    tree,owner,height_source,log,start_cm,length_cm,thin_end_cm,bow_cm,class_cm,price
    1,Ann,measured,1,21,600,22.4,0.0,20,2500.50
    2,Bo,measured,1,21,300,17.8,0.0,14,600.00
    2,Bo,measured,2,322,300,14.5,0.0,14,600.00
    3,Bo,estimated,1,21,600,21.8,0.0,20,2500.50
    6,Cy,measured,1,21,400,20.5,0.4,19,1400.00

    """
  owner_list = """
    owner,trees,estimated_heights,proceeds
    Ann,2,0,2500.50
    Bo,2,1,3700.50
    Cy,2,0,1400.00

    """
  with_tool(() => {
    for (list, stdout) in [("trees", tree_list), ("logs", log_list), ("owners", owner_list)] {
      expect run_command("{usual} --list {list}")
        == CommandResult { stdout, stderr: usual_warnings }
    }
  })
}

test "a stand with nothing to sell still has a plan, and a header for its logs" with scenarios {
  with_tool(() => {
    write_file("trees", "{tree_header}1,Ann,5,3,0")
    expect run_command(usual).stdout.contains("\nany ")
    expect run_command("{usual} --list logs").stdout.lines().size == 1
  })
}

test "an owner's name can't run in a spreadsheet or a terminal" with scenarios {
  with_tool(() => {
    write_file("trees", "{tree_header}1,\"=A1,\u{1b}\",5,3,0")
    expect run_command("{usual} --list owners").stdout.contains("\n\"'=A1,")
    expect run_command(usual).stdout.contains("\n=A1,\u{fffd} ")
  })
}

pub const noted_header = tree_header.replace("\n", ",note\n")

pub const field_prices =
  "length_cm,diameter_cm,price\n400,10,360\n400,14,860\n400,18,1680\n400,24,3690\n"

pub fn spans_lines(place: Str) -> CommandResult {
  refused(
    1,
    "{place}: a quote isn't closed on its line. A cell can't span lines, and a ditto mark may be the cause",
  )
}

pub fn owners_listed(rows: Str, warnings: [Text]) -> CommandResult {
  CommandResult {
    stdout: "owner,trees,estimated_heights,proceeds\n{rows}",
    stderr: warnings.map(warning => "cedars: {warning}\n").join(""),
  }
}

test "a doubtful tree is priced, and named in the form for its case" with scenarios {
  mistyped = "B16,Aoki,31,21,0\nB17,Aoki,305,20,0\nB18,Mori,28,19,0\n"
  far_off = "C2,Aoki,60,32,0\nC3,Aoki,48.5,29,0\nC4,Mori,14,,0\nC5,Mori,50,,0\n"
  with_tool(() => {
    expect run_on(mistyped, field_prices, "400 ...\n", "--list owners")
      == owners_listed("Aoki,2,0,20490.00\nMori,1,0,2900.00\n", [
        "check tree B17: 305.0 cm thick and 20.00 m tall",
      ])
    expect run_on(far_off, field_prices, "400 ...\n", "--list owners")
      == owners_listed("Aoki,2,0,30910.00\nMori,2,2,14330.00\n", [
        "check tree C4: 14.0 cm thick, but heights were measured only from 48.5 to 60.0 cm",
      ])
  })
}

test "after 20 doubtful trees, the others are counted" with scenarios {
  (count, proceeds, ending) = each<(Int, Str, List<Text>)>(
    (20, "164800.00", []),
    (21, "173040.00", ["and 1 more to check"]),
    (1225, "10094000.00", ["and 1,205 more to check"]),
  )
  rows = List.filled_by(count, i => "{i + 2},Mori,40.1,,0\n").join("")
  named = List.filled_by(20, i => {
    "check tree {i + 2}: 40.1 cm thick, but heights were measured only from 30.0 to 30.0 cm"
  })

  with_tool(() => {
    expect run_on("1,Aoki,30,20,0\n{rows}", field_prices, "400 ...\n", "--list owners")
      == owners_listed("Aoki,1,0,5730.00\nMori,{count},{count},{proceeds}\n", named + ending)
  })
}

test "a warning has the whole tag, which can't act on a terminal" with scenarios {
  long = "n".repeat(2000)
  with_tool(() => {
    expect run_on(
      "\"木 7,\u{1b}[1m{long}\",Aoki,305,20,0",
      field_prices,
      "400 ...\n",
      "--list owners",
    ).stderr == "cedars: check tree 木 7,\\x1b[1m{long}: 305.0 cm thick and 20.00 m tall\n"
  })
}

const rates = """
  length_cm,diameter_cm,price_per_m3
  400,8,7000
  400,14,11000.50
  400,20,14000
  300,8,9000
  300,16,12000
  """

pub const five_trees =
  "1,Aoki,14,14,0\n2,Aoki,24,19,0\n3,Mori,30.5,22,1.5\n4,Mori,37,,0\n5,Ueda,42,26,0\n"

const three_patterns = "400 ...\n300 ...\n400 400 300 ...\n"

test "a log in a class with a rate fetches that for its own volume" with scenarios {
  stdout = """
    tree,owner,height_source,log,start_cm,length_cm,thin_end_cm,bow_cm,class_cm,price
    3,Mori,measured,1,21,400,26.2,1.5,20,3220.00
    3,Mori,measured,2,422,400,20.3,1.5,14,1419.06
    3,Mori,measured,3,823,400,14.3,1.5,8,399.00

    """
  with_tool(() => {
    expect run_on("3,Mori,30.5,22,1.5\n", rates, "400 ...\n", "--list logs")
      == CommandResult { stdout }
  })
}

test "a run is refused just if some pattern would cut a log that's too dear" with scenarios {
  // A log of 400 cm from the stump is scaled at 50 cm from B2 and at 51 cm from B3.
  (trees, thicker) = ("B1,Aoki,30,19.3,0\nB2,Aoki,60,19.3,0\n", "B3,Mori,61,,0\n")
  listed = "length_cm,diameter_cm,price,price_per_m3\n400,8,,20000000\n50,8,20000000,\n60,90,1,\n"
  with_tool(() => {
    expect run_on(trees, listed, "400", "--list owners")
      == owners_listed("Aoki,2,0,25000000.00\n", [])

    // The first pattern earns more, so the second would never be chosen.
    expect run_on(trees + thicker, listed, "50 ...\n400", "") == refused(
      1,
      "the pattern 400 would cut a log of 400 cm from tree B3, whose price would be over 20,000,000",
    )

    // Cutting stops below the dear log, or it's in a class for oversize logs.
    giant = "B4,Mori,70,19.3,0\n"
    expect run_on(giant, listed, "60 400", "--list owners") == owners_listed("Mori,1,0,0.00\n", [])
    expect run_on(giant, "{listed}400,51,7,\n", "400", "--list owners")
      == owners_listed("Mori,1,0,7.00\n", [])
  })
}

test "with costs, the report gives what's kept, and limits that pay" with scenarios {
  stdout = """
    Tree diameter  Logs from the stump up (cm)  Trees     Value
    under 24 cm    300 ...                          1   -545.00
    24 to 41.9 cm  400 400 300 ...                  3  6,053.09
    42 cm and up   400 ...                          1  6,414.05

    Dots mean to repeat the last length.
    Stop before a log whose thin end, without bark or bow, would be under:
      8 cm for a log of 300 cm
      14 cm for a log of 400 cm

    Owner        Trees  Estimated heights  Volume (m3)      Sales      Costs   Proceeds
    Aoki             2                  0        0.323   3,863.03   3,784.00      79.03
    Mori             2                  1        1.338  17,333.06  11,904.00   5,429.06
    Ueda             1                  0        1.220  16,774.05  10,360.00   6,414.05

    Whole stand      5                  1        2.881  37,970.14  26,048.00  11,922.14

    Cutting each tree by its own best pattern would earn 0.00 more.

    """
  with_tool(() => {
    expect run_on(five_trees, rates, three_patterns, "--felling 600 --hauling 8000")
      == CommandResult { stdout }
  })
}

test "a length may not pay at all, and a stand may lose money" with scenarios {
  trees = "1,Aoki,14,14,0\n3,Mori,30.5,22,1.5\n"
  listed = "length_cm,diameter_cm,price\n400,14,860\n400,20,2240\n200,8,70\n200,14,240\n"
  stdout = """
    Tree diameter  Logs from the stump up (cm)  Trees   Value
    any            400 400 200 ...                  2  -13.19

    Dots mean to repeat the last length.
    Stop before a log whose thin end, without bark or bow, would be under:
      (no log of 200 cm pays, so stop before it)
      14 cm for a log of 400 cm

    Owner        Trees  Estimated heights  Volume (m3)     Sales     Costs  Proceeds
    Aoki             1                  0        0.000      0.00    300.00   -300.00
    Mori             1                  0        0.359  3,100.00  2,813.19    286.81

    Whole stand      2                  0        0.359  3,100.00  3,113.19    -13.19

    Cutting each tree by its own best pattern would earn 0.00 more.

    """
  with_tool(() => {
    expect run_on(trees, listed, "400 400 200 ...\n", "--felling 300 --hauling 7000.55")
      == CommandResult { stdout }
  })
}

test "with costs, the lists of trees and owners end with their accounts" with scenarios {
  trees = "1,Aoki,9,10,0\n2,Aoki,24,,0\n3,Mori,30.5,22,1.5\n"
  tree_list = """
    tree,owner,diameter_cm,height_cm,height_source,pattern,logs,logs_cm,saw_cuts_cm,stump_cm,top_cm,value,volume_m3,sales,costs
    1,Aoki,9.0,1000,measured,400 ...,0,0,1,20,979,-450.25,0.000,0.00,450.25
    2,Aoki,24.0,1964,estimated,400 ...,3,1200,4,20,740,2871.78,0.270,3322.03,450.25
    3,Mori,30.5,2200,measured,400 ...,3,1200,4,20,976,4587.81,0.416,5038.06,450.25

    """
  owner_list = """
    owner,trees,estimated_heights,proceeds,volume_m3,sales,costs
    Aoki,2,0,3777.00,0.347,3777.00,0.00
    Mori,2,1,17764.00,1.398,17764.00,0.00
    Ueda,1,0,16998.05,1.252,16998.05,0.00

    """
  with_tool(() => {
    expect run_on(trees, rates, "400 ...\n", "--felling 450.25 --list trees")
      == CommandResult { stdout: tree_list }
    expect run_on(five_trees, rates, three_patterns, "--hauling 0 --list owners")
      == CommandResult { stdout: owner_list }
  })
}

test "with costs, the list of logs ends with volume and hauling, even for a log that loses"
    with scenarios {
  listed =
    "length_cm,diameter_cm,price,price_per_m3\n400,8,150,\n400,14,,8000\n400,20,2240,\n400,32,0,\n"
  stdout = """
    tree,owner,height_source,log,start_cm,length_cm,thin_end_cm,bow_cm,class_cm,price,volume_m3,hauling
    5,Ueda,measured,1,21,400,37.0,0.0,32,0.00,0.547,4376.00
    5,Ueda,measured,2,422,400,30.2,0.0,20,2240.00,0.360,2880.00
    5,Ueda,measured,3,823,400,23.4,0.0,20,2240.00,0.211,1688.00
    5,Ueda,measured,4,1224,400,16.5,0.0,14,816.00,0.102,816.00

    """
  with_tool(() => {
    expect run_on("5,Ueda,42,26,0\n", listed, "400 ...\n", "--hauling 8000 --list logs")
      == CommandResult { stdout }
  })
}

test "the mill's list has a row for each class that gets a log, with or without costs"
    with scenarios {
  hauled = """
    length_cm,class_cm,logs,estimated_logs,volume_m3,sales
    300,8,6,1,0.209,1881.00
    300,16,2,2,0.196,2352.00
    400,14,3,0,0.309,3399.14
    400,20,7,2,2.167,30338.00

    """
  plain = """
    length_cm,class_cm,logs,estimated_logs,volume_m3,sales
    300,14,2,0,0.144,1200.00
    400,19,1,0,0.160,1400.00
    600,20,2,1,0.554,5001.00

    """
  with_tool(() => {
    expect run_command("{usual} --list mill")
      == CommandResult { stdout: plain, stderr: usual_warnings }
    expect run_on(five_trees, rates, three_patterns, "--hauling 8000 --list mill")
      == CommandResult { stdout: hauled }
    expect run_on(five_trees, rates, three_patterns, "--hauling 20000 --list mill").stdout
      == hauled.lines()[0] + "\n"
  })
}

test "a loss gets no mark and no quotes of its own, whoever's it is" with scenarios {
  trees = "1,Aoki,5,3,0\n2,\"Mori, K\",5,3,0\n3,-Ueda,5,3,0\n4,森,20,12,0\n5,-7,5,3,0\n"
  stdout = """
    owner,trees,estimated_heights,proceeds,volume_m3,sales,costs
    Aoki,1,0,-120.00,0.000,0.00,120.00
    "Mori, K",1,0,-120.00,0.000,0.00,120.00
    "'-Ueda","1","0","-120.00","0.000","0.00","120.00"
    森,1,0,738.03,0.078,858.03,120.00
    "-7","1","0","-120.00","0.000","0.00","120.00"

    """
  with_tool(() => {
    expect run_on(trees, rates, "400", "--felling 120 --list owners") == CommandResult { stdout }
  })
}

test "large volumes and losses have commas" with scenarios {
  listed = "length_cm,diameter_cm,price\n6000,1,0.01\n6000,2,0\n"
  with_tool(() => {
    printed = run_on("1,Aoki,1000,120,0", listed, "6000", "--felling 123456 --hauling 1").stdout
    expect printed.lines()[7].words().list()[1..]
      == ["1", "0", "1,518.054", "0.00", "124,974.05", "-124,974.05"]
  })
}

test "a run is refused for a log's hauling too, but only if that log would be cut" with scenarios {
  (tree, listed) = ("B3,Mori,61,19.3,0\n", "length_cm,diameter_cm,price\n400,8,")
  with_tool(() => {
    expect run_on(tree, "{listed}512000", "400", "--hauling 20000000") == refused(
      1,
      "the pattern 400 would cut a log of 400 cm from tree B3, whose hauling would be over 20,000,000",
    )
    expect run_on(tree, "{listed}511999.99", "400", "--hauling 20000000").exit_code == 0
  })
}

const like_trees = "1,Mori,30,22,0\n2,Aoki,30,22,0\n3,Mori,30,,0\n4,Mori,30,22,0\n"
const two_prices = "length_cm,diameter_cm,price\n400,14,860\n400,20,2240\n"

test "the road is among the owners' costs, but not in the bands or the last line" with scenarios {
  stdout = """
    Tree diameter  Logs from the stump up (cm)  Trees     Value
    under 24 cm    300 ...                          1   -545.00
    24 to 41.9 cm  400 400 300 ...                  3  6,053.09
    42 cm and up   400 ...                          1  6,414.05

    Dots mean to repeat the last length.
    Stop before a log whose thin end, without bark or bow, would be under:
      8 cm for a log of 300 cm
      14 cm for a log of 400 cm

    Owner        Trees  Estimated heights  Volume (m3)      Sales      Costs  Of which road  Proceeds
    Aoki             2                  0        0.323   3,863.03   4,753.00         969.00   -889.97
    Mori             2                  1        1.338  17,333.06  15,918.00       4,014.00  1,415.06
    Ueda             1                  0        1.220  16,774.05  14,020.00       3,660.00  2,754.05

    Whole stand      5                  1        2.881  37,970.14  34,691.00       8,643.00  3,279.14

    Cutting each tree by its own best pattern would earn 0.00 more.

    """
  with_tool(() => {
    expect run_on(five_trees, rates, three_patterns, "--felling 600 --hauling 8000 --road 8643")
      == CommandResult { stdout }
  })
}

test "an owner with no logs pays nothing for the road, however dear it is" with scenarios {
  stdout = """
    Tree diameter  Logs from the stump up (cm)  Trees      Value
    any            400 ...                          5  14,340.00

    Dots mean to repeat the last length.
    Stop before a log whose thin end, without bark or bow, would be under:
      14 cm for a log of 400 cm

    Owner        Trees  Estimated heights  Volume (m3)      Sales          Costs  Of which road        Proceeds
    Ueda             1                  0        0.000       0.00         300.00           0.00         -300.00
    Mori             3                  1        1.416  11,880.00  15,000,900.00  15,000,000.00  -14,989,020.00
    Aoki             1                  0        0.472   3,960.00   5,000,300.00   5,000,000.00   -4,996,340.00

    Whole stand      5                  1        1.888  15,840.00  20,001,500.00  20,000,000.00  -19,985,660.00

    Cutting each tree by its own best pattern would earn 0.00 more.

    """
  with_tool(() => {
    expect run_on(
      "0,Ueda,14,14,0\n{like_trees}",
      two_prices,
      "400 ...\n",
      "--felling 300 --road 20000000",
    ) == CommandResult { stdout }
  })
}

test "a road of 0 brings the columns for costs, and its own" with scenarios {
  stdout = """
    Tree diameter  Logs from the stump up (cm)  Trees     Value
    under 24 cm    300 ...                          1    495.00
    24 cm and up   400 400 300 ...                  1  3,368.03

    Dots mean to repeat the last length.
    Stop before a log whose thin end, without bark or bow, would be under:
      8 cm for a log of 300 cm
      8 cm for a log of 400 cm

    Owner        Trees  Estimated heights  Volume (m3)     Sales  Costs  Of which road  Proceeds
    Aoki             2                  0        0.323  3,863.03   0.00           0.00  3,863.03

    Whole stand      2                  0        0.323  3,863.03   0.00           0.00  3,863.03

    Cutting each tree by its own best pattern would earn 0.00 more.

    """
  with_tool(() => {
    expect run_on("1,Aoki,14,14,0\n2,Aoki,24,19,0\n", rates, three_patterns, "--road 0")
      == CommandResult { stdout }
  })
}

test "the owners of a stand with no volume pay for the road equally" with scenarios {
  trees = "1,Mori,5,3,0\n2,Aoki,5,3,0\n3,Aoki,5,3,0\n"
  with_tool(() => {
    expect run_on(trees, two_prices, "400", "--road 100.01").stdout.lines()[6..11] == [
      "Owner        Trees  Estimated heights  Volume (m3)  Sales   Costs  Of which road  Proceeds",
      "Mori             1                  0        0.000   0.00   50.01          50.01    -50.01",
      "Aoki             2                  0        0.000   0.00   50.00          50.00    -50.00",
      "",
      "Whole stand      3                  0        0.000   0.00  100.01         100.01   -100.01",
    ]
  })
}

test "the road is charged to no tree or log, but their lists get the columns for costs"
    with scenarios {
  tree_list = """
    tree,owner,diameter_cm,height_cm,height_source,pattern,logs,logs_cm,saw_cuts_cm,stump_cm,top_cm,value,volume_m3,sales,costs
    1,Mori,30.0,2200,measured,400 ...,4,1600,5,20,575,6117.10,0.497,6117.10,0.00
    2,Aoki,30.0,2200,measured,400 ...,4,1600,5,20,575,6117.10,0.497,6117.10,0.00
    3,Mori,30.0,2200,estimated,400 ...,4,1600,5,20,575,6117.10,0.497,6117.10,0.00
    4,Mori,30.0,2200,measured,400 ...,4,1600,5,20,575,6117.10,0.497,6117.10,0.00

    """
  log_list = """
    tree,owner,height_source,log,start_cm,length_cm,thin_end_cm,bow_cm,class_cm,price,volume_m3,hauling
    3,Mori,measured,1,21,400,26.2,1.5,20,3220.00,0.230,0.00
    3,Mori,measured,2,422,400,20.3,1.5,14,1419.06,0.129,0.00
    3,Mori,measured,3,823,400,14.3,1.5,8,399.00,0.057,0.00

    """
  with_tool(() => {
    expect run_on(like_trees, rates, "400 ...\n", "--road 10000 --list trees")
      == CommandResult { stdout: tree_list }
    expect run_on("3,Mori,30.5,22,1.5\n", rates, "400 ...\n", "--road 1234.56 --list logs")
      == CommandResult { stdout: log_list }
  })
}

test "with a road, the list of owners ends with their parts of it" with scenarios {
  alone = """
    owner,trees,estimated_heights,proceeds,volume_m3,sales,costs,road
    Mori,3,1,4380.00,1.416,11880.00,7500.00,7500.00
    Aoki,1,0,1460.00,0.472,3960.00,2500.00,2500.00

    """
  hauled = """
    owner,trees,estimated_heights,proceeds,volume_m3,sales,costs,road
    Aoki,2,0,468.30,0.323,3863.03,3394.73,810.73
    Mori,2,1,3270.68,1.338,17333.06,14062.38,3358.38
    Ueda,1,0,3951.85,1.220,16774.05,12822.20,3062.20

    """
  with_tool(() => {
    expect run_on(like_trees, two_prices, "400 ...\n", "--road 10000 --list owners")
      == CommandResult { stdout: alone }
    expect run_on(five_trees, rates, three_patterns, "--hauling 8000 --road 7231.31 --list owners")
      == CommandResult { stdout: hauled }
  })
}

test "a loss from the road has its sign on the proceeds, whoever's it is" with scenarios {
  trees = "1,Aoki,20,12,0\n2,\"Mori, K\",20,12,0\n3,Abe,5,3,0\n4,-Ueda,20,12,0\n"
  stdout = """
    owner,trees,estimated_heights,proceeds,volume_m3,sales,costs,road
    Aoki,1,0,-141.98,0.078,858.03,1000.01,1000.01
    "Mori, K",1,0,-141.97,0.078,858.03,1000.00,1000.00
    Abe,1,0,0.00,0.000,0.00,0.00,0.00
    "'-Ueda","1","0","-141.97","0.078","858.03","1000.00","1000.00"

    """
  with_tool(() => {
    expect run_on(trees, rates, "400", "--road 3000.01 --list owners") == CommandResult { stdout }
  })
}

pub const one_tree = "1,Aoki,30,22,0\n"
pub const one_rate = "length_cm,diameter_cm,price_per_m3\n400,14,12000\n"

test "a class whose volume rounds to 0 doesn't pay just for that" with scenarios {
  listed = "length_cm,diameter_cm,price_per_m3\n400,1,3000\n400,14,12000\n"
  stdout = """
    Tree diameter  Logs from the stump up (cm)  Trees     Value
    any            400 ...                          1  1,888.00

    Dots mean to repeat the last length.
    Stop before a log whose thin end, without bark or bow, would be under:
      14 cm for a log of 400 cm

    Owner        Trees  Estimated heights  Volume (m3)     Sales     Costs  Proceeds
    Aoki             1                  0        0.472  5,664.00  3,776.00  1,888.00

    Whole stand      1                  0        0.472  5,664.00  3,776.00  1,888.00

    Cutting each tree by its own best pattern would earn 0.00 more.

    """
  with_tool(() => {
    expect run_on(one_tree, listed, "400 ...\n", "--hauling 8000") == CommandResult { stdout }
  })
}

test "a price pays from just the exact hauling of its class's thinnest log" with scenarios {
  // Logs of 8 cm cost 204.80 and 153.60 to haul, before their volumes are rounded.
  listed = "length_cm,diameter_cm,price\n400,1,0\n400,8,204.79\n400,14,860\n400,20,2240\n"
    + "300,1,0\n300,8,153.60\n"
  stdout = """
    Tree diameter  Logs from the stump up (cm)  Trees   Value
    any            400 400 400 300 ...              1  145.60

    Dots mean to repeat the last length.
    Stop before a log whose thin end, without bark or bow, would be under:
      8 cm for a log of 300 cm
      14 cm for a log of 400 cm

    Owner        Trees  Estimated heights  Volume (m3)     Sales     Costs  Proceeds
    Aoki             1                  0        0.496  4,113.60  3,968.00    145.60

    Whole stand      1                  0        0.496  4,113.60  3,968.00    145.60

    Cutting each tree by its own best pattern would earn 0.00 more.

    """
  with_tool(() => {
    expect run_on(one_tree, listed, "400 400 400 300 ...\n", "--hauling 8000")
      == CommandResult { stdout }
  })
}

const bent_trees = "B47,Mori,50,28,0\nB48,Mori,50,28,0\nB49,Ueda,50,28,13\n"

const beam_prices =
  "length_cm,diameter_cm,price\n600,16,2610\n600,30,16000\n400,14,860\n400,20,2240\n"

const beams_or_posts = "600 ...\n400 ...\n"

pub fn left_whole_line(count: Str, thickest: Str) -> Text {
  "cedars: trees with no log by the plan, but some by another pattern: {count} "
    + "(the thickest is tree {thickest} cm)\n"
}

test "a large bent tree that gets no log by the plan is named, and no figure changes"
    with scenarios {
  stdout = """
    owner,trees,estimated_heights,proceeds,volume_m3,sales,costs
    Mori,2,0,41240.00,3.316,42440.00,1200.00
    Ueda,1,0,-600.00,0.000,0.00,600.00

    """
  with_tool(() => {
    expect run_on(bent_trees, beam_prices, beams_or_posts, "--felling 600 --list owners")
      == CommandResult { stdout, stderr: left_whole_line("1", "B49, 50.0") }
  })
}

test "trees that are left whole are counted after the doubtful ones, and the tag is escaped"
    with scenarios {
  rows = List.filled_by(1203, i => "{i},Ueda,49.9,28,13\n").join("")
  trees = "{rows}\"B\u{1b}[1m\",Ueda,50,9.99,9\n{bent_trees}"

  // At this price, the two straight trees decide the plan.
  listed = beam_prices.replace("16000", "20000000")
  with_tool(() => {
    for option in ["--rules 1", "--rules 1 --list mill"] {
      result = run_on(trees, listed, beams_or_posts, option)
      expect result.exit_code == 0
      expect result.stderr
        == "cedars: check tree B\\x1b[1m: 50.0 cm thick and 9.99 m tall\n"
          + left_whole_line("1,205", "B\\x1b[1m, 50.0")
    }
  })
}

pub const curved_taper = "2.1x-2.2x^2+1.25x^3"
pub const curved_options = "--bark 4.5 --stump 30 --kerf 2 --rules 2"

pub const three_lengths = """
  length_cm,diameter_cm,price
  300,8,210
  300,14,640
  300,20,1350.50
  400,14,860
  400,20,2240
  400,28,4700
  600,22,4100
  600,30,9800
  """

test "the report follows the taper, bark, stump and kerf that are given" with scenarios {
  trees = "1,Aoki,16.2,14.5,0.5\n2,Aoki,24.5,,1\n3,Mori,31,22.3,1.5\n4,Mori,38.6,,0\n"
    + "5,Ueda,47,27.5,2\n"
  listed = "# From the stump up\n300 ...\n\n400 400 300... # posts\n600 400 300 ...\n"
  stdout = """
    Tree diameter  Logs from the stump up (cm)  Trees      Value
    under 47 cm    400 400 300 ...                  4  16,791.00
    47 cm and up   600 400 300 ...                  1  18,051.00

    Dots mean to repeat the last length.
    Stop before a log whose thin end, without bark or bow, would be under:
      8 cm for a log of 300 cm
      14 cm for a log of 400 cm
      22 cm for a log of 600 cm

    Owner        Trees  Estimated heights   Proceeds
    Aoki             2                  1   2,140.00
    Mori             2                  1  14,651.00
    Ueda             1                  0  18,051.00

    Whole stand      5                  2  34,842.00

    Cutting each tree by its own best pattern would earn 1,151.50 more.

    """
  with_tool(() => {
    expect run_on(trees, three_lengths, listed, curved_options, taper: curved_taper)
      == CommandResult { stdout, stderr: left_whole_line("1", "1, 16.2") }
  })
}

test "felling, hauling and the road are all among an owner's costs" with scenarios {
  trees = "1,Aoki,30,22,0\n=2,\"Mori, K\",30,22,0\n3,-Ueda,24,19,0\n4,Abe,12,11,0\n"
  stdout = """
    owner,trees,estimated_heights,proceeds,volume_m3,sales,costs,road
    Aoki,1,0,-109.63,0.472,5664.00,5773.63,1397.63
    "Mori, K",1,0,-109.63,0.472,5664.00,5773.63,1397.63
    "'-Ueda","1","0","-352.74","0.238","2856.00","3208.74","704.74"
    Abe,1,0,-600.00,0.000,0.00,600.00,0.00

    """
  with_tool(() => {
    expect run_on(
      trees,
      one_rate,
      "400 ...\n",
      "--felling 600 --hauling 8000 --road 3500 --list owners",
    ) == CommandResult { stdout }
  })
}

test "a tree's loss is in quotes only if its tag or its owner puts the row in them" with scenarios {
  trees = "1,Aoki,30,22,0\n=2,Mori,12,11,0\n3,-Ueda,24,19,0\n4,Abe,12,11,0\n"
  stdout = """
    tree,owner,diameter_cm,height_cm,height_source,pattern,logs,logs_cm,saw_cuts_cm,stump_cm,top_cm,value,volume_m3,sales,costs
    1,Aoki,30.0,2200,measured,400 ...,3,1200,4,20,976,5064.00,0.472,5664.00,600.00
    "'=2","Mori","12.0","1100","measured","400 ...","0","0","1","20","1079","-600.00","0.000","0.00","600.00"
    "3","'-Ueda","24.0","1900","measured","400 ...","2","800","3","20","1077","2256.00","0.238","2856.00","600.00"
    4,Abe,12.0,1100,measured,400 ...,0,0,1,20,1079,-600.00,0.000,0.00,600.00

    """
  with_tool(() => {
    expect run_on(trees, one_rate, "400 ...\n", "--felling 600 --list trees")
      == CommandResult { stdout }
  })
}

test "of equal parts of the road, the first owner's gets the odd hundredth" with scenarios {
  trees = "1,Mori,12,11,0\n2,Aoki,12,11,0\n3,Aoki,12,11,0\n4,Ueda,12,11,0\n"
  stdout = """
    owner,trees,estimated_heights,proceeds,volume_m3,sales,costs,road
    Mori,1,0,-33.34,0.000,0.00,33.34,33.34
    Aoki,2,0,-33.33,0.000,0.00,33.33,33.33
    Ueda,1,0,-33.33,0.000,0.00,33.33,33.33

    """
  with_tool(() => {
    expect run_on(trees, one_rate, "400 ...\n", "--road 100 --list owners")
      == CommandResult { stdout }
  })
}

test "the mill's list has no log from a tree that's left whole" with scenarios {
  trees = "B47,Mori,50,28,0\nB48,Mori,50,,0\nB49,Ueda,50,,13\nB50,Ueda,50,28,13\n"
  listed = beam_prices.replace("16000", "26000")
  stdout = """
    length_cm,class_cm,logs,estimated_logs,volume_m3,sales
    600,16,4,2,1.396,10440.00
    600,30,2,1,1.920,52000.00

    """
  with_tool(() => {
    expect run_on(trees, listed, beams_or_posts, "--list mill")
      == CommandResult { stdout, stderr: left_whole_line("2", "B49, 50.0") }
  })
}

test "the tree that's named for a log that's too dear is the one that has it" with scenarios {
  listed = "length_cm,diameter_cm,price_per_m3\n400,8,20000000\n"
  with_tool(() => {
    expect run_on("B2,Aoki,60,19.3,0\nB3,Mori,61,19.3,0\n", listed, "400\n", "") == refused(
      1,
      "the pattern 400 would cut a log of 400 cm from tree B3, whose price would be over 20,000,000",
    )
  })
}

// The report's parts, apart from its table of owners.
fn without_owners(printed: Str) -> List<Str> {
  printed.split_text("\n\n")
    .filter(part => not part.starts_with("Owner") and not part.starts_with("Whole stand"))
}

test "the road changes nothing but the owners' figures" (
  first: ModelTree,
  others: List<ModelTree>,
  settings: ModelRun,
  road_cost: Price,
) with scenarios {
  costs = each("", " --felling 7 --hauling 30")
  with_tool(() => {
    plain = model_command([first] + others, settings) + costs
    roaded = "{plain} --road {road_cost}"
    expect without_owners(run_command(roaded).stdout) == without_owners(run_command(plain).stdout)

    // The lists may gain columns, which come last.
    for list in ["trees", "logs", "mill"] {
      before = run_command("{plain} --list {list}").stdout
      after = run_command("{roaded} --list {list}").stdout
      columns = before.lines()[0].split(',').count()
      expect after.lines().map(line => line.split(',').list()[..columns].join(","))
        == before.lines().map(line => "{line}")
    }
  })
}

test "the trees that get no log by the plan, but would by another pattern, are the model's" (
  first: ModelTree,
  others: List<ModelTree>,
  settings: ModelRun,
  terms: ModelTerms,
) with scenarios {
  // Good beams draw the plan toward a first log that many trees can't give.
  trees = [first] + others + List.filled_by(Sim.below(9), _ => ModelTree {
    is_anns: true,
    diameter: 12 + Sim.below(8),
    height: Sim.below(41),
    bend: sim.one_of([0, 0, 40]),
  })

  with_tool(() => {
    command = model_command(trees, settings, terms) + " --hauling {in_money(501 * terms.hauling)}"
    listed = run_command("{command} --list trees")

    var missed = List<Int>()
    for i, tree in trees {
      chosen = model_patterns.find(listed.stdout.lines()[1 + i].split(',').list()[5])
        else panic("the pattern is one of those listed")
      counts = List.filled_by(3, pattern => model_logs(tree, pattern, settings, terms).size)
      if counts[chosen] == 0 and counts.sum() > 0 { missed.push(i) }
    }

    last_line = match missed.sorted_by(i => -trees[i].diameter).first() {
      some(i) => left_whole_line("{missed.size}", "{i}, {in_cm(trees[i].diameter_mm())}")
      none => ""
    }

    doubts = listed.stderr.lines().filter(line => line.contains("check")).map(line => "{line}\n")
    expect listed.stderr == doubts.join("") + last_line
  })
}
