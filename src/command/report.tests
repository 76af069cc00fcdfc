// The crew's instructions and the owners' table.
import server/scenarios { CommandResult, run_command, write_file }
import ../main {
  curved_options, curved_taper, left_whole_line, run_on, three_lengths, usual, usual_warnings,
  with_tool,
}
import ../samples { tree_header }

test "the report on a stand that was worked out by hand" with scenarios {
  expected = """
    Tree diameter  Logs from the stump up (cm)  Trees     Value
    under 24 cm    300 ...                          2  1,200.00
    24 to 29.9 cm  400                              1  1,400.00
    30 cm and up   600                              3  5,001.00

    Dots mean to repeat the last length.
    Stop before a log whose thin end, without bark or bow, would be under:
      14 cm for a log of 300 cm
      19 cm for a log of 400 cm
      20 cm for a log of 600 cm

    Owner        Trees  Estimated heights  Proceeds
    Ann              2                  0  2,500.50
    Bo               2                  1  3,700.50
    Cy               2                  0  1,400.00

    Whole stand      6                  1  7,601.00

    Cutting each tree by its own best pattern would earn 1,200.00 more.

    """
  with_tool(() => {
    expect run_command(usual) == CommandResult { stdout: expected, stderr: usual_warnings }
  })
}

test "the report follows the taper, bark, stump and kerf that are given" with scenarios {
  trees = "1,Aoki,16.2,14.5,0.5\n2,Aoki,24.5,,1\n3,Mori,31,22.3,1.5\n4,Mori,38.6,,0\n"
    + "5,Ueda,47,27.5,2\n"
  listed = "# From the stump up\n300 ...\n\n400 400 300... # posts\n600 400 300 ...\n"
  stdout = """
    Tree diameter  Logs from the stump up (cm)  Trees      Value
    under 47 cm    400 400 300 ...                  4  16,791.00
    47 cm and up   600 400 300 ...                  1  18,051.00

    Dots mean to repeat the last length.
    Stop before a log whose thin end, without bark or bow, would be under:
      8 cm for a log of 300 cm
      14 cm for a log of 400 cm
      22 cm for a log of 600 cm

    Owner        Trees  Estimated heights   Proceeds
    Aoki             2                  1   2,140.00
    Mori             2                  1  14,651.00
    Ueda             1                  0  18,051.00

    Whole stand      5                  2  34,842.00

    Cutting each tree by its own best pattern would earn 1,151.50 more.

    """
  with_tool(() => {
    expect run_on(trees, three_lengths, listed, curved_options, taper: curved_taper)
      == CommandResult { stdout, stderr: left_whole_line("1", "1, 16.2") }
  })
}

test "one rule covers trees of any size" with scenarios {
  with_tool(() => {
    expect run_command("{usual} --rules 1").stdout.lines()[1].words().list()
      == ["any", "300", "...", "6", "7,200.00"]
  })
}

test "the crew gets as many rules as pay, up to the number asked for" with scenarios {
  // Each tree's first log is one class above the last tree's, and the two lengths pay in turn.
  var trees = "", listed = "length_cm,diameter_cm,price\n"
  for cm in 10..50 {
    trees.add("{cm},Ann,{cm}.9,100,0\n")
    listed.add("120,{cm},{cm % 2}\n121,{cm},{1 - cm % 2}\n")
  }

  with_tool(() => {
    for (limit, rules, forgone) in [(18, 18, 11), (40, 40, 0), (99, 40, 0)] {
      printed = run_on(trees, listed, "120\n121\n", "--rules {limit}").stdout
      expect printed.lines().find("") == 1 + rules
      expect printed.ends_with("would earn {forgone}.00 more.\n")
    }
  })
}

test "a stand with nothing to sell still has a plan, and a header for its logs" with scenarios {
  with_tool(() => {
    write_file("trees", "{tree_header}1,Ann,5,3,0")
    expect run_command(usual).stdout.contains("\nany ")
    expect run_command("{usual} --list logs").stdout.lines().size == 1
  })
}

test "large volumes and losses have commas" with scenarios {
  listed = "length_cm,diameter_cm,price\n6000,1,0.01\n6000,2,0\n"
  with_tool(() => {
    printed = run_on("1,Aoki,1000,120,0", listed, "6000", "--felling 123456 --hauling 1").stdout
    expect printed.lines()[7].words().list()[1..]
      == ["1", "0", "1,518.054", "0.00", "124,974.05", "-124,974.05"]
  })
}
