// The road, which the owners share.
import server/scenarios { CommandResult, run_command }
import ../main { five_trees, one_rate, rates, run_on, three_patterns, with_tool }
import ../prices { Price }
import ./model { ModelRun, ModelTree, model_command }

const like_trees = "1,Mori,30,22,0\n2,Aoki,30,22,0\n3,Mori,30,,0\n4,Mori,30,22,0\n"
const two_prices = "length_cm,diameter_cm,price\n400,14,860\n400,20,2240\n"

test "the road is among the owners' costs, but not in the bands or the last line" with scenarios {
  stdout = """
    Tree diameter  Logs from the stump up (cm)  Trees     Value
    under 24 cm    300 ...                          1   -545.00
    24 to 41.9 cm  400 400 300 ...                  3  6,053.09
    42 cm and up   400 ...                          1  6,414.05

    Dots mean to repeat the last length.
    Stop before a log whose thin end, without bark or bow, would be under:
      8 cm for a log of 300 cm
      14 cm for a log of 400 cm

    Owner        Trees  Estimated heights  Volume (m3)      Sales      Costs  Of which road  Proceeds
    Aoki             2                  0        0.323   3,863.03   4,753.00         969.00   -889.97
    Mori             2                  1        1.338  17,333.06  15,918.00       4,014.00  1,415.06
    Ueda             1                  0        1.220  16,774.05  14,020.00       3,660.00  2,754.05

    Whole stand      5                  1        2.881  37,970.14  34,691.00       8,643.00  3,279.14

    Cutting each tree by its own best pattern would earn 0.00 more.

    """
  with_tool(() => {
    expect run_on(five_trees, rates, three_patterns, "--felling 600 --hauling 8000 --road 8643")
      == CommandResult { stdout }
  })
}

test "an owner with no logs pays nothing for the road, however dear it is" with scenarios {
  stdout = """
    Tree diameter  Logs from the stump up (cm)  Trees      Value
    any            400 ...                          5  14,340.00

    Dots mean to repeat the last length.
    Stop before a log whose thin end, without bark or bow, would be under:
      14 cm for a log of 400 cm

    Owner        Trees  Estimated heights  Volume (m3)      Sales          Costs  Of which road        Proceeds
    Ueda             1                  0        0.000       0.00         300.00           0.00         -300.00
    Mori             3                  1        1.416  11,880.00  15,000,900.00  15,000,000.00  -14,989,020.00
    Aoki             1                  0        0.472   3,960.00   5,000,300.00   5,000,000.00   -4,996,340.00

    Whole stand      5                  1        1.888  15,840.00  20,001,500.00  20,000,000.00  -19,985,660.00

    Cutting each tree by its own best pattern would earn 0.00 more.

    """
  with_tool(() => {
    expect run_on(
      "0,Ueda,14,14,0\n{like_trees}",
      two_prices,
      "400 ...\n",
      "--felling 300 --road 20000000",
    ) == CommandResult { stdout }
  })
}

test "a road of 0 brings the columns for costs, and its own" with scenarios {
  stdout = """
    Tree diameter  Logs from the stump up (cm)  Trees     Value
    under 24 cm    300 ...                          1    495.00
    24 cm and up   400 400 300 ...                  1  3,368.03

    Dots mean to repeat the last length.
    Stop before a log whose thin end, without bark or bow, would be under:
      8 cm for a log of 300 cm
      8 cm for a log of 400 cm

    Owner        Trees  Estimated heights  Volume (m3)     Sales  Costs  Of which road  Proceeds
    Aoki             2                  0        0.323  3,863.03   0.00           0.00  3,863.03

    Whole stand      2                  0        0.323  3,863.03   0.00           0.00  3,863.03

    Cutting each tree by its own best pattern would earn 0.00 more.

    """
  with_tool(() => {
    expect run_on("1,Aoki,14,14,0\n2,Aoki,24,19,0\n", rates, three_patterns, "--road 0")
      == CommandResult { stdout }
  })
}

test "the owners of a stand with no volume pay for the road equally" with scenarios {
  trees = "1,Mori,5,3,0\n2,Aoki,5,3,0\n3,Aoki,5,3,0\n"
  with_tool(() => {
    expect run_on(trees, two_prices, "400", "--road 100.01").stdout.lines()[6..11] == [
      "Owner        Trees  Estimated heights  Volume (m3)  Sales   Costs  Of which road  Proceeds",
      "Mori             1                  0        0.000   0.00   50.01          50.01    -50.01",
      "Aoki             2                  0        0.000   0.00   50.00          50.00    -50.00",
      "",
      "Whole stand      3                  0        0.000   0.00  100.01         100.01   -100.01",
    ]
  })
}

test "of equal parts of the road, the first owner's gets the odd hundredth" with scenarios {
  trees = "1,Mori,12,11,0\n2,Aoki,12,11,0\n3,Aoki,12,11,0\n4,Ueda,12,11,0\n"
  stdout = """
    owner,trees,estimated_heights,proceeds,volume_m3,sales,costs,road
    Mori,1,0,-33.34,0.000,0.00,33.34,33.34
    Aoki,2,0,-33.33,0.000,0.00,33.33,33.33
    Ueda,1,0,-33.33,0.000,0.00,33.33,33.33

    """
  with_tool(() => {
    expect run_on(trees, one_rate, "400 ...\n", "--road 100 --list owners")
      == CommandResult { stdout }
  })
}

test "the road is charged to no tree or log, but their lists get the columns for costs"
    with scenarios {
  tree_list = """
    tree,owner,diameter_cm,height_cm,height_source,pattern,logs,logs_cm,saw_cuts_cm,stump_cm,top_cm,value,volume_m3,sales,costs
    1,Mori,30.0,2200,measured,400 ...,4,1600,5,20,575,6117.10,0.497,6117.10,0.00
    2,Aoki,30.0,2200,measured,400 ...,4,1600,5,20,575,6117.10,0.497,6117.10,0.00
    3,Mori,30.0,2200,estimated,400 ...,4,1600,5,20,575,6117.10,0.497,6117.10,0.00
    4,Mori,30.0,2200,measured,400 ...,4,1600,5,20,575,6117.10,0.497,6117.10,0.00

    """
  log_list = """
    tree,owner,height_source,log,start_cm,length_cm,thin_end_cm,bow_cm,class_cm,price,volume_m3,hauling
    3,Mori,measured,1,21,400,26.2,1.5,20,3220.00,0.230,0.00
    3,Mori,measured,2,422,400,20.3,1.5,14,1419.06,0.129,0.00
    3,Mori,measured,3,823,400,14.3,1.5,8,399.00,0.057,0.00

    """
  with_tool(() => {
    expect run_on(like_trees, rates, "400 ...\n", "--road 10000 --list trees")
      == CommandResult { stdout: tree_list }
    expect run_on("3,Mori,30.5,22,1.5\n", rates, "400 ...\n", "--road 1234.56 --list logs")
      == CommandResult { stdout: log_list }
  })
}

test "with a road, the list of owners ends with their parts of it" with scenarios {
  alone = """
    owner,trees,estimated_heights,proceeds,volume_m3,sales,costs,road
    Mori,3,1,4380.00,1.416,11880.00,7500.00,7500.00
    Aoki,1,0,1460.00,0.472,3960.00,2500.00,2500.00

    """
  hauled = """
    owner,trees,estimated_heights,proceeds,volume_m3,sales,costs,road
    Aoki,2,0,468.30,0.323,3863.03,3394.73,810.73
    Mori,2,1,3270.68,1.338,17333.06,14062.38,3358.38
    Ueda,1,0,3951.85,1.220,16774.05,12822.20,3062.20

    """
  with_tool(() => {
    expect run_on(like_trees, two_prices, "400 ...\n", "--road 10000 --list owners")
      == CommandResult { stdout: alone }
    expect run_on(five_trees, rates, three_patterns, "--hauling 8000 --road 7231.31 --list owners")
      == CommandResult { stdout: hauled }
  })
}

test "felling, hauling and the road are all among an owner's costs" with scenarios {
  trees = "1,Aoki,30,22,0\n=2,\"Mori, K\",30,22,0\n3,-Ueda,24,19,0\n4,Abe,12,11,0\n"
  stdout = """
    owner,trees,estimated_heights,proceeds,volume_m3,sales,costs,road
    Aoki,1,0,-109.63,0.472,5664.00,5773.63,1397.63
    "Mori, K",1,0,-109.63,0.472,5664.00,5773.63,1397.63
    "'-Ueda","1","0","-352.74","0.238","2856.00","3208.74","704.74"
    Abe,1,0,-600.00,0.000,0.00,600.00,0.00

    """
  with_tool(() => {
    expect run_on(
      trees,
      one_rate,
      "400 ...\n",
      "--felling 600 --hauling 8000 --road 3500 --list owners",
    ) == CommandResult { stdout }
  })
}

test "a loss from the road has its sign on the proceeds, whoever's it is" with scenarios {
  trees = "1,Aoki,20,12,0\n2,\"Mori, K\",20,12,0\n3,Abe,5,3,0\n4,-Ueda,20,12,0\n"
  stdout = """
    owner,trees,estimated_heights,proceeds,volume_m3,sales,costs,road
    Aoki,1,0,-141.98,0.078,858.03,1000.01,1000.01
    "Mori, K",1,0,-141.97,0.078,858.03,1000.00,1000.00
    Abe,1,0,0.00,0.000,0.00,0.00,0.00
    "'-Ueda","1","0","-141.97","0.078","858.03","1000.00","1000.00"

    """
  with_tool(() => {
    expect run_on(trees, rates, "400", "--road 3000.01 --list owners") == CommandResult { stdout }
  })
}

// The report's parts, apart from its table of owners.
fn without_owners(printed: Str) -> List<Str> {
  printed.split_text("\n\n")
    .filter(part => not part.starts_with("Owner") and not part.starts_with("Whole stand"))
}

test "the road changes nothing but the owners' figures" (
  first: ModelTree,
  others: List<ModelTree>,
  settings: ModelRun,
  road_cost: Price,
) with scenarios {
  costs = each("", " --felling 7 --hauling 30")
  with_tool(() => {
    plain = model_command([first] + others, settings) + costs
    roaded = "{plain} --road {road_cost}"
    expect without_owners(run_command(roaded).stdout) == without_owners(run_command(plain).stdout)

    // The lists may gain columns, which come last.
    for list in ["trees", "logs", "mill"] {
      before = run_command("{plain} --list {list}").stdout
      after = run_command("{roaded} --list {list}").stdout
      columns = before.lines()[0].split(',').count()
      expect after.lines().map(line => line.split(',').list()[..columns].join(","))
        == before.lines().map(line => "{line}")
    }
  })
}
