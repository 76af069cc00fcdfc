// Rates by the cubic meter, felling and hauling, and which classes pay.
import server/scenarios { CommandResult }
import ../main { five_trees, one_tree, rates, run_on, three_patterns, with_tool }

test "a log in a class with a rate fetches that for its own volume" with scenarios {
  stdout = """
    tree,owner,height_source,log,start_cm,length_cm,thin_end_cm,bow_cm,class_cm,price
    3,Mori,measured,1,21,400,26.2,1.5,20,3220.00
    3,Mori,measured,2,422,400,20.3,1.5,14,1419.06
    3,Mori,measured,3,823,400,14.3,1.5,8,399.00

    """
  with_tool(() => {
    expect run_on("3,Mori,30.5,22,1.5\n", rates, "400 ...\n", "--list logs")
      == CommandResult { stdout }
  })
}

test "with costs, the report gives what's kept, and limits that pay" with scenarios {
  stdout = """
    Tree diameter  Logs from the stump up (cm)  Trees     Value
    under 24 cm    300 ...                          1   -545.00
    24 to 41.9 cm  400 400 300 ...                  3  6,053.09
    42 cm and up   400 ...                          1  6,414.05

    Dots mean to repeat the last length.
    Stop before a log whose thin end, without bark or bow, would be under:
      8 cm for a log of 300 cm
      14 cm for a log of 400 cm

    Owner        Trees  Estimated heights  Volume (m3)      Sales      Costs   Proceeds
    Aoki             2                  0        0.323   3,863.03   3,784.00      79.03
    Mori             2                  1        1.338  17,333.06  11,904.00   5,429.06
    Ueda             1                  0        1.220  16,774.05  10,360.00   6,414.05

    Whole stand      5                  1        2.881  37,970.14  26,048.00  11,922.14

    Cutting each tree by its own best pattern would earn 0.00 more.

    """
  with_tool(() => {
    expect run_on(five_trees, rates, three_patterns, "--felling 600 --hauling 8000")
      == CommandResult { stdout }
  })
}

test "a length may not pay at all, and a stand may lose money" with scenarios {
  trees = "1,Aoki,14,14,0\n3,Mori,30.5,22,1.5\n"
  listed = "length_cm,diameter_cm,price\n400,14,860\n400,20,2240\n200,8,70\n200,14,240\n"
  stdout = """
    Tree diameter  Logs from the stump up (cm)  Trees   Value
    any            400 400 200 ...                  2  -13.19

    Dots mean to repeat the last length.
    Stop before a log whose thin end, without bark or bow, would be under:
      (no log of 200 cm pays, so stop before it)
      14 cm for a log of 400 cm

    Owner        Trees  Estimated heights  Volume (m3)     Sales     Costs  Proceeds
    Aoki             1                  0        0.000      0.00    300.00   -300.00
    Mori             1                  0        0.359  3,100.00  2,813.19    286.81

    Whole stand      2                  0        0.359  3,100.00  3,113.19    -13.19

    Cutting each tree by its own best pattern would earn 0.00 more.

    """
  with_tool(() => {
    expect run_on(trees, listed, "400 400 200 ...\n", "--felling 300 --hauling 7000.55")
      == CommandResult { stdout }
  })
}

test "a class whose volume rounds to 0 doesn't pay just for that" with scenarios {
  listed = "length_cm,diameter_cm,price_per_m3\n400,1,3000\n400,14,12000\n"
  stdout = """
    Tree diameter  Logs from the stump up (cm)  Trees     Value
    any            400 ...                          1  1,888.00

    Dots mean to repeat the last length.
    Stop before a log whose thin end, without bark or bow, would be under:
      14 cm for a log of 400 cm

    Owner        Trees  Estimated heights  Volume (m3)     Sales     Costs  Proceeds
    Aoki             1                  0        0.472  5,664.00  3,776.00  1,888.00

    Whole stand      1                  0        0.472  5,664.00  3,776.00  1,888.00

    Cutting each tree by its own best pattern would earn 0.00 more.

    """
  with_tool(() => {
    expect run_on(one_tree, listed, "400 ...\n", "--hauling 8000") == CommandResult { stdout }
  })
}

test "a price pays from just the exact hauling of its class's thinnest log" with scenarios {
  // Logs of 8 cm cost 204.80 and 153.60 to haul, before their volumes are rounded.
  listed = "length_cm,diameter_cm,price\n400,1,0\n400,8,204.79\n400,14,860\n400,20,2240\n"
    + "300,1,0\n300,8,153.60\n"
  stdout = """
    Tree diameter  Logs from the stump up (cm)  Trees   Value
    any            400 400 400 300 ...              1  145.60

    Dots mean to repeat the last length.
    Stop before a log whose thin end, without bark or bow, would be under:
      8 cm for a log of 300 cm
      14 cm for a log of 400 cm

    Owner        Trees  Estimated heights  Volume (m3)     Sales     Costs  Proceeds
    Aoki             1                  0        0.496  4,113.60  3,968.00    145.60

    Whole stand      1                  0        0.496  4,113.60  3,968.00    145.60

    Cutting each tree by its own best pattern would earn 0.00 more.

    """
  with_tool(() => {
    expect run_on(one_tree, listed, "400 400 400 300 ...\n", "--hauling 8000")
      == CommandResult { stdout }
  })
}

test "with costs, the lists of trees and owners end with their accounts" with scenarios {
  trees = "1,Aoki,9,10,0\n2,Aoki,24,,0\n3,Mori,30.5,22,1.5\n"
  tree_list = """
    tree,owner,diameter_cm,height_cm,height_source,pattern,logs,logs_cm,saw_cuts_cm,stump_cm,top_cm,value,volume_m3,sales,costs
    1,Aoki,9.0,1000,measured,400 ...,0,0,1,20,979,-450.25,0.000,0.00,450.25
    2,Aoki,24.0,1964,estimated,400 ...,3,1200,4,20,740,2871.78,0.270,3322.03,450.25
    3,Mori,30.5,2200,measured,400 ...,3,1200,4,20,976,4587.81,0.416,5038.06,450.25

    """
  owner_list = """
    owner,trees,estimated_heights,proceeds,volume_m3,sales,costs
    Aoki,2,0,3777.00,0.347,3777.00,0.00
    Mori,2,1,17764.00,1.398,17764.00,0.00
    Ueda,1,0,16998.05,1.252,16998.05,0.00

    """
  with_tool(() => {
    expect run_on(trees, rates, "400 ...\n", "--felling 450.25 --list trees")
      == CommandResult { stdout: tree_list }
    expect run_on(five_trees, rates, three_patterns, "--hauling 0 --list owners")
      == CommandResult { stdout: owner_list }
  })
}

test "with costs, the list of logs ends with volume and hauling, even for a log that loses"
    with scenarios {
  listed =
    "length_cm,diameter_cm,price,price_per_m3\n400,8,150,\n400,14,,8000\n400,20,2240,\n400,32,0,\n"
  stdout = """
    tree,owner,height_source,log,start_cm,length_cm,thin_end_cm,bow_cm,class_cm,price,volume_m3,hauling
    5,Ueda,measured,1,21,400,37.0,0.0,32,0.00,0.547,4376.00
    5,Ueda,measured,2,422,400,30.2,0.0,20,2240.00,0.360,2880.00
    5,Ueda,measured,3,823,400,23.4,0.0,20,2240.00,0.211,1688.00
    5,Ueda,measured,4,1224,400,16.5,0.0,14,816.00,0.102,816.00

    """
  with_tool(() => {
    expect run_on("5,Ueda,42,26,0\n", listed, "400 ...\n", "--hauling 8000 --list logs")
      == CommandResult { stdout }
  })
}
