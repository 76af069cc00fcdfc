// The lists in CSV, and how they write names and losses.
import server/scenarios { CommandResult, run_command, write_file }
import ../main {
  five_trees, one_rate, rates, run_on, three_patterns, usual, usual_warnings, with_tool,
}
import ../samples { tree_header }

test "the lists of trees, logs and owners" with scenarios {
  tree_list = """
    tree,owner,diameter_cm,height_cm,height_source,pattern,logs,logs_cm,saw_cuts_cm,stump_cm,top_cm,value
    1,Ann,30.9,1930,measured,600,1,600,2,20,1308,2500.50
    2,Bo,20.0,1930,measured,300 ...,2,600,3,20,1307,1200.00
    3,Bo,30.0,1930,estimated,600,1,600,2,20,1308,2500.50
    4,Ann,30.5,1930,measured,600,0,0,1,20,1909,0.00
    5,Cy,8.0,1930,measured,300 ...,0,0,1,20,1909,0.00
    6,Cy,24.5,1930,measured,400,1,400,2,20,1508,1400.00

    """
  log_list = """
    tree,owner,height_source,log,start_cm,length_cm,thin_end_cm,bow_cm,class_cm,price
    1,Ann,measured,1,21,600,22.4,0.0,20,2500.50
    2,Bo,measured,1,21,300,17.8,0.0,14,600.00
    2,Bo,measured,2,322,300,14.5,0.0,14,600.00
    3,Bo,estimated,1,21,600,21.8,0.0,20,2500.50
    6,Cy,measured,1,21,400,20.5,0.4,19,1400.00

    """
  owner_list = """
    owner,trees,estimated_heights,proceeds
    Ann,2,0,2500.50
    Bo,2,1,3700.50
    Cy,2,0,1400.00

    """
  with_tool(() => {
    for (list, stdout) in [("trees", tree_list), ("logs", log_list), ("owners", owner_list)] {
      expect run_command("{usual} --list {list}")
        == CommandResult { stdout, stderr: usual_warnings }
    }
  })
}

test "the mill's list has a row for each class that gets a log, with or without costs"
    with scenarios {
  hauled = """
    length_cm,class_cm,logs,estimated_logs,volume_m3,sales
    300,8,6,1,0.209,1881.00
    300,16,2,2,0.196,2352.00
    400,14,3,0,0.309,3399.14
    400,20,7,2,2.167,30338.00

    """
  plain = """
    length_cm,class_cm,logs,estimated_logs,volume_m3,sales
    300,14,2,0,0.144,1200.00
    400,19,1,0,0.160,1400.00
    600,20,2,1,0.554,5001.00

    """
  with_tool(() => {
    expect run_command("{usual} --list mill")
      == CommandResult { stdout: plain, stderr: usual_warnings }
    expect run_on(five_trees, rates, three_patterns, "--hauling 8000 --list mill")
      == CommandResult { stdout: hauled }
    expect run_on(five_trees, rates, three_patterns, "--hauling 20000 --list mill").stdout
      == hauled.lines()[0] + "\n"
  })
}

test "an owner's name can't run in a spreadsheet or a terminal" with scenarios {
  with_tool(() => {
    write_file("trees", "{tree_header}1,\"=A1,\u{1b}\",5,3,0")
    expect run_command("{usual} --list owners").stdout.contains("\n\"'=A1,")
    expect run_command(usual).stdout.contains("\n=A1,\u{fffd} ")
  })
}

test "a loss gets no mark and no quotes of its own, whoever's it is" with scenarios {
  trees = "1,Aoki,5,3,0\n2,\"Mori, K\",5,3,0\n3,-Ueda,5,3,0\n4,森,20,12,0\n5,-7,5,3,0\n"
  stdout = """
    owner,trees,estimated_heights,proceeds,volume_m3,sales,costs
    Aoki,1,0,-120.00,0.000,0.00,120.00
    "Mori, K",1,0,-120.00,0.000,0.00,120.00
    "'-Ueda","1","0","-120.00","0.000","0.00","120.00"
    森,1,0,738.03,0.078,858.03,120.00
    "-7","1","0","-120.00","0.000","0.00","120.00"

    """
  with_tool(() => {
    expect run_on(trees, rates, "400", "--felling 120 --list owners") == CommandResult { stdout }
  })
}

test "a tree's loss is in quotes only if its tag or its owner puts the row in them" with scenarios {
  trees = "1,Aoki,30,22,0\n=2,Mori,12,11,0\n3,-Ueda,24,19,0\n4,Abe,12,11,0\n"
  stdout = """
    tree,owner,diameter_cm,height_cm,height_source,pattern,logs,logs_cm,saw_cuts_cm,stump_cm,top_cm,value,volume_m3,sales,costs
    1,Aoki,30.0,2200,measured,400 ...,3,1200,4,20,976,5064.00,0.472,5664.00,600.00
    "'=2","Mori","12.0","1100","measured","400 ...","0","0","1","20","1079","-600.00","0.000","0.00","600.00"
    "3","'-Ueda","24.0","1900","measured","400 ...","2","800","3","20","1077","2256.00","0.238","2856.00","600.00"
    4,Abe,12.0,1100,measured,400 ...,0,0,1,20,1079,-600.00,0.000,0.00,600.00

    """
  with_tool(() => {
    expect run_on(trees, one_rate, "400 ...\n", "--felling 600 --list trees")
      == CommandResult { stdout }
  })
}
