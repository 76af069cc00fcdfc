// Ditto marks, which could hide rows or be paid as owners.
import server/scenarios { CommandResult }
import ../main { field_prices, noted_header, one_rate, refused, run_on, spans_lines, with_tool }
import ../samples { tree_header }

test "ditto marks are refused, where they would hide trees or prices" with scenarios {
  in_notes = """
    1,Aoki,30,20,0,deer damage
    2,Aoki,31,21,0,"
    3,Aoki,32,22,0,
    4,Mori,32,22,0,"
    5,Mori,33,22,0,

    """
  crlf_header = tree_header.replace("\n", "\r\n")
  in_owners = "1,Aoki,30,20,0\r\n\r\n2,\",31,21,0\r\n3,\",32,22,0\r\n4,Mori,33,22,0\r\n"
  in_prices = """
    length_cm,diameter_cm,price,note
    400,10,360,posts
    400,14,860,"
    400,18,1680,
    400,24,3690,"

    """
  with_tool(() => {
    expect run_on(in_notes, field_prices, "400 ...\n", "--list owners", header: noted_header)
      == spans_lines("trees:3")
    expect run_on(in_owners, field_prices, "400 ...\n", "--list owners", header: crlf_header)
      == spans_lines("trees:4")
    expect run_on("1,Aoki,30,20,0\n", in_prices, "400 ...\n", "--list owners")
      == spans_lines("prices:3")
  })
}

test "a ditto mark isn't paid as an owner" with scenarios {
  trees = "1,Aoki,30,22,0\n2,\u{3003},30,22,0\n3,Mori,30,22,0\n4,同上,30,22,0\n"
  with_tool(() => {
    expect run_on(trees, one_rate, "400 ...\n", "--list owners")
      == refused(1, "trees:3: owner: is a ditto mark, so write the name out")
  })
}

test "a ditto mark may be in a longer name, or in another column" with scenarios {
  trees = "1,Aoki,30.50,22.000,1.50,deer damage\n2,同上組合,30,22,0,\u{3003}\n"
  stdout = """
    owner,trees,estimated_heights,proceeds,volume_m3,sales,costs,road
    Aoki,1,0,3919.19,0.359,4308.00,388.81,388.81
    同上組合,1,0,5152.81,0.472,5664.00,511.19,511.19

    """
  with_tool(() => {
    listed = one_rate.replace("12000", "12000.00")
    expect run_on(trees, listed, "400 ...\n", "--road 900.0 --list owners", header: noted_header)
      == CommandResult { stdout }
  })
}
