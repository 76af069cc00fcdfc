// The warnings about trees whose field notes should be checked.
import server/scenarios
import ../main { field_prices, owners_listed, run_on, with_tool }

test "a doubtful tree is priced, and named in the form for its case" with scenarios {
  mistyped = "B16,Aoki,31,21,0\nB17,Aoki,305,20,0\nB18,Mori,28,19,0\n"
  far_off = "C2,Aoki,60,32,0\nC3,Aoki,48.5,29,0\nC4,Mori,14,,0\nC5,Mori,50,,0\n"
  with_tool(() => {
    expect run_on(mistyped, field_prices, "400 ...\n", "--list owners")
      == owners_listed("Aoki,2,0,20490.00\nMori,1,0,2900.00\n", [
        "check tree B17: 305.0 cm thick and 20.00 m tall",
      ])
    expect run_on(far_off, field_prices, "400 ...\n", "--list owners")
      == owners_listed("Aoki,2,0,30910.00\nMori,2,2,14330.00\n", [
        "check tree C4: 14.0 cm thick, but heights were measured only from 48.5 to 60.0 cm",
      ])
  })
}

test "after 20 doubtful trees, the others are counted" with scenarios {
  (count, proceeds, ending) = each<(Int, Str, List<Text>)>(
    (20, "164800.00", []),
    (21, "173040.00", ["and 1 more to check"]),
    (1225, "10094000.00", ["and 1,205 more to check"]),
  )
  rows = List.filled_by(count, i => "{i + 2},Mori,40.1,,0\n").join("")
  named = List.filled_by(20, i => {
    "check tree {i + 2}: 40.1 cm thick, but heights were measured only from 30.0 to 30.0 cm"
  })

  with_tool(() => {
    expect run_on("1,Aoki,30,20,0\n{rows}", field_prices, "400 ...\n", "--list owners")
      == owners_listed("Aoki,1,0,5730.00\nMori,{count},{count},{proceeds}\n", named + ending)
  })
}

test "a warning has the whole tag, which can't act on a terminal" with scenarios {
  long = "n".repeat(2000)
  with_tool(() => {
    expect run_on(
      "\"木 7,\u{1b}[1m{long}\",Aoki,305,20,0",
      field_prices,
      "400 ...\n",
      "--list owners",
    ).stderr == "cedars: check tree 木 7,\\x1b[1m{long}: 305.0 cm thick and 20.00 m tall\n"
  })
}
