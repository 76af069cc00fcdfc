// How many decimals money and other numbers may be written with.
import sim
import server/scenarios { run_command }
import ../main { one_rate, one_tree, refused, run_on, usual, with_tool }

test "a cost has a price's range and decimals" with scenarios {
  with_tool(() => {
    for option in ["--felling", "--hauling", "--road"] {
      expect run_command("{usual} {option} 20000000").exit_code == 0
      for wrong in ["-1", "20000000.01", "1.005", "dear"] {
        result = run_command("{usual} {option} {wrong}")
        expect result.exit_code == 2 and result.stdout == "" and result.stderr.contains(option)
      }
    }
  })
}

test "a point between thousands isn't taken for a decimal point" with scenarios {
  pointed = "length_cm,diameter_cm,price_per_m3\n400,8,7000.00\n400,14,12.000\n"
  with_tool(() => {
    expect run_on(one_tree, pointed, "400 ...\n", "--list owners")
      == refused(1, "prices:3: price_per_m3: must be a number with at most 2 decimal places")
    result = run_on(one_tree, one_rate, "400 ...\n", "--road 9.000 --list owners")
    expect result.exit_code == 2 and result.stdout == "" and result.stderr.contains("--road")
  })
}

test "money is read as written if it has up to two decimals, and otherwise refused, wherever it is" (
  whole: u16,
) with scenarios {
  decimals = List.filled_by(Sim.below(6), _ => sim.one_of(["0", "0", "0", "5"])).join("")
  point = if decimals == "" { sim.one_of(["", "."]) } else { "." }
  written = "{sim.one_of(["", "+", "0"])}{whole}{point}{decimals}{sim.one_of(["", "", "e-0"])}"
  plain = "{whole}.{(decimals + "00").first_bytes(2)}"

  // A # stands for the amount.
  (price_text, options) = each<(Str, Str)>(
    ("length_cm,diameter_cm,price\n400,14,#", ""),
    ("length_cm,diameter_cm,price_per_m3\n400,14,\" # \"", ""),
    ("length_cm,diameter_cm,price,price_per_m3\n400,14, #,", ""),
    ("length_cm,diameter_cm,price,price_per_m3\n400,14,,#", ""),
    (one_rate, "--felling #"),
    (one_rate, "--hauling #"),
    (one_rate, "--road #"),
  )
  with_tool(() => {
    results = [written, plain].map(amount => {
      run_on(one_tree, price_text.replace("#", amount), "400 ...", options.replace("#", amount))
    })

    if decimals.size <= 2 {
      expect results[0].exit_code == 0 and results[0] == results[1]
    } else {
      (exit_code, place) = if options == "" { (1, "prices:2:") } else { (2, options.cut(' ').0) }
      expect results[0].exit_code == exit_code and results[0].stdout == ""
      expect results[0].stderr.starts_with("cedars: {place} ")
    }
  })
}

test "other numbers may have extra zeros" with scenarios {
  padded = "length_cm,diameter_cm,price_per_m3\n400.0,14.0,12000.00\n"
  with_tool(() => {
    expected = run_on("1,Aoki,30.5,22,1.5\n", one_rate, "400 ...", "--bark 4 --list logs")
    expect expected.exit_code == 0
    expect run_on("1,Aoki,30.500,22.000,1.500\n", padded, "400 ...", "--bark 4.000 --list logs")
      == expected
  })
}
