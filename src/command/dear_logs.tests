// Runs that are refused for a log whose price or hauling is over 20,000,000.
import server/scenarios
import ../main { owners_listed, refused, run_on, with_tool }

test "a run is refused just if some pattern would cut a log that's too dear" with scenarios {
  // A log of 400 cm from the stump is scaled at 50 cm from B2 and at 51 cm from B3.
  (trees, thicker) = ("B1,Aoki,30,19.3,0\nB2,Aoki,60,19.3,0\n", "B3,Mori,61,,0\n")
  listed = "length_cm,diameter_cm,price,price_per_m3\n400,8,,20000000\n50,8,20000000,\n60,90,1,\n"
  with_tool(() => {
    expect run_on(trees, listed, "400", "--list owners")
      == owners_listed("Aoki,2,0,25000000.00\n", [])

    // The first pattern earns more, so the second would never be chosen.
    expect run_on(trees + thicker, listed, "50 ...\n400", "") == refused(
      1,
      "the pattern 400 would cut a log of 400 cm from tree B3, whose price would be over 20,000,000",
    )

    // Cutting stops below the dear log, or it's in a class for oversize logs.
    giant = "B4,Mori,70,19.3,0\n"
    expect run_on(giant, listed, "60 400", "--list owners") == owners_listed("Mori,1,0,0.00\n", [])
    expect run_on(giant, "{listed}400,51,7,\n", "400", "--list owners")
      == owners_listed("Mori,1,0,7.00\n", [])
  })
}

test "the tree that's named for a log that's too dear is the one that has it" with scenarios {
  listed = "length_cm,diameter_cm,price_per_m3\n400,8,20000000\n"
  with_tool(() => {
    expect run_on("B2,Aoki,60,19.3,0\nB3,Mori,61,19.3,0\n", listed, "400\n", "") == refused(
      1,
      "the pattern 400 would cut a log of 400 cm from tree B3, whose price would be over 20,000,000",
    )
  })
}

test "a run is refused for a log's hauling too, but only if that log would be cut" with scenarios {
  (tree, listed) = ("B3,Mori,61,19.3,0\n", "length_cm,diameter_cm,price\n400,8,")
  with_tool(() => {
    expect run_on(tree, "{listed}512000", "400", "--hauling 20000000") == refused(
      1,
      "the pattern 400 would cut a log of 400 cm from tree B3, whose hauling would be over 20,000,000",
    )
    expect run_on(tree, "{listed}511999.99", "400", "--hauling 20000000").exit_code == 0
  })
}
