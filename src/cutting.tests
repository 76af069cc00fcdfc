// This cone loses 1 mm of diameter in every 6 cm.
const tree = Trunk { diameter_mm: 300, height_cm: 1930, bend_mm: 0 }
const fours = Pattern { lengths_cm: [400], repeats_last: true }

fn cone(price_rows: Str, stump_cm: StumpCm = 20, kerf_cm: KerfCm = 1) -> Conditions {
  price_list = PriceList.parse("length_cm,diameter_cm,price\n{price_rows}")
  Conditions { taper: Taper.parse("x", 0), price_list, stump_cm, kerf_cm }
}

test "a tree that was worked out by hand" {
  cutting = cut(tree, fours, cone("400,10,5\n400,18,12\n400,24,20.50\n400,26,30"))
  expect cutting.logs.map(log => (log.start_cm, log.thin_end_mm, log.class.diameter_cm))
    == [(21, 251, 24), (422, 184, 18), (823, 117, 10)]
  expect (cutting.stump_cm, cutting.saw_cuts_cm, cutting.top_cm) == (20, 4, 706)
  expect cutting.value() == 37.50
}

test "a log exactly on a class's edge is in it, and one that ends 1 cm higher isn't" {
  rows = "700,19,1\n700,20,2"
  pattern = Pattern { lengths_cm: [700] }
  expect cut(tree, pattern, cone(rows, stump_cm: 29)).value() == 2
  expect cut(tree, pattern, cone(rows, stump_cm: 30)).value() == 1
}

test "a bend costs a long log more than a short one" {
  expect [bow_mm(41, 200), bow_mm(41, 400), bow_mm(41, 600), bow_mm(0, 600)] == [11, 41, 93, 0]

  conditions = cone("400,23,10\n400,24,20")
  expect cut(Trunk { ..tree, bend_mm: 11 }, fours, conditions).value() == 20
  expect cut(Trunk { ..tree, bend_mm: 12 }, fours, conditions).value() == 10
}

test "cutting stops at the first log that the mill wouldn't buy" {
  cutting = cut(tree, Pattern { lengths_cm: [600, 300] }, cone("600,30,50\n300,1,5"))
  expect cutting.logs.is_empty() and cutting.saw_cuts_cm == 1 and cutting.top_cm == 1909
}

test "a log needs room for the saw cut above it" {
  conditions = Conditions { ..cone("400,1,5"), taper: Taper.parse("1 + x", 0) }
  expect cut(Trunk { ..tree, height_cm: 422 }, fours, conditions).top_cm == 0
  expect cut(Trunk { ..tree, height_cm: 421 }, fours, conditions).top_cm == 400
}

test "the shortest tree has room for the highest stump" {
  cutting = cut(Trunk { ..tree, height_cm: 131 }, fours, cone("400,1,5", 120, 10))
  expect cutting.logs.is_empty() and cutting.top_cm == 1
}

test "felling is charged once, even for a tree with no log" {
  conditions = Conditions { ..cone("400,18,12\n400,24,20.50"), costs: Costs { felling: 40 } }
  cutting = cut(tree, fours, conditions)
  expect cutting.account() == Account { volume: 0.379, sales: 32.50, costs: 40 }
  expect cutting.value() == -7.50
  expect cut(Trunk { ..tree, height_cm: 131 }, fours, conditions).account() == Account { costs: 40 }
}

test "cutting stops under the limit, and a log that reaches it is cut even at a loss" {
  rows = "400,10,5\n400,18,12.90\n400,24,0"
  cutting = cut(tree, fours, Conditions { ..cone(rows), costs: Costs { hauling: 100 } })
  expect cutting.logs.map(log => (log.sale.price, log.sale.hauling))
    == [(0, 25), (12.90, 12.90), (5, 4.80)]

  // The first class doesn't pay here, and none does at a higher rate.
  dearer = "400,10,3.99\n400,18,12.96\n400,24,0"
  expect cut(tree, fours, Conditions { ..cone(dearer), costs: Costs { hauling: 100 } }).value()
    == -24.94
  expect cut(tree, fours, Conditions { ..cone(dearer), costs: Costs { hauling: 101 } }).logs
    .is_empty()
}
