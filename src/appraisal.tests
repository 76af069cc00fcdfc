import ./taper { Taper }

// Each tree is a cone that loses a tenth of its diameter in every 180 cm.
fn survey_of(tree_rows: Str) -> Survey {
  price_list = PriceList.parse("length_cm,diameter_cm,price\n300,14,6\n600,20,15\n")
  Survey {
    trees: stand.parse("tree,owner,diameter_cm,height_m,bend_cm\n{tree_rows}"),
    patterns: patterns.parse("300\n600\n", price_list),
    conditions: Conditions { taper: Taper.parse("x", 0), price_list, stump_cm: 20, kerf_cm: 1 },
  }
}

const rows = "1,Ann,30.9,19.3,0\n2,Bo,20,19.3,0\n3,Bo,30,,0\n4,Ann,30.5,19.3,9\n5,Cy,8,19.3,0"

test "thin trees become posts and thick ones beams" {
  appraisal = survey_of(rows).appraise(3)
  expect appraisal.plan.rules.map(rule => (rule.from_cm, rule.pattern)) == [(0, 0), (30, 1)]
  expect appraisal.values == [15, 6, 15, 0, 0]
  expect appraisal.proceeds.by_owner.map((owner, share) => "{owner} {share.value}")
    == ["Ann 15.00", "Bo 21.00", "Cy 0.00"]
  expect appraisal.proceeds.by_owner["Bo"].estimated_heights == 1

  // The bent tree would have made a post.
  expect appraisal.best_of_each == 42
}

test "a single rule goes to the pattern that earns the most from the whole stand" {
  appraisal = survey_of(rows).appraise(1)
  expect appraisal.plan.rules.map(rule => rule.pattern) == [1]
  expect appraisal.proceeds.stand.value == 30
}

test "a stand is refused only if its value might not fit" {
  dearest = PriceList.parse("length_cm,diameter_cm,price\n50,1,20000000\n50,2,1\n60,1,1")
  expect not could_overflow(19_215_358, dearest) and could_overflow(19_215_359, dearest)
}
