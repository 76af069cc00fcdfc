import sim
import ./prices { PriceList }
import ./reading
import ./samples {
  Variety, any_costs, any_pattern, any_prices, any_tree_file, estimates_for, plan_of, tapers,
  tree_header,
}

fn find_in(survey: Survey, chosen: Plan) -> LeftWhole? {
  find(survey, chosen, estimates_for(survey.stand))
}

// The plan has just the first pattern, and the trees are cones.
fn summary(rows: Str, price_rows: Str, pattern_text: Str, hauling: prices.Price = 0) -> Text {
  price_list = PriceList.parse("length_cm,diameter_cm,price\n{price_rows}")
  costs = cutting.Costs { hauling }
  survey = Survey {
    stand: reading.parse(tree_header + rows),
    patterns: patterns.parse(pattern_text, price_list),
    conditions: Conditions { taper: tapers[0], price_list, stump_cm: 29, kerf_cm: 1, costs },
  }

  found = find_in(survey, plan_of(1, 1)) else return "none"
  "{found.count}, {found.thickest.tag}"
}

test "a first log that's right on its limit is cut, by the plan or by another pattern" {
  // This tree is exactly 20 cm thick at the end of a log of 700 cm, and 25 cm after one of 400 cm.
  (tree, listed) = ("a,Ann,30,19.3,", "700,20,9\n400,24,5")
  expect summary("{tree}0", listed, "700\n400") == "none"
  expect summary(tree + each("0.1", "1"), listed, "700\n400") == "1, a"
  expect summary("{tree}1.1", listed, "700\n400") == "none"
}

test "a first log needs room for the saw cut above it" {
  expect summary("a,Ann,1000,7.31,0", "700,1,9\n50,1,5", "700\n50") == "none"
  expect summary("a,Ann,1000,7.30,0", "700,1,9\n50,1,5", "700\n50") == "1, a"
}

test "another pattern's log counts even at no price, but not if its length doesn't pay" {
  (tree, listed) = ("a,Ann,30,19.3,0", "700,21,900\n400,24,0")
  expect summary(tree, listed, "700\n400") == "1, a"
  expect summary(tree, listed, "700\n400", hauling: 0.01) == "none"
}

test "a log above one that fails doesn't count" {
  expect summary("a,Ann,30,19.3,0", "700,21,9\n50,1,5", "700\n700 50") == "none"
}

test "the thickest is the first of equals, whether its height was measured or not" {
  rows = "a,Ann,29,19.3,0\nb,Ann,30,{each("", "19.3")},0\nc,Ann,30,{each("", "19.3")},0\n"
  expect summary("{rows}d,Ann,40,19.3,0", "700,21,9\n50,1,5", "700\n50") == "3, b"
}

test "the trees found are those that exact cutting finds, however the stand is divided" (
  are_alike: Bool,
  stump_cm: cutting.StumpCm,
  kerf_cm: cutting.KerfCm,
  bytes_each: u8,
) {
  (thinnest_mm, diameters, bends, bend_step_mm) = if are_alike {
    (10 * Sim.below(40) + 9, 3, 2, 1)
  } else {
    (1, 600, 9, 20)
  }

  text = any_tree_file(Variety {
    most_trees: 40,
    thinnest_mm,
    diameters,
    shortest_cm: 131,
    bends,
    bend_step_mm,
  })

  (price_list, costs) = (any_prices(300_000), any_costs(100_000))
  survey = Survey {
    stand: reading.parse(text, 1 + 4 * Int(bytes_each)),
    patterns: List.filled_by(3 + Sim.below(3), _ => any_pattern()),
    conditions: Conditions { taper: sim.one_of(tapers), price_list, stump_cm, kerf_cm, costs },
  }

  chosen = plan_of(1 + Sim.below(3), 1 + Sim.below(20))
  left = survey.stand.trees().filter(tree => {
    survey.cut(tree, chosen).logs.is_empty() and survey.patterns.any(pattern => {
      not cutting.cut(tree.trunk, pattern, survey.conditions).logs.is_empty()
    })
  })

  expected = left
    .sorted_by(tree => -tree.trunk.diameter_mm)
    .first()
    .map(thickest => LeftWhole { count: left.size, thickest })
  expect find_in(survey, chosen) == expected
}
