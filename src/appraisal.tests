import sim
import ./prices { PriceList }
import ./proceeds { Credit }
import ./samples { Variety, any_costs, any_pattern, any_prices, any_tree_file, tapers, tree_header }
import ./taper { Taper }

// Each tree is a cone that loses a tenth of its diameter in every 180 cm.
fn survey_of(tree_rows: Str) -> Survey {
  price_list = PriceList.parse("length_cm,diameter_cm,price\n300,14,6\n600,20,15\n")
  Survey {
    stand: stand.parse(tree_header + tree_rows),
    patterns: patterns.parse("300\n600\n", price_list),
    conditions: Conditions { taper: Taper.parse("x", 0), price_list, stump_cm: 20, kerf_cm: 1 },
  }
}

const rows = "1,Ann,30.9,19.3,0\n2,Bo,20,19.3,0\n3,Bo,30,,0\n4,Ann,30.5,19.3,9\n5,Cy,8,19.3,0"

test "thin trees become posts and thick ones beams" {
  survey = survey_of(rows)
  appraisal = survey.appraise(3)
  expect appraisal.plan.rules.map(rule => (rule.from_cm, rule.pattern)) == [(0, 0), (30, 1)]
  expect survey.stand.trees().map(tree => survey.cut(tree, appraisal.plan).value())
    == [15, 6, 15, 0, 0]
  expect appraisal.proceeds.by_owner.map((owner, share) => "{owner} {share.account.value()}")
    == ["Ann 15.00", "Bo 21.00", "Cy 0.00"]
  expect appraisal.proceeds.by_owner["Bo"].estimated_heights == 1

  // The bent tree would have made a post.
  expect appraisal.best_of_each == 42
}

test "a single rule goes to the pattern that earns the most from the whole stand" {
  appraisal = survey_of(rows).appraise(1)
  expect appraisal.plan.rules.map(rule => rule.pattern) == [1]
  expect appraisal.proceeds.stand.account.value() == 30
}

fn priced(text: Str, costs: cutting.Costs? = none) -> Conditions {
  Conditions {
    taper: tapers[0],
    price_list: PriceList.parse(text),
    stump_cm: 20,
    kerf_cm: 1,
    costs,
  }
}

test "a stand is refused only if its value might not fit" {
  dearest = priced("length_cm,diameter_cm,price\n50,1,20000000\n50,2,1\n60,1,1")
  expect not could_overflow(19_215_358, dearest) and could_overflow(19_215_359, dearest)

  rated = priced("length_cm,diameter_cm,price_per_m3\n50,1,20000000")
  expect not could_overflow(19_215_358, rated) and could_overflow(19_215_359, rated)
  ordinary = priced("length_cm,diameter_cm,price_per_m3\n50,1,40000")
  expect not could_overflow(100_000_000, ordinary)

  costs = cutting.Costs { felling: 20_000_000, hauling: 20_000_000 }
  costly = Conditions { ..rated, costs }
  expect not could_overflow(9_587_704, costly) and could_overflow(9_587_705, costly)
}

// The plain version of the owners' credits has one for each tree.
fn Survey.credits(self, trees: [Tree], chosen: Plan) -> List<Credit> {
  List.filled_by(trees.size, i => Credit {
    owner: trees[i].owner,
    share: Share {
      trees: 1,
      estimated_heights: Int(trees[i].height_source is :estimated),
      account: @cut(trees[i], chosen).account(),
    },
  })
}

// The plain version cuts each tree by each pattern, in exact arithmetic.
fn expect_plain_appraisal(survey: Survey, max_rules: RuleLimit) {
  trees = survey.stand.trees()
  var by_diameter = Map<Int, List<Money>>(), best_of_each: Money = 0
  for tree in trees.sorted_by(tree => tree.trunk.diameter_mm) {
    values =
      survey.patterns.map(pattern => cutting.cut(tree.trunk, pattern, survey.conditions).value())
    edit earnings =
      by_diameter.get_or_insert(tree.trunk.diameter_mm / 10, List<Money>.filled(values.size, 0))
    for i, value in values { earnings[i] += value }
    best_of_each += values.max() else 0
  }

  classes = by_diameter.map((diameter_cm, earnings) => SizeClass { diameter_cm, earnings })
  chosen = plan.choose(classes, max_rules)
  owed = survey.credits(trees, chosen)
  var bands = List.filled(chosen.rules.size, Band {})
  for i, tree in trees {
    edit band = bands[chosen.rule_for(tree.trunk.diameter_mm)]
    band = Band { trees: band.trees + 1, value: band.value + owed[i].share.account.value() }
  }

  appraisal = survey.appraise(max_rules)
  expect appraisal.plan.rules == chosen.rules and appraisal.bands == bands
  expect appraisal.best_of_each == best_of_each
  expect appraisal.proceeds.by_owner.entry_list() == proceeds.total(owed).by_owner.entry_list()
}

test "the appraisal is the plain version's" (are_alike: Bool, kerf_cm: cutting.KerfCm) {
  (diameters, bends) = if are_alike { (4, 2) } else { (500, 60) }
  text = any_tree_file(Variety {
    most_trees: 30,
    owners: ["Ann", "Ann", "Ann", "Bo"],
    thinnest_mm: 198,
    diameters,
    shortest_cm: 500,
    bends,
  })

  taper = sim.one_of(tapers)
  price_list = if Sim.below(2) == 0 { samples.price_list } else { any_prices(300_000) }
  costs = any_costs(300_000)
  survey = Survey {
    stand: stand.parse(text),
    patterns: List.filled_by(1 + Sim.below(4), _ => any_pattern()),
    conditions: Conditions { taper, price_list, stump_cm: 20, kerf_cm, costs },
  }

  expect_plain_appraisal(survey, 1 + Sim.below(3))
}
