// Values a whole stand: tries the patterns, chooses a plan, and cuts every tree by it.
import parallel
import ./cutting { Conditions, Cutting }
import ./input { Mistake }
import ./patterns { Pattern }
import ./plan { Plan, RuleLimit, SizeClass }
import ./prices { Money, PriceList, min_length_cm }
import ./proceeds { Credit, Proceeds, Share }
import ./stand { Tree }
import ./trees { breast_height_cm, max_diameter_cm, max_height_cm }
import ./trials { Batch, Stem, Trials }

pub data Survey { trees: List<Tree>, patterns: List<Pattern>, conditions: Conditions }

pub data Appraisal {
  plan: Plan,
  values: List<Money>,  // of each tree, in the survey's order
  proceeds: Proceeds,
  best_of_each: Money,  // the stand's value if each tree were cut by its own best pattern
}

pub fn Survey.pattern_for(self, tree: Tree, chosen: Plan) -> read Pattern {
  @patterns[chosen.rules[chosen.rule_for(tree.trunk.diameter_mm)].pattern]
}

pub fn Survey.cut(self, tree: Tree, chosen: Plan) -> Cutting {
  cutting.cut(tree.trunk, @pattern_for(tree, chosen), @conditions)
}

pub fn Survey.appraise(self, max_rules: RuleLimit) -> Appraisal {
  require @trees.size > 0, @patterns.size > 0
  claim fails == could_overflow(@trees.size, @conditions.price_list)
  claim if succeeds { result.plan.rules.size <= max_rules }
  claim if succeeds {
    result.values.size == @trees.size
      and every i, tree in @trees { result.values[i] == @cut(tree, result.plan).value() }
  }

  claim if succeeds {
    result.proceeds.by_owner.values().sum(share => share.value) == result.values.sum()
      and result.proceeds.stand.value == result.values.sum()
  }

  claim if succeeds {
    every owner: Text {
      share = result.proceeds.by_owner.get(owner) else Share {}
      proceeds.is_owed(share, owner, credits(@trees, result.values))
    }
  }

  if could_overflow(@trees.size, @conditions.price_list) {
    fail Mistake { message: "at these prices, so many trees could be worth too much to add up" }
  }

  (classes, best_of_each) = @try_patterns()
  chosen = plan.choose(classes, max_rules)
  values = parallel.map(@trees, tree => @cut(tree, chosen).value())
  totals = proceeds.total(credits(@trees, values))
  if totals.stand.value != chosen.value { panic("the lanes and the exact cuts agree") }
  Appraisal { plan: chosen, values, proceeds: totals, best_of_each }
}

// Even at the highest price allowed, this takes more than 19 million trees.
fn could_overflow(tree_count: Size, price_list: PriceList) -> Bool {
  most_logs = i128(tree_count) * (max_height_cm / min_length_cm)
  most_logs * price_list.highest_price().units > Int.max_value()
}

// Returns the size classes that have trees, and what the trees would earn by their own best
// patterns.
fn Survey.try_patterns(self) -> (List<SizeClass>, Money) {
  var by_diameter = List.filled(max_diameter_cm + 1, List<Stem>())
  for tree in @trees {
    (mm, cm, bend) = (tree.trunk.diameter_mm, tree.trunk.height_cm, tree.trunk.bend_mm)
    by_diameter[mm / 10].push(trials.stem(u32(mm), u32(cm), u32(bend)))
  }

  sizes =
    List<Size>.filled_by(by_diameter.size, cm => cm).filter(cm => not by_diameter[cm].is_empty())
  bench = Trials.new(@patterns, @conditions, breast_height_cm + 1, max_height_cm)
  earnings = parallel.map(sizes, cm => bench.run(cm, [Batch { stems: by_diameter[cm].sorted() }]))
  classes = List.filled_by(sizes.size, i => SizeClass {
    diameter_cm: sizes[i],
    earnings: earnings[i].by_pattern,
  })

  (classes, earnings.sum(earned => earned.best_of_each))
}

fn credits(trees: [Tree], values: [Money]) -> List<Credit> {
  require values.size == trees.size
  claim result.size == trees.size and result.map(credit => credit.value) == values
  claim every i, credit in result {
    credit.owner == trees[i].owner and credit.is_estimated == (trees[i].height_source is :estimated)
  }

  List.filled_by(trees.size, i => Credit {
    owner: trees[i].owner,
    value: values[i],
    is_estimated: trees[i].height_source is :estimated,
  })
}
