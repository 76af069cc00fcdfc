// Values a whole stand: tries the patterns, chooses a plan, and cuts every tree by it.
import parallel
import ./cutting { Conditions, Cutting }
import ./heights
import ./input { Mistake }
import ./measurements { Packed, height_of }
import ./patterns { Pattern }
import ./plan { Plan, RuleLimit, SizeClass }
import ./prices { Money, Price, max_price, min_length_cm }
import ./proceeds { Measure, Proceeds, Share }
import ./saw { Saw }
import ./shares
import ./sizes { Sizes }
import ./stand { Stand, Tree }
import ./trees { Trunk, max_diameter_cm, max_height_cm }
import ./trials { TooDear, Trials }

pub data Survey { stand: Stand, patterns: List<Pattern>, conditions: Conditions }

// The trees that one rule covers.
pub data Band { trees: Int = 0, value: Money = 0 }

pub data Appraisal {
  estimates_cm: List<u16>,  // heights, by diameter in millimeters
  plan: Plan,
  saw: Saw,
  bands: List<Band>,  // by rule
  proceeds: Proceeds,
  best_of_each: Money,  // the stand's value if each tree were cut by its own best pattern
}

pub fn Survey.pattern_for(self, tree: Tree, chosen: Plan) -> read Pattern {
  @patterns[chosen.rules[chosen.rule_for(tree.trunk.diameter_mm)].pattern]
}

pub fn Survey.cut(self, tree: Tree, chosen: Plan) -> Cutting {
  cutting.cut(tree.trunk, @pattern_for(tree, chosen), @conditions)
}

// What one tree adds to a share. Its account is that of exact cutting, by the pattern for its band.
spec fn Survey.amount(
  self,
  tree: Packed,
  measure: Measure,
  chosen: Plan,
  estimates_cm: [u16],
) -> Int {
  trunk = stand.completed(tree, estimates_cm)
  match measure {
    :trees => 1
    :estimated_heights => Int(height_of(tree) == 0)
    :booked(quantity) => {
      pattern =
        @patterns.get(chosen.rules[chosen.rule_for(trunk.diameter_mm)].pattern) else return 0
      cutting.amount(trunk, pattern, @conditions, quantity)
    }
  }
}

pub fn Survey.appraise(self, max_rules: RuleLimit) -> Appraisal {
  require @patterns.size > 0
  claim if could_overflow(@stand.size(), @conditions) { fails }
  claim if fails {
    could_overflow(@stand.size(), @conditions) or Survey.refusal_of returned _
  }

  claim if succeeds { result.plan.rules.size <= max_rules }

  // The plan is the best within the limit that was asked for, and not within a lower one.
  claim before plan.choose(_, limit) { limit == max_rules }

  // The stand has every tree once, and each owner has their own trees and nobody else's.
  claim if succeeds {
    every measure: Measure {
      result.proceeds.stand.amount(measure) == @stand.noted().sum(noted => {
        @amount(noted.tree, measure, result.plan, result.estimates_cm)
      })
    }
  }

  claim if succeeds {
    every owner: Text {
      every measure: Measure {
        (result.proceeds.by_owner.get(owner) else Share {}).amount(measure)
          == @stand.noted().sum(noted => {
            if noted.name.owner == owner.bytes {
              @amount(noted.tree, measure, result.plan, result.estimates_cm)
            } else {
              0
            }
          })
      }
    }
  }

  // The saw is the one for this stand and this plan, so the lists can use it.
  claim if succeeds {
    shares.can_cut_all(@stand, result.saw, result.estimates_cm)
      and result.saw.plan == result.plan
      and identical(result.saw.conditions, @conditions)
      and every i, rule in result.plan.rules {
        @patterns.get(rule.pattern) == result.saw.patterns[i]
      }
  }

  // The report's bands add up to the stand. This is checked on every call.
  claim if succeeds {
    result.bands.size == result.plan.rules.size
      and result.bands.sum(band => band.value.units)
        == result.proceeds.stand.account.sales.units - result.proceeds.stand.account.costs.units
      and result.bands.sum(band => band.trees) == result.proceeds.stand.trees
  }

  if could_overflow(@stand.size(), @conditions) {
    fail Mistake { message: "at these prices, so many trees could be worth too much to add up" }
  }

  sections = @stand.measurements
  extent = measurements.extent_of(sections)
  (estimates_cm, (bench, by_size)) = parallel.both_complete(
    () => heights.estimates_cm(sections, extent),
    () => parallel.both_complete(
      () => Trials.new(@patterns, @conditions, extent.shortest_cm, extent.tallest_cm),
      () => Sizes.new(sections),
    ),
  )

  tried = try_patterns(bench, @patterns, by_size, estimates_cm) catch too_dear {
    fail @refusal_of(too_dear.trunk, estimates_cm)
  }

  chosen = plan.choose(tried.classes, max_rules)
  saw = Saw.new(chosen, @patterns, @conditions, extent.shortest_cm, extent.tallest_cm)
  totals = shares.total(@stand, saw, estimates_cm)
  proof same_amounts(self, saw, estimates_cm)
  if totals.stand.account.value() != chosen.value or totals.stand.trees != tried.counts.sum() {
    panic("the trials and the saw agree")
  }

  Appraisal {
    estimates_cm,
    bands: tried.bands(chosen),
    plan: chosen,
    saw,
    proceeds: totals,
    best_of_each: tried.best_of_each,
  }
}

// Names the first tree that has this trunk, and a log of it that exact cutting finds too dear.
fn Survey.refusal_of(self, trunk: Trunk, estimates_cm: [u16]) -> Mistake {
  claim any pattern in @patterns {
    any sold in cutting.sales_of(trunk, pattern, @conditions) { sold.is_too_dear() }
  }

  tag = @tag_of(trunk, estimates_cm) else panic("the trials only try the stand's trees")
  for pattern in @patterns {
    logs = cutting.cut(trunk, pattern, @conditions).logs
    log = logs.first_where(log => log.sale.is_too_dear()) else continue
    what = if log.sale.price > max_price { "price" } else { "hauling" }
    return Mistake {
      message: "the pattern {pattern} would cut a log of {log.length_cm} cm from tree {tag}, "
        + "whose {what} would be over 20,000,000",
    }
  }

  panic("the trials agree with exact cutting")
}

fn Survey.tag_of(self, trunk: Trunk, estimates_cm: [u16]) -> Text? {
  for stretch in @stand.stretches(1000) {
    trees = @stand.trees_in(stretch, estimates_cm)
    if trees.first_where(tree => tree.trunk == trunk) is some(tree) { return tree.tag }
  }

  none
}

// Even at the highest price allowed, this takes more than 19 million trees, or 9 million with
// costs.
fn could_overflow(tree_count: Size, conditions: Conditions) -> Bool {
  price_list = conditions.price_list
  sales = most_from_a_tree(price_list.highest_price(), price_list.highest_price(is_per_m3: true))
  costs = most_from_a_tree(0, conditions.hauling()) + conditions.felling().units

  // Two ways to cut the stand could differ by nearly both.
  i128(tree_count) * (sales + costs) > Int.max_value()
}

// In hundredths, the most that one tree's logs could come to, if none is too dear.
fn most_from_a_tree(per_log: Price, per_m3: Price) -> Int {
  most_logs = max_height_cm / min_length_cm
  most_m3 = max_diameter_cm * max_diameter_cm * max_height_cm / 1_000_000
  min(most_logs * per_log.units + most_m3 * per_m3.units, most_logs * max_price.units)
}

// The size classes that have trees, how many each has, and what the trees would earn by their own
// best patterns.
data Tried { classes: List<SizeClass> = [], counts: List<Int> = [], best_of_each: Money = 0 }

// The saw only checks the patterns that are chosen. So a tree from each of a few classes is also
// cut exactly by all of them.
const audited_classes = 4

fn try_patterns(
  bench: Trials,
  patterns: [Pattern],
  take by_size: Sizes,
  estimates_cm: [u16],
) -> Tried {
  diameters_cm = by_size.diameters_cm()
  (thickest_cm, audit_gap_cm) =
    (diameters_cm[diameters_cm.size - 1], diameters_cm.size.ceil_div(audited_classes))
  outcomes = parallel.map(diameters_cm, diameter_cm => {
    batches = by_size.batches(diameter_cm, estimates_cm)
    if batches.is_empty() { return none }
    earned = bench.run(diameter_cm, batches)
    stems = batches[0].stems
    if (thickest_cm - diameter_cm) % audit_gap_cm == 0
        and not bench.agrees_on(stems[stems.size / 2], diameter_cm, patterns) {
      panic("the trials agree with exact cutting")
    }

    count = batches.sum(batch => batch.trees())
    some((diameter_cm, count, earned))
  })

  var tried = Tried {}
  for outcome in take outcomes {
    (diameter_cm, count, earned) = take outcome else continue
    tried.best_of_each += earned.best_of_each
    tried.counts.push(count)
    tried.classes.push(SizeClass { diameter_cm, earnings: earned.by_pattern })
  }

  tried
}

fn Tried.bands(self, chosen: Plan) -> List<Band> {
  require @counts.size == @classes.size
  claim result.size == chosen.rules.size
  claim result.sum(band => band.trees) == @counts.sum()
  claim result.sum(band => band.value.units)
    == @classes.sum(class => plan.earned(chosen.rules, class))

  // A band has the classes whose diameters are in it.
  claim every rule, band in result {
    band.value.units == @classes.sum(class => {
      if plan.band_in(chosen.rules, class.diameter_cm) == rule {
        plan.earned(chosen.rules, class)
      } else {
        0
      }
    })
  }

  var bands = List.filled(chosen.rules.size, Band {})
  for i, class in @classes {
    invariant bands.sum(band => band.value.units)
      == @classes[..i].sum(each => plan.earned(chosen.rules, each))

    rule = chosen.rule_for(max(10 * class.diameter_cm, 1))
    bands[rule].trees += @counts[i]
    bands[rule].value += class.earnings[chosen.rules[rule].pattern]
  }

  bands
}

proof fn same_amounts(survey: Survey, saw: Saw, estimates_cm: [u16]) {
  require identical(saw.conditions, survey.conditions),
    every i, rule in saw.plan.rules {
      rule.pattern < survey.patterns.size and saw.patterns[i] == survey.patterns[rule.pattern]
    }

  claim every tree: Packed {
    every measure: Measure {
      shares.amount(tree, measure, saw, estimates_cm)
        == survey.amount(tree, measure, saw.plan, estimates_cm)
    }
  }
}
