// Values a whole stand: tries the patterns, chooses a plan, and cuts every tree by it.
import parallel
import ./cutting { Conditions, Cutting }
import ./heights
import ./input { Mistake }
import ./measurements { Measurements, with_estimate }
import ./names { Names }
import ./patterns { Pattern }
import ./plan { Plan, RuleLimit, SizeClass }
import ./prices { Money, PriceList, min_length_cm }
import ./proceeds { Credit, Proceeds, Share }
import ./saw { Saw }
import ./sizes { Grid, Sizes }
import ./stand { Stand, Tree }
import ./trees { max_height_cm }
import ./trials { Trials }

pub data Survey { stand: Stand, patterns: List<Pattern>, conditions: Conditions }

// The trees that one rule covers.
pub data Band { trees: Int = 0, value: Money = 0 }

pub data Appraisal {
  estimates_cm: List<u16>,  // heights, by diameter in millimeters
  plan: Plan,
  saw: Saw,
  bands: List<Band>,  // by rule
  proceeds: Proceeds,
  best_of_each: Money,  // the stand's value if each tree were cut by its own best pattern
}

pub fn Survey.pattern_for(self, tree: Tree, chosen: Plan) -> read Pattern {
  @patterns[chosen.rules[chosen.rule_for(tree.trunk.diameter_mm)].pattern]
}

pub fn Survey.cut(self, tree: Tree, chosen: Plan) -> Cutting {
  cutting.cut(tree.trunk, @pattern_for(tree, chosen), @conditions)
}

pub fn Survey.appraise(self, max_rules: RuleLimit) -> Appraisal {
  require @patterns.size > 0
  claim fails == could_overflow(@stand.size(), @conditions.price_list)
  claim if succeeds { result.plan.rules.size <= max_rules }
  claim if succeeds {
    result.proceeds.by_owner.values().sum(share => share.value) == result.proceeds.stand.value
  }

  tested claim if succeeds {
    result.proceeds.stand.value == @stand.trees().sum(tree => @cut(tree, result.plan).value())
  }

  tested claim if succeeds {
    result.proceeds.by_owner == proceeds.total(@credits(@stand.trees(), result.plan)).by_owner
  }

  if could_overflow(@stand.size(), @conditions.price_list) {
    fail Mistake { message: "at these prices, so many trees could be worth too much to add up" }
  }

  sections = @stand.measurements
  extent = measurements.extent_of(sections)
  (estimates_cm, (bench, by_size)) = parallel.both_complete(
    () => heights.estimates_cm(sections),
    () => parallel.both_complete(
      () => Trials.new(@patterns, @conditions, extent.shortest_cm, extent.tallest_cm),
      () => Sizes.new(sections),
    ),
  )

  tried = try_patterns(bench, by_size, estimates_cm)
  chosen = plan.choose(tried.classes, max_rules)
  saw = Saw.new(chosen, @patterns, @conditions, extent.shortest_cm, extent.tallest_cm)
  totals = total_owners(@stand, saw, estimates_cm)
  if totals.stand.value != chosen.value { panic("the trials and the saw agree") }
  Appraisal {
    estimates_cm,
    bands: tried.bands(chosen),
    plan: chosen,
    saw,
    proceeds: totals,
    best_of_each: tried.best_of_each,
  }
}

// Even at the highest price allowed, this takes more than 19 million trees.
fn could_overflow(tree_count: Size, price_list: PriceList) -> Bool {
  most_logs = i128(tree_count) * (max_height_cm / min_length_cm)
  most_logs * price_list.highest_price().units > Int.max_value()
}

// The size classes that have trees, how many each has, and what the trees would earn by their own
// best patterns.
data Tried { classes: List<SizeClass> = [], counts: List<Int> = [], best_of_each: Money = 0 }

fn try_patterns(bench: Trials, take by_size: Sizes, estimates_cm: [u16]) -> Tried {
  outcomes = parallel.map(by_size.diameters_cm(), diameter_cm => {
    batches = by_size.batches(diameter_cm, estimates_cm)
    if batches.is_empty() { return none }
    count = batches.sum(batch => batch.stems.size << batch.doublings)
    some((diameter_cm, count, bench.run(diameter_cm, batches)))
  })

  var tried = Tried {}
  for outcome in take outcomes {
    (diameter_cm, count, earned) = take outcome else continue
    tried.best_of_each += earned.best_of_each
    tried.counts.push(count)
    tried.classes.push(SizeClass { diameter_cm, earnings: earned.by_pattern })
  }

  tried
}

fn Tried.bands(self, chosen: Plan) -> List<Band> {
  var bands = List.filled(chosen.rules.size, Band {})
  for i, class in @classes {
    rule = chosen.rule_for(max(10 * class.diameter_cm, 1))
    bands[rule].trees += @counts[i]
    bands[rule].value += class.earnings[chosen.rules[rule].pattern]
  }

  bands
}

fn total_owners(stand: Stand, saw: Saw, estimates_cm: [u16]) -> Proceeds {
  grid = Grid.new(stand.measurements)
  var cell_units = List.filled(grid?.size else 0, 0)
  if grid is some(cells) {
    cell_units.parallel_chunks(2048, (first, edit units) => {
      units.copy_from(
        saw.values(units.size, i => with_estimate(cells.tree(first + i), estimates_cm))
      )
    })
  }

  shares = parallel.filled_by(stand.names.size, i => {
    share_out(stand.names[i], stand.measurements[i], saw, estimates_cm, grid, cell_units)
  })

  var credits = List<Credit>()
  for i, names in stand.names {
    for number, owner in names.owners { credits.push(Credit { owner, share: shares[i][number] }) }
  }

  proceeds.total(credits)
}

// Returns a share for each of the section's owners. `cell_units` has a tree's value for each cell
// of the grid, if there is one.
fn share_out(
  names: Names,
  section: Measurements,
  saw: Saw,
  estimates_cm: [u16],
  grid: Grid?,
  cell_units: [Int],
) -> List<Share> {
  measured_units = saw.values(section.measured_count, i => section.measured(i))
  single_count = if grid is none { section.estimated_count } else { 0 }
  estimated_units = saw.values(single_count, i => with_estimate(section.estimated(i), estimates_cm))

  var shares = List.filled(names.owners.size, Share {}), tree: Size = 0, measured: Size = 0
  for run in names.runs {
    end = tree + run.trees
    measured_end = measured + section.count_measured(tree, end)
    var units = measured_units[measured..measured_end].sum()
    (first, last) = (tree - measured, end - measured_end)
    if grid is some(cells) {
      for i in first..last { units += cell_units[cells.cell(section.estimated(i))] }
    } else {
      units += estimated_units[first..last].sum()
    }

    shares[run.owner].add(Share {
      trees: run.trees,
      estimated_heights: last - first,
      value: Money.units(units),
    })

    (tree, measured) = (end, measured_end)
  }

  shares
}

// The plain version of the owners' credits, for claims and tests, has one for each tree.
fn Survey.credits(self, trees: [Tree], chosen: Plan) -> List<Credit> {
  claim result.size == trees.size
  claim every i, credit in result {
    credit.owner == trees[i].owner
      and credit.share.trees == 1
      and credit.share.estimated_heights == Int(trees[i].height_source is :estimated)
      and credit.share.value == @cut(trees[i], chosen).value()
  }

  List.filled_by(trees.size, i => Credit {
    owner: trees[i].owner,
    share: Share {
      trees: 1,
      estimated_heights: Int(trees[i].height_source is :estimated),
      value: @cut(trees[i], chosen).value(),
    },
  })
}
