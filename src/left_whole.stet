// Finds the trees that the plan leaves whole, though another listed pattern would give them a log.
//
// Cutting stops at the first log that fails, so only each pattern's first log has to be tried.
import parallel
import ./appraisal { Survey }
import ./cutting { Conditions }
import ./gauge { Gauge }
import ./measurements { Extent, Measurements, Packed, diameter_of, trunk_of, with_estimate }
import ./patterns { Pattern }
import ./plan { Plan }
import ./prices { ClassCm, LengthCm }
import ./sizes { Grid }
import ./stand { Stretch, Tree }
import ./trees { Trunk, max_diameter_cm }

type Tenths = Decimal(1)

// Only the stretch that has the thickest tree gets its tags, so stretches are short.
const stretch_trees = 2000

// Of equally thick trees, it has the first in the file.
pub data LeftWhole { count: Int, thickest: Tree }

pub fn LeftWhole.warning(self) -> Text {
  "trees with no log by the plan, but some by another pattern: {@count.with_commas()} "
    + "(the thickest is tree {@thickest.tag}, {Tenths.units(@thickest.trunk.diameter_mm)} cm)"
}

// Returns none if there's no such tree. `estimates_cm` has the heights by diameter.
pub fn find(survey: Survey, chosen: Plan, estimates_cm: [u16]) -> LeftWhole? {
  logs = FirstLogs.new(survey, chosen)

  // In a large stand, many estimated trees are exactly alike, so each kind is tried just once.
  grid = Grid.new(survey.stand.measurements)
  by_cell = if grid is some(cells) {
    parallel.filled_by(
      cells.size,
      cell => logs.leave_whole(trunk_of(with_estimate(cells.tree(cell), estimates_cm))),
    )
  } else {
    List<Bool>()
  }

  stretches = survey.stand.stretches(stretch_trees)
  tallies = parallel.map(stretches, stretch => {
    tally_in(survey.stand.measurements[stretch.section], stretch, logs, estimates_cm, grid, by_cell)
  })

  var all = Tally {}, best: Size = 0
  for i, tally in tallies {
    if tally.thickest_mm > all.thickest_mm { best = i }
    all = all.joined(tally)
  }

  if all.count == 0 { return none }
  trees = survey.stand.trees_in(stretches[best], estimates_cm)
  thickest = trees.first_where(
    tree => tree.trunk.diameter_mm == all.thickest_mm and logs.leave_whole(tree.trunk)
  ) else panic("it was counted in this stretch")
  LeftWhole { count: all.count, thickest }
}

// How many of some trees are left whole, and the greatest diameter among those.
data Tally { count: Int = 0, thickest_mm: Int = 0 }

inline fn Tally.joined(self, other: Tally) -> Tally {
  Tally { count: @count + other.count, thickest_mm: max(@thickest_mm, other.thickest_mm) }
}

fn tally_in(
  section: Measurements,
  stretch: Stretch,
  logs: FirstLogs,
  estimates_cm: [u16],
  grid: Grid?,
  by_cell: [Bool],
) -> Tally {
  (from, to) = (stretch.first_tree, stretch.end_tree)
  first = section.count_measured(0, from)
  end = first + section.count_measured(from, to)

  var tally = Tally {}
  for i in first..end {
    tree = section.measured(i)
    tally.add(tree, logs.leave_whole(trunk_of(tree)))
  }

  for i in from - first..to - end {
    tree = section.estimated(i)
    tally.add(
      tree,
      if grid is some(cells) {
        by_cell[cells.cell(tree)]
      } else {
        logs.leave_whole(trunk_of(with_estimate(tree, estimates_cm)))
      },
    )
  }

  tally
}

inline fn Tally.add(edit self, tree: Packed, is_left: Bool) {
  @count += Int(is_left)
  @thickest_mm = max(@thickest_mm, Int(is_left) * diameter_of(tree))
}

// The log that some patterns begin with. It has no limit if its length doesn't pay.
data FirstLog { length_cm: LengthCm, limit_cm: ClassCm? }

type FirstLogs {
  gauge: Gauge,
  conditions: Conditions,
  listed: List<FirstLog>,   // each length once
  planned: List<FirstLog>,  // by a tree's diameter in whole centimeters
}

fn FirstLogs.new(survey: Survey, chosen: Plan) -> FirstLogs {
  conditions = survey.conditions
  extent = measurements.extent_of(survey.stand.measurements)
  var lengths_cm = survey.patterns.map(pattern => pattern.lengths_cm[0]).sorted()
  lengths_cm.dedup()
  by_rule =
    chosen.rules.map(rule => FirstLog.of(survey.patterns[rule.pattern].lengths_cm[0], conditions))
  FirstLogs {
    gauge: Gauge.new(conditions.taper, extent.shortest_cm, extent.tallest_cm),
    conditions,
    listed: lengths_cm.map(cm => FirstLog.of(cm, conditions)),
    planned: List.filled_by(max_diameter_cm + 1, cm => by_rule[chosen.rule_for(max(10 * cm, 1))]),
  }
}

fn FirstLog.of(length_cm: LengthCm, conditions: Conditions) -> FirstLog {
  FirstLog { length_cm, limit_cm: conditions.limit_cm(length_cm) }
}

inline fn FirstLogs.leave_whole(self, trunk: Trunk) -> Bool {
  not @is_cut(@planned[trunk.diameter_mm / 10], trunk) and @listed.any(log => @is_cut(log, trunk))
}

inline fn FirstLogs.is_cut(self, log: FirstLog, trunk: Trunk) -> Bool {
  limit_cm = log.limit_cm else return false
  end_cm = @conditions.stump_cm + @conditions.kerf_cm + log.length_cm
  end_cm + @conditions.kerf_cm <= trunk.height_cm
    and @gauge.diameter_mm(trunk, end_cm) - cutting.bow_mm(trunk.bend_mm, log.length_cm)
      >= 10 * limit_cm
}
