// Finds the trees that the plan leaves whole, though another listed pattern would give them a log.
//
// Cutting stops at the first log that fails, so only each pattern's first log has to be tried.
part proofs/left_whole

import parallel
import ./appraisal { Survey }
import ./cutting { Conditions, sales_of }
import ./gauge { Gauge }
import ./grids { ByCell, Grid }
import ./measurements { Packed, diameter_of, height_of, trunk_of, with_estimate }
import ./patterns { Pattern }
import ./plan { Plan }
import ./prices { ClassCm, LengthCm }
import ./stand as stands { Stand, Tree, completed, is_as_noted }
import ./tallies { Search, Tally }
import ./trees { Tenths, Trunk, max_diameter_cm }

// Only the stretch that has the thickest tree gets its tags, so stretches are short.
const stretch_trees = 2000

// Of equally thick trees, it has the first in the file.
pub data LeftWhole { count: Int, thickest: Tree }

pub fn LeftWhole.warning(self) -> Text {
  "trees with no log by the plan, but some by another pattern: {@count.with_commas()} "
    + "(the thickest is tree {@thickest.tag}, {Tenths.units(@thickest.trunk.diameter_mm)} cm)"
}

// Returns none if there's no such tree. `estimates_cm` has the heights by diameter.
pub fn find(survey: Survey, chosen: Plan, estimates_cm: [u16]) -> LeftWhole? {
  spec trees = survey.stand.noted()

  // Every such tree is counted once, and no other is.
  claim (result?.count else 0)
    == trees.count(noted => is_left_whole(completed(noted.tree, estimates_cm), survey, chosen))
  claim if result is some(found) {
    found.count > 0
      and is_left_whole(found.thickest.trunk, survey, chosen)
      and (any noted in trees { is_as_noted(found.thickest, noted, estimates_cm) })
      and every noted in trees {
        diameter_of(noted.tree) <= found.thickest.trunk.diameter_mm
          or not is_left_whole(completed(noted.tree, estimates_cm), survey, chosen)
      }
  }

  logs = FirstLogs.new(survey, chosen)
  prove every trunk: Trunk {
    logs.only_unplanned_sell(trunk) == is_left_whole(trunk, survey, chosen)
  } by {
    first_logs_decide(logs, trunk, survey, chosen)
  }

  finder = Finder.new(survey.stand, logs, estimates_cm)
  stretches = survey.stand.stretches(stretch_trees)
  var all = Tally {}, best: Size = 0
  for i, tally in parallel.map(stretches, stretch => Tally.of(survey.stand, stretch, finder)) {
    invariant all.is_of(stretches[..i].flat_map(each => survey.stand.noted_in(each)), finder)

    if tally.thickest_mm > all.thickest_mm { best = i }
    all = all.joined(tally)
  }

  if all.count == 0 { return none }
  near = survey.stand.trees_in(stretches[best], estimates_cm)
  thickest = near.first_where(
    tree => tree.trunk.diameter_mm == all.thickest_mm and logs.leave_whole(tree.trunk)
  ) else panic("it was counted in this stretch")
  LeftWhole { count: all.count, thickest }
}

// In a large stand, `by_cell` has the answers for the estimated trees, many of which are alike.
data Finder { logs: read FirstLogs, estimates_cm: [u16], by_cell: ByCell<Bool>? }

fn Finder.new(stand: Stand, logs: FirstLogs, estimates_cm: [u16]) -> Finder {
  claim identical(result.logs, logs), result.estimates_cm == estimates_cm
  claim every section in stand.measurements {
    every tree in section.trees { result.covers(tree) }
  }

  by_cell = Grid.new(stand.measurements).map(grid => try_cells(grid, logs, estimates_cm))
  Finder { logs, estimates_cm, by_cell }
}

Finder is Search {
  spec fn seeks(self, noted: Packed) -> Bool {
    @logs.only_unplanned_sell(completed(noted, @estimates_cm))
  }

  spec fn covers(self, noted: Packed) -> Bool {
    cells = @by_cell else return true
    cells.grid.has(noted) and are_cells(cells, @logs, @estimates_cm)
  }

  inline fn finds_measured(self, tree: Packed) -> Bool { @logs.leave_whole(trunk_of(tree)) }

  inline fn finds_estimated(self, tree: Packed) -> Bool {
    if @by_cell is some(cells) { return cells.for_tree(tree) }
    @logs.leave_whole(trunk_of(with_estimate(tree, @estimates_cm)))
  }
}

// Whether an estimated tree in each cell is left whole.
fn try_cells(grid: Grid, logs: FirstLogs, estimates_cm: [u16]) -> ByCell<Bool> {
  claim result.grid == grid, are_cells(result, logs, estimates_cm)

  values = parallel.filled_by(
    grid.size,
    cell => logs.leave_whole(trunk_of(with_estimate(grid.tree(cell), estimates_cm))),
  )
  ByCell { grid, values }
}

// The log that some patterns begin with. It has no limit if its length doesn't pay.
data FirstLog { length_cm: LengthCm, limit_cm: ClassCm? }

type FirstLogs {
  gauge: Gauge,
  conditions: Conditions,
  listed: List<FirstLog>,   // each length once
  planned: List<FirstLog>,  // by a tree's diameter in whole centimeters
}
  claim @gauge.taper == @conditions.taper, @planned.size == max_diameter_cm + 1
  claim every log in @listed { log.is_for(@conditions) }
  claim every log in @planned { log.is_for(@conditions) }

fn FirstLogs.new(survey: Survey, chosen: Plan) -> FirstLogs {
  claim result.are_of(survey, chosen)

  conditions = survey.conditions
  extent = measurements.extent_of(survey.stand.measurements)
  var lengths_cm = survey.patterns.map(pattern => pattern.lengths_cm[0]).sorted()
  lengths_cm.dedup()
  by_rule =
    chosen.rules.map(rule => FirstLog.of(survey.patterns[rule.pattern].lengths_cm[0], conditions))
  listed = lengths_cm.map(cm => FirstLog.of(cm, conditions))

  // Without these steps, the proof takes a long search.
  prove every pattern in survey.patterns { lengths_cm.has(pattern.lengths_cm[0]) }
  prove every cm in lengths_cm {
    any log in listed { log.length_cm == cm }
  }

  prove every cm in lengths_cm {
    any pattern in survey.patterns { pattern.lengths_cm.first() == cm }
  }

  FirstLogs {
    gauge: Gauge.new(conditions.taper, extent.shortest_cm, extent.tallest_cm),
    conditions,
    listed,
    planned: List.filled_by(max_diameter_cm + 1, cm => by_rule[chosen.rule_for(max(10 * cm, 1))]),
  }
}

fn FirstLog.of(length_cm: LengthCm, conditions: Conditions) -> FirstLog {
  claim result.length_cm == length_cm and result.is_for(conditions)

  FirstLog { length_cm, limit_cm: conditions.limit_cm(length_cm) }
}

inline fn FirstLogs.leave_whole(self, trunk: Trunk) -> Bool {
  claim result == @only_unplanned_sell(trunk)

  not @is_cut(@planned[trunk.diameter_mm / 10], trunk) and @listed.any(log => @is_cut(log, trunk))
}

inline fn FirstLogs.is_cut(self, log: FirstLog, trunk: Trunk) -> Bool {
  claim if log.is_for(@conditions) { result == gives(trunk, log.length_cm, @conditions) }

  limit_cm = log.limit_cm else return false
  end_cm = @conditions.stump_cm + @conditions.kerf_cm + log.length_cm
  end_cm + @conditions.kerf_cm <= trunk.height_cm
    and @gauge.diameter_mm(trunk, end_cm) - cutting.bow_mm(trunk.bend_mm, log.length_cm)
      >= 10 * limit_cm
}
