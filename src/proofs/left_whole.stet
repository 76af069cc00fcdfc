// Which trees are left whole, and why their first logs decide that.
part of left_whole

import ../sales

// Whether exact cutting gives it no log by the pattern for its band, but some by a listed pattern.
spec fn is_left_whole(trunk: Trunk, survey: Survey, chosen: Plan) -> Bool {
  opaque
  planned =
    survey.patterns.get(chosen.rules[chosen.rule_for(trunk.diameter_mm)].pattern) else return false
  sales_of(trunk, planned, survey.conditions).size == 0
    and any pattern in survey.patterns { sales_of(trunk, pattern, survey.conditions).size > 0 }
}

// Whether the trunk gives a first log of this length.
spec fn gives(trunk: Trunk, length_cm: LengthCm, conditions: Conditions) -> Bool {
  opaque
  cutting.sale_at(trunk, conditions.stump_cm + conditions.kerf_cm, length_cm, conditions)
    is not none
}

// This is why the search needn't look above a pattern's first log.
proof fn first_log_decides(trunk: Trunk, pattern: Pattern, conditions: Conditions) {
  require pattern.lengths_cm.size > 0
  claim (sales_of(trunk, pattern, conditions).size > 0)
    == gives(trunk, pattern.lengths_cm[0], conditions)
}

spec fn FirstLog.is_for(self, conditions: Conditions) -> Bool {
  every cm: sales.ScaledCm {
    (conditions.sale_for(@length_cm, cm) is not none)
      == (@limit_cm is some(limit_cm) and limit_cm <= cm)
  }
}

// What `leave_whole` has to say: the plan's first log fails, and some other one doesn't.
spec fn FirstLogs.only_unplanned_sell(self, trunk: Trunk) -> Bool {
  opaque
  not gives(trunk, @planned[trunk.diameter_mm / 10].length_cm, @conditions)
    and any log in @listed { gives(trunk, log.length_cm, @conditions) }
}

spec fn FirstLogs.are_of(self, survey: Survey, chosen: Plan) -> Bool {
  identical(@conditions, survey.conditions)
    and (every pattern in survey.patterns {
      pattern.lengths_cm.size > 0 and any log in @listed { log.length_cm == pattern.lengths_cm[0] }
    })
    and (every log in @listed {
      any pattern in survey.patterns { pattern.lengths_cm.first() == log.length_cm }
    })
    and every cm, log in @planned {
      survey.patterns.get(chosen.rules[plan.band_in(chosen.rules, cm)].pattern) is some(pattern)
        and pattern.lengths_cm.first() == log.length_cm
    }
}

proof fn first_logs_decide(logs: FirstLogs, trunk: Trunk, survey: Survey, chosen: Plan) {
  require logs.are_of(survey, chosen)
  claim logs.only_unplanned_sell(trunk) == is_left_whole(trunk, survey, chosen)

  prove every pattern in survey.patterns {
    (sales_of(trunk, pattern, survey.conditions).size > 0)
      == gives(trunk, pattern.lengths_cm[0], survey.conditions)
  } by {
    first_log_decides(trunk, pattern, survey.conditions)
  }
}

spec fn are_cells(cells: ByCell<Bool>, logs: FirstLogs, estimates_cm: [u16]) -> Bool {
  cells.values.size == cells.grid.size and every tree: Packed {
    if height_of(tree) == 0 and cells.grid.has(tree) {
      cells.values.get(cells.grid.cell(tree))
        == logs.only_unplanned_sell(completed(tree, estimates_cm))
    }
  }
}
