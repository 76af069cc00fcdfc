// Why each log in the trials gets the price that exact cutting gives it, and why no sum wraps.
part of trials

spec fn price_of(found: Sale?) -> Int {
  sold = found else return unsold
  if sold.is_too_dear() { 0 } else { sold.price.units - sold.hauling.units }
}

spec fn Length.is_for(self, conditions: Conditions) -> Bool {
  every cm in 0..max_diameter_cm + 1 {
    @prices[cm - least_cm] == price_of(conditions.sale_for(@cm, cm))
  }
}

// Whether its measurements are in their ranges, and it's no taller than this.
spec fn is_stem(stem: Stem, diameter_cm: Size, tallest_cm: Int) -> Bool {
  1 <= 10 * diameter_cm + Int(stem & 15) <= 10_000
    and 130 < height_of(stem) <= min(tallest_cm, max_height_cm)
    and bend_of(stem) <= 1000
}

spec fn Trials.can_try(self, stems: [Stem], diameter_cm: Size) -> Bool {
  every stem in stems { is_stem(stem, diameter_cm, @tallest_cm) }
}

// What `trunk_of` gives, where that returns.
spec fn trunk_in(stem: Stem, diameter_cm: Size) -> Trunk {
  opaque

  claim if is_stem(stem, diameter_cm, max_height_cm) {
    result.diameter_mm == 10 * diameter_cm + Int(stem & 15)
      and result.height_cm == height_of(stem)
      and result.bend_mm == bend_of(stem)
  }

  if not is_stem(stem, diameter_cm, max_height_cm) {
    return Trunk { diameter_mm: 1, height_cm: 131, bend_mm: 0 }
  }

  Trunk {
    diameter_mm: 10 * diameter_cm + Int(stem & 15),
    height_cm: Int(height_of(stem)),
    bend_mm: Int(bend_of(stem)),
  }
}

spec fn are_bows(bows: Row, row: [Stem; lanes], length: Length, thinnest_mm: Int) -> Bool {
  every k in 0..lanes {
    thinnest_mm <= bows[k] + length.thinnest_mm
      and (bend_of(row[k]) > 1000 or bows[k] == cutting.bow_mm(Int(bend_of(row[k])), length.cm))
  }
}

spec fn Trials.are_ready(
  self,
  row: [Stem; lanes],
  diameter_cm: Size,
  scales: [F64; lanes],
  inverses: [F64; lanes],
) -> Bool {
  opaque
  every k in 0..lanes {
    trunk = trunk_in(row[k], diameter_cm)
    identical(scales[k], @gauge.scale(trunk.diameter_mm, trunk.height_cm))
      and identical(inverses[k], 1.0 / F64(trunk.height_cm))
  }
}

spec fn Trials.are_readings(
  self,
  readings: Row,
  row: [Stem; lanes],
  diameter_cm: Size,
  end_cm: Int,
) -> Bool {
  every k in 0..lanes {
    trunk = trunk_in(row[k], diameter_cm)
    end_cm > trunk.height_cm or readings[k] == @gauge.reading(trunk, end_cm)
  }
}

proof fn reads_row(
  trials: Trials,
  readings: Row,
  row: [Stem; lanes],
  diameter_cm: Size,
  scales: [F64; lanes],
  inverses: [F64; lanes],
  end_cm: i32,
) {
  require end_cm >= 0,
    trials.are_ready(row, diameter_cm, scales, inverses),
    every k in 0..lanes {
      readings[k] == trials.gauge.read(scales[k], inverses[k], F64(end_cm), trials.gauge.is_cubic)
    }

  claim trials.are_readings(readings, row, diameter_cm, end_cm)
}

spec fn Trials.needs_settling(self, trunk: Trunk, end_cm: Int) -> Bool {
  end_cm + @kerf_cm <= trunk.height_cm and gauge.needs_exact(@gauge.reading(trunk, end_cm))
}

// The thin end that a lane holds.
spec fn Trials.thin_end(self, trunk: Trunk, end_cm: Int, floor_mm: Int) -> Int {
  if end_cm + @kerf_cm > trunk.height_cm { return floor_mm }
  max(min(@conditions.taper.exact_mm(trunk, end_cm), ample_mm), floor_mm)
}

// Whether a thin end is the exact one, or else makes no difference to any log's price.
spec fn Trials.is_as_good(self, mm: Int, trunk: Trunk, end_cm: Int, thinnest_mm: Int) -> Bool {
  if @is_too_thin(trunk, end_cm, thinnest_mm) { return mm < thinnest_mm or mm == 0 }
  mm == min(@conditions.taper.exact_mm(trunk, end_cm), ample_mm)
}

spec fn Trials.is_too_thin(self, trunk: Trunk, end_cm: Int, thinnest_mm: Int) -> Bool {
  end_cm + @kerf_cm > trunk.height_cm
    or @conditions.taper.exact_mm(trunk, end_cm) < max(thinnest_mm, 1)
}

spec fn Trials.has_thin_ends(
  self,
  thin_ends: [Spread],
  count: Int,
  row: [Stem; lanes],
  diameter_cm: Size,
  thinnest_mm: Int,
) -> Bool {
  count <= min(thin_ends.size, @levels.size) and every n in 0..count {
    every k in 0..lanes {
      @is_as_good(thin_ends[n].mm[k], trunk_in(row[k], diameter_cm), @levels[n].end_cm, thinnest_mm)
    }
  }
}

spec fn Trials.are_too_thin(
  self,
  first: Int,
  row: [Stem; lanes],
  diameter_cm: Size,
  thinnest_mm: Int,
) -> Bool {
  first >= 0 and every n in first..@levels.size {
    every k in 0..lanes {
      @is_too_thin(trunk_in(row[k], diameter_cm), @levels[n].end_cm, thinnest_mm)
    }
  }
}

proof fn levels_rise(trials: Trials, low: Int, high: Int) {
  require 0 <= low <= high < trials.levels.size
  claim trials.levels[low].end_cm <= trials.levels[high].end_cm

  if low < high { levels_rise(trials, low, high - 1) }
}

proof fn stops_safely(
  trials: Trials,
  first: Int,
  row: [Stem; lanes],
  diameter_cm: Size,
  thinnest_mm: Int,
  shortest_cm: Int,
  floor_mm: Int,
  mm: Row,
) {
  require 0 <= first < trials.levels.size, trials.can_try(row, diameter_cm), thinnest_mm <= ample_mm
  require 0 <= shortest_cm <= max_height_cm, floor_mm >= 0

  spec swelling = trials.swellings[shortest_cm]

  require every k in 0..lanes {
    shortest_cm <= height_of(row[k])
      and mm[k]
        == trials.thin_end(trunk_in(row[k], diameter_cm), trials.levels[first].end_cm, floor_mm)
      and mm[k] <= thinnest_mm - 2 - (10 * diameter_cm + 15) * swelling / 65_536
  }

  claim trials.are_too_thin(first, row, diameter_cm, thinnest_mm)

  mul_nonnegative(diameter_cm, swelling)
  prove every n in first..trials.levels.size {
    every k in 0..lanes {
      trials.is_too_thin(trunk_in(row[k], diameter_cm), trials.levels[n].end_cm, thinnest_mm)
    }
  } by {
    trunk = trunk_in(row[k], diameter_cm)
    levels_rise(trials, first, n)
    taper.swells_no_more(
      trials.conditions.taper,
      trunk,
      trials.levels[first].end_cm,
      trials.levels[n].end_cm,
      swelling,
    )
  }
}

proof fn prices_a_log(
  trials: Trials,
  length: Length,
  trunk: Trunk,
  end_cm: Int,
  mm: Int,
  thinnest_mm: Int,
) {
  spec bow_mm = cutting.bow_mm(trunk.bend_mm, length.cm)
  spec price = price_of(sale_at(trunk, end_cm - length.cm, length.cm, trials.conditions))

  require length.is_for(trials.conditions), thinnest_mm <= bow_mm + length.thinnest_mm

  claim if trials.is_too_thin(trunk, end_cm, thinnest_mm) { price == unsold }
  claim if trials.is_as_good(mm, trunk, end_cm, thinnest_mm) { price == length.price(mm - bow_mm) }
}

proof fn prices_exactly(
  trials: Trials,
  row: [Stem; lanes],
  diameter_cm: Size,
  thinnest_mm: Int,
  bows: [Spread],
  thin_ends: [Spread],
  live_levels: Int,
) {
  require trials.can_try(row, diameter_cm), bows.size >= trials.lengths.size
  require every i, length in trials.lengths { are_bows(bows[i].mm, row, length, thinnest_mm) }
  require trials.has_thin_ends(thin_ends, live_levels, row, diameter_cm, thinnest_mm)
  require trials.are_too_thin(live_levels, row, diameter_cm, thinnest_mm)
  claim every k in 0..lanes {
    every i, length in trials.lengths {
      every n, level in trials.levels {
        price_of(
          sale_at(
            trunk_in(row[k], diameter_cm),
            level.end_cm - length.cm,
            length.cm,
            trials.conditions,
          )
        ) == if n < live_levels { length.price(thin_ends[n].mm[k] - bows[i].mm[k]) } else { unsold }
      }
    }
  } by {
    mm = if n < live_levels { Int(thin_ends[n].mm[k]) } else { 0 }
    prices_a_log(trials, length, trunk_in(row[k], diameter_cm), level.end_cm, mm, thinnest_mm)
  }
}

spec fn is_within<P: Purse>(values: [P], most: Int) -> Bool {
  every value in values { -most <= value.units() <= most }
}

spec fn are_at_most<P: Purse>(sums: [[P; 16]], most: Int) -> Bool {
  every row in sums { is_within(row, most) }
}

spec fn Length.is_within(self, reach_cm: Int, highest: Int) -> Bool {
  every i, price in @prices {
    i + least_cm > reach_cm or price == unsold or -highest <= price <= highest
  }
}

spec fn are_within_reach(thin_ends: [Spread], bows: [Spread], reach_cm: Int) -> Bool {
  every thin in thin_ends {
    every bow in bows { sales.scaled_for(thin.most - bow.least) <= reach_cm }
  }
}

spec fn Trials.fits(self, bounds: Bounds) -> Bool {
  (highest, ceilings) = (bounds.highest, bounds.ceilings)
  ceilings.size == @choices.size
    and bounds.rows_per_sum * vectors * highest <= capacity(bounds.is_cheap)
    and (every length in @lengths { length.is_within(bounds.reach_cm, highest) })
    and (every ceiling in ceilings { 0 <= ceiling <= capacity(bounds.is_cheap) })
    and every fork, at_fork in @choices {
      every choice in at_fork { highest + ceilings[choice.to] <= ceilings[fork] }
    }
}

spec fn Bounds.hold<P: Purse>(self, best: [[P; lanes]]) -> Bool {
  best.size == @ceilings.size and every fork, row in best { is_within(row, @ceilings[fork]) }
}

// Whether only the later forks' steps, and this fork's first few, have had another row added.
spec fn Trials.are_summed<P: Purse>(
  self,
  sums: [[P; 16]],
  fork: Int,
  choices: Int,
  so_far: Int,
  next: Int,
) -> Bool {
  every i, row in sums {
    is_done = @routes.steps.get(i) is some(step)
      and (step.from > fork or step.from == fork and step.choice < choices)
    is_within(row, if is_done { next } else { so_far })
  }
}
