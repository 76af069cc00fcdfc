// Measures a row of trees for the trials: each length's bows, and the thin ends at each level.
part of trials

// Whether each tree's logs get the prices that exact cutting gives them, and none would sell above
// the live levels.
spec fn Trials.has_exact_prices(
  self,
  stems: [Stem],
  diameter_cm: Size,
  bows: [Spread],
  thin_ends: [Spread],
  live_levels: Int,
) -> Bool {
  stems.size <= lanes
    and @lengths.size <= bows.size
    and live_levels <= thin_ends.size
    and every k, stem in stems {
      every i, length in @lengths {
        every n, level in @levels {
          sold =
            sale_at(trunk_in(stem, diameter_cm), level.end_cm - length.cm, length.cm, @conditions)
          price_of(sold)
            == if n < live_levels {
              length.price(thin_ends[n].mm[k] - bows[i].mm[k])
            } else {
              unsold
            }
        }
      }
    }
}

// Works out a row's bows, and its thin ends as far up as any log could sell. Returns that number of
// levels. Spare lanes copy the last tree, which keeps the bounds close.
simd fn Trials.measure(
  self,
  diameter_cm: Size,
  stems: [Stem],
  edit bows: [Spread],
  edit thin_ends: [Spread],
) -> Size {
  require 0 < stems.size <= lanes

  claim if @can_try(stems, diameter_cm) {
    @has_exact_prices(stems, diameter_cm, bows, thin_ends, result)
  }

  var row = [stems[stems.size - 1]; lanes]
  if stems.size == lanes {
    for k in 0..lanes { row[k] = stems[k] }
  } else {
    row[..stems.size].copy_from(stems)
  }

  thinnest_mm = @measure_bows(row, edit bows)
  live_levels = @measure_thin_ends(diameter_cm, row, thinnest_mm, edit thin_ends)
  proof if @can_try(stems, diameter_cm) {
    prices_exactly(self, row, diameter_cm, thinnest_mm, bows, thin_ends, live_levels)
  }

  live_levels
}

// Returns the thinnest that any log's thin end could be, and still sell.
inline fn Trials.measure_bows(self, row: [Stem; lanes], edit bows: [Spread]) -> Int {
  claim result <= ample_mm, bows.size >= @lengths.size
  claim every i, length in @lengths { are_bows(bows[i].mm, row, length, result) }

  var thinnest_mm = ample_mm
  for i, length in @lengths {
    bows[i].set(bows_of(row, length.cm))
    thinnest_mm = min(thinnest_mm, Int(bows[i].least) + length.thinnest_mm)
  }

  thinnest_mm
}

inline fn bows_of(row: [Stem; lanes], length_cm: LengthCm) -> Row {
  claim every k in 0..lanes {
    if bend_of(row[k]) <= 1000 { result[k] == cutting.bow_mm(Int(bend_of(row[k])), length_cm) }
  }

  var bows: Row = [0; lanes]
  squared = F64(i32(length_cm * length_cm))
  for k in 0..lanes {
    proof if bend_of(row[k]) <= 1000 {
      gauge.bow_is_exact(Int(bend_of(row[k])), length_cm, i32(length_cm * length_cm))
    }

    bows[k] = gauge.bow_mm(gauge.float_of(i32(bend_of(row[k]))), squared)
  }

  bows
}

// Returns how many levels it has measured. Above those, every tree is under `thinnest_mm`.
inline fn Trials.measure_thin_ends(
  self,
  diameter_cm: Size,
  row: [Stem; lanes],
  thinnest_mm: Int,
  edit thin_ends: [Spread],
) -> Size {
  proved require thinnest_mm <= ample_mm
  claim result <= @levels.size, result <= thin_ends.size
  claim if @can_try(row, diameter_cm) {
    @has_thin_ends(thin_ends, result, row, diameter_cm, thinnest_mm)
  }

  claim if @can_try(row, diameter_cm) { @are_too_thin(result, row, diameter_cm, thinnest_mm) }

  var heights: Row = [0; lanes], inverses = [0.0; lanes], scales = [0.0; lanes]
  for k in 0..lanes { heights[k] = i32(height_of(row[k])) }
  for k in 0..lanes { inverses[k] = 1.0 / gauge.float_of(heights[k]) }
  for k, stem in row {
    scales[k] = @gauge.scale(diameter_of(stem, diameter_cm), Int(height_of(stem)))
  }

  var shortest_cm = i32.max_value()
  for k in 0..lanes { shortest_cm = min(shortest_cm, heights[k]) }

  // No log sells that ends where its tree is this thin, or anywhere above. Raising thinner ends to
  // this keeps the lanes within a window.
  hopeless_mm = thinnest_mm - 2 - (10 * diameter_cm + 15) * @swellings[shortest_cm] / 65_536
  floor_mm = i32(max(hopeless_mm, 0))

  // The floats take a long time to come through, so a few levels are read before any is looked at.
  var readings: [Row; levels_at_once] = [[0; lanes]; levels_at_once], first: Size = 0
  while first < @levels.size {
    invariant if @can_try(row, diameter_cm) {
      @has_thin_ends(thin_ends, first, row, diameter_cm, thinnest_mm)
    }

    group = @levels[first..].first_items(levels_at_once)
    for i, level in group {
      invariant if @can_try(row, diameter_cm) {
        every j in 0..i {
          @are_readings(readings[j], row, diameter_cm, group[j].end_cm)
        }
      }

      readings[i] = @read_row(scales, inverses, level.end_cm)
      proof if @can_try(row, diameter_cm) {
        reads_row(self, readings[i], row, diameter_cm, scales, inverses, level.end_cm)
      }
    }

    for i, level in group {
      invariant first + i <= thin_ends.size
      invariant if @can_try(row, diameter_cm) {
        @has_thin_ends(thin_ends, first + i, row, diameter_cm, thinnest_mm)
      }

      edit thin = thin_ends[first + i]
      @round_down(
        diameter_cm,
        row,
        heights,
        shortest_cm,
        readings[i],
        level.end_cm,
        floor_mm,
        edit thin,
      )

      if thin.most <= hopeless_mm {
        proof if @can_try(row, diameter_cm) {
          stops_safely(
            self,
            first + i,
            row,
            diameter_cm,
            thinnest_mm,
            shortest_cm,
            floor_mm,
            thin.mm,
          )
        }

        return first + i
      }
    }

    first += group.size
  }

  @levels.size
}

inline fn Trials.read_row(self, scales: [F64; lanes], inverses: [F64; lanes], end_cm: i32) -> Row {
  claim every k in 0..lanes {
    result[k] == @gauge.read(scales[k], inverses[k], F64(end_cm), @gauge.is_cubic)
  }

  var readings: Row = [0; lanes]
  if @gauge.is_cubic {
    for k in 0..lanes {
      readings[k] = @gauge.read(scales[k], inverses[k], F64(end_cm), true)
    }
  } else {
    for k in 0..lanes {
      readings[k] = @gauge.read(scales[k], inverses[k], F64(end_cm), false)
    }
  }

  readings
}

// Turns a level's readings into whole millimeters.
inline fn Trials.round_down(
  self,
  diameter_cm: Size,
  row: [Stem; lanes],
  heights: Row,
  shortest_cm: i32,
  readings: Row,
  end_cm: i32,
  floor_mm: i32,
  edit thin: Spread,
) {
  proved require floor_mm >= 0,
    end_cm >= 0,
    every k in 0..lanes { shortest_cm <= heights[k] == height_of(row[k]) }
  claim if @can_try(row, diameter_cm) and @are_readings(readings, row, diameter_cm, end_cm) {
    every k in 0..lanes {
      thin.mm[k] == @thin_end(trunk_in(row[k], diameter_cm), end_cm, floor_mm)
    }
  }

  var found = readings, mm: Row = [0; lanes]
  needed_cm = end_cm + @kerf_cm
  if needed_cm > shortest_cm {
    for k in 0..lanes {
      found[k] = if needed_cm <= heights[k] { found[k] } else { gauge.no_wood }
    }
  }

  for k in 0..lanes { mm[k] = max(gauge.whole_mm(found[k]), floor_mm) }

  thin.set(mm)
  if any_needs_exact(found) { @settle(diameter_cm, row, end_cm, floor_mm, edit thin) }
}

inline fn any_needs_exact(readings: Row) -> Bool {
  claim result or every k in 0..lanes { not gauge.needs_exact(readings[k]) }

  var least = [i32(0); 16]
  for k in 0..16 { least[k] = gauge.certainty(readings[k]) }
  for part in 1..vectors {
    invariant every k in 0..16 { least[k] >= 0 }
    invariant every j in 0..16 * part { least[j % 16] <= gauge.certainty(readings[j]) }

    for k in 0..16 {
      least[k] = min(least[k], gauge.certainty(readings[16 * part + k]))
    }
  }

  flagged = masks.bitmask_x16(k => least[k] == 0)
  flagged != 0
}

// Works out the thin ends again, with exact arithmetic for those that need it.
fn Trials.settle(
  self,
  diameter_cm: Size,
  row: [Stem; lanes],
  at_cm: Int,
  floor_mm: i32,
  edit thin: Spread,
) {
  proved require at_cm >= 0
  claim if @can_try(row, diameter_cm) {
    every k in 0..lanes {
      trunk = trunk_in(row[k], diameter_cm)
      thin.mm[k]
        == if @needs_settling(trunk, at_cm) {
          @thin_end(trunk, at_cm, floor_mm)
        } else {
          Int((old thin).mm[k])
        }
    }
  }

  var mm = copy thin.mm
  for k, stem in row {
    trunk = trunk_of(stem, diameter_cm)
    if at_cm + @kerf_cm <= trunk.height_cm and @gauge.needs_exact_at(trunk, at_cm) {
      mm[k] = i32(max(min(@conditions.taper.diameter_mm(trunk, at_cm), ample_mm), floor_mm))
    }
  }

  thin.set(mm)
}
