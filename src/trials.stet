// Tries every pattern on every tree, with 16 trees side by side in vector lanes.
//
// Patterns have many logs in common, such as a 4 m log just above the stump. So each distinct log
// is priced once for a row of trees, and a pattern then only adds up the prices of its own.
//
// The taper is worked out in floats, with a bound on their error. Where that leaves the whole
// millimeters in doubt, exact arithmetic decides, so the answers are those of `cutting.cut`.
import ./cutting { Conditions }
import ./patterns { Pattern }
import ./prices { LengthCm, Money }
import ./taper { Taper }
import ./trees { Trunk, breast_height_cm, max_diameter_cm, max_height_cm }

const lanes = 16
type Row = [i32; lanes]

// Stands for the price of a log that can't be cut and sold.
const unsold: i32 = -1

// A thin end this thick is in the highest class even after the greatest bow is taken off.
const ample_mm = 1 << 20

// A log that some pattern cuts. `length` is an index into `Trials.lengths`.
data Candidate { end_cm: Int, length: Size }

// A length's prices in hundredths, by the usable diameter in whole centimeters.
data Length { cm: LengthCm, prices: [i32; max_diameter_cm + 1] }

pub type Trials {
  taper: Taper,
  kerf_cm: Int,
  lengths: List<Length>,
  candidates: List<Candidate>,  // from the lowest end to the highest
  routes: List<List<Size>>,     // each pattern's logs, as rising indexes into `candidates`
}

// What some trees would earn by each pattern, and if each were cut by its own best one.
pub data Earnings { by_pattern: List<Money>, best_of_each: Money }

pub fn Trials.new(patterns: [Pattern], conditions: Conditions) -> Trials {
  spans = patterns.map(pattern => spans_of(pattern, conditions))
  var distinct = spans.flat_map(each => each).sorted()
  distinct.dedup()
  lengths_cm = Set.of(distinct.map(span => span.1)).keys()

  Trials {
    taper: conditions.taper,
    kerf_cm: conditions.kerf_cm,
    lengths: lengths_cm.map(cm => Length.new(cm, conditions.price_list.classes(cm))),
    candidates: distinct.map(((end_cm, length_cm)) => Candidate {
      end_cm,
      length: lengths_cm.find(length_cm) else panic("every length was collected"),
    }),
    routes: spans.map(route => route.map(span => distinct.partition_point(other => other < span))),
  }
}

// The end and the length of each log that the pattern could cut from the tallest tree.
fn spans_of(pattern: Pattern, conditions: Conditions) -> List<(Int, LengthCm)> {
  var spans = List<(Int, LengthCm)>(), end_cm: Int = conditions.stump_cm
  while pattern.length_cm(spans.size) is some(length_cm) {
    end_cm += conditions.kerf_cm + length_cm
    if end_cm > max_height_cm { break }
    spans.push((end_cm, length_cm))
  }

  spans
}

fn Length.new(cm: LengthCm, classes: [prices.PriceClass]) -> Length {
  var table = [unsold; max_diameter_cm + 1]
  for class in classes.sorted_by(class => class.diameter_cm) {
    table[class.diameter_cm..].fill(i32(class.price.units))
  }

  Length { cm, prices: table }
}

// A row of trees. A spare lane has no height, so it yields no logs.
data Stems {
  height_cm: [F64; lanes] = [0.0; lanes],
  inverse_height: [F64; lanes] = [0.0; lanes],
  scale: [F64; lanes] = [0.0; lanes],  // turns the formula's value into millimeters
  error_mm: [F64; lanes] = [0.0; lanes],
  bend_mm: [F64; lanes] = [0.0; lanes],
}

fn Stems.new(trunks: [Trunk], taper: Taper) -> Stems {
  require trunks.size <= lanes

  // With x at most 1, no partial sum of the formula exceeds the sum of its coefficients' sizes. A
  // diameter takes fewer than 40 roundings of 2^-53 of that, and this allows for 900.
  formula_error = 1e-13 * F64(taper.coefficients.sum(coefficient => coefficient.abs()))

  var stems = Stems {}
  for k, trunk in trunks {
    height_cm = F64(trunk.height_cm)
    exact_at_breast = taper.width(trunk.height_cm - breast_height_cm, trunk.height_cm)
    at_breast = F64(exact_at_breast) / height_cm.powi(5)
    stems.height_cm[k] = height_cm
    stems.inverse_height[k] = 1.0 / height_cm
    stems.scale[k] = F64(trunk.diameter_mm * (1000 - taper.bark_permille)) / (1000.0 * at_breast)
    stems.error_mm[k] = stems.scale[k] * formula_error
    stems.bend_mm[k] = F64(trunk.bend_mm)
  }

  stems
}

// The diameters at `end_cm`, up to `ample_mm`, and 0 for a tree with no room for a saw cut there.
inline fn Trials.thin_ends_mm(
  self,
  trunks: [Trunk],
  stems: Stems,
  a: [F64; 6],
  end_cm: Int,
) -> Row {
  (end, needed) = (F64(end_cm), F64(end_cm + @kerf_cm))
  var low: Row = [0; lanes], high: Row = [0; lanes]
  for k in 0..lanes {
    x = (stems.height_cm[k] - end) * stems.inverse_height[k]
    mm = stems.scale[k] * (((((a[5] * x + a[4]) * x + a[3]) * x + a[2]) * x + a[1]) * x + a[0])
    has_room = needed <= stems.height_cm[k]
    low[k] = i32((if has_room { mm - stems.error_mm[k] } else { 0.0 }).to_int_clamped(0, ample_mm))
    high[k] = i32((if has_room { mm + stems.error_mm[k] } else { 0.0 }).to_int_clamped(0, ample_mm))
  }

  var doubt: i32 = 0
  for k in 0..lanes { doubt |= low[k] ^ high[k] }
  if doubt == 0 { low } else { exact_where_unequal(low, high, trunks, @taper, end_cm) }
}

fn exact_where_unequal(low: Row, high: Row, trunks: [Trunk], taper: Taper, end_cm: Int) -> Row {
  var exact = low
  for k, trunk in trunks {
    if low[k] != high[k] {
      exact[k] = i32(taper.diameter_mm(trunk, end_cm).clamp(0, ample_mm))
    }
  }

  exact
}

// The product is exact in a float, and a quotient that isn't whole is too far from whole to be
// rounded there, so this equals `cutting.bow_mm`.
inline fn bows_mm(stems: Stems, length_cm: LengthCm) -> Row {
  (squared, edge_squared) = (F64(length_cm * length_cm), F64(cutting.straight_edge_cm.pow(2)))
  var bows: Row = [0; lanes]
  for k in 0..lanes {
    bows[k] = i32((stems.bend_mm[k] * squared / edge_squared).ceil().to_int_clamped(0, ample_mm))
  }

  bows
}

// Prices each candidate that the tallest of these trees has room for, and returns their number.
simd fn Trials.price_logs(self, trunks: [Trunk], edit bows: [Row], edit log_prices: [Row]) -> Size {
  stems = Stems.new(trunks, @taper)
  var formula = [0.0; 6]
  for power, coefficient in @taper.coefficients { formula[power] = F64(coefficient) }
  for i, length in @lengths { bows[i] = bows_mm(stems, length.cm) }

  var tallest_cm = 0
  for trunk in trunks { tallest_cm = max(tallest_cm, trunk.height_cm) }

  var thin_ends: Row = [0; lanes], thin_ends_at_cm = 0
  for i, candidate in @candidates {
    if candidate.end_cm > tallest_cm { return i }
    if candidate.end_cm != thin_ends_at_cm {
      thin_ends = @thin_ends_mm(trunks, stems, formula, candidate.end_cm)
      thin_ends_at_cm = candidate.end_cm
    }

    // Anything too thin lands on 0 cm, which is no class, and anything thicker than the table lands
    // in its highest class.
    bow = bows[candidate.length]
    var usable_cm = [u32(0); lanes]
    for k in 0..lanes {
      usable_cm[k] = u32((thin_ends[k] -% bow[k]).clamp(0, 10 * max_diameter_cm)) / 10
    }

    table = @lengths[candidate.length].prices[..]
    var found: Row = [0; lanes]
    for k in 0..lanes { found[k] = table[Int(usable_cm[k])] }
    log_prices[i] = found
  }

  @candidates.size
}

// Adds what each pattern earns from a row of trees to `totals`, and returns the sum of each tree's
// best. A tree has at most 240 logs, each under 2^31, so a row's sums can't wrap.
simd fn add_routes(routes: [List<Size>], log_prices: [Row], edit totals: [Int]) -> Int {
  var best = [0; lanes]
  for i, route in routes {
    var values = [0; lanes], stopped: Row = [0; lanes]
    for log in route {
      if log >= log_prices.size { break }
      row = log_prices[log]

      // The sign of `unsold` masks out that log and every log above it.
      for k in 0..lanes { stopped[k] |= row[k] >> 31 }
      for k in 0..lanes { values[k] = values[k] +% Int(row[k] & ~stopped[k]) }
    }

    for k in 0..lanes { best[k] = max(best[k], values[k]) }
    totals[i] += sum_lanes(values)
  }

  sum_lanes(best)
}

inline fn sum_lanes(values: [Int; lanes]) -> Int {
  var sum = 0
  for k in 0..lanes { sum = sum +% values[k] }
  sum
}

pub fn Trials.run(self, trunks: [Trunk]) -> Earnings {
  var bows = List<Row>.filled(@lengths.size, [0; lanes])
  var log_prices = List<Row>.filled(@candidates.size, [0; lanes])
  var totals = List.filled(@routes.size, 0), best_of_each = 0
  for row in trunks.chunks(lanes) {
    priced = @price_logs(row, edit bows, edit log_prices)
    best_of_each += add_routes(@routes, log_prices[..priced], edit totals)
  }

  Earnings {
    by_pattern: totals.map(total => Money.units(total)),
    best_of_each: Money.units(best_of_each),
  }
}
