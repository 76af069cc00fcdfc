// Tries every pattern on every tree, with 64 trees side by side in vector lanes.
//
// The patterns are merged into a graph, and each of its steps is priced once for a row of trees.
// Going down from the top, that gives each tree's best value from every fork, and so from the
// stump. It also gives what each step earns from all the trees.
//
// A pattern earns the sum of its steps, less the logs that would sell but are never cut, because
// one below them wouldn't. Each of those is charged to the last such log below it. That depends
// only on the steps between the two, so all the patterns that have those steps share the one
// account.
import masks
import ./cutting { Conditions }
import ./gauge { Gauge }
import ./patterns { Pattern }
import ./prices { LengthCm, Money, PriceClass }
import ./routes { Routes, Step }
import ./taper { Taper }
import ./trees { BendMm, DiameterMm, HeightCm, Trunk, max_diameter_cm }

pub const lanes = 64
type Row = [i32; lanes]

// Stands for the price of a log that can't be cut and sold.
const unsold: i32 = -1

// A thin end this thick is in the highest class even after the greatest bow is taken off.
const ample_mm = 1 << 20

// One shuffle can look up a price for each lane among this many.
const window_cm = 16

// A trunk whose diameter in whole centimeters is known: 14 bits for its height, 10 for its bend and
// 4 for the odd millimeters.
pub type Stem = u32

pub inline fn stem(diameter_mm: u32, height_cm: u32, bend_mm: u32) -> Stem {
  (height_cm << 14) | (bend_mm << 4) | (diameter_mm % 10)
}

pub inline fn diameter_of(stem: Stem, diameter_cm: Size) -> Int {
  10 * diameter_cm + Int(stem & 15)
}

pub inline fn height_of(stem: Stem) -> u32 { (stem >> 14) & 0x3fff }
pub inline fn bend_of(stem: Stem) -> u32 { (stem >> 4) & 0x3ff }

// A length's prices in hundredths, by the usable diameter in whole centimeters.
data Length { cm: LengthCm, thinnest_cm: Int, prices: [i32; max_diameter_cm + 1] }

fn Length.new(cm: LengthCm, classes: [PriceClass]) -> Length {
  var table = [unsold; max_diameter_cm + 1], thinnest_cm = max_diameter_cm
  for class in classes.sorted_by(class => class.diameter_cm) {
    table[class.diameter_cm..].fill(i32(class.price.units))
    thinnest_cm = min(thinnest_cm, class.diameter_cm)
  }

  Length { cm, thinnest_cm, prices: table }
}

// A height at which some steps end. They're `first_step..end_step`, and they and all the steps
// below them lead to the first `forks` forks.
data Level { end_cm: Int, first_step: Size, end_step: Size, forks: Size }

fn levels_of(steps: [Step]) -> List<Level> {
  var end_step = 0, forks = 1
  steps.chunks_by(step => step.end_cm).map(level => {
    for step in level { forks = max(forks, step.to + 1) }
    end_step += level.size
    Level { end_cm: level[0].end_cm, first_step: end_step - level.size, end_step, forks }
  })
}

pub type Trials {
  taper: Taper,
  gauge: Gauge,
  kerf_cm: Int,
  routes: Routes,
  levels: List<Level>,
  lengths: List<Length>,
  is_cheap: Bool,  // whether 32 bits hold the value of any tree, and of any four logs
}

// What some trees would earn by each pattern, and if each were cut by its own best one.
pub data Earnings { by_pattern: List<Money>, best_of_each: Money }

// No tree that's tried may be taller than `tallest_cm`.
pub fn Trials.new(
  patterns: [Pattern],
  conditions: Conditions,
  shortest_cm: HeightCm,
  tallest_cm: HeightCm,
) -> Trials {
  routes = Routes.new(patterns, conditions, tallest_cm)
  most_logs = routes.by_pattern.map(route => route.size).max() else 0
  Trials {
    taper: conditions.taper,
    gauge: Gauge.new(conditions.taper, shortest_cm, tallest_cm),
    kerf_cm: conditions.kerf_cm,
    levels: levels_of(routes.steps),
    lengths: routes.lengths_cm.map(cm => Length.new(cm, conditions.price_list.classes(cm))),
    is_cheap: max(most_logs, 4) * conditions.price_list.highest_price().units <= i32.max_value(),
    routes,
  }
}

// A lane for the value of a few logs. `Trials.is_cheap` says which is wide enough not to wrap.
trait Purse: Plain + Ordered {
  of_price(price: i32) -> Self
  plus(self, other: Self) -> Self
  units(self) -> Int
}

i32 is Purse {
  inline fn of_price(price: i32) -> i32 { price }
  inline fn plus(self, other: i32) -> i32 { self +% other }
  inline fn units(self) -> Int { Int(self) }
}

Int is Purse {
  inline fn of_price(price: i32) -> Int { Int(price) }
  inline fn plus(self, other: Int) -> Int { self +% other }
  inline fn units(self) -> Int { self }
}

// A number of millimeters for each lane, and bounds on them all.
data Spread { mm: Row = [0; lanes], least: i32 = 0, most: i32 = 0 }

inline fn Spread.of(mm: Row) -> Spread {
  var least = i32.max_value(), most: i32 = 0
  for k in 0..lanes { least = min(least, mm[k]) }
  for k in 0..lanes { most = max(most, mm[k]) }
  Spread { mm, least, most }
}

// What some logs that would sell were worth, where they follow an unsold step by certain others.
// The accounts for one step further start at `further`, if they've been opened.
data Loss { units: Int = 0, further: Size = 0 }

// The work on one size class.
type Tally<P> {
  earned: List<[Int; 8]>,  // by each step, in eight parts
  losses: List<Loss>,      // beginning with one for each step, which leads to its accounts
  best_of_each: Int = 0,

  // The rest is about the row in hand.
  doublings: Doublings = 0,
  filled: u64 = 0,          // the lanes that have a tree
  bows: List<Spread>,       // by length
  thin_ends: List<Spread>,  // by level
  level_by_step: List<Size>,
  live_steps: Size = 0,    // no later step sells
  best: List<[P; lanes]>,  // from each fork
}

pub type Doublings = Int where 0 <= it < 63

// Trees that each stand for 2^doublings that are alike. It's quickest if neighbors are similar.
pub data Batch { stems: List<Stem>, doublings: Doublings = 0 }

// The trees' total value has to fit in an Int.
pub fn Trials.run(self, diameter_cm: Size, batches: [Batch]) -> Earnings {
  if @is_cheap { @run_in<i32>(diameter_cm, batches) } else { @run_in<Int>(diameter_cm, batches) }
}

fn Trials.run_in<P: Purse>(self, diameter_cm: Size, batches: [Batch]) -> Earnings {
  steps = @routes.steps
  var level_by_step = List<Size>()
  for i, level in @levels { level_by_step.grow_to(level.end_step, i) }
  var tally = Tally<P> {
    earned: List.filled(steps.size, [0; 8]),
    losses: List.filled(steps.size, Loss {}),
    bows: List.filled(@lengths.size, Spread {}),
    thin_ends: List.filled(@levels.size, Spread {}),
    level_by_step,
    best: List.filled(@routes.choices.size, [P.of_price(0); lanes]),
  }

  for batch in batches {
    tally.doublings = batch.doublings
    for stems in batch.stems.chunks(lanes) {
      live_levels = @measure(diameter_cm, stems, edit tally.bows, edit tally.thin_ends)
      tally.filled = u64.max_value() >> (lanes - stems.size)
      if live_levels > 0 { @price_steps(live_levels, edit tally) }
    }
  }

  earned = tally.earned.map(parts => parts.sum())
  Earnings {
    by_pattern: @routes.by_pattern.map(route => {
      Money.units(route_value(route, steps, earned, tally.losses))
    }),
    best_of_each: Money.units(tally.best_of_each),
  }
}

fn route_value(route: [Size], steps: [Step], earned: [Int], losses: [Loss]) -> Int {
  var value = 0
  for i, step in route {
    value += earned[step]
    var account = losses[step], later = i + 1
    while account.further != 0 and later < route.size {
      account = losses[account.further + steps[route[later]].choice]
      value -= account.units
      later += 1
    }
  }

  value
}

// Works out a row's bows, and its thin ends as far up as any log could sell. Returns that number of
// levels. Spare lanes copy the last tree, which keeps the bounds close.
simd fn Trials.measure(
  self,
  diameter_cm: Size,
  stems: [Stem],
  edit bows: [Spread],
  edit thin_ends: [Spread],
) -> Size {
  require 0 < stems.size <= lanes

  var row = [stems[stems.size - 1]; lanes]
  if stems.size == lanes {
    for k in 0..lanes { row[k] = stems[k] }
  } else {
    row[..stems.size].copy_from(stems)
  }

  var heights: Row = [0; lanes], inverses = [0.0; lanes], scales = [0.0; lanes]
  for k in 0..lanes { heights[k] = i32(height_of(row[k])) }
  for k in 0..lanes { inverses[k] = 1.0 / F64(heights[k]) }
  for k, stem in row {
    scales[k] = @gauge.scale(diameter_of(stem, diameter_cm), Int(height_of(stem)))
  }

  var thinnest_mm = ample_mm
  for i, length in @lengths {
    var bow: Row = [0; lanes]
    factor = gauge.bow_factor(length.cm)
    for k in 0..lanes { bow[k] = gauge.bow_mm(F64(i32(bend_of(row[k]))), factor) }
    bows[i] = Spread.of(bow)
    thinnest_mm = min(thinnest_mm, bows[i].least + 10 * length.thinnest_cm)
  }

  thinnest_mm -= @gauge.most_swelling_mm(scales)
  for i, level in @levels {
    var readings: Row = [0; lanes]
    (at_cm, needed_cm) = (F64(level.end_cm), i32(level.end_cm + @kerf_cm))
    if @gauge.is_cubic {
      for k in 0..lanes {
        readings[k] = @gauge.read(scales[k], inverses[k], at_cm, true)
      }
    } else {
      for k in 0..lanes {
        readings[k] = @gauge.read(scales[k], inverses[k], at_cm, false)
      }
    }

    var mm: Row = [0; lanes]
    for k in 0..lanes {
      readings[k] = if needed_cm <= heights[k] { readings[k] } else { gauge.no_wood }
    }

    for k in 0..lanes { mm[k] = gauge.whole_mm(readings[k]) }
    thin_ends[i] = Spread.of(mm)
    doubts = masks.bitmask_x64(k => gauge.is_in_doubt(readings[k]))
    if doubts != 0 {
      @settle(doubts, diameter_cm, stems, level.end_cm, edit thin_ends[i])
    }

    if thin_ends[i].most < thinnest_mm { return i }
  }

  @levels.size
}

// Works out the doubtful lanes in exact arithmetic.
fn Trials.settle(
  self,
  doubts: u64,
  diameter_cm: Size,
  stems: [Stem],
  at_cm: Int,
  edit thin: Spread,
) {
  var left = doubts
  while left != 0 {
    k = left.trailing_zeros()
    stem = stems[min(k, stems.size - 1)]
    trunk = Trunk {
      diameter_mm: diameter_of(stem, diameter_cm),
      height_cm: Int(height_of(stem)),
      bend_mm: Int(bend_of(stem)),
    }

    thin.mm[k] = i32(@taper.diameter_mm(trunk, at_cm).clamp(0, ample_mm))
    left &= left - 1
  }

  thin = Spread.of(thin.mm)
}

// Anything too thin lands on 0 cm, which is no class, and anything thicker than the table lands in
// its highest class.
inline fn Length.price_row(self, thin: Spread, bow: Spread) -> Row {
  var found: Row = [0; lanes]
  top_cm = Int(u32.wrap(max(thin.most -% bow.least, 10 * (window_cm - 1))) / 10)
  first_cm = top_cm - (window_cm - 1)
  first_mm = i32.wrap(10 * first_cm)
  if top_cm <= max_diameter_cm
      and (first_cm < @thinnest_cm) | (thin.least -% bow.most >= first_mm) {
    var window = [i32(0); window_cm]
    for k in 0..window_cm { window[k] = @prices[first_cm + k] }

    var places: Row = [0; lanes]
    for k in 0..lanes {
      places[k] = gauge.whole_cm(max(thin.mm[k] -% bow.mm[k] -% first_mm, 0))
    }

    for k in 0..lanes { found[k] = window[Int(places[k] & (window_cm - 1))] }
  } else {
    found = @price_each(thin.mm, bow.mm)
  }

  found
}

fn Length.price_each(self, thin_mm: Row, bow_mm: Row) -> Row {
  var found: Row = [0; lanes]
  for k in 0..lanes {
    found[k] = @prices[(thin_mm[k] - bow_mm[k]).clamp(0, 10 * max_diameter_cm) / 10]
  }

  found
}

simd fn Trials.price_steps<P: Purse>(self, live_levels: Size, edit tally: Tally<P>) {
  require live_levels > 0

  nothing = P.of_price(0)
  top = @levels[live_levels - 1]
  tally.live_steps = top.end_step
  for edit best in tally.best[..top.forks] { best = [nothing; lanes] }

  for at in reverse 0..top.end_step {
    step = @routes.steps[at]
    prices = @lengths[step.length].price_row(
      tally.thin_ends[tally.level_by_step[at]],
      tally.bows[step.length],
    )

    above = tally.best[step.to]
    var best = tally.best[step.from], sold = [nothing; lanes], missed = [nothing; lanes]
    for k in 0..lanes { sold[k] = P.of_price(max(prices[k], 0)) }
    for k in 0..lanes {
      missed[k] = if prices[k] < 0 { above[k] } else { nothing }
    }

    for k in 0..lanes {
      best[k] = max(best[k], if prices[k] < 0 { nothing } else { sold[k].plus(above[k]) })
    }

    tally.best[step.from] = best
    add_lanes(edit tally.earned[at], sold, tally.filled, tally.doublings)
    losers = masks.bitmask_x64(k => missed[k] != nothing) & tally.filled
    if losers != 0 { @charge(at, step.to, losers, edit tally) }
  }

  for k, best in tally.best[routes.stump] {
    if (tally.filled >> k) & 1 == 1 { tally.best_of_each += best.units() << tally.doublings }
  }
}

// Adds the chosen lanes' prices to a total that's kept in eight parts.
inline fn add_lanes<P: Purse>(
  edit parts: [Int; 8],
  prices: [P; lanes],
  chosen: u64,
  doublings: Doublings,
) {
  var row = prices, folded = [P.of_price(0); 16], sums = parts
  if chosen != u64.max_value() {
    for k in 0..lanes {
      row[k] = if (chosen >> k) & 1 == 1 { row[k] } else { P.of_price(0) }
    }
  }

  for k in 0..16 {
    folded[k] = row[k].plus(row[k + 16]).plus(row[k + 32].plus(row[k + 48]))
  }

  for k in 0..8 {
    sums[k] = sums[k] +% ((folded[k].units() +% folded[k + 8].units()) <<% doublings)
  }

  parts = sums
}

// Charges the logs from this fork up, in the lanes of `losers`, to the accounts after `account`.
simd fn Trials.charge<P: Purse>(
  self,
  account: Size,
  fork: Size,
  losers: u64,
  edit tally: Tally<P>,
) {
  choices = @routes.choices[fork]
  if tally.losses[account].further == 0 {
    tally.losses[account].further = tally.losses.size
    tally.losses.grow_by(choices.size, Loss {})
  }

  for choice, at in choices {
    if at >= tally.live_steps { break }
    step = @routes.steps[at]
    prices = @lengths[step.length].price_row(
      tally.thin_ends[tally.level_by_step[at]],
      tally.bows[step.length],
    )

    sellers = losers & masks.bitmask_x64(k => prices[k] >= 0)
    if sellers == 0 { continue }
    var lost = [0; 8], row = [P.of_price(0); lanes]
    for k in 0..lanes { row[k] = P.of_price(prices[k]) }
    add_lanes(edit lost, row, sellers, tally.doublings)
    next = tally.losses[account].further + choice
    for k in 0..8 { tally.losses[next].units += lost[k] }

    above = tally.best[step.to]
    further = sellers & masks.bitmask_x64(k => above[k] != P.of_price(0))
    if further != 0 { @charge(next, step.to, further, edit tally) }
  }
}
