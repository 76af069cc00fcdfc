// Tries every pattern on every tree, with 96 trees side by side in vector lanes.
//
// The patterns are merged into a graph, and each of its steps is priced once for a row of trees.
// Going down from the top, that gives each tree's best value from every fork, and so from the
// stump. It also gives what each step earns from all the trees.
//
// A pattern earns the sum of its steps, less the logs that would sell but are never cut, because
// one below them wouldn't. Each of those is charged to the last such log below it. That depends
// only on the steps between the two, so all the patterns that have those steps share the one
// account.
//
// A log's price here is what it fetches less its hauling, so it may be negative.
part thin_ends, dear_logs, proofs/trials

import masks
import ./cutting { Conditions, sale_at }
import ./gauge { Gauge }
import ./patterns { Pattern }
import ./prices { LengthCm, Money }
import ./routes { Routes, Step, stump }
import ./sales { Sale, ScaledCm }
import ./taper { Swelling, Taper, unlimited }
import ./trees { BendMm, DiameterMm, HeightCm, Trunk, max_diameter_cm, max_height_cm }

pub const lanes = 96
const vectors = lanes / 16
type Row = [i32; lanes]

// A bit for each lane.
type Lanes = i128

const no_lanes: Lanes = 0
const all_lanes: Lanes = (1 << lanes) - 1

inline fn lanes_where(is_set: fn(Int) -> Bool) -> Lanes {
  var found = no_lanes
  for part in 0..vectors {
    found |= i128(masks.bitmask_x16(k => is_set(16 * part + k))) << (16 * part)
  }

  found
}

// Stands for the price of a log that can't be cut and sold.
const unsold = i32.min_value()

// A thin end this thick is in the highest class even after the greatest bow is taken off.
const ample_mm = 1 << 20

// The limit for a length that doesn't pay.
const out_of_reach_mm = 10 << 40

// One shuffle can look up a price for each lane among this many.
const window_cm = 16

// A tenth of 2^28, rounded up, which divides anything within a window by 10.
const tenth = u32((1 << 28).ceil_div(10))

const levels_at_once = 6

// A trunk whose diameter in whole centimeters is known: 14 bits for its height, 10 for its bend and
// 4 for the odd millimeters.
pub type Stem = u32

pub inline fn stem(diameter_mm: u32, height_cm: u32, bend_mm: u32) -> Stem {
  (height_cm << 14) | (bend_mm << 4) | (diameter_mm % 10)
}

pub inline fn diameter_of(stem: Stem, diameter_cm: Size) -> Int {
  10 * diameter_cm + Int(stem & 15)
}

pub inline fn height_of(stem: Stem) -> u32 { (stem >> 14) & 0x3fff }
pub inline fn bend_of(stem: Stem) -> u32 { (stem >> 4) & 0x3ff }

pub fn trunk_of(stem: Stem, diameter_cm: Size) -> Trunk {
  claim result == trunk_in(stem, diameter_cm)

  Trunk {
    diameter_mm: diameter_of(stem, diameter_cm),
    height_cm: Int(height_of(stem)),
    bend_mm: Int(bend_of(stem)),
  }
}

// The diameters that a window can hold, which begin below 0 since a bow can exceed a thin end.
const least_cm = -window_cm
const table_size = max_diameter_cm + 1 - least_cm

// A length's prices in hundredths, by the usable diameter in whole centimeters from `least_cm`.
// A log that's too dear has a price of 0, since a run that would cut one is refused.
type Length {
  cm: LengthCm,
  thinnest_mm: Int,
  prices: [i32; table_size],
  is_too_dear: List<Bool>,  // by scaled diameter
  dear_from_cm: Size,       // no thinner log is
}
  claim 10 <= @thinnest_mm <= 10 * max_diameter_cm or @thinnest_mm == out_of_reach_mm
  claim @thinnest_mm % 10 == 0
  claim every i, price in @prices { (price == unsold) == (10 * (i + least_cm) < @thinnest_mm) }

fn Length.new(cm: LengthCm, conditions: Conditions) -> Length {
  claim result.cm == cm and result.is_for(conditions)

  thinnest_mm = if conditions.limit_cm(cm) is some(limit_cm) {
    10 * limit_cm
  } else {
    out_of_reach_mm
  }

  by_diameter = conditions.sales_by_diameter(cm)
  var table = [unsold; table_size]
  for diameter_cm, found in by_diameter {
    sold = found else continue
    table[diameter_cm - least_cm] = if sold.is_too_dear() {
      0
    } else {
      i32((sold.price - sold.hauling).units)
    }
  }

  is_too_dear = by_diameter.map(found => found is some(sold) and sold.is_too_dear())
  dear_from_cm = is_too_dear.find(true) else is_too_dear.size
  Length { cm, thinnest_mm, prices: table, is_too_dear, dear_from_cm }
}

// The price of a log whose thin end is this thick once its bow is taken off.
spec fn Length.price(self, usable_mm: Int) -> Int {
  @prices[max(0, min(usable_mm / 10, max_diameter_cm)) - least_cm]
}

fn Length.highest_within(self, reach_cm: ScaledCm) -> HighestPrice {
  claim @is_within(reach_cm, result)

  var highest: i32 = 1
  for price in @prices[..reach_cm + 1 - least_cm] {
    highest = max(highest, if price == unsold { 0 } else { max(price, -price) })
  }

  Int(highest)
}

// A height at which some steps end. They and all the steps below them are the first `steps` steps,
// and lead to the first `forks` forks.
data Level { end_cm: i32, steps: Size, forks: Size }

fn levels_of(steps: [Step]) -> List<Level> {
  var count = 0, forks = 1
  steps.chunks_by(step => step.end_cm).map(level => {
    for step in level { forks = max(forks, step.to + 1) }
    count += level.size
    Level { end_cm: i32(level[0].end_cm), steps: count, forks }
  })
}

// A step as the inner loops need it. Each fork's are together, in the order of its choices.
data Choice { step: Size, level: Size, length: Size, to: Size }

type HighestPrice = Int where 1 <= it <= i32.max_value()

fn capacity(is_cheap: Bool) -> Int {
  if is_cheap { Int(i32.max_value()) } else { Int.max_value() }
}

type Depth = Int where 0 <= it <= max_height_cm

pub type Trials {
  conditions: Conditions,
  tallest_cm: HeightCm,
  gauge: Gauge,
  swellings: List<Swelling>,  // by height, for trees that are at least that tall
  kerf_cm: i32,
  routes: Routes,
  levels: List<Level>,
  choices: List<List<Choice>>,
  last_levels: List<Size>,  // by fork, its highest choice's, or past them all if cutting may end
  lengths: List<Length>,
  depths: List<Depth>,  // by fork, the most logs that could be cut from there up
}
  where every i in 0..levels.size {
    levels[i].end_cm > 0 and (i == 0 or levels[i].end_cm > levels[i - 1].end_cm)
  },
    depths.size == choices.size,
    every _, depth in depths { depth <= depths[stump] },
    every fork, at_fork in choices {
      every i, choice in at_fork {
        choice.to < depths.size
          and depths[choice.to] < depths[fork]
          and choice.step < routes.steps.size
          and routes.steps[choice.step].from == fork
          and routes.steps[choice.step].choice == i
      }
    }
  claim @gauge.taper == @conditions.taper, @kerf_cm == @conditions.kerf_cm
  claim are_swellings(@swellings, @conditions.taper, @tallest_cm)
  claim every length in @lengths { length.is_for(@conditions) }

// What keeps the sums from wrapping, so long as no log's scaled diameter is over `reach_cm`.
data Bounds {
  reach_cm: ScaledCm,
  highest: HighestPrice,  // the most that a log could earn or lose
  ceilings: List<Int>,  // by fork, the same for a tree from there up
  is_cheap: Bool,  // whether 32 bits hold the value of any tree, and of a log from each vector
  rows_per_sum: Size,  // how many rows a lane can add up, at a log from each vector
}

// What some trees would earn after costs by each pattern, and if each were cut by its own best one.
pub data Earnings { by_pattern: List<Money>, best_of_each: Money }

// No tree that's tried may be taller than `tallest_cm`.
pub fn Trials.new(
  patterns: [Pattern],
  conditions: Conditions,
  shortest_cm: HeightCm,
  tallest_cm: HeightCm,
) -> Trials {
  routes = Routes.new(patterns, conditions, tallest_cm)
  levels = levels_of(routes.steps)
  choices = routes.choices.map(steps => steps.map(step => Choice {
    step,
    level: levels.partition_point(level => level.steps <= step),
    length: routes.steps[step].length,
    to: routes.steps[step].to,
  }))

  var depths = List<Depth>.filled(routes.choices.size, 0)
  for step in reverse routes.steps {
    depths[step.from] = max(depths[step.from], 1 + depths[step.to])
  }

  Trials {
    conditions,
    tallest_cm,
    gauge: Gauge.new(conditions.taper, shortest_cm, tallest_cm),
    swellings: swellings_of(conditions.taper, shortest_cm, tallest_cm),
    kerf_cm: i32(conditions.kerf_cm),
    last_levels: List.filled_by(choices.size, fork => {
      if routes.may_end[fork] { levels.size } else { choices[fork][choices[fork].size - 1].level }
    }),
    choices,
    levels,
    lengths: routes.lengths_cm.map(cm => Length.new(cm, conditions)),
    depths,
    routes,
  }
}

fn Trials.bounds(self, reach_cm: ScaledCm) -> Bounds {
  claim @fits(result) and result.reach_cm == reach_cm

  var highest: HighestPrice = 1
  for i, length in @lengths {
    invariant every done in @lengths[..i] { done.is_within(reach_cm, highest) }

    highest = max(highest, length.highest_within(reach_cm))
  }

  ceilings = @depths.map(depth => depth * highest)
  is_cheap = max(ceilings[stump], vectors * highest) <= i32.max_value()
  rows_per_sum = min(capacity(is_cheap) / (vectors * highest), 1 << 20)
  Bounds { reach_cm, highest, ceilings, is_cheap, rows_per_sum }
}

fn swellings_of(taper: Taper, shortest_cm: HeightCm, tallest_cm: HeightCm) -> List<Swelling> {
  claim are_swellings(result, taper, tallest_cm)

  var swellings = List<Swelling>.filled(max_height_cm + 1, unlimited), most: Swelling = 0
  for height_cm in reverse shortest_cm..tallest_cm + 1 {
    invariant every cm in height_cm..tallest_cm + 1 {
      every more in most..unlimited + 1 { taper.swells_within(cm, more) }
    }

    most = max(most, taper.most_swelling(height_cm))
    swellings[height_cm] = most
  }

  swellings
}

spec fn are_swellings(swellings: [Swelling], taper: Taper, tallest_cm: Int) -> Bool {
  swellings.size == max_height_cm + 1 and every shortest_cm, swelling in swellings {
    every height_cm in shortest_cm..tallest_cm + 1 { taper.swells_within(height_cm, swelling) }
  }
}

// A lane for the value of a few logs. It has no guards, since each sum is proved not to wrap.
trait Purse: Plain + Ordered {
  most() -> Int

  of_price(price: i32) -> Self
    claim result.units() == price

  plus(self, other: Self) -> Self
    proved require -Self.most() - 1 <= @units() + other.units() <= Self.most()
    claim result.units() == @units() + other.units()

  of_units(units: Int) -> Self
    proved require -Self.most() <= units <= Self.most()
    claim result.units() == units

  units(self) -> Int
}

i32 is Purse {
  inline fn most() -> Int { Int(i32.max_value()) }
  inline fn of_price(price: i32) -> i32 { price }
  inline fn plus(self, other: i32) -> i32 { self +% other }
  inline fn of_units(units: Int) -> i32 { i32(units) }
  inline fn units(self) -> Int { Int(self) }
}

Int is Purse {
  inline fn most() -> Int { Int.max_value() }
  inline fn of_price(price: i32) -> Int { Int(price) }
  inline fn plus(self, other: Int) -> Int { self +% other }
  inline fn of_units(units: Int) -> Int { units }
  inline fn units(self) -> Int { self }
}

// A number of millimeters for each lane, and bounds on them all.
type Spread { mm: Row = [0; lanes], least: i32 = 0, most: i32 = 0 }
  claim every k in 0..lanes { @least <= @mm[k] <= @most }

inline fn Spread.set(edit self, mm: Row) {
  claim @mm == mm

  var least = i32.max_value(), most: i32 = 0
  for k in 0..lanes { least = min(least, mm[k]) }
  for k in 0..lanes { most = max(most, mm[k]) }
  for k in 0..lanes { @mm[k] = mm[k] }
  @least = least
  @most = most
}

// What some logs that would sell were worth, where they follow an unsold step by certain others.
// The accounts for one step further start at `further`, if they've been opened.
data Loss { units: Int = 0, further: Size = 0 }

// The sum of a step's prices, in some lanes of one row.
data Subtotal { row: Size = 0, lanes: Lanes = no_lanes, units: Int = 0 }

// The work on one size class.
type Tally<P> {
  sums: List<[P; 16]>,        // what each step has earned from the last few rows
  losses: List<Loss>,         // beginning with one for each step, which leads to its accounts
  subtotals: List<Subtotal>,  // each step's last, since many accounts are charged the same one
  best_of_each: Int = 0,

  // The rest is about the row in hand.
  row: Size = 0,  // its number
  doublings: Doublings = 0,
  filled: i32 = 0,          // how many lanes have a tree
  bows: List<Spread>,       // by length
  thin_ends: List<Spread>,  // by level, as far up as any log could sell
  live_levels: Size = 0,
  best: List<[P; lanes]>,  // from each fork
  sold: List<Lanes>,       // by step, the trees that could sell its log
  sellers: List<Lanes>,    // by fork, those that could sell a log from there
  missed: List<Size>,      // steps that some tree can't sell, though it could sell one that follows
}

// No log in the row has a greater scaled diameter.
inline fn Tally.widest_cm(self) -> ScaledCm {
  claim are_within_reach(@thin_ends[..@live_levels], @bows, result)

  var thickest_mm: i32 = 0, least_bow_mm = i32.max_value()
  for i, thin in @thin_ends[..@live_levels] {
    invariant every done in @thin_ends[..i] { done.most <= thickest_mm }

    thickest_mm = max(thickest_mm, thin.most)
  }

  for bow in @bows { least_bow_mm = min(least_bow_mm, bow.least) }

  sales.scaled_cm(Int(thickest_mm) - least_bow_mm)
}

pub type Doublings = Int where 0 <= it < 63

// Trees that each stand for 2^doublings that are alike. It's quickest if neighbors are similar.
pub data Batch { stems: List<Stem>, doublings: Doublings = 0 }

pub fn Batch.trees(self) -> Int { @stems.size << @doublings }

// Fails if some pattern would cut a log that's too dear. The trees' total value has to fit in an
// Int.
pub fn Trials.run(self, diameter_cm: Size, batches: [Batch]) -> Earnings {
  // Narrow lanes are quicker, and may hold the prices of ordinary logs but not of the thickest.
  // Only a short tree with a great flare has a log that's much thicker than its breast.
  ordinary_cm = min(diameter_cm + diameter_cm / 2 + 2, max_diameter_cm)
  @run_within(ordinary_cm, diameter_cm, batches)
    else @run_within(max_diameter_cm, diameter_cm, batches)
    else panic("no scaled diameter is over the greatest")
}

// Returns none if some log may be thicker than `reach_cm`.
fn Trials.run_within(self, reach_cm: ScaledCm, diameter_cm: Size, batches: [Batch]) -> Earnings? {
  bounds = @bounds(reach_cm)
  if bounds.is_cheap {
    @run_in<i32>(bounds, diameter_cm, batches)
  } else {
    @run_in<Int>(bounds, diameter_cm, batches)
  }
}

// Whether trying this one tree gives what exact cutting does, by each of the trials' patterns.
pub fn Trials.agrees_on(self, stem: Stem, diameter_cm: Size, patterns: [Pattern]) -> Bool {
  trunk = trunk_of(stem, diameter_cm)
  exact = patterns.map(pattern => cutting.cut(trunk, pattern, @conditions).value())
  @run(diameter_cm, [Batch { stems: [stem] }])
    == Earnings { by_pattern: exact, best_of_each: exact.max() else 0 }
}

fn Trials.run_in<P: Purse>(self, bounds: Bounds, diameter_cm: Size, batches: [Batch]) -> Earnings? {
  proved require @fits(bounds), P.most() == capacity(bounds.is_cheap)

  steps = @routes.steps
  nothing = P.of_price(0)
  var tally = Tally<P> {
    sums: List.filled(steps.size, [nothing; 16]),
    losses: List.filled(steps.size, Loss {}),
    bows: List.filled(@lengths.size, Spread {}),
    thin_ends: List.filled(@levels.size, Spread {}),
    best: List.filled(@choices.size, [nothing; lanes]),
    subtotals: List.filled(steps.size, Subtotal {}),
    sold: List.filled(steps.size, no_lanes),
    sellers: List.filled(@choices.size, no_lanes),
    missed: List.filled(steps.size, 0),
  }

  var earned = List.filled(steps.size, 0)
  for batch in batches {
    invariant bounds.hold(tally.best), are_at_most(tally.sums, 0)

    tally.doublings = batch.doublings
    for rows in batch.stems.chunks(lanes * bounds.rows_per_sum) {
      for row in 0..rows.size.ceil_div(lanes) {
        invariant bounds.hold(tally.best), are_at_most(tally.sums, row * vectors * bounds.highest)

        stems = rows[lanes * row..].first_items(lanes)
        tally.live_levels = @measure(diameter_cm, stems, edit tally.bows, edit tally.thin_ends)
        (tally.row, tally.filled) = (tally.row + 1, i32(stems.size))
        if tally.live_levels == 0 { continue }
        widest_cm = tally.widest_cm()
        if widest_cm > bounds.reach_cm { return none }
        if @lengths.any(length => length.dear_from_cm <= widest_cm)
            and @find_too_dear(tally) is some(k) {
          fail TooDear { trunk: trunk_of(stems[k], diameter_cm) }
        }

        missed = @price_steps(bounds, edit tally, proof_only(row * vectors * bounds.highest))
        for i in 0..missed { @charge_unsold(tally.missed[i], edit tally) }
      }

      for step, sums in tally.sums {
        earned[step] += sums.sum(sum => sum.units()) << batch.doublings
      }

      tally.sums.fill([nothing; 16])
    }
  }

  felling = @conditions.felling() * batches.sum(batch => batch.trees())
  Earnings {
    by_pattern: @routes.by_pattern.map(route => {
      Money.units(route_value(route, steps, earned, tally.losses)) - felling
    }),
    best_of_each: Money.units(tally.best_of_each) - felling,
  }
}

fn route_value(route: [Size], steps: [Step], earned: [Int], losses: [Loss]) -> Int {
  var value = 0
  for i, step in route {
    value += earned[step]
    var account = losses[step], later = i + 1
    while account.further != 0 and later < route.size {
      account = losses[account.further + steps[route[later]].choice]
      value -= account.units
      later += 1
    }
  }

  value
}

inline fn Length.price_row(self, thin: Spread, bow: Spread) -> Row {
  claim every k in 0..lanes { result[k] == @price(thin.mm[k] - bow.mm[k]) }

  var found: Row = [0; lanes]
  (least_mm, most_mm) =
    (Int(thin.least) - bow.most - 10 * least_cm, Int(thin.most) - bow.least - 10 * least_cm)
  first = least_mm / 10
  if least_mm >= 0 and first <= table_size - window_cm and most_mm < 10 * (first + window_cm) {
    var window = [i32(0); window_cm]
    for k in 0..window_cm { window[k] = @prices[first + k] }
    first_mm = i32(10 * (first + least_cm))

    var places = [u32(0); lanes]
    for k in 0..lanes { places[k] = place_of(thin.mm[k], bow.mm[k], first_mm) }
    for k in 0..lanes { found[k] = window[Int(places[k])] }
  } else {
    found = @price_each(thin.mm, bow.mm)
  }

  found
}

// Where a log's price is, in a window that begins at `first_mm`.
inline fn place_of(thin_mm: i32, bow_mm: i32, first_mm: i32) -> u32 {
  spec past_mm = thin_mm - bow_mm - first_mm
  claim if 0 <= past_mm < 10 * window_cm { result == past_mm / 10 }

  (u32.wrap(thin_mm -% bow_mm -% first_mm) *% tenth) >> 28
}

// Anything too thin lands on 0 cm, which is no class, and anything thicker than the table lands in
// its highest class.
simd fn Length.price_each(self, thin_mm: Row, bow_mm: Row) -> Row {
  claim every k in 0..lanes { result[k] == @price(thin_mm[k] - bow_mm[k]) }

  var found: Row = [0; lanes]
  for k in 0..lanes {
    found[k] = gauge.whole_cm((thin_mm[k] - bow_mm[k]).clamp(0, 10 * max_diameter_cm))
  }

  for edit item in found[..] { item = @prices[item - least_cm] }
  found
}

// Returns how many steps it has put in `tally.missed`. No sum so far is more than `so_far`.
simd fn Trials.price_steps<P: Purse>(
  self,
  bounds: Bounds,
  edit tally: Tally<P>,
  so_far: ProofOnly<Int>,
) -> Size {
  spec next = so_far + vectors * bounds.highest
  proved require @fits(bounds), P.most() == capacity(bounds.is_cheap), next <= P.most()
  proved require tally.live_levels <= tally.thin_ends.size,
    are_within_reach(tally.thin_ends[..tally.live_levels], tally.bows, bounds.reach_cm)
  proved require bounds.hold(tally.best), are_at_most(tally.sums, so_far)
  claim bounds.hold(tally.best), are_at_most(tally.sums, next)

  (live_levels, filled) = (tally.live_levels, tally.filled)

  var missed: Size = 0

  // A step leads to a later fork, or to the one with no choices, whose values are always 0.
  for fork in reverse 0..@levels[live_levels - 1].forks {
    // A tree can't avoid a loss by stopping, unless some pattern would stop it here.
    may_stop = live_levels <= @last_levels[fork]
    var best = [P.of_units(if may_stop { 0 } else { -bounds.ceilings[fork] }); lanes]
    var sellers = no_lanes
    for i, choice in @choices[fork] {
      invariant bounds.hold(tally.best), @are_summed(tally.sums, fork, i, so_far, next)
      invariant is_within(best, bounds.ceilings[fork])

      if choice.level >= live_levels { break }
      (length, thin, bow) =
        (@lengths[choice.length], tally.thin_ends[choice.level], tally.bows[choice.length])
      found = length.price_row(thin, bow)
      var prices = in_purses<P>(found), above = tally.best[choice.to], sold = all_lanes
      if Int(thin.least) - bow.most < length.thinnest_mm {
        sold = lanes_where(k => found[k] != unsold)
        (prices, above) = (only_sold(prices, found), only_sold(above, found))
        tally.missed[missed] = choice.step
        missed += Int(tally.sellers[choice.to] & ~sold != no_lanes)
      }

      best =
        better(best, prices, above, proof_only(bounds.highest), proof_only(bounds.ceilings[fork]))
      sellers |= sold
      tally.sold[choice.step] = sold

      if filled < lanes { prices = only_first(filled, prices) }
      tally.sums[choice.step] =
        with_row(tally.sums[choice.step], prices, so_far, proof_only(bounds.highest))
    }

    for k in 0..lanes { tally.best[fork][k] = best[k] }
    tally.sellers[fork] = sellers
  }

  tally.best_of_each += total(only_first(filled, tally.best[stump])) << tally.doublings
  missed
}

inline fn in_purses<P: Purse>(found: Row) -> [P; lanes] {
  claim every k in 0..lanes { result[k].units() == found[k] }

  var prices = [P.of_price(0); lanes]
  for k in 0..lanes { prices[k] = P.of_price(found[k]) }
  prices
}

// Each tree's best value so far, or else that of this log and the best above it.
inline fn better<P: Purse>(
  best: [P; lanes],
  prices: [P; lanes],
  above: [P; lanes],
  highest: ProofOnly<Int>,
  ceiling: ProofOnly<Int>,
) -> [P; lanes] {
  proved require ceiling <= P.most(), is_within(best, ceiling), is_within(above, ceiling - highest)
  proved require is_within(prices, highest)
  claim is_within(result, ceiling)

  var found = best
  for k in 0..lanes { found[k] = max(found[k], prices[k].plus(above[k])) }

  found
}

// Puts 0 in the lanes whose logs don't sell.
inline fn only_sold<P: Purse>(values: [P; lanes], prices: Row) -> [P; lanes] {
  claim every k in 0..lanes {
    result[k].units() == if prices[k] == unsold { 0 } else { values[k].units() }
  }

  var row = values
  for k in 0..lanes {
    row[k] = if prices[k] == unsold { P.of_price(0) } else { row[k] }
  }

  row
}

inline fn with_row<P: Purse>(
  sums: [P; 16],
  prices: [P; lanes],
  so_far: ProofOnly<Int>,
  highest: ProofOnly<Int>,
) -> [P; 16] {
  proved require is_within(sums, so_far),
    is_within(prices, highest),
    so_far + vectors * highest <= P.most()
  claim is_within(result, so_far + vectors * highest)

  var found = sums
  for part in 0..vectors {
    invariant is_within(found, so_far + part * highest)

    for k in 0..16 { found[k] = found[k].plus(prices[16 * part + k]) }
  }

  found
}

inline fn only_first<P: Purse>(count: i32, values: [P; lanes]) -> [P; lanes] {
  claim every k in 0..lanes {
    result[k].units() == if k < count { values[k].units() } else { 0 }
  }

  var row = values
  for k in 0..lanes {
    row[k] = if i32(k) < count { row[k] } else { P.of_price(0) }
  }

  row
}

inline fn total<P: Purse>(row: [P; lanes]) -> Int {
  var sum = 0
  for k in 0..lanes { sum += row[k].units() }
  sum
}

fn Trials.charge_unsold<P: Purse>(self, step: Size, edit tally: Tally<P>) {
  claim tally.best == (old tally).best and tally.sums == (old tally).sums

  losers = ~tally.sold[step] & ((1 << tally.filled) - 1)
  @charge(step, @routes.steps[step].to, losers, edit tally)
}

// Charges the logs from this fork up, in the lanes of `losers`, to the accounts after `account`.
fn Trials.charge<P: Purse>(self, account: Size, fork: Size, losers: Lanes, edit tally: Tally<P>) {
  claim tally.best == (old tally).best and tally.sums == (old tally).sums

  if tally.losses[account].further == 0 {
    tally.losses[account].further = tally.losses.size
    tally.losses.grow_by(@choices[fork].size, Loss {})
  }

  for i, choice in @choices[fork] {
    if choice.level >= tally.live_levels { break }
    sellers = losers & tally.sold[choice.step]
    if sellers == no_lanes { continue }
    edit subtotal = tally.subtotals[choice.step]
    if subtotal.row != tally.row or subtotal.lanes != sellers {
      (thin, bow) = (tally.thin_ends[choice.level], tally.bows[choice.length])
      units = @lengths[choice.length].total_in(sellers, thin, bow)
      subtotal = Subtotal { row: tally.row, lanes: sellers, units }
    }

    next = tally.losses[account].further + i
    tally.losses[next].units += subtotal.units << tally.doublings

    going_on = sellers & tally.sellers[choice.to]
    if going_on != no_lanes { @charge(next, choice.to, going_on, edit tally) }
  }
}

simd fn Length.total_in(self, chosen: Lanes, thin: Spread, bow: Spread) -> Int {
  var row = @price_row(thin, bow)
  for part in 0..lanes / 32 {
    bits = u32.wrap(chosen >> (32 * part))
    for k in 0..32 {
      row[32 * part + k] = if (bits >> k) & 1 == 1 { row[32 * part + k] } else { 0 }
    }
  }

  total(row)
}
