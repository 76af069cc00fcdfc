// Cuts trees by the chosen plan, with 32 trees side by side in vector lanes. Each lane follows its
// own rule, and all of them cut their first log, then their second, and so on.
part proofs/saw

import masks
import ./accounts { Account, Quantity }
import ./cutting { Conditions, Cutting, sale, start_of }
import ./gauge { Gauge }
import ./measurements { Packed, as_trunk, diameter_of, height_of, is_tree }
import ./patterns { Pattern }
import ./plan { Plan }
import ./prices { LengthCm, Money }
import ./sales { Sale, Volume }
import ./trees { HeightCm, Trunk, max_diameter_cm }

pub const lanes = 32
type Row = [i32; lanes]
pub type Lane = Int where 0 <= it < lanes

// One shuffle looks up something for each lane among this many rules.
const window_rules = 16

// Where a log is in its tree. The first log's number is 1.
pub data Position { number: Int, start_cm: Int, length_cm: Int }

// Stands for a log that a pattern doesn't have, or that no tree has room for.
const spare = Position { number: 0, start_cm: 0, length_cm: 0 }

// No tree has room for a log that ends here.
const past_the_pattern: i32 = 1 << 20

// The limit for a length that doesn't pay. No reading is this thick.
const out_of_reach_mm: i32 = 1 << 20

// A length and a scaled diameter make a grade. A length's grades begin at `first`, with 0 cm.
data Grading { thinnest_mm: i32 = 0, first: i32 = 0 }

// The liters, price and hauling of some logs, which are added up as one vector.
type Amounts = [Int; 4]

fn amounts_of(sold: Sale) -> Amounts {
  [sold.volume.units, sold.price.units, sold.hauling.units, 0]
}

pub type Saw {
  gauge: Gauge,
  pub readonly conditions: Conditions,
  pub readonly plan: Plan,
  pub readonly patterns: List<Pattern>,  // by rule
  pub readonly tallest_cm: HeightCm,
  rule_by_mm: List<u16>,

  // These are by grade. Nothing is set for a grade that doesn't sell, or for grade 0, which stands
  // for no log.
  amounts: List<Amounts>,
  pub readonly grades: List<Sale>,

  // These have an item for each rule's first log, then for each rule's second, and so on.
  pub readonly positions: List<Position>,
  ends_cm: List<i32>,
  squared_lengths: List<i32>,
  thinnest_mm: List<i32>,
  first_grades: List<i32>,
  pub readonly stride: Size,  // how many items each log has, of which some may be spare
  pub readonly most_logs: Size,
}
  claim @gauge.taper == @conditions.taper
  claim @patterns.size == @plan.rules.size, @patterns.size <= @stride, @stride % window_rules == 0
  claim @rule_by_mm.size == 10_001, every mm in 1..=10_000 { @rule_by_mm[mm] == @plan.rule_for(mm) }
  claim @grades.size > 0, @grades[0] == Sale {}
  claim @amounts.size == @grades.size, every i, sold in @grades { @amounts[i] == amounts_of(sold) }
  claim are_positions(@positions, @stride, @most_logs, @patterns, @conditions, @tallest_cm)
  claim @ends_cm.size == @positions.size, @squared_lengths.size == @positions.size
  claim @thinnest_mm.size == @positions.size, @first_grades.size == @positions.size
  claim every at, position in @positions {
    is_column(
      position,
      @ends_cm[at],
      @squared_lengths[at],
      Grading { thinnest_mm: @thinnest_mm[at], first: @first_grades[at] },
      @grades,
      @conditions,
    )
  }

pub spec fn Saw.pattern_for(self, trunk: Trunk) -> Pattern {
  @patterns[@plan.rule_for(trunk.diameter_mm)]
}

// Whether it's the tree's account when that's cut exactly, by the pattern for its band.
pub spec fn Saw.is_account(self, account: Account, trunk: Trunk) -> Bool {
  every quantity: Quantity {
    account.amount(quantity) == cutting.amount(trunk, @pattern_for(trunk), @conditions, quantity)
  }
}

// No tree that's cut may be taller than `tallest_cm`.
pub fn Saw.new(
  plan: Plan,
  patterns: [Pattern],
  conditions: Conditions,
  shortest_cm: HeightCm,
  tallest_cm: HeightCm,
) -> Saw {
  claim result.plan == plan and result.tallest_cm == tallest_cm
  claim identical(result.conditions, conditions)
  claim every i, rule in plan.rules {
    rule.pattern < patterns.size and result.patterns[i] == patterns[rule.pattern]
  }

  chosen = plan.rules.map(rule => patterns[rule.pattern])
  stride = chosen.size.round_up(window_rules)
  (positions, most_logs) = lay_out(chosen, stride, conditions, tallest_cm)
  (grades, gradings) = grade(positions, conditions)
  Saw {
    gauge: Gauge.new(conditions.taper, shortest_cm, tallest_cm),
    conditions,
    plan,
    patterns: chosen,
    tallest_cm,
    rule_by_mm: List.filled_by(10 * max_diameter_cm + 1, mm => u16(plan.rule_for(max(mm, 1)))),
    amounts: grades.map(sold => amounts_of(sold)),
    grades,
    ends_cm: positions.map(at => {
      if at.number == 0 { past_the_pattern } else { i32(at.start_cm + at.length_cm) }
    }),
    squared_lengths: positions.map(at => i32(at.length_cm * at.length_cm)),
    thinnest_mm: gradings.map(grading => grading.thinnest_mm),
    first_grades: gradings.map(grading => grading.first),
    positions,
    stride,
    most_logs,
  }
}

// Returns the positions, and how many logs they have room for.
fn lay_out(
  patterns: [Pattern],
  stride: Size,
  conditions: Conditions,
  tallest_cm: HeightCm,
) -> (List<Position>, Size) {
  require patterns.size <= stride
  claim are_positions(result.0, stride, result.1, patterns, conditions, tallest_cm)

  routes = patterns.map(pattern => positions_of(pattern, conditions, tallest_cm))
  most_logs = routes.map(route => route.size).max() else 0
  var positions = List<Position>()
  for below in 0..most_logs {
    invariant positions.size == below * stride
    invariant every lower in 0..below {
      every rule, route in routes {
        positions[lower * stride + rule] == (route.get(lower) else spare)
      }
    }

    positions.append(List.filled_by(stride, rule => routes.get(rule)?.get(below) else spare))
  }

  (positions, most_logs)
}

// The pattern's logs that the tallest tree has room for.
fn positions_of(pattern: Pattern, conditions: Conditions, tallest_cm: HeightCm) -> List<Position> {
  claim every below in 0..1000 {
    is_position(result.get(below) else spare, pattern, below, conditions, tallest_cm)
  }

  claim result.size < 1000

  var found = List<Position>(), start_cm = conditions.stump_cm + conditions.kerf_cm
  while pattern.length_cm(found.size) is some(length_cm) {
    invariant start_cm == start_of(pattern, found.size, conditions)
    invariant 50 * found.size <= start_cm <= tallest_cm

    end_cm = start_cm + length_cm
    if end_cm + conditions.kerf_cm > tallest_cm { break }
    found.push(Position { number: found.size + 1, start_cm, length_cm })
    start_cm = end_cm + conditions.kerf_cm
  }

  found
}

// Returns the grades of all the lengths, and where each position's are.
fn grade(positions: [Position], conditions: Conditions) -> (List<Sale>, List<Grading>) {
  claim result.0.size > 0, result.0[0] == Sale {}, result.1.size == positions.size
  claim every at, position in positions {
    position.number == 0 or is_grading(result.1[at], result.0, position.length_cm, conditions)
  }

  var grades: List<Sale> = [Sale {}], by_length = Map<Int, Grading>()
  for at, position in positions {
    invariant every length_cm, grading in by_length {
      is_grading(grading, grades, length_cm, conditions)
    }

    invariant every done in positions[..at] { done.number == 0 or by_length.has(done.length_cm) }

    if position.number == 0 or by_length.has(position.length_cm) { continue }
    by_length[position.length_cm] = add_grades(position.length_cm, conditions, edit grades)
  }

  (grades, positions.map(position => by_length.get(position.length_cm) else Grading {}))
}

fn add_grades(length_cm: LengthCm, conditions: Conditions, edit grades: List<Sale>) -> Grading {
  claim (old grades).is_prefix_of(grades), is_grading(result, grades, length_cm, conditions)

  first = grades.size
  grades.append(conditions.sales_by_diameter(length_cm).map(sold => sold else Sale {}))
  thinnest_mm = if conditions.limit_cm(length_cm) is some(cm) {
    i32(10 * cm)
  } else {
    out_of_reach_mm
  }

  Grading { thinnest_mm, first: i32(first) }
}

// A log from each lane's tree. Where a tree has no more, the grade is 0.
pub data Layer { thin_end_mm: Row = [0; lanes], bow_mm: Row = [0; lanes], grade: Row = [0; lanes] }

// A row of trees, and what becomes of them.
pub data Felled {
  trees: [Packed; lanes] = [0; lanes],
  scales: [F64; lanes] = [0.0; lanes],
  shapes: Row = [0; lanes],  // the bend, and above that the height
  rules: Row = [0; lanes],
  counts: Row = [0; lanes],  // of logs
  layers: List<Layer>,
  depth: Size = 0,       // the layers that are in use
  needs_exact: u32 = 0,  // a bit for each lane that means nothing, and is left to `cutting.cut`
}

// Whether lane k has just the logs that the model cuts from its tree, with their thin ends, bows,
// classes and prices.
pub spec fn Saw.has_cut(self, felled: Felled, k: Lane) -> Bool {
  trunk = as_trunk(felled.trees[k])
  felled.depth <= felled.layers.size <= @most_logs
    and trunk.height_cm <= @tallest_cm
    and felled.rules[k] == @plan.rule_for(trunk.diameter_mm)
    and @has_logs(felled.layers[..felled.depth], k, trunk, felled.counts[k])
    and sale(trunk, @pattern_for(trunk), felled.counts[k], @conditions) is none
}

spec fn Saw.has_logs(self, layers: [Layer], k: Lane, trunk: Trunk, count: Int) -> Bool {
  0 <= count <= layers.size and every below, layer in layers {
    if below < count {
      @is_log(trunk, below, layer.thin_end_mm[k], layer.bow_mm[k], layer.grade[k])
    } else {
      layer.grade[k] == 0
    }
  }
}

spec fn Saw.is_log(
  self,
  trunk: Trunk,
  below: Int,
  thin_end_mm: Int,
  bow_mm: Int,
  grade: Int,
) -> Bool {
  opaque
  pattern = @pattern_for(trunk)
  length_cm = pattern.length_at(below) else return false
  sold = sale(trunk, pattern, below, @conditions) else return false
  thin_end_mm
      == @conditions.taper.exact_mm(trunk, start_of(pattern, below, @conditions) + length_cm)
    and bow_mm == cutting.bow_mm(trunk.bend_mm, length_cm)
    and 0 <= grade < @grades.size
    and @grades[grade] == sold
}

// So a lane has the logs of exact cutting, which are rounded down into their classes, and add up
// to the tree's height with its stump, saw cuts and top.
pub proof fn has_exact_logs(saw: Saw, felled: Felled, k: Lane) {
  spec trunk = as_trunk(felled.trees[k])

  require saw.has_cut(felled, k)

  claim if cutting.cut(trunk, saw.pattern_for(trunk), saw.conditions) returns exact {
    felled.counts[k] == exact.logs.size and every below, log in exact.logs {
      layer = felled.layers[below]
      position = saw.positions[below * saw.stride + felled.rules[k]]
      position.number == below + 1
        and position.start_cm == log.start_cm
        and position.length_cm == log.length_cm
        and layer.thin_end_mm[k] == log.thin_end_mm
        and layer.bow_mm[k] == log.bow_mm
        and saw.grades[layer.grade[k]] == log.sale
    }
  }

  prove every below in 0..Int(felled.counts[k]) {
    saw.is_exact_log(trunk, below, felled.layers[below], k, felled.rules[k])
  } by {
    is_exact(saw, trunk, below, felled.layers[below], k, felled.rules[k])
  }
}

// Its lanes have trees of no height, which yield nothing.
pub fn Saw.felled(self) -> Felled { Felled { layers: List.filled(@most_logs, Layer {}) } }

// Puts a tree in a lane.
inline fn Saw.load(self, tree: Packed, lane: Size, edit felled: Felled) {
  claim lane < lanes, felled.trees[lane] == tree, felled.layers.size == (old felled).layers.size
  claim if is_tree(tree, @tallest_cm) { @is_loaded(felled, lane) }
  claim every k in 0..lanes {
    k == lane
      or felled.trees[k] == (old felled).trees[k]
        and @is_loaded(felled, k) == @is_loaded(old felled, k)
  }

  felled.trees[lane] = tree
  felled.scales[lane] = @gauge.scale(diameter_of(tree), height_of(tree))
  felled.shapes[lane] = i32(measurements.shape_of(tree))
  felled.rules[lane] = i32(@rule_by_mm[diameter_of(tree)])
}

simd fn Saw.cut(self, edit felled: Felled) {
  proved require felled.layers.size == @most_logs
  claim felled.layers.size == @most_logs and felled.trees == old felled.trees
  claim every k in 0..lanes {
    if @is_loaded(old felled, k) and (felled.needs_exact >> k) & 1 == 0 { @has_cut(felled, k) }
  }

  var rules: Row = [0; lanes], heights: Row = [0; lanes]
  var scales = [0.0; lanes], inverses = [0.0; lanes], bends = [0.0; lanes]
  for k in 0..lanes { rules[k] = felled.rules[k] }
  for k in 0..lanes { scales[k] = felled.scales[k] }
  for k in 0..lanes { heights[k] = felled.shapes[k] >> 10 }
  for k in 0..lanes { inverses[k] = 1.0 / gauge.float_of(heights[k]) }
  for k in 0..lanes { bends[k] = gauge.float_of(felled.shapes[k] & 0x3ff) }

  // A lane's top is 0 once its tree has stopped.
  kerf_cm = i32(@conditions.kerf_cm)
  var tops: Row = [0; lanes]
  var counts: Row = [0; lanes]
  var certainties: Row = [1; lanes]
  var depth: Size = 0
  for k in 0..lanes { tops[k] = heights[k] - kerf_cm }

  spec loaded = felled
  prove every k in 0..lanes {
    if @is_loaded(loaded, k) {
      @is_ready(as_trunk(loaded.trees[k]), rules[k], scales[k], inverses[k], bends[k])
        and tops[k] == as_trunk(loaded.trees[k]).height_cm - kerf_cm
    }
  } by {
    gets_ready(self, loaded, k)
  }

  while depth < felled.layers.size {
    invariant every k in 0..lanes {
      if @is_loaded(loaded, k) and certainties[k] != 0 {
        @has_logs(felled.layers[..depth], k, as_trunk(loaded.trees[k]), counts[k])
          and @is_at(as_trunk(loaded.trees[k]), depth, counts[k], tops[k])
      }
    }

    layer = @cut_layer(
      depth,
      rules,
      scales,
      inverses,
      bends,
      edit tops,
      edit certainties,
      proof_only(loaded),
    )
    if have_stopped(tops) { break }
    for k in 0..lanes { counts[k] += min(tops[k], 1) }
    felled.layers[depth] = layer
    depth += 1
  }

  proof ends_at_the_tallest(self)
  felled.depth = depth
  felled.counts = counts
  felled.needs_exact = masks.bitmask_x32(k => certainties[k] == 0)
}

inline fn have_stopped(tops: Row) -> Bool {
  claim if result {
    every k in 0..lanes { tops[k] == 0 }
  }

  going = masks.bitmask_x16(k => (tops[k] | tops[k + 16]) != 0)

  going == 0
}

// Cuts the log that has `below` others below it from each lane's tree, or else stops that lane.
inline fn Saw.cut_layer(
  self,
  below: Size,
  rules: Row,
  scales: [F64; lanes],
  inverses: [F64; lanes],
  bends: [F64; lanes],
  edit tops: Row,
  edit certainties: Row,
  loaded: ProofOnly<Felled>,
) -> Layer {
  proved require below < @most_logs, every k in 0..lanes { certainties[k] >= 0 }
  proved require every k in 0..lanes {
    if @is_loaded(loaded, k) {
      @is_ready(as_trunk(loaded.trees[k]), rules[k], scales[k], inverses[k], bends[k])
    }
  }

  claim every k in 0..lanes { 0 <= certainties[k] <= (old certainties)[k] }
  claim every k in 0..lanes {
    if @is_loaded(loaded, k) and certainties[k] != 0 {
      @is_step(
        as_trunk(loaded.trees[k]),
        below,
        (old tops)[k],
        tops[k],
        result.thin_end_mm[k],
        result.bow_mm[k],
        result.grade[k],
      )
    }
  }

  at = below * @stride
  (ends, squares) = (@look_up(@ends_cm[at..], rules), @look_up(@squared_lengths[at..], rules))
  (thinnest, first_grades) =
    (@look_up(@thinnest_mm[at..], rules), @look_up(@first_grades[at..], rules))

  readings = @read_row(scales, inverses, ends)
  var bows: Row = [0; lanes], thin_ends: Row = [0; lanes], grades: Row = [0; lanes]
  for k in 0..lanes { bows[k] = gauge.bow_mm(bends[k], F64(squares[k])) }
  for k in 0..lanes { thin_ends[k] = gauge.whole_mm(readings[k]) }
  for k in 0..lanes {
    certainties[k] = next_certainty(certainties[k], readings[k], ends[k], tops[k])
  }

  for k in 0..lanes {
    tops[k] = next_top(tops[k], ends[k], thin_ends[k] - bows[k], thinnest[k])
  }

  for k in 0..lanes {
    invariant every j in 0..k {
      is_grade_of(grades[j], tops[j], thin_ends[j] - bows[j], first_grades[j])
    }

    grades[k] = grade_of(tops[k], thin_ends[k] - bows[k], first_grades[k])
  }

  prove every k in 0..lanes {
    if @is_loaded(loaded, k) and certainties[k] != 0 {
      @is_step(
        as_trunk(loaded.trees[k]),
        below,
        (old tops)[k],
        tops[k],
        thin_ends[k],
        bows[k],
        grades[k],
      )
    }
  } by {
    position_at(self, below, rules[k])
    prove ends[k] == @ends_cm[at + rules[k]] and squares[k] == @squared_lengths[at + rules[k]]
    prove thinnest[k] == @thinnest_mm[at + rules[k]]
    takes_a_step(
      self,
      as_trunk(loaded.trees[k]),
      below,
      rules[k],
      scales[k],
      inverses[k],
      bends[k],
      readings[k],
      bows[k],
      (old tops)[k],
      grades[k],
    )
  }

  Layer { thin_end_mm: thin_ends, bow_mm: bows, grade: grades }
}

inline fn Saw.read_row(self, scales: [F64; lanes], inverses: [F64; lanes], ends: Row) -> Row {
  claim every k in 0..lanes {
    result[k] == @gauge.read(scales[k], inverses[k], F64(ends[k]), @gauge.is_cubic)
  }

  var readings: Row = [0; lanes]
  if @gauge.is_cubic {
    for k in 0..lanes {
      readings[k] = @gauge.read(scales[k], inverses[k], F64(ends[k]), true)
    }
  } else {
    for k in 0..lanes {
      readings[k] = @gauge.read(scales[k], inverses[k], F64(ends[k]), false)
    }
  }

  readings
}

inline fn next_certainty(certainty: i32, reading: i32, end_cm: i32, top_cm: i32) -> i32 {
  if end_cm <= top_cm { min(certainty, gauge.certainty(reading)) } else { certainty }
}

inline fn next_top(top_cm: i32, end_cm: i32, usable_mm: i32, thinnest_mm: i32) -> i32 {
  if (end_cm <= top_cm) & (usable_mm >= thinnest_mm) { top_cm } else { 0 }
}

inline fn grade_of(top_cm: i32, usable_mm: i32, first: i32) -> i32 {
  claim is_grade_of(result, top_cm, usable_mm, first)

  grade = first + min(gauge.whole_cm(max(usable_mm, 0)), max_diameter_cm)
  if top_cm != 0 { grade } else { 0 }
}

inline fn Saw.look_up(self, by_rule: [i32], rules: Row) -> Row {
  claim every k in 0..lanes {
    if 0 <= rules[k] < @stride { rules[k] < by_rule.size and result[k] == by_rule[rules[k]] }
  }

  var found = look_in_window(by_rule, 0, rules)
  for window in 1..@stride / window_rules {
    invariant every k in 0..lanes {
      if 0 <= rules[k] < window_rules * window {
        rules[k] < by_rule.size and found[k] == by_rule[rules[k]]
      }
    }

    later = look_in_window(by_rule, window_rules * window, rules)
    for k in 0..lanes {
      found[k] = if rules[k] >= i32(window_rules * window) { later[k] } else { found[k] }
    }
  }

  found
}

inline fn look_in_window(by_rule: [i32], first: Size, rules: Row) -> Row {
  proved require first % window_rules == 0
  claim first + window_rules <= by_rule.size
  claim every k in 0..lanes {
    if first <= rules[k] < first + window_rules { result[k] == by_rule[rules[k]] }
  }

  var found: Row = [0; lanes], window = [i32(0); window_rules]
  for k in 0..window_rules { window[k] = by_rule[first + k] }
  for k in 0..lanes { found[k] = window[Int(rules[k] & (window_rules - 1))] }
  found
}

// Cuts the trees that `tree_at` gives for `first..first + filled`, in the first lanes.
pub inline fn Saw.cut_row(
  self,
  first: Size,
  filled: Size,
  tree_at: fn(Size) -> Packed,
  edit felled: Felled,
) {
  proved require felled.layers.size == @most_logs
  claim felled.layers.size == @most_logs, filled <= lanes
  claim every k in 0..filled { felled.trees[k] == tree_at(first + k) }
  claim every k in 0..filled {
    if is_tree(felled.trees[k], @tallest_cm) and (felled.needs_exact >> k) & 1 == 0 {
      @has_cut(felled, k)
    }
  }

  for k in 0..filled {
    invariant k <= lanes, felled.layers.size == @most_logs
    invariant every j in 0..k { felled.trees[j] == tree_at(first + j) }
    invariant every j in 0..k {
      if is_tree(felled.trees[j], @tallest_cm) { @is_loaded(felled, j) }
    }

    @load(tree_at(first + k), k, edit felled)
  }

  @cut(edit felled)
}

pub fn Saw.exact_cut(self, tree: Packed) -> Cutting {
  spec standing = as_trunk(tree)
  spec pattern = @pattern_for(standing)
  claim result.logs.map(log => log.sale) == cutting.sales_of(standing, pattern, @conditions)
  claim result.felling == @conditions.felling()
  claim sale(standing, pattern, result.logs.size, @conditions) is none
  claim every i, log in result.logs {
    log.sale == sale(standing, pattern, i, @conditions)
      and log.start_cm == start_of(pattern, i, @conditions)
      and log.length_cm == pattern.length_at(i)
      and log.thin_end_mm == @conditions.taper.exact_mm(standing, log.start_cm + log.length_cm)
      and log.bow_mm == cutting.bow_mm(standing.bend_mm, log.length_cm)
  }

  trunk = measurements.trunk_of(tree)
  cutting.cut(trunk, @patterns[@plan.rule_for(trunk.diameter_mm)], @conditions)
}

// The accounts of the trees that `tree_at` gives for `0..count`.
pub inline fn Saw.accounts(self, count: Size, tree_at: fn(Size) -> Packed) -> List<Account> {
  claim result.size == count
  claim every i in 0..count {
    if is_tree(tree_at(i), @tallest_cm) { @is_account(result[i], as_trunk(tree_at(i))) }
  }

  if count == 0 { return [] }
  var found = List.filled(count.round_up(lanes), Account {}), felled = @felled(), first: Size = 0
  while first < count {
    invariant felled.layers.size == @most_logs, found.size >= count
    invariant every i in 0..min(first, count) {
      if is_tree(tree_at(i), @tallest_cm) { @is_account(found[i], as_trunk(tree_at(i))) }
    }

    filled = min(lanes, count - first)
    @cut_row(first, filled, tree_at, edit felled)
    @add_up(felled, edit found[first..first + lanes])
    prove every i in first..first + filled {
      if is_tree(tree_at(i), @tallest_cm) { @is_account(found[i], as_trunk(tree_at(i))) }
    } by {
      prove felled.trees[i - first] == tree_at(i)
    }

    first += lanes
  }

  found.truncate(count)
  found
}

// So few logs can't make a sum wrap.
const max_layers = 1000

// The accounts of four lanes, from `first`.
inline fn Saw.totals(self, layers: [Layer], first: Int) -> [Account; 4] {
  proved require layers.size <= max_layers, 0 <= first <= lanes - 4
  claim every k in 0..4 { @is_total(result[k], layers, first + k) }

  var a: Amounts = [0; 4], b = a, c = a, d = a
  for i, layer in layers {
    invariant @are_amounts(a, layers[..i], first), @are_amounts(b, layers[..i], first + 1)
    invariant @are_amounts(c, layers[..i], first + 2), @are_amounts(d, layers[..i], first + 3)

    a = plus(a, @amounts[Int(layer.grade[first])])
    b = plus(b, @amounts[Int(layer.grade[first + 1])])
    c = plus(c, @amounts[Int(layer.grade[first + 2])])
    d = plus(d, @amounts[Int(layer.grade[first + 3])])
  }

  found = [@account_of(a), @account_of(b), @account_of(c), @account_of(d)]
  proof {
    books(self, found[0], a, layers, first)
    books(self, found[1], b, layers, first + 1)
    books(self, found[2], c, layers, first + 2)
    books(self, found[3], d, layers, first + 3)
  }

  found
}

inline fn plus(sum: Amounts, more: Amounts) -> Amounts {
  var found = sum
  for j in 0..4 { found[j] = sum[j] +% more[j] }
  found
}

inline fn Saw.account_of(self, sum: Amounts) -> Account {
  costs = Money.units(sum[2]) + @conditions.felling()
  Account { volume: Volume.units(sum[0]), sales: Money.units(sum[1]), costs }
}

simd fn Saw.add_up(self, felled: Felled, edit found: [Account]) {
  require found.size == lanes, felled.depth <= max_layers
  claim every k in 0..lanes {
    if (felled.needs_exact >> k) & 1 == 1 or @has_cut(felled, k) {
      @is_account(found[k], as_trunk(felled.trees[k]))
    }
  }

  layers = felled.layers[..felled.depth]
  for group in 0..lanes / 4 {
    invariant every j in 0..4 * group { @is_total(found[j], layers, j) }

    [a, b, c, d] = @totals(layers, 4 * group)
    (found[4 * group], found[4 * group + 1], found[4 * group + 2], found[4 * group + 3]) =
      (a, b, c, d)
  }

  prove every k in 0..lanes {
    if @has_cut(felled, k) { @is_account(found[k], as_trunk(felled.trees[k])) }
  } by {
    adds_up(self, found[k], layers, k, as_trunk(felled.trees[k]), felled.counts[k])
  }

  var pending = felled.needs_exact
  while pending != 0 {
    invariant every k in 0..lanes {
      if (felled.needs_exact >> k) & 1 == 1 or @has_cut(felled, k) {
        (pending >> k) & 1 == 1 or @is_account(found[k], as_trunk(felled.trees[k]))
      }
    }

    k = pending.trailing_zeros()
    found[k] = @exact_cut(felled.trees[k]).account()
    prove every j in 0..32 {
      j == k or ((pending & (pending - 1)) >> j) & 1 == (pending >> j) & 1
    } by bits

    pending &= pending - 1
  }
}
