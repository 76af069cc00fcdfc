// Cuts trees by the chosen plan, with 32 trees side by side in vector lanes. Each lane follows its
// own rule, and all of them cut their first log, then their second, and so on.
import masks
import ./cutting { Conditions, Cutting }
import ./gauge { Gauge }
import ./measurements { Packed, bend_of, diameter_of, height_of }
import ./patterns { Pattern }
import ./plan { Plan }
import ./prices { PriceClass }
import ./trees { HeightCm, max_diameter_cm }

pub const lanes = 32
type Row = [i32; lanes]

// One shuffle looks up something for each lane among this many rules.
const window_rules = 16

// Where a log is in its tree. The first log's number is 1.
pub data Position { number: Int, start_cm: Int, length_cm: Int }

// A length and a usable diameter in whole centimeters make a grade. Those that don't sell, which
// include grade 0, have a class and a price of 0.
pub data Grade { class_cm: i32, price_units: i32 }

// No tree has room for a log that ends here.
const past_the_pattern: i32 = 1 << 20

pub type Saw {
  gauge: Gauge,
  conditions: Conditions,
  plan: Plan,
  patterns: List<Pattern>,  // by rule
  rule_by_mm: List<u16>,
  pub readonly grades: List<Grade>,

  // These have an item for each rule's first log, then for each rule's second, and so on.
  pub readonly positions: List<Position> = [],
  ends_cm: List<i32> = [],
  squared_lengths: List<i32> = [],
  thinnest_mm: List<i32> = [],
  first_grades: List<i32> = [],
  last_grades: List<i32> = [],
  pub readonly stride: Size,  // how many items each log has, of which some may be spare
}

// No tree that's cut may be taller than `tallest_cm`.
pub fn Saw.new(
  plan: Plan,
  patterns: [Pattern],
  conditions: Conditions,
  shortest_cm: HeightCm,
  tallest_cm: HeightCm,
) -> Saw {
  var saw = Saw {
    gauge: Gauge.new(conditions.taper, shortest_cm, tallest_cm),
    conditions,
    plan,
    patterns: plan.rules.map(rule => patterns[rule.pattern]),
    rule_by_mm: List.filled(10 * max_diameter_cm + 1, 0),
    grades: [Grade { class_cm: 0, price_units: 0 }],
    stride: plan.rules.size.round_up(window_rules),
  }

  var grades_by_length = Map<Int, Size>()
  for i, rule in plan.rules {
    saw.rule_by_mm[10 * rule.from_cm..].fill(u16(i))
    saw.add_rule(i, patterns[rule.pattern], tallest_cm, edit grades_by_length)
  }

  saw
}

fn Saw.add_rule(
  edit self,
  rule: Size,
  pattern: Pattern,
  tallest_cm: Int,
  edit grades_by_length: Map<Int, Size>,
) {
  kerf_cm = @conditions.kerf_cm
  var below = 0, start_cm = @conditions.stump_cm + kerf_cm
  while pattern.length_cm(below) is some(length_cm) {
    end_cm = start_cm + length_cm
    if end_cm + kerf_cm > tallest_cm { break }

    classes = @conditions.price_list.classes(length_cm)
    first_grade = grades_by_length.get_or_insert(length_cm, @grades.size)
    if first_grade == @grades.size { @grades.append(grades_of(classes)) }
    (thinnest_cm, thickest_cm) = class_range(classes)

    size = (below + 1) * @stride
    @positions.grow_to(size, Position { number: 0, start_cm: 0, length_cm: 0 })
    @ends_cm.grow_to(size, past_the_pattern)
    @squared_lengths.grow_to(size, 0)
    @thinnest_mm.grow_to(size, 0)
    @first_grades.grow_to(size, 0)
    @last_grades.grow_to(size, 0)

    at = below * @stride + rule
    @positions[at] = Position { number: below + 1, start_cm, length_cm }
    @ends_cm[at] = i32(end_cm)
    @squared_lengths[at] = i32(length_cm * length_cm)
    @thinnest_mm[at] = i32(10 * thinnest_cm)
    @first_grades[at] = i32(first_grade)
    @last_grades[at] = i32(first_grade + thickest_cm)
    (below, start_cm) = (below + 1, end_cm + kerf_cm)
  }
}

fn class_range(classes: [PriceClass]) -> (Int, Int) {
  diameters = classes.map(class => Int(class.diameter_cm))
  (diameters.min() else panic("a pattern's lengths are in the price list"), diameters.max() else 0)
}

// One for each diameter up to the highest class.
fn grades_of(classes: [PriceClass]) -> List<Grade> {
  var grades = List.filled(class_range(classes).1 + 1, Grade { class_cm: 0, price_units: 0 })
  for class in classes.sorted_by(class => class.diameter_cm) {
    grade = Grade { class_cm: i32(class.diameter_cm), price_units: i32(class.price.units) }
    grades[class.diameter_cm..].fill(grade)
  }

  grades
}

// A log from each lane's tree. Where a tree has no more, the grade is 0.
pub data Layer { thin_end_mm: Row = [0; lanes], bow_mm: Row = [0; lanes], grade: Row = [0; lanes] }

// A row of trees, and what becomes of them.
pub data Felled {
  trees: [Packed; lanes] = [0; lanes],
  scales: [F64; lanes] = [0.0; lanes],
  shapes: Row = [0; lanes],  // the bend, and above that the height
  rules: Row = [0; lanes],
  counts: Row = [0; lanes],  // of logs
  layers: List<Layer>,
  depth: Size = 0,  // the layers that are in use
  doubts: u32 = 0,  // the lanes that mean nothing, since they need `cutting.cut`'s exact arithmetic
}

// Its lanes have trees of no height, which yield nothing.
fn Saw.felled(self) -> Felled {
  Felled { layers: List.filled(@positions.size / @stride, Layer {}) }
}

// Puts a tree in a lane.
inline fn Saw.load(self, tree: Packed, lane: Size, edit felled: Felled) {
  felled.trees[lane] = tree
  felled.scales[lane] = @gauge.scale(diameter_of(tree), height_of(tree))
  felled.shapes[lane] = i32(measurements.shape_of(tree))
  felled.rules[lane] = i32(@rule_by_mm[diameter_of(tree)])
}

simd fn Saw.cut(self, edit felled: Felled) {
  var rules: Row = [0; lanes], heights: Row = [0; lanes]
  var scales = [0.0; lanes], inverses = [0.0; lanes], bends = [0.0; lanes]
  for k in 0..lanes { rules[k] = felled.rules[k] }
  for k in 0..lanes { scales[k] = felled.scales[k] }
  for k in 0..lanes { heights[k] = felled.shapes[k] >> 10 }
  for k in 0..lanes { inverses[k] = 1.0 / gauge.float_of(heights[k]) }
  for k in 0..lanes { bends[k] = gauge.float_of(felled.shapes[k] & 0x3ff) }

  // A lane's top is 0 once its tree has stopped.
  kerf_cm = i32(@conditions.kerf_cm)
  var tops: Row = [0; lanes]
  var counts: Row = [0; lanes]
  var certainties: Row = [1; lanes]
  var depth: Size = 0
  for k in 0..lanes { tops[k] = heights[k] - kerf_cm }
  for edit layer in felled.layers {
    at = depth * @stride
    (ends, squares) = (@look_up(@ends_cm[at..], rules), @look_up(@squared_lengths[at..], rules))
    (thinnest, first_grades) =
      (@look_up(@thinnest_mm[at..], rules), @look_up(@first_grades[at..], rules))

    last_grades = @look_up(@last_grades[at..], rules)

    var readings: Row = [0; lanes], bows: Row = [0; lanes], usable: Row = [0; lanes]
    if @gauge.is_cubic {
      for k in 0..lanes {
        readings[k] = @gauge.read(scales[k], inverses[k], F64(ends[k]), true)
      }
    } else {
      for k in 0..lanes {
        readings[k] = @gauge.read(scales[k], inverses[k], F64(ends[k]), false)
      }
    }

    for k in 0..lanes { bows[k] = gauge.bow_mm(bends[k], F64(squares[k])) }
    for k in 0..lanes {
      has_room = ends[k] <= tops[k]
      certainties[k] = if has_room {
        min(certainties[k], gauge.certainty(readings[k]))
      } else {
        certainties[k]
      }

      usable[k] = gauge.whole_mm(readings[k]) - bows[k]
      tops[k] = if has_room & (usable[k] >= thinnest[k]) { tops[k] } else { 0 }
    }

    if masks.bitmask_x16(k => (tops[k] | tops[k + 16]) != 0) == 0 { break }
    for k in 0..lanes { counts[k] += min(tops[k], 1) }
    for k in 0..lanes { layer.thin_end_mm[k] = gauge.whole_mm(readings[k]) }
    for k in 0..lanes { layer.bow_mm[k] = bows[k] }
    for k in 0..lanes {
      grade = min(first_grades[k] + gauge.whole_cm(max(usable[k], 0)), last_grades[k])
      layer.grade[k] = if tops[k] != 0 { grade } else { 0 }
    }

    depth += 1
  }

  felled.depth = depth
  felled.counts = counts
  felled.doubts = masks.bitmask_x32(k => certainties[k] == 0)
}

inline fn Saw.look_up(self, by_rule: [i32], rules: Row) -> Row {
  var found: Row = [0; lanes], window = [i32(0); window_rules]
  for k in 0..window_rules { window[k] = by_rule[k] }
  for k in 0..lanes { found[k] = window[Int(rules[k] & (window_rules - 1))] }
  for first in window_rules..@stride by window_rules {
    var later: Row = [0; lanes]
    for k in 0..window_rules { window[k] = by_rule[first + k] }
    for k in 0..lanes { later[k] = window[Int(rules[k] & (window_rules - 1))] }
    for k in 0..lanes {
      found[k] = if rules[k] >= i32(first) { later[k] } else { found[k] }
    }
  }

  found
}

// Cuts the trees that `tree_at` gives for `0..count`. `handle` gets each row, and how many of its
// lanes have one of them.
pub inline fn Saw.cut_rows(
  self,
  count: Size,
  tree_at: fn(Size) -> Packed,
  handle: fn(Felled, Size),
) {
  if count == 0 { return }
  var felled = @felled()
  for first in 0..count by lanes {
    filled = min(lanes, count - first)
    for k in 0..filled { @load(tree_at(first + k), k, edit felled) }
    @cut(edit felled)
    handle(felled, filled)
  }
}

pub fn Saw.exact_cut(self, tree: Packed) -> Cutting {
  trunk = measurements.trunk_of(tree)
  cutting.cut(trunk, @patterns[@plan.rule_for(trunk.diameter_mm)], @conditions)
}

// The values in hundredths of the trees that `tree_at` gives for `0..count`.
pub inline fn Saw.values(self, count: Size, tree_at: fn(Size) -> Packed) -> List<Int> {
  var values = List.filled(count.round_up(lanes), 0), done: Size = 0
  @cut_rows(count, tree_at, (felled, filled) => {
    @add_up(felled, edit values[done..done + lanes])
    done += filled
  })

  values.truncate(count)
  values
}

fn Saw.add_up(self, felled: Felled, edit values: [Int]) {
  require values.size == lanes

  for k in 0..lanes by 4 {
    var a = 0, b = 0, c = 0, d = 0
    for layer in felled.layers[..felled.depth] {
      a += Int(@grades[Int(layer.grade[k])].price_units)
      b += Int(@grades[Int(layer.grade[k + 1])].price_units)
      c += Int(@grades[Int(layer.grade[k + 2])].price_units)
      d += Int(@grades[Int(layer.grade[k + 3])].price_units)
    }

    (values[k], values[k + 1], values[k + 2], values[k + 3]) = (a, b, c, d)
  }

  var doubts = felled.doubts
  while doubts != 0 {
    k = doubts.trailing_zeros()
    values[k] = @exact_cut(felled.trees[k]).value().units
    doubts &= doubts - 1
  }
}
