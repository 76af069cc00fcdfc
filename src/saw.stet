// Cuts trees by the chosen plan, with eight logs of one tree side by side in vector lanes.
import ./cutting { Conditions }
import ./gauge { Gauge }
import ./measurements { Packed, bend_of, diameter_of, height_of }
import ./patterns { Pattern }
import ./plan { Plan }
import ./prices { LengthCm, Money, PriceClass }
import ./trees { HeightCm, max_diameter_cm }

const lanes = 8
type Row = [i32; lanes]

// Eight logs of a pattern. No tree has room for a lane that's past the pattern's end, and every
// pattern's last stage has such a lane.
data Stage {
  end_cm: [F64; lanes] = [0.0; lanes],
  bow_factor: [F64; lanes] = [0.0; lanes],
  needed_cm: Row = [i32.max_value(); lanes],
  thinnest_mm: Row = [1; lanes],
  first_grade: Row = [0; lanes],
}

// Where a log is in its tree. The first log's number is 1.
pub data Position { number: Int, start_cm: Int, length_cm: Int }

// A length and a usable diameter in whole centimeters make a grade. Those that don't sell, which
// include grade 0, have a class and a price of 0.
pub data Grade { class_cm: i32, price_units: i32 }

pub type Saw {
  gauge: Gauge,
  conditions: Conditions,
  plan: Plan,
  patterns: List<Pattern>,  // by rule
  stages: List<Stage>,
  first_stage_by_mm: List<u32>,
  pub readonly positions: List<Position>,  // for each lane of each stage
  pub readonly grades: List<Grade>,
}

// No tree that's cut may be taller than `tallest_cm`.
pub fn Saw.new(
  plan: Plan,
  patterns: [Pattern],
  conditions: Conditions,
  shortest_cm: HeightCm,
  tallest_cm: HeightCm,
) -> Saw {
  var saw = Saw {
    gauge: Gauge.new(conditions.taper, shortest_cm, tallest_cm),
    conditions,
    plan,
    patterns: plan.rules.map(rule => patterns[rule.pattern]),
    stages: [],
    first_stage_by_mm: List.filled(10 * max_diameter_cm + 1, 0),
    positions: [],
    grades: [Grade { class_cm: 0, price_units: 0 }],
  }

  var first_grades = Map<Int, Size>()
  for rule in plan.rules {
    saw.first_stage_by_mm[10 * rule.from_cm..].fill(u32(saw.stages.size))
    saw.add_stages(patterns[rule.pattern], tallest_cm, edit first_grades)
  }

  saw
}

fn Saw.add_stages(edit self, pattern: Pattern, tallest_cm: Int, edit first_grades: Map<Int, Size>) {
  kerf_cm = @conditions.kerf_cm
  var below = 0, start_cm = @conditions.stump_cm + kerf_cm
  loop {
    if below % lanes == 0 { @stages.push(Stage {}) }
    length_cm = pattern.length_cm(below) else break
    end_cm = start_cm + length_cm
    if end_cm + kerf_cm > tallest_cm { break }

    classes = @conditions.price_list.classes(length_cm)
    first_grade = first_grades.get_or_insert(length_cm, @grades.size)
    if first_grade == @grades.size { @grades.append(grades_of(classes)) }
    thinnest = classes.min_by(class => class.diameter_cm)
      else panic("a pattern's lengths are in the price list")

    edit stage = @stages[@stages.size - 1]
    k = below % lanes
    stage.end_cm[k] = F64(end_cm)
    stage.bow_factor[k] = gauge.bow_factor(length_cm)
    stage.needed_cm[k] = i32(end_cm + kerf_cm)
    stage.thinnest_mm[k] = i32(10 * thinnest.diameter_cm)
    stage.first_grade[k] = i32(first_grade)
    @positions.push(Position { number: below + 1, start_cm, length_cm })
    (below, start_cm) = (below + 1, end_cm + kerf_cm)
  }

  @positions.grow_to(lanes * @stages.size, Position { number: 0, start_cm: 0, length_cm: 0 })
}

fn grades_of(classes: [PriceClass]) -> List<Grade> {
  var grades = List.filled(max_diameter_cm + 1, Grade { class_cm: 0, price_units: 0 })
  for class in classes.sorted_by(class => class.diameter_cm) {
    grade = Grade { class_cm: i32(class.diameter_cm), price_units: i32(class.price.units) }
    grades[class.diameter_cm..].fill(grade)
  }

  grades
}

// Up to eight logs, in the first `count` lanes. The other lanes have grade 0.
pub data Logs { count: Int, first_position: Size, thin_end_mm: Row, bow_mm: Row, grade: Row }

// Passes a tree's logs to `handle`, from the stump up. Returns false, perhaps after passing some,
// if the tree needs `cutting.cut`'s exact arithmetic.
pub inline fn Saw.cut(self, tree: Packed, handle: fn(Logs)) -> Bool {
  (diameter_mm, height_cm) = (diameter_of(tree), height_of(tree))
  scale = @gauge.scale(diameter_mm, height_cm)
  (inverse_height, bend_mm) = (1.0 / F64(height_cm), F64(bend_of(tree)))
  var at = Int(@first_stage_by_mm[diameter_mm])
  loop {
    stage = @stages[at]
    var readings: Row = [0; lanes], thin_end_mm: Row = [0; lanes], bow_mm: Row = [0; lanes]
    var usable_mm: Row = [0; lanes], grade: Row = [0; lanes]
    for k in 0..lanes {
      readings[k] = @gauge.read(scale, inverse_height, stage.end_cm[k], false)
    }

    for k in 0..lanes {
      readings[k] = if stage.needed_cm[k] <= i32(height_cm) { readings[k] } else { gauge.no_wood }
    }

    for k in 0..lanes { thin_end_mm[k] = gauge.whole_mm(readings[k]) }
    for k in 0..lanes { bow_mm[k] = gauge.bow_mm(bend_mm, stage.bow_factor[k]) }
    for k in 0..lanes { usable_mm[k] = thin_end_mm[k] -% bow_mm[k] }

    var stops: u32 = 0, doubts: u32 = 0
    for k in 0..lanes {
      stops |= if usable_mm[k] < stage.thinnest_mm[k] { u32(1) << k } else { 0 }
    }

    for k in 0..lanes {
      doubts |= if gauge.is_in_doubt(readings[k]) { u32(1) << k } else { 0 }
    }

    if doubts != 0 { return false }

    count = (stops | (1 << lanes)).trailing_zeros()
    for k in 0..lanes {
      usable_cm = gauge.whole_cm(min(usable_mm[k], 10 * max_diameter_cm))
      grade[k] = if i32(k) < i32.wrap(count) { stage.first_grade[k] +% usable_cm } else { 0 }
    }

    handle(Logs { count, first_position: lanes * at, thin_end_mm, bow_mm, grade })
    if stops != 0 { return true }
    at += 1
  }
}

// A tree's value in hundredths.
pub inline fn Saw.units(self, tree: Packed) -> Int {
  // A tree has at most 240 logs, each under 2^31, so this can't wrap.
  var units = 0
  is_cut = @cut(tree, logs => {
    for k in 0..lanes {
      units = units +% Int(@grades[Int(logs.grade[k])].price_units)
    }
  })

  if is_cut { units } else { @exact_value(tree).units }
}

fn Saw.exact_value(self, tree: Packed) -> Money {
  trunk = measurements.trunk_of(tree)
  cutting.cut(trunk, @patterns[@plan.rule_for(trunk.diameter_mm)], @conditions).value()
}
