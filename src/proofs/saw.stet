// What the saw's tables hold, and why its lanes cut as the model does.
part of saw

// Whether the pattern has this log, and a tree of this height has room for it.
spec fn has_room(pattern: Pattern, below: Int, conditions: Conditions, height_cm: Int) -> Bool {
  pattern.length_at(below) is some(length_cm)
    and start_of(pattern, below, conditions) + length_cm + conditions.kerf_cm <= height_cm
}

spec fn is_position(
  position: Position,
  pattern: Pattern,
  below: Int,
  conditions: Conditions,
  tallest_cm: Int,
) -> Bool {
  if has_room(pattern, below, conditions, tallest_cm) {
    position.number == below + 1
      and position.start_cm == start_of(pattern, below, conditions)
      and position.length_cm == (pattern.length_at(below) else 0)
  } else {
    position.number == 0
  }
}

spec fn are_positions(
  positions: [Position],
  stride: Int,
  most_logs: Int,
  patterns: [Pattern],
  conditions: Conditions,
  tallest_cm: Int,
) -> Bool {
  opaque
  patterns.size <= stride
    and positions.size == most_logs * stride
    and every rule, pattern in patterns {
      not has_room(pattern, most_logs, conditions, tallest_cm) and every below in 0..most_logs {
        is_position(positions[below * stride + rule], pattern, below, conditions, tallest_cm)
      }
    }
}

spec fn is_grading(
  grading: Grading,
  grades: [Sale],
  length_cm: Int,
  conditions: Conditions,
) -> Bool {
  50 <= length_cm <= 12_000
    and 0 <= grading.first < grades.size - max_diameter_cm
    and grading.thinnest_mm > 0
    and (every usable_mm in Int(i32.min_value())..out_of_reach_mm {
      (conditions.sale_for(length_cm, sales.scaled_for(usable_mm)) is not none)
        == (grading.thinnest_mm <= usable_mm)
    })
    and every cm in 0..max_diameter_cm + 1 {
      grades[grading.first + cm] == (conditions.sale_for(length_cm, cm) else Sale {})
    }
}

spec fn is_column(
  position: Position,
  end_cm: i32,
  squared_length: i32,
  grading: Grading,
  grades: [Sale],
  conditions: Conditions,
) -> Bool {
  if position.number == 0 { return end_cm == past_the_pattern }
  end_cm == position.start_cm + position.length_cm
    and squared_length == position.length_cm * position.length_cm
    and is_grading(grading, grades, position.length_cm, conditions)
}

// Whether lane k is as `Saw.load` leaves it.
spec fn Saw.is_loaded(self, felled: Felled, k: Lane) -> Bool {
  @is_load(felled.trees[k], felled.scales[k], felled.shapes[k], felled.rules[k])
}

spec fn Saw.is_load(self, tree: Packed, scale: F64, shape: i32, rule: i32) -> Bool {
  opaque
  is_tree(tree, @tallest_cm)
    and identical(scale, @gauge.scale(diameter_of(tree), height_of(tree)))
    and shape == measurements.shape_of(tree)
    and rule == @plan.rule_for(diameter_of(tree))
}

// Whether a lane's numbers are those of this trunk.
spec fn Saw.is_ready(self, trunk: Trunk, rule: i32, scale: F64, inverse: F64, bend: F64) -> Bool {
  opaque

  claim if result {
    rule == @plan.rule_for(trunk.diameter_mm) and trunk.height_cm <= @tallest_cm
  }

  trunk.height_cm <= @tallest_cm
    and rule == @plan.rule_for(trunk.diameter_mm)
    and identical(scale, @gauge.scale(trunk.diameter_mm, trunk.height_cm))
    and identical(inverse, 1.0 / F64(trunk.height_cm))
    and identical(bend, gauge.float_of(i32(trunk.bend_mm)))
}

proof fn gets_ready(saw: Saw, felled: Felled, k: Lane) {
  spec (trunk, shape) = (as_trunk(felled.trees[k]), felled.shapes[k])
  claim if saw.is_loaded(felled, k) {
    shape >> 10 == trunk.height_cm
      and saw.is_ready(
        trunk,
        felled.rules[k],
        felled.scales[k],
        1.0 / gauge.float_of(shape >> 10),
        gauge.float_of(shape & 0x3ff),
      )
  }

  if not saw.is_loaded(felled, k) { return }
}

// Whether a lane has a log in each of `depth` layers, or else stopped where the model does.
spec fn Saw.is_at(self, trunk: Trunk, depth: Int, count: Int, top_cm: Int) -> Bool {
  if top_cm == 0 {
    return sale(trunk, @pattern_for(trunk), count, @conditions) is none
  }

  count == depth and top_cm == trunk.height_cm - @conditions.kerf_cm
}

proof fn ends_at_the_tallest(saw: Saw) {
  claim every pattern in saw.patterns {
    not has_room(pattern, saw.most_logs, saw.conditions, saw.tallest_cm)
  }
}

proof fn position_at(saw: Saw, below: Int, rule: Int) {
  require 0 <= below < saw.most_logs, 0 <= rule < saw.patterns.size
  claim 0 <= below * saw.stride + rule < saw.positions.size
  claim is_position(
    saw.positions[below * saw.stride + rule],
    saw.patterns[rule],
    below,
    saw.conditions,
    saw.tallest_cm,
  )

  unfold are_positions(
    saw.positions, saw.stride, saw.most_logs, saw.patterns, saw.conditions, saw.tallest_cm,
  )
}

// What one lane does with one log.
proof fn cuts_a_log(
  saw: Saw,
  trunk: Trunk,
  below: Int,
  rule: i32,
  scale: F64,
  inverse: F64,
  bend: F64,
  reading: i32,
  bow_mm: i32,
) {
  spec at = below * saw.stride + rule

  require saw.is_ready(trunk, rule, scale, inverse, bend), 0 <= below < saw.most_logs
  require 0 <= at < saw.positions.size
  require reading == saw.gauge.read(scale, inverse, F64(saw.ends_cm[at]), saw.gauge.is_cubic)
  require bow_mm == gauge.bow_mm(bend, F64(saw.squared_lengths[at]))

  spec has_room = saw.ends_cm[at] <= trunk.height_cm - saw.conditions.kerf_cm
  spec usable_mm = gauge.whole_mm(reading) - bow_mm

  require not has_room or not gauge.needs_exact(reading)

  claim if has_room and usable_mm >= saw.thinnest_mm[at] {
    0 <= usable_mm <= 16_384
      and saw.is_log(
        trunk,
        below,
        gauge.whole_mm(reading),
        bow_mm,
        saw.first_grades[at] + sales.scaled_for(usable_mm),
      )
  } else {
    sale(trunk, saw.pattern_for(trunk), below, saw.conditions) is none
  }

  position_at(saw, below, rule)
  if not has_room { return }
  position = saw.positions[at]
  end_cm = saw.ends_cm[at]
  prove position.number != 0 and 0 <= end_cm <= trunk.height_cm
  prove reading == saw.gauge.reading(trunk, end_cm)
  gauge.bow_is_exact(trunk.bend_mm, position.length_cm, saw.squared_lengths[at])
  prove sale(trunk, saw.pattern_for(trunk), below, saw.conditions)
    == saw.conditions.sale_for(position.length_cm, sales.scaled_for(usable_mm))
}

// Whether a lane that was going has cut the model's log, or stopped where the model does.
spec fn Saw.is_step(
  self,
  trunk: Trunk,
  below: Int,
  top_cm: Int,
  next_top_cm: Int,
  thin_end_mm: Int,
  bow_mm: Int,
  grade: Int,
) -> Bool {
  if top_cm == 0 { return next_top_cm == 0 and grade == 0 }
  if top_cm != trunk.height_cm - @conditions.kerf_cm { return true }
  if next_top_cm == 0 {
    return grade == 0 and sale(trunk, @pattern_for(trunk), below, @conditions) is none
  }

  next_top_cm == top_cm and @is_log(trunk, below, thin_end_mm, bow_mm, grade)
}

spec fn is_grade_of(grade: Int, top_cm: Int, usable_mm: Int, first: Int) -> Bool {
  if top_cm == 0 { return grade == 0 }
  not (0 <= usable_mm <= 16_384) or grade == first + sales.scaled_for(usable_mm)
}

proof fn takes_a_step(
  saw: Saw,
  trunk: Trunk,
  below: Int,
  rule: i32,
  scale: F64,
  inverse: F64,
  bend: F64,
  reading: i32,
  bow_mm: i32,
  top_cm: i32,
  grade: i32,
) {
  spec at = below * saw.stride + rule

  require saw.is_ready(trunk, rule, scale, inverse, bend), 0 <= below < saw.most_logs
  require 0 <= at < saw.positions.size
  require reading == saw.gauge.read(scale, inverse, F64(saw.ends_cm[at]), saw.gauge.is_cubic)
  require bow_mm == gauge.bow_mm(bend, F64(saw.squared_lengths[at]))
  require saw.ends_cm[at] > top_cm or not gauge.needs_exact(reading)

  spec usable_mm = gauge.whole_mm(reading) - bow_mm
  spec next_cm = next_top(top_cm, saw.ends_cm[at], usable_mm, saw.thinnest_mm[at])

  require is_grade_of(grade, next_cm, usable_mm, saw.first_grades[at])

  claim saw.is_step(trunk, below, top_cm, next_cm, gauge.whole_mm(reading), bow_mm, grade)

  if top_cm == trunk.height_cm - saw.conditions.kerf_cm {
    cuts_a_log(saw, trunk, below, rule, scale, inverse, bend, reading, bow_mm)
  }
}

// What lane k sells in each layer.
pub spec fn Saw.sales_in(self, layers: [Layer], k: Lane) -> [Sale] {
  layers.map(layer => @grades.get(layer.grade[k]) else Sale {})
}

spec fn Saw.are_amounts(self, sum: Amounts, layers: [Layer], k: Lane) -> Bool {
  sum[0] == @sales_in(layers, k).sum(sold => sold.volume.units)
    and sum[1] == @sales_in(layers, k).sum(sold => sold.price.units)
    and sum[2] == @sales_in(layers, k).sum(sold => sold.hauling.units)
    and every j in 0..3 { 0 <= sum[j] <= layers.size * (1 << 45) }
}

spec fn Saw.is_total(self, account: Account, layers: [Layer], k: Lane) -> Bool {
  opaque
  every quantity: Quantity {
    account.amount(quantity)
      == cutting.booked(@sales_in(layers, k), @conditions.felling(), quantity)
  }
}

proof fn books(saw: Saw, account: Account, sum: Amounts, layers: [Layer], k: Lane) {
  require saw.are_amounts(sum, layers, k),
    account.volume.units == sum[0],
    account.sales.units == sum[1]
  require account.costs.units == sum[2] + saw.conditions.felling().units
  claim saw.is_total(account, layers, k)
}

// A lane's first layers have the model's sales, and the others have none.
pub proof fn has_sales(saw: Saw, layers: [Layer], k: Lane, trunk: Trunk, count: Int) {
  spec pattern = saw.pattern_for(trunk)
  spec exact = cutting.sales_of(trunk, pattern, saw.conditions)

  require saw.has_logs(layers, k, trunk, count), sale(trunk, pattern, count, saw.conditions) is none

  claim exact.size == count, saw.sales_in(layers, k)[..count] == exact
  claim every sold in saw.sales_in(layers, k)[count..] { sold == Sale {} }

  prove every below in 0..count {
    saw.sales_in(layers, k)[below] == sale(trunk, pattern, below, saw.conditions)
  }
}

proof fn adds_up(saw: Saw, account: Account, layers: [Layer], k: Lane, trunk: Trunk, count: Int) {
  spec pattern = saw.pattern_for(trunk)

  require saw.has_logs(layers, k, trunk, count), sale(trunk, pattern, count, saw.conditions) is none
  require saw.is_total(account, layers, k)

  claim saw.is_account(account, trunk)

  has_sales(saw, layers, k, trunk, count)
}

pub spec fn Saw.is_exact_log(
  self,
  trunk: Trunk,
  below: Int,
  layer: Layer,
  k: Lane,
  rule: Int,
) -> Bool {
  (pattern, at) = (@pattern_for(trunk), below * @stride + rule)
  length_cm = pattern.length_at(below) else return false
  sold = sale(trunk, pattern, below, @conditions) else return false
  start_cm = start_of(pattern, below, @conditions)
  0 <= at < @positions.size
    and @positions[at].number == below + 1
    and @positions[at].start_cm == start_cm
    and @positions[at].length_cm == length_cm
    and layer.thin_end_mm[k] == @conditions.taper.exact_mm(trunk, start_cm + length_cm)
    and layer.bow_mm[k] == cutting.bow_mm(trunk.bend_mm, length_cm)
    and 0 <= layer.grade[k] < @grades.size
    and @grades[layer.grade[k]] == sold
}

pub proof fn is_exact(saw: Saw, trunk: Trunk, below: Int, layer: Layer, k: Lane, rule: Int) {
  require 0 <= below < saw.most_logs, trunk.height_cm <= saw.tallest_cm
  require rule == saw.plan.rule_for(trunk.diameter_mm)
  require saw.is_log(trunk, below, layer.thin_end_mm[k], layer.bow_mm[k], layer.grade[k])
  claim saw.is_exact_log(trunk, below, layer, k, rule)

  position_at(saw, below, rule)
}
