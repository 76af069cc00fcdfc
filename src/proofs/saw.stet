// What the saw's tables hold, and why its lanes cut as the model does.
part of saw

// Whether the pattern has this log, and a tree of this height has room for it.
spec fn has_room(pattern: Pattern, below: Int, conditions: Conditions, height_cm: Int) -> Bool {
  pattern.length_at(below) is some(length_cm)
    and start_of(pattern, below, conditions) + length_cm + conditions.kerf_cm <= height_cm
}

spec fn is_position(
  position: Position,
  pattern: Pattern,
  below: Int,
  conditions: Conditions,
  tallest_cm: Int,
) -> Bool {
  if has_room(pattern, below, conditions, tallest_cm) {
    position.number == below + 1
      and position.start_cm == start_of(pattern, below, conditions)
      and position.length_cm == (pattern.length_at(below) else 0)
  } else {
    position.number == 0
  }
}

spec fn are_positions(
  positions: [Position],
  stride: Int,
  most_logs: Int,
  patterns: [Pattern],
  conditions: Conditions,
  tallest_cm: Int,
) -> Bool {
  opaque
  patterns.size <= stride
    and positions.size == most_logs * stride
    and every rule, pattern in patterns {
      not has_room(pattern, most_logs, conditions, tallest_cm) and every below in 0..most_logs {
        is_position(positions[below * stride + rule], pattern, below, conditions, tallest_cm)
      }
    }
}

spec fn is_grade(grade: Grade, class: PriceClass?) -> Bool {
  grade.class_cm == (class?.diameter_cm else 0) and grade.price_units == (class?.price.units else 0)
}

spec fn is_grading(grading: Grading, grades: [Grade], classes: [PriceClass]) -> Bool {
  0 <= grading.first <= grading.last < grades.size
    and (any class in classes { 10 * class.diameter_cm == grading.thinnest_mm })
    and (every class in classes {
      grading.thinnest_mm <= 10 * class.diameter_cm
        and class.diameter_cm <= grading.last - grading.first
    })
    and every at in Int(grading.first)..Int(grading.last) + 1 {
      is_grade(grades[at], prices.class_for(classes, at - grading.first))
    }
}

spec fn is_column(
  position: Position,
  end_cm: i32,
  squared_length: i32,
  grading: Grading,
  grades: [Grade],
  price_list: PriceList,
) -> Bool {
  if position.number == 0 { return end_cm == past_the_pattern }
  end_cm == position.start_cm + position.length_cm
    and squared_length == position.length_cm * position.length_cm
    and is_grading(grading, grades, price_list.classes(position.length_cm))
}
