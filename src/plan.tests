// The classes are 10, 12, 14 cm and so on.
fn classes_of(earnings: [[Int; 3]]) -> List<SizeClass> {
  List.filled_by(earnings.size, i => SizeClass {
    diameter_cm: 10 + 2 * i,
    earnings: earnings[i].map(units => Money.units(units)),
  })
}

fn rules_of(earnings: [[Int; 3]], max_rules: RuleLimit) -> List<(Size, Size)> {
  choose(classes_of(earnings), max_rules).rules.map(rule => (rule.from_cm, rule.pattern))
}

test "each further rule goes where it earns the most" {
  earnings = [[5, 4, 0], [1, 6, 2], [0, 3, 9]]
  expect rules_of(earnings, 1) == [(0, 1)]
  expect rules_of(earnings, 2) == [(0, 1), (14, 2)]
  expect rules_of(earnings, each(3, Int.max_value())) == [(0, 0), (12, 1), (14, 2)]
}

test "a third rule can pay where a second doesn't" {
  earnings = [[9, 0, 0], [0, 1, 0], [9, 0, 0]]
  expect rules_of(earnings, 2) == [(0, 0)]
  expect rules_of(earnings, 3) == [(0, 0), (12, 1), (14, 0)]
}

test "a class that loses by every pattern still has to be cut" {
  earnings = [[-5, -7, -9], [-9, 1, -3], [2, -4, 0]]
  expect rules_of(earnings, 1) == [(0, 1)] and choose(classes_of(earnings), 1).value == -0.10
  expect rules_of(earnings, 2) == [(0, 1), (14, 0)]
}

test "a tie goes to the pattern that's listed first" {
  expect rules_of([[0, 0, 0], [0, 0, 0]], 3) == [(0, 0)]
  expect rules_of([[1, 4, 4], [0, 2, 2]], 3) == [(0, 1)]
}

test "a diameter is rounded down into its band" {
  plan = choose(classes_of([[1, 0, 0], [0, 1, 0]]), 2)
  expect plan.rule_for(each(1, 119)) == 0 and plan.rule_for(each(120, 10_000)) == 1
}

// Small amounts make for many ties.
type Amount = Int where -4 <= it <= 4
type Count = Int where 1 <= it <= 6

test "no other plan earns more, or as much with fewer rules" (
  amounts: [[Amount; 3]; 6],
  class_count: Count,
  max_rules: Count,
) {
  earnings = amounts[..class_count].map(row => [Int(row[0]), Int(row[1]), Int(row[2])])
  plan = choose(classes_of(earnings), max_rules)

  var earned = 0
  for i, row in earnings {
    earned += row[plan.rules[plan.rule_for(100 + 20 * i)].pattern]
  }

  expect plan.value.units == earned and plan.rules.size <= max_rules

  // Each digit of `choices`, in base 3, is one class's pattern.
  for choices in 0..3.pow(class_count) {
    var value = 0, rule_count = 0, last = -1
    for i, row in earnings {
      pattern = choices / 3.pow(i) % 3
      value += row[pattern]
      if pattern != last { rule_count += 1 }
      last = pattern
    }

    if rule_count <= max_rules { expect (value, -rule_count) <= (earned, -plan.rules.size) }
  }
}
