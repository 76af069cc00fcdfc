// Chooses the crew's instructions: a few bands of diameter, with one pattern for each.
part proofs/plan

import ./prices { Money }
import ./trees { DiameterMm }

pub type RuleLimit = Int where it >= 1, "has to be at least 1"

// What all the trees of one diameter, in whole centimeters, would earn by each pattern.
pub data SizeClass { diameter_cm: Size, earnings: List<Money> }

// Trees from this diameter up to the next rule's are cut by the pattern with this index.
pub data Rule { from_cm: Size, pattern: Size }

pub type Plan { pub readonly rules: List<Rule>, pub readonly value: Money }
  where rules.size > 0,
    rules[0].from_cm == 0,
    every i in 1..rules.size { rules[i - 1].from_cm < rules[i].from_cm }

// The index of the rule whose band holds this diameter.
pub fn Plan.rule_for(self, diameter_mm: DiameterMm) -> Size {
  claim never panics
  claim result < @rules.size and 10 * @rules[result].from_cm <= diameter_mm
  claim every i in result + 1..@rules.size { diameter_mm < 10 * @rules[i].from_cm }
  claim result == band_in(@rules, diameter_mm / 10)

  @rules.find_last_where(rule => 10 * rule.from_cm <= diameter_mm)
    else panic("the first rule starts at 0")
}

// The index of the rule for a diameter in whole centimeters.
pub spec fn band_in(rules: [Rule], diameter_cm: Int) -> Int {
  claim 0 <= result < max(rules.size, 1)
  claim result == 0 or rules[result].from_cm <= diameter_cm
  claim result + 1 >= rules.size or diameter_cm < rules[result + 1].from_cm

  if rules.size > 1 and rules[1].from_cm <= diameter_cm {
    1 + band_in(rules[1..], diameter_cm)
  } else {
    0
  }
}

// In hundredths, what a class earns by the pattern for its band.
pub spec fn earned(rules: [Rule], class: SizeClass) -> Int {
  rule = rules.get(band_in(rules, class.diameter_cm)) else return 0
  class.earned(rule.pattern)
}

pub spec fn SizeClass.earned(self, pattern: Int) -> Int { @earnings.get(pattern)?.units else 0 }

// The best way to cut the classes up to some size: what it earns, and its last band.
data Best { value: Money, band_start: Size, pattern: Size }

// Returns the plan that earns the most. Of equals, it has the fewest rules.
pub fn choose(classes: [SizeClass], max_rules: RuleLimit) -> Plan {
  require classes.size > 0
  require every i in 1..classes.size { classes[i - 1].diameter_cm < classes[i].diameter_cm }
  require every _, class in classes { class.earnings.size == classes[0].earnings.size }

  claim result.rules.size <= max_rules
  claim result.value.units == classes.sum(class => earned(result.rules, class))
  claim every other: Plan {
    if other.rules.size <= max_rules
        and every rule in other.rules { rule.pattern < classes[0].earnings.size } {
      classes.sum(class => earned(other.rules, class)) <= result.value.units
    }
  }

  // rounds[r][n] is the best way to cut the first n classes with at most r rules. With no rules,
  // there's no way to cut any.
  var rounds: List<List<Best>> = [[Best { value: 0, band_start: 0, pattern: 0 }]]
  for r in 0..min(max_rules, classes.size) {
    invariant rounds.size == r + 1, are_rounds(rounds, classes)

    rounds.push(with_another_band(rounds[r], classes))
  }

  value = rounds[rounds.size - 1][classes.size].value
  enough = 1
    + (rounds[1..].find_where(round => round[classes.size].value == value)
      else panic("the last round earns that"))
  prove every other: Plan {
    if other.rules.size <= max_rules
        and every rule in other.rules { rule.pattern < classes[0].earnings.size } {
      classes.sum(class => earned(other.rules, class)) <= value.units
    }
  } by {
    earns_no_more(rounds, classes, other.rules, rounds.size - 1, classes.size)
  }

  Plan { rules: rules_in(rounds, enough, classes), value }
}

// Follows the bands down from the highest.
fn rules_in(rounds: [List<Best>], count: Size, classes: [SizeClass]) -> List<Rule> {
  proved require are_rounds(rounds, classes), 0 < count < rounds.size, are_in_order(classes)
  claim result.size == count
  claim rounds[count][classes.size].value.units == classes.sum(class => earned(result, class))

  var rules = List<Rule>(), end = classes.size
  for done in 0..count {
    invariant rules.size == done, end <= classes.size, done < count or end == 0
    invariant rounds[count][classes.size].value.units
      == rounds[count - done][end].value.units + classes[end..].sum(class => earned(rules, class))

    best = rounds[count - done][end]
    from_cm = if best.band_start == 0 { 0 } else { classes[best.band_start].diameter_cm }
    proof {
      reads_round(rounds, classes, count - done, end)
      adds_a_rule(rules, Rule { from_cm, pattern: best.pattern }, classes, best.band_start, end)
    }

    rules.insert(0, Rule { from_cm, pattern: best.pattern })
    end = best.band_start
  }

  rules
}

// For each pattern, carries a band up through the classes, and starts it again wherever the
// previous round earns more from the classes below.
fn with_another_band(previous: [Best], classes: [SizeClass]) -> List<Best> {
  proved require classes.size > 0, previous.size > 0, previous[0].value == 0
  claim is_round(result, previous, classes), result.size == classes.size + 1, result[0].value == 0

  var bands =
    List.filled_by(classes[0].earnings.size, pattern => Best { value: 0, band_start: 0, pattern })
  var round: List<Best> = [bands[0]]
  for i, class in classes {
    invariant bands.size == classes[0].earnings.size, round.size == i + 1, round[0].value == 0
    invariant every pattern, band in bands { is_carried(band, pattern, previous, classes, i) }
    invariant every n in 0..i + 1 { is_best(round[n], previous, classes, n) }

    bands = bands.map(band => carried(band, previous.get(i)?.value, i, class))
    round.push(bands.max_by(band => band.value) else panic("there's at least one pattern"))
  }

  round
}

inline fn carried(band: Best, below: Money?, i: Size, class: SizeClass) -> Best {
  start = if below is some(value) and value > band.value {
    Best { ..band, value, band_start: i }
  } else {
    band
  }

  Best { ..start, value: start.value + class.earnings[band.pattern] }
}
