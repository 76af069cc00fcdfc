// Chooses the crew's instructions: a few bands of diameter, with one pattern for each.
import ./prices { Money }
import ./trees { DiameterMm }

pub type RuleLimit = Int where it >= 1, "has to be at least 1"

// What all the trees of one diameter, in whole centimeters, would earn by each pattern.
pub data SizeClass { diameter_cm: Size, earnings: List<Money> }

// Trees from this diameter up to the next rule's are cut by the pattern with this index.
pub data Rule { from_cm: Size, pattern: Size }

pub type Plan { pub readonly rules: List<Rule>, pub readonly value: Money }
  where rules.size > 0,
    rules[0].from_cm == 0,
    every i in 1..rules.size { rules[i - 1].from_cm < rules[i].from_cm }

// The index of the rule whose band holds this diameter.
pub fn Plan.rule_for(self, diameter_mm: DiameterMm) -> Size {
  claim never panics
  claim result < @rules.size and 10 * @rules[result].from_cm <= diameter_mm
  claim every i in result + 1..@rules.size { diameter_mm < 10 * @rules[i].from_cm }

  @rules.find_last_where(rule => 10 * rule.from_cm <= diameter_mm)
    else panic("the first rule starts at 0")
}

// The best way to cut the classes up to some size: what it earns, and its last band.
data Best { value: Money, band_start: Size, pattern: Size }

// Returns the plan that earns the most. Of equals, it has the fewest rules. The classes have to be
// in rising order.
pub fn choose(classes: [SizeClass], max_rules: RuleLimit) -> Plan {
  require classes.size > 0
  claim result.rules.size <= max_rules

  // rounds[r][n] is the best way to cut the first n classes with at most r + 1 rules.
  var rounds = List<List<Best>>()
  var previous = List.filled(classes.size + 1, Best { value: 0, band_start: 0, pattern: 0 })
  for _ in 0..min(max_rules, classes.size) {
    previous = with_another_band(previous, classes)
    rounds.push(previous)
  }

  value = previous[classes.size].value
  enough = rounds.find_where(round => round[classes.size].value == value)
    else panic("the last round earns that")

  var rules = List<Rule>(), end = classes.size
  for r in reverse 0..enough + 1 {
    best = rounds[r][end]
    from_cm = if best.band_start == 0 { 0 } else { classes[best.band_start].diameter_cm }
    rules.push(Rule { from_cm, pattern: best.pattern })
    end = best.band_start
  }

  rules.reverse()
  Plan { rules, value }
}

// For each pattern, carries a band up through the classes, and starts it again wherever the
// previous round earns more from the classes below. Earnings aren't negative, so after a round of
// zeros every band starts at the first class.
fn with_another_band(previous: [Best], classes: [SizeClass]) -> List<Best> {
  var bands =
    List.filled_by(classes[0].earnings.size, pattern => Best { value: 0, band_start: 0, pattern })
  var round: List<Best> = [bands[0]]
  for i, class in classes {
    for edit band in bands {
      if previous[i].value > band.value {
        band = Best { ..band, value: previous[i].value, band_start: i }
      }

      band.value += class.earnings[band.pattern]
    }

    round.push(bands.max_by(band => band.value) else panic("there's at least one pattern"))
  }

  round
}
