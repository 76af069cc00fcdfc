// Why no other plan earns more than the one that's chosen.
part of plan

proof fn bands_rise(rules: [Rule], thinner_cm: Int, thicker_cm: Int) {
  require thinner_cm <= thicker_cm
  claim band_in(rules, thinner_cm) <= band_in(rules, thicker_cm)

  if rules.size > 1 { bands_rise(rules[1..], thinner_cm, thicker_cm) }
}

spec fn are_in_order(classes: [SizeClass]) -> Bool {
  every i in 1..classes.size { classes[i - 1].diameter_cm < classes[i].diameter_cm }
}

// The most that the first n classes earn, if their last band has this pattern.
spec fn most(previous: [Best], classes: [SizeClass], n: Int, pattern: Int) -> Int {
  if not (0 < n <= classes.size) { return 0 }
  carried = most(previous, classes, n - 1, pattern)
  below = if n <= previous.size { max(carried, previous[n - 1].value.units) } else { carried }
  below + classes[n - 1].earned(pattern)
}

// Whether its value is that of its last band, and of the previous round's way to cut the rest.
spec fn is_real(best: Best, previous: [Best], classes: [SizeClass], n: Int) -> Bool {
  0 <= n <= classes.size
    and best.band_start < min(max(n, 1), previous.size)
    and best.value.units
      == previous[best.band_start].value.units
        + classes[best.band_start..n].sum(class => class.earned(best.pattern))
}

spec fn is_carried(
  band: Best,
  pattern: Int,
  previous: [Best],
  classes: [SizeClass],
  n: Int,
) -> Bool {
  band.pattern == pattern
    and band.value.units == most(previous, classes, n, pattern)
    and is_real(band, previous, classes, n)
}

spec fn is_best(best: Best, previous: [Best], classes: [SizeClass], n: Int) -> Bool {
  classes.size > 0
    and is_real(best, previous, classes, n)
    and every pattern in 0..classes[0].earnings.size {
      most(previous, classes, n, pattern) <= best.value.units
    }
}

spec fn is_round(round: [Best], previous: [Best], classes: [SizeClass]) -> Bool {
  opaque
  round.size == classes.size + 1 and every n, best in round { is_best(best, previous, classes, n) }
}

spec fn are_rounds(rounds: [List<Best>], classes: [SizeClass]) -> Bool {
  rounds.size > 0
    and (every r, round in rounds {
      round.size == (if r == 0 { 1 } else { classes.size + 1 }) and round[0].value == 0
    })
    and every r in 1..rounds.size { is_round(rounds[r], rounds[r - 1], classes) }
}

proof fn reads_round(rounds: [List<Best>], classes: [SizeClass], r: Int, n: Int) {
  require are_rounds(rounds, classes), 0 < r < rounds.size, 0 <= n <= classes.size
  claim is_best(rounds[r][n], rounds[r - 1], classes, n)
}

// Rules that give the first n classes at most r bands earn no more from them than round r says.
proof fn earns_no_more(rounds: [List<Best>], classes: [SizeClass], rules: [Rule], r: Int, n: Int) {
  decreases n
  require are_rounds(rounds, classes),
    are_in_order(classes),
    0 < r < rounds.size,
    0 < n <= classes.size
  require rules.size > 0, every rule in rules { rule.pattern < classes[0].earnings.size }

  spec band = band_in(rules, classes[n - 1].diameter_cm)
  spec total = classes[..n].sum(class => earned(rules, class))

  require r >= min(band + 1, n)

  claim total <= most(rounds[r - 1], classes, n, rules[band].pattern)
  claim total <= rounds[r][n].value.units

  reads_round(rounds, classes, r, n)
  if n == 1 { return }
  bands_rise(rules, classes[n - 2].diameter_cm, classes[n - 1].diameter_cm)
  if band_in(rules, classes[n - 2].diameter_cm) == band {
    earns_no_more(rounds, classes, rules, r, n - 1)
  } else {
    earns_no_more(rounds, classes, rules, r - 1, n - 1)
  }
}

spec fn starts_at(rule: Rule, classes: [SizeClass], start: Int) -> Bool {
  if start <= 0 { return rule.from_cm == 0 }
  start < classes.size and rule.from_cm == classes[start].diameter_cm
}

// A rule that's put first takes the classes below the others, and leaves them the rest.
proof fn adds_a_rule(rules: [Rule], rule: Rule, classes: [SizeClass], start: Int, end: Int) {
  require are_in_order(classes), 0 <= start <= end <= classes.size
  require if rules.size == 0 { end == classes.size } else { starts_at(rules[0], classes, end) }
  claim classes[start..].sum(class => earned([rule] + rules, class))
    == classes[start..end].sum(class => class.earned(rule.pattern))
      + classes[end..].sum(class => earned(rules, class))

  more = [rule] + rules
  prove every i in start..end { earned(more, classes[i]) == classes[i].earned(rule.pattern) }

  sum_same(classes[end..], class => earned(more, class), class => earned(rules, class))
}
