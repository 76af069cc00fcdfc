import sim
import ./trees { max_height_cm }
import ./patterns
import ./prices { PriceList }
import ./samples {
  any_costs, any_pattern, any_prices, fine_prices, ordinary_trunk, price_list, tapers,
}

// The plain version cuts each tree by each pattern, in exact arithmetic.
fn plain_run(trunks: [Trunk], patterns: [Pattern], conditions: Conditions) -> Earnings {
  var earnings = Earnings { by_pattern: patterns.map(_ => Money.units(0)), best_of_each: 0 }
  for trunk in trunks {
    values = patterns.map(pattern => cutting.cut(trunk, pattern, conditions).value())
    for i, value in values { earnings.by_pattern[i] += value }
    earnings.best_of_each += values.max() else 0
  }

  earnings
}

fn stems_of(trunks: [Trunk]) -> List<Stem> {
  trunks.map(trunk => stem(u32(trunk.diameter_mm), u32(trunk.height_cm), u32(trunk.bend_mm)))
}

fn expect_same(trunks: [Trunk], patterns: [Pattern], conditions: Conditions) {
  heights = trunks.map(trunk => trunk.height_cm)
  bench = Trials.new(patterns, conditions, heights.min() else 131, heights.max() else 131)
  for diameter_cm, class in trunks.group_by(trunk => trunk.diameter_mm / 10) {
    too_dear = class.filter(trunk => patterns.any(pattern => {
      cutting.cut(trunk, pattern, conditions).logs
        .any(log => max(log.sale.price, log.sale.hauling) > 20_000_000)
    }))

    earnings = bench.run(diameter_cm, [Batch { stems: stems_of(class) }]) catch refusal {
      expect too_dear.has(refusal.trunk)
      continue
    }

    expect too_dear.is_empty() and earnings == plain_run(class, patterns, conditions)
  }
}

test "the lanes agree on rates and costs, and refuse just the logs that are too dear" (
  is_dear: Bool,
) {
  trunks = List.filled_by(8, _ => ordinary_trunk())
    + List.filled_by(8, _ => Trunk { ..ordinary_trunk(), diameter_mm: 640 + Sim.below(10) })
  patterns = List.filled_by(1 + Sim.below(5), _ => any_pattern())
  most_units = if is_dear { 2_000_000_000 } else { 2_000_000 }
  expect_same(trunks, patterns, Conditions {
    taper: sim.one_of(tapers),
    price_list: any_prices(most_units),
    stump_cm: 20,
    kerf_cm: 1,
    costs: any_costs(most_units),
  })
}

test "the lanes agree with cutting log by log" (
  odd_trunks: [Trunk; 3],
  stump_cm: cutting.StumpCm,
  kerf_cm: cutting.KerfCm,
) {
  trunks = List.filled_by(Sim.below(36), _ => ordinary_trunk()) + copy odd_trunks[..]
  patterns = List.filled_by(1 + Sim.below(4), _ => any_pattern())
  expect_same(trunks, patterns, Conditions {
    taper: sim.one_of(tapers),
    price_list,
    stump_cm,
    kerf_cm,
  })
}

test "the lanes agree on thin ends that are exactly on a class's edge" {
  // On a cone, each of these trees is exactly `mm` across where the log ends.
  var trunks = List<Trunk>()
  for mm in 40..400 by 10 {
    for diameter_mm in mm + 1..2 * mm {
      if 470 * diameter_mm % (diameter_mm - mm) != 0 { continue }
      height_cm = 130 + 470 * diameter_mm / (diameter_mm - mm)
      if height_cm <= max_height_cm { trunks.push(Trunk { diameter_mm, height_cm, bend_mm: 0 }) }
    }
  }

  expect trunks.size > 500
  conditions = Conditions {
    taper: tapers[0],
    price_list: fine_prices([600]),
    stump_cm: 0,
    kerf_cm: 0,
  }

  expect_same(trunks, [Pattern { lengths_cm: [600] }], conditions)
}

test "the lanes agree at the ends of every range" {
  var trunks = List<Trunk>()
  for diameter_mm in [1, 10_000] {
    for height_cm in [131, 132, 11_999, 12_000] {
      for bend_mm in [0, 1, 1000] { trunks.push(Trunk { diameter_mm, height_cm, bend_mm }) }
    }
  }

  dearest = PriceList.parse("length_cm,diameter_cm,price\n50,1,20000000\n12000,1,1\n12000,1000,2")
  patterns = [Pattern { lengths_cm: [50], repeats_last: true }, Pattern { lengths_cm: [12_000] }]
  taper = tapers[each(0..tapers.size)]
  expect_same(trunks, patterns, Conditions {
    taper,
    price_list: dearest,
    stump_cm: 0,
    kerf_cm: each(0, 10),
  })
}

test "no trees earn nothing" {
  conditions = Conditions { taper: tapers[0], price_list, stump_cm: 20, kerf_cm: 1 }
  expect Trials.new([Pattern { lengths_cm: [400] }], conditions, 131, 2000).run(30, [])
    == Earnings { by_pattern: [0], best_of_each: 0 }
}

// Long logs have to be thick here, so they often fail below a short one that would sell.
const choosy = PriceList.parse(
  "length_cm,diameter_cm,price\n50,3,1\n200,5,0\n200,9,20\n300,14,45\n400,8,70\n400,19,95\n"
    + "601,17,200\n601,24,330"
)

test "the lanes agree on full rows of similar trees, which may stand for several" (
  doublings: u8,
  kerf_cm: cutting.KerfCm,
) {
  (diameter_cm, height_cm) = (5 + Sim.below(60), 500 + Sim.below(2000))
  spread_cm = sim.one_of([1, 100, 1500])
  trunks = List.filled_by(lanes - 3 + Sim.below(7), _ => Trunk {
    diameter_mm: 10 * diameter_cm + Sim.below(10),
    height_cm: height_cm + Sim.below(spread_cm),
    bend_mm: Sim.below(60),
  })

  patterns = List.filled_by(1 + Sim.below(5), _ => any_pattern())
  listed = sim.one_of([price_list, choosy])
  costs = any_costs(150_000)
  conditions = Conditions {
    taper: sim.one_of(tapers),
    price_list: listed,
    stump_cm: 20,
    kerf_cm,
    costs,
  }

  batch = Batch { stems: stems_of(trunks), doublings: doublings % 20 }
  once = plain_run(trunks, patterns, conditions)
  expect Trials.new(patterns, conditions, 500, 4000).run(diameter_cm, [batch]) == Earnings {
    by_pattern: once.by_pattern.map(value => value * (1 << batch.doublings)),
    best_of_each: once.best_of_each * (1 << batch.doublings),
  }
}

test "the audit notices a pattern that's undervalued, even if it isn't the best" {
  conditions = Conditions { taper: tapers[0], price_list, stump_cm: 20, kerf_cm: 1 }
  (best, worse) = (Pattern { lengths_cm: [200], repeats_last: true }, Pattern { lengths_cm: [400] })
  bench = Trials.new([best, worse], conditions, 1930, 1930)
  expect bench.agrees_on(stem(300, 1930, 5), 30, [best, worse])
  expect not bench.agrees_on(stem(300, 1930, 5), 30, [best, Pattern { lengths_cm: [400, 200] }])
}

test "sums are emptied in time, on both sides of the dearest price that 32 bits allow" {
  // Two rows of the first price fill a lane, and one row of the second does.
  (price, is_cheap) = each(("1789569.70", true), ("3579139.41", true), ("3579139.42", false))
  dear = PriceList.parse("length_cm,diameter_cm,price\n400,1,{price}")
  conditions = Conditions { taper: tapers[0], price_list: dear, stump_cm: 20, kerf_cm: 1 }
  bench = Trials.new([Pattern { lengths_cm: [400], repeats_last: true }], conditions, 1930, 1930)
  expect bench.bounds(30).is_cheap == is_cheap

  count = 5 * lanes + 1
  total = dear.highest_price() * (4 * count)
  expect bench.run(30, [Batch { stems: List.filled(count, stem(300, 1930, 0)) }])
    == Earnings { by_pattern: [total], best_of_each: total }
}

test "a log far thicker than its tree's breast gets wide lanes, if its price needs them" {
  dear = PriceList.parse("length_cm,diameter_cm,price\n50,1,1\n50,100,20000000")
  conditions = Conditions { taper: tapers[0], price_list: dear, stump_cm: 0, kerf_cm: 0 }
  patterns = [Pattern { lengths_cm: [50], repeats_last: true }]
  bench = Trials.new(patterns, conditions, 131, 2000)
  expect bench.bounds(99).is_cheap and not bench.bounds(100).is_cheap

  // The flared trees come after a whole row of ordinary ones.
  ordinary = List.filled(lanes, Trunk { diameter_mm: 100, height_cm: 400, bend_mm: 0 })
  flared = List.filled(lanes, Trunk { diameter_mm: 100, height_cm: 131, bend_mm: 0 })
  expect_same(ordinary + flared, patterns, conditions)
}

test "the logs above one that doesn't sell are never counted, whichever patterns share them" (
  kerf_cm: cutting.KerfCm,
) {
  // These are all the patterns of three lengths, less a few, so they part and meet again.
  lengths: List<LengthCm> = [200, 400, 601]
  var patterns: List<Pattern> = [Pattern { lengths_cm: [300, 200, 50] }]
  for n in 0..27 {
    if Sim.below(4) == 0 { continue }
    lengths_cm = [lengths[n % 3], lengths[n / 3 % 3], lengths[n / 9]].list()
    patterns.push(Pattern { lengths_cm, repeats_last: n % 5 != 0 })
  }

  diameter_cm = 8 + Sim.below(25)
  trunks = List.filled_by(12, _ => Trunk {
    diameter_mm: 10 * diameter_cm + Sim.below(10),
    height_cm: 900 + Sim.below(2000),
    bend_mm: Sim.below(90),
  })

  expect_same(trunks, patterns, Conditions {
    taper: tapers[1],
    price_list: choosy,
    stump_cm: 20,
    kerf_cm,
    costs: any_costs(200_000),
  })
}

test "a tree's best pattern may lose money, unless one that's listed stops in time" {
  // This cone's logs of 400 cm earn 25.00, -12.90 and 0.20 after hauling, and it has none of 601.
  listed = PriceList.parse("length_cm,diameter_cm,price\n400,10,5\n400,18,0\n400,24,50\n601,90,999")
  costs = cutting.Costs { hauling: 100 }
  conditions = Conditions { taper: tapers[0], price_list: listed, stump_cm: 20, kerf_cm: 1, costs }
  (text, best) = each<(Str, Money)>(
    ("400 400", 12.10),
    ("400 400\n400 ...", 12.30),
    ("400 ...\n400", 25),
    ("400 ...\n400 601 400", 25),
  )
  bench = Trials.new(patterns.parse(text, listed), conditions, 1930, 1930)
  expect bench.run(30, [Batch { stems: [stem(300, 1930, 0)] }]).best_of_each == best
}

test "sums of the greatest losses are emptied in time too" {
  // Each tree has one log, of a cubic meter.
  listed = PriceList.parse("length_cm,diameter_cm,price\n400,1,8000\n400,2,0")
  costs = cutting.Costs {
    hauling: each<prices.Price>(1_789_569.70, 3_579_139.41, 3_579_139.42, 20_000_000),
  }

  conditions = Conditions { taper: tapers[0], price_list: listed, stump_cm: 20, kerf_cm: 1, costs }
  bench = Trials.new([Pattern { lengths_cm: [400] }], conditions, 1930, 1930)
  count = 5 * lanes + 1
  total = costs.hauling * -count
  expect bench.run_within(50, 60, [Batch { stems: List.filled(count, stem(600, 1930, 0)) }])
    == Earnings { by_pattern: [total], best_of_each: total }
}
