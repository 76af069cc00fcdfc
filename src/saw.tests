import sim
import ./samples { any_costs, any_pattern, any_prices, ordinary_trunk, plan_of, price_list, tapers }
import ./trees { Trunk }

// The plans here have a band for every so many centimeters.
const band_cm = 3

// Returns the lanes that needed exact arithmetic.
fn expect_same(saw: Saw, trunks: [Trunk]) -> u32 {
  var trees = [u64(0); lanes], felled = saw.felled()
  for k, trunk in trunks {
    trees[k] = measurements.pack(u64(trunk.diameter_mm), u64(trunk.bend_mm), u64(trunk.height_cm))
  }

  for k in 0..trunks.size { saw.load(trees[k], k, edit felled) }
  saw.cut(edit felled)
  accounts = saw.accounts(trunks.size, k => trees[k])
  for k, trunk in trunks {
    rule = min(trunk.diameter_mm / (10 * band_cm), saw.patterns.size - 1)
    exact = cutting.cut(trunk, saw.patterns[rule], saw.conditions)
    expect accounts[k] == exact.account()
    if (felled.needs_exact >> k) & 1 == 1 { continue }

    expect felled.counts[k] == exact.logs.size
    for below, log in exact.logs {
      layer = felled.layers[below]
      expect saw.positions[below * saw.stride + felled.rules[k]]
        == Position { number: below + 1, start_cm: log.start_cm, length_cm: log.length_cm }
      expect layer.thin_end_mm[k] == log.thin_end_mm and layer.bow_mm[k] == log.bow_mm
      expect saw.grades[layer.grade[k]] == log.sale
    }
  }

  felled.needs_exact
}

test "the lanes cut the logs that exact arithmetic does" (
  odd_trunks: [Trunk; 3],
  stump_cm: cutting.StumpCm,
  kerf_cm: cutting.KerfCm,
) {
  (listed_prices, costs) = (sim.one_of([price_list, any_prices(2_000_000)]), any_costs(2_000_000))
  conditions = Conditions {
    taper: sim.one_of(tapers),
    price_list: listed_prices,
    stump_cm,
    kerf_cm,
    costs,
  }

  trunks = List.filled_by(20, _ => ordinary_trunk()) + copy odd_trunks[..]
  tallest_cm = trunks.map(trunk => trunk.height_cm).max() else 131
  rules = sim.one_of([1, 9, 16, 17, 22])
  listed = List.filled_by(rules, _ => any_pattern())
  _ = expect_same(Saw.new(plan_of(rules, band_cm), listed, conditions, 131, tallest_cm), trunks)
}

test "a pattern may end at any log, and a thin end on a class's edge is cut exactly" {
  pattern = Pattern { lengths_cm: List.filled(each(1, 7, 8, 9, 16), 50) }
  conditions = Conditions { taper: tapers[0], price_list, stump_cm: 31, kerf_cm: 0 }
  saw = Saw.new(plan_of(1, band_cm), [pattern], conditions, 131, 2000)
  ordinary = Trunk { diameter_mm: 301, height_cm: 1931, bend_mm: 0 }
  on_the_edge = Trunk { diameter_mm: 1800, height_cm: 1930, bend_mm: 0 }
  expect expect_same(saw, [ordinary, on_the_edge, ordinary]) == 0b010
}
