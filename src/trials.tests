import sim
import ./prices { PriceList }

// The plain version cuts each tree by each pattern, in exact arithmetic.
fn plain_run(trunks: [Trunk], patterns: [Pattern], conditions: Conditions) -> Earnings {
  var earnings = Earnings { by_pattern: patterns.map(_ => Money.units(0)), best_of_each: 0 }
  for trunk in trunks {
    values = patterns.map(pattern => cutting.cut(trunk, pattern, conditions).value())
    for i, value in values { earnings.by_pattern[i] += value }
    earnings.best_of_each += values.max() else 0
  }

  earnings
}

fn expect_same(trunks: [Trunk], patterns: [Pattern], conditions: Conditions) {
  expect Trials.new(patterns, conditions).run(trunks) == plain_run(trunks, patterns, conditions)
}

// Every centimeter up to 60 has its own price, so an error of one class shows.
fn fine_prices(lengths: [Int]) -> PriceList {
  var text = "length_cm,diameter_cm,price\n"
  for length in lengths {
    for diameter in 4..=60 {
      text.add("{length},{diameter},{length + diameter * diameter}.01\n")
    }

    text.add("{length},1000,7\n")
  }

  PriceList.parse(text)
}

// The last one's terms nearly cancel at breast height on a short tree, which is hard on floats.
const tapers = [
  Taper.parse("x", 0),
  Taper.parse("2.1x - 2.2x^2 + 1.25x^3", 45),
  Taper.parse("1 + 0.000001x", 0),
  Taper.parse("x^5", 500),
  Taper.parse("0.1 + 3x - 7x^2 + 11x^3 - 9x^4 + 3.2x^5", 1),
  Taper.parse("0.000001x + 300x^3 - 900x^4 + 720.1x^5", 0),
]

const lengths_cm: List<LengthCm> = [50, 200, 300, 400, 601]
const price_list = fine_prices(lengths_cm.map(length => Int(length)))

fn any_pattern() -> Pattern {
  Pattern {
    lengths_cm: List.filled_by(1 + Sim.below(4), _ => sim.one_of(lengths_cm)),
    repeats_last: Sim.below(2) == 0,
  }
}

fn ordinary_trunk() -> Trunk {
  Trunk {
    diameter_mm: 50 + Sim.below(600),
    height_cm: 131 + Sim.below(3500),
    bend_mm: Sim.below(3) * Sim.below(40),
  }
}

test "the lanes agree with cutting log by log" (
  odd_trunks: [Trunk; 3],
  stump_cm: cutting.StumpCm,
  kerf_cm: cutting.KerfCm,
) {
  trunks = List.filled_by(Sim.below(36), _ => ordinary_trunk()) + copy odd_trunks[..]
  patterns = List.filled_by(1 + Sim.below(4), _ => any_pattern())
  expect_same(trunks, patterns, Conditions {
    taper: sim.one_of(tapers),
    price_list,
    stump_cm,
    kerf_cm,
  })
}

test "the lanes agree on thin ends that are exactly on a class's edge" {
  // On a cone, each of these trees is exactly `mm` across where the log ends.
  var trunks = List<Trunk>()
  for mm in 40..400 by 10 {
    for diameter_mm in mm + 1..2 * mm {
      if 470 * diameter_mm % (diameter_mm - mm) != 0 { continue }
      height_cm = 130 + 470 * diameter_mm / (diameter_mm - mm)
      if height_cm <= max_height_cm { trunks.push(Trunk { diameter_mm, height_cm, bend_mm: 0 }) }
    }
  }

  expect trunks.size > 500
  conditions = Conditions {
    taper: tapers[0],
    price_list: fine_prices([600]),
    stump_cm: 0,
    kerf_cm: 0,
  }

  expect_same(trunks, [Pattern { lengths_cm: [600] }], conditions)
}

test "the lanes agree at the ends of every range" {
  var trunks = List<Trunk>()
  for diameter_mm in [1, 10_000] {
    for height_cm in [131, 132, 11_999, 12_000] {
      for bend_mm in [0, 1, 1000] { trunks.push(Trunk { diameter_mm, height_cm, bend_mm }) }
    }
  }

  dearest = PriceList.parse("length_cm,diameter_cm,price\n50,1,20000000\n12000,1,1\n12000,1000,2")
  patterns = [Pattern { lengths_cm: [50], repeats_last: true }, Pattern { lengths_cm: [12_000] }]
  taper = tapers[each(0..tapers.size)]
  expect_same(trunks, patterns, Conditions {
    taper,
    price_list: dearest,
    stump_cm: 0,
    kerf_cm: each(0, 10),
  })
}

test "no trees earn nothing" {
  conditions = Conditions { taper: tapers[0], price_list, stump_cm: 20, kerf_cm: 1 }
  expect Trials.new([Pattern { lengths_cm: [400] }], conditions).run([])
    == Earnings { by_pattern: [0], best_of_each: 0 }
}
