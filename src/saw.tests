import sim
import ./plan { SizeClass }
import ./samples { any_pattern, ordinary_trunk, price_list, tapers }
import ./trees { Trunk }

// Trees under 30 cm get the first pattern, and the rest the second.
const two_rules = plan.choose(
  [SizeClass { diameter_cm: 1, earnings: [1, 0] }, SizeClass { diameter_cm: 30, earnings: [0, 1] }],
  2,
)

// Returns whether the lanes could cut the tree.
fn expect_same(saw: Saw, trunk: Trunk) -> Bool {
  tree = measurements.pack(u64(trunk.diameter_mm), u64(trunk.bend_mm), u64(trunk.height_cm))
  exact = cutting.cut(trunk, saw.patterns[Int(trunk.diameter_mm >= 300)], saw.conditions)
  expect saw.units(tree) == exact.value().units

  var found = List<cutting.Piece>()
  is_cut = saw.cut(tree, logs => {
    for k in 0..logs.count {
      (position, grade) = (saw.positions[logs.first_position + k], saw.grades[logs.grade[k]])
      expect position.number == found.size + 1
      found.push(cutting.Piece {
        start_cm: position.start_cm,
        length_cm: position.length_cm,
        thin_end_mm: logs.thin_end_mm[k],
        bow_mm: logs.bow_mm[k],
        class: PriceClass { diameter_cm: grade.class_cm, price: Money.units(grade.price_units) },
      })
    }
  })

  if is_cut { expect found == exact.logs }
  is_cut
}

test "the lanes cut the logs that exact arithmetic does" (
  odd_trunks: [Trunk; 3],
  stump_cm: cutting.StumpCm,
  kerf_cm: cutting.KerfCm,
) {
  conditions = Conditions { taper: sim.one_of(tapers), price_list, stump_cm, kerf_cm }
  trunks = List.filled_by(20, _ => ordinary_trunk()) + copy odd_trunks[..]
  tallest_cm = trunks.map(trunk => trunk.height_cm).max() else 131
  saw = Saw.new(two_rules, [any_pattern(), any_pattern()], conditions, 131, tallest_cm)
  for trunk in trunks { _ = expect_same(saw, trunk) }
}

test "a pattern may end at any lane, and a thin end on a class's edge is cut exactly" {
  pattern = Pattern { lengths_cm: List.filled(each(1, 7, 8, 9, 16), 50) }
  conditions = Conditions { taper: tapers[0], price_list, stump_cm: 30, kerf_cm: 0 }
  saw = Saw.new(two_rules, [pattern, pattern], conditions, 131, 2000)
  expect expect_same(saw, Trunk { diameter_mm: 301, height_cm: 1931, bend_mm: 0 })
    == (pattern.lengths_cm.size == 1)
  expect not expect_same(saw, Trunk { diameter_mm: 360, height_cm: 1930, bend_mm: 0 })

  higher =
    Saw.new(two_rules, [pattern, pattern], Conditions { ..conditions, stump_cm: 31 }, 131, 2000)
  expect expect_same(higher, Trunk { diameter_mm: 301, height_cm: 1931, bend_mm: 0 })
}
