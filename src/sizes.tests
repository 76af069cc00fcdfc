import sim

const estimates_cm = List.filled_by(10_001, mm => u16(1000 + mm % 7))

test "every tree is in its class's batches, once" (is_varied: Bool, section_count: u8) {
  (diameters, bends) = if is_varied { (300, 50) } else { (12, 2) }
  parts = List.filled_by(1 + Int(section_count) % 6, _ => {
    // These two make sure that the estimates are within the measured heights.
    [measurements.pack(95, 0, 1000), measurements.pack(95, 0, 1500)].list()
      + List.filled_by(Sim.below(90), _ => {
        height_cm = if Sim.below(4) == 0 { 1000 + Sim.below(500) } else { 0 }
        measurements.pack(u64(95 + Sim.below(diameters)), u64(Sim.below(bends)), u64(height_cm))
      })
  })

  sizes = Sizes.new(parts.map(trees => Measurements.of(trees)))
  var found = List<(Int, Stem)>()
  for cm in sizes.diameters_cm() {
    for batch in sizes.batches(cm, estimates_cm) {
      expect not batch.stems.is_empty()
      for stem in batch.stems { found.grow_by(1 << batch.doublings, (cm, stem)) }
    }
  }

  expected = parts.flatten().map(tree => {
    height_cm = if height_of(tree) == 0 {
      estimates_cm[diameter_of(tree)]
    } else {
      u16(height_of(tree))
    }

    (diameter_of(tree) / 10, stem_of(measurements.with_height(tree, height_cm)))
  })

  expect found.sorted() == expected.sorted()
}

test "a large class is only put in another order" {
  stems = List.filled_by(5000, i => trials.stem(300, u32(1000 + i * 37 % 900), u32(i % 61)))
  extent = Extent { shortest_cm: 1000, tallest_cm: 1899, most_bend_mm: 60 }
  expect in_order([stems[..99], stems[99..]], extent).sorted() == stems.sorted()
}
