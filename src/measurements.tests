import sim

data Noted { diameter_mm: DiameterMm, bend_mm: BendMm, height_cm: HeightCm? }

fn Noted.packed(self) -> Packed {
  pack(u64(@diameter_mm), u64(@bend_mm), u64(@height_cm else 0))
}

test "every tree comes back, in its place" (kinds: [Noted; 5], count: u8) {
  noted = List.filled_by(Int(count), _ => sim.one_of(kinds))
  kept = Measurements.of(noted.map(tree => tree.packed()))
  expect kept.size() == noted.size
  for i, tree in noted {
    before = kept.count_measured(0, i)
    expect kept.is_measured(i) == (tree.height_cm is not none)
    expect kept.count_measured(i, noted.size) == kept.measured_count - before
    found = if kept.is_measured(i) {
      kept.measured(before)
    } else {
      with_height(kept.estimated(i - before), 999)
    }

    expect trunk_of(found) == Trunk {
      diameter_mm: tree.diameter_mm,
      height_cm: tree.height_cm else 999,
      bend_mm: tree.bend_mm,
    }
  }
}

test "the spans of some trees have just those, a kind at a time" (kinds: [Noted; 5], count: u8) {
  trees = List.filled_by(Int(count), _ => sim.one_of(kinds).packed())
  kept = Measurements.of(trees)
  from = Sim.below(trees.size + 1)
  to = from + Sim.below(trees.size - from + 1)
  Spans { measured, estimated } = kept.spans(from, to)
  expect List.filled_by(measured.size(), i => trunk_of(kept.measured(measured.first + i)))
    == trees[from..to].filter(tree => height_of(tree) != 0).map(tree => trunk_of(tree))
  expect List.filled_by(estimated.size(), i => with_height(kept.estimated(estimated.first + i), 0))
    == trees[from..to].filter(tree => height_of(tree) == 0)
}

test "the extent is that of all the sections" (first: List<Noted>, second: List<Noted>) {
  all = first + second
  heights = all.filter_map(tree => tree.height_cm)
  if heights.is_empty() { return }

  extent = extent_of([first, second].map(part => Measurements.of(part.map(tree => tree.packed()))))
  expect all.map(tree => Int(tree.diameter_mm)).min() == extent.thinnest_mm
  expect all.map(tree => Int(tree.diameter_mm)).max() == extent.thickest_mm
  expect all.map(tree => Int(tree.bend_mm)).max() == extent.most_bend_mm
  expect (heights.min() else 0, heights.max() else 0) == (extent.shortest_cm, extent.tallest_cm)
}
