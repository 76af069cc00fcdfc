// Which trees are doubtful, and how the stretches' counts add up.
part of doubts

spec fn is_doubtful(tree: Packed, sampled: Sampled) -> Bool {
  (diameter_mm, height_mm) = (diameter_of(tree), 10 * height_of(tree))
  if height_mm != 0 {
    height_mm < 20 * diameter_mm or height_mm > 200 * diameter_mm
  } else {
    4 * diameter_mm < 3 * sampled.thinnest_mm or 3 * diameter_mm > 4 * sampled.thickest_mm
  }
}

spec fn doubtful(trees: [Noted], sampled: Sampled) -> [Noted] {
  trees.filter(noted => is_doubtful(noted.tree, sampled))
}

spec fn measured_in(trees: [Noted]) -> [Packed] { of_kind(trees.map(noted => noted.tree), true) }

// Whether it runs from the thinnest of the trees to the thickest.
spec fn Sampled.is_of(self, trees: [Packed]) -> Bool {
  if trees.size == 0 { return self == Sampled {} }
  @thickest_mm <= 10 * max_diameter_cm
    and (every tree in trees { @thinnest_mm <= diameter_of(tree) <= @thickest_mm })
    and (any tree in trees { diameter_of(tree) == @thinnest_mm })
    and any tree in trees { diameter_of(tree) == @thickest_mm }
}

spec fn are_as_noted(trees: [Tree], noted: [Noted], estimates_cm: [u16]) -> Bool {
  trees.size == noted.size and every i, tree in trees { is_as_noted(tree, noted[i], estimates_cm) }
}

// If a measured tree is inside the limits, moving its diameter's point one place makes it doubtful.
pub proof fn catches_a_slipped_point(
  diameter_mm: DiameterMm,
  typed_mm: DiameterMm,
  height_cm: HeightCm,
) {
  require 20 * diameter_mm < 10 * height_cm < 200 * diameter_mm
  require typed_mm == 10 * diameter_mm or 10 * typed_mm == diameter_mm
  claim is_out_of_proportion(typed_mm, height_cm)
}

// Nobody is sent back to an estimated tree that's between two measured ones.
pub proof fn trusts_the_middle(sampled: Sampled, measured: [Packed], diameter_mm: DiameterMm) {
  require sampled.is_of(measured)
  require any tree in measured { diameter_of(tree) <= diameter_mm }
  require any tree in measured { diameter_of(tree) >= diameter_mm }
  claim not sampled.is_far_from(diameter_mm)
}

proof fn joins_section(stand: Stand, section: Int, before: Sampled, part: Sampled) {
  require 0 <= section < stand.names.size, before.is_of(measured_in(stand.noted_before(section)))
  require part.is_of(of_kind(stand.measurements[section].trees, true))
  claim before.joined(part).is_of(measured_in(stand.noted_before(section + 1)))

  spec trees = stand.measurements[section].trees
  prove stands.noted_in(stand.names[section], stand.measurements[section]).map(noted => noted.tree)
    == trees
  joins_trees(before, measured_in(stand.noted_before(section)), part, of_kind(trees, true))
}

proof fn joins_trees(a: Sampled, first: [Packed], b: Sampled, second: [Packed]) {
  require a.is_of(first), b.is_of(second)
  claim a.joined(b).is_of(first + second)
}

proof fn counts_doubtful(trees: [Noted], sampled: Sampled) {
  claim doubtful(trees, sampled).size == trees.count(noted => sampled.seeks(noted.tree))

  if trees.size > 0 { counts_doubtful(trees[..trees.size - 1], sampled) }
}
