// Finds the trees whose field notes should be looked at again. They're priced like any others.
part proofs/doubts

import parallel
import ./measurements { Measurements, Packed, diameter_of, height_of, of_kind }
import ./stand as stands { Noted, Stand, Stretch, Tree, is_as_noted }
import ./tallies { Search, Tally }
import ./trees { DiameterMm, HeightCm, Hundredths, Tenths, max_diameter_cm }

const max_named = 20

// A stretch's trees get their tags only if one of them is to be named, so stretches are short.
const stretch_trees = 500

// The diameters of the trees whose heights were measured.
pub data Sampled { thinnest_mm: Int = 10 * max_diameter_cm, thickest_mm: Int = 0 }

pub data Doubts {
  named: List<Tree>,  // the first few, in the order of the file
  others: Int,
  sampled: Sampled,
}

pub fn Doubts.warnings(self) -> List<Text> {
  var lines = @named.map(tree => @warning(tree))
  if @others > 0 { lines.push("and {@others.with_commas()} more to check") }
  lines
}

fn Doubts.warning(self, tree: Tree) -> Text {
  start = "check tree {tree.tag}: {Tenths.units(tree.trunk.diameter_mm)} cm thick"
  match tree.height_source {
    :measured => "{start} and {Hundredths.units(tree.trunk.height_cm)} m tall"
    :estimated => {
      (from, to) = (Tenths.units(@sampled.thinnest_mm), Tenths.units(@sampled.thickest_mm))
      "{start}, but heights were measured only from {from} to {to} cm"
    }
  }
}

inline fn is_out_of_proportion(diameter_mm: Int, height_cm: Int) -> Bool {
  not (20 * diameter_mm <= 10 * height_cm <= 200 * diameter_mm)
}

inline fn Sampled.is_far_from(self, diameter_mm: Int) -> Bool {
  4 * diameter_mm < 3 * @thinnest_mm or 3 * diameter_mm > 4 * @thickest_mm
}

fn Sampled.doubts(self, tree: Tree) -> Bool {
  match tree.height_source {
    :measured => is_out_of_proportion(tree.trunk.diameter_mm, tree.trunk.height_cm)
    :estimated => @is_far_from(tree.trunk.diameter_mm)
  }
}

// `estimates_cm` has the heights by diameter.
pub fn find(stand: Stand, estimates_cm: [u16]) -> Doubts {
  claim result.sampled.is_of(measured_in(stand.noted()))

  // Every doubtful tree is named or counted, once, and no other tree is.
  claim result.named.size + result.others == doubtful(stand.noted(), result.sampled).size
  claim are_as_noted(
    result.named,
    doubtful(stand.noted(), result.sampled).first_items(20),
    estimates_cm,
  )

  sampled = Sampled.of(stand)
  stretches = stand.stretches(stretch_trees)
  counts = parallel.map(stretches, stretch => count_in(stand, stretch, sampled))

  var named = List<Tree>(), count = 0
  for i, stretch in stretches {
    invariant count == doubtful(stretches[..i].flat_map(each => stand.noted_in(each)), sampled).size
    invariant are_as_noted(
      named,
      doubtful(stretches[..i].flat_map(each => stand.noted_in(each)), sampled).first_items(20),
      estimates_cm,
    )

    count += counts[i]
    if counts[i] > 0 and named.size < max_named {
      named.extend(
        trees_in(stand, stretch, sampled, estimates_cm).first_items(max_named - named.size)
      )
    }
  }

  Doubts { others: count - named.size, named, sampled }
}

fn Sampled.of(stand: Stand) -> Sampled {
  claim result.is_of(measured_in(stand.noted()))

  var all = Sampled {}
  for i, part in parallel.map(stand.measurements, section => Sampled.of_section(section)) {
    proof joins_section(stand, i, all, part)
    all = all.joined(part)
  }

  all
}

fn Sampled.of_section(section: Measurements) -> Sampled {
  claim result.is_of(of_kind(section.trees, true))

  var found = Sampled {}
  for i in 0..section.measured_count {
    diameter_mm = diameter_of(section.measured(i))
    found = found.joined(Sampled { thinnest_mm: diameter_mm, thickest_mm: diameter_mm })
  }

  found
}

inline fn Sampled.joined(self, other: Sampled) -> Sampled {
  Sampled {
    thinnest_mm: min(@thinnest_mm, other.thinnest_mm),
    thickest_mm: max(@thickest_mm, other.thickest_mm),
  }
}

fn trees_in(stand: Stand, stretch: Stretch, sampled: Sampled, estimates_cm: [u16]) -> List<Tree> {
  claim if stand.has(stretch) {
    are_as_noted(result, doubtful(stand.noted_in(stretch), sampled), estimates_cm)
  }

  var found = List<Tree>()
  for i, tree in stand.trees_in(stretch, estimates_cm) {
    invariant if stand.has(stretch) {
      are_as_noted(found, doubtful(stand.noted_in(stretch)[..i], sampled), estimates_cm)
    }

    if sampled.doubts(tree) { found.push(tree) }
  }

  found
}

fn count_in(stand: Stand, stretch: Stretch, sampled: Sampled) -> Int {
  proved require stand.has(stretch)
  claim result == doubtful(stand.noted_in(stretch), sampled).size

  // Without this step, the proof takes a long search.
  proof counts_doubtful(stand.noted_in(stretch), sampled)
  Tally.of(stand, stretch, sampled).count
}

Sampled is Search {
  spec fn seeks(self, noted: Packed) -> Bool { is_doubtful(noted, self) }
  spec fn covers(self, _noted: Packed) -> Bool { true }

  inline fn finds_measured(self, tree: Packed) -> Bool {
    is_out_of_proportion(diameter_of(tree), height_of(tree))
  }

  inline fn finds_estimated(self, tree: Packed) -> Bool { @is_far_from(diameter_of(tree)) }
}
