// Finds the trees whose field notes should be looked at again. They're priced like any others.
import parallel
import ./measurements { Measurements, Packed, diameter_of, height_of, of_kind }
import ./stand { Noted, Stand, Stretch, Tree }
import ./trees { max_diameter_cm }

type Tenths = Decimal(1)
type Hundredths = Decimal(2)

const max_named = 20

// A stretch's trees get their tags only if one of them is to be named, so stretches are short.
const stretch_trees = 500

// The diameters of the trees whose heights were measured.
pub data Sampled { thinnest_mm: Int = 10 * max_diameter_cm, thickest_mm: Int = 0 }

pub data Doubts {
  named: List<Tree>,  // the first few, in the order of the file
  others: Int,
  sampled: Sampled,
}

pub fn Doubts.warnings(self) -> List<Text> {
  var lines = @named.map(tree => @warning(tree))
  if @others > 0 { lines.push("and {@others.with_commas()} more to check") }
  lines
}

fn Doubts.warning(self, tree: Tree) -> Text {
  start = "check tree {tree.tag}: {Tenths.units(tree.trunk.diameter_mm)} cm thick"
  match tree.height_source {
    :measured => "{start} and {Hundredths.units(tree.trunk.height_cm)} m tall"
    :estimated => {
      (from, to) = (Tenths.units(@sampled.thinnest_mm), Tenths.units(@sampled.thickest_mm))
      "{start}, but heights were measured only from {from} to {to} cm"
    }
  }
}

inline fn is_out_of_proportion(diameter_mm: Int, height_cm: Int) -> Bool {
  not (20 * diameter_mm <= 10 * height_cm <= 200 * diameter_mm)
}

inline fn Sampled.is_far_from(self, diameter_mm: Int) -> Bool {
  4 * diameter_mm < 3 * @thinnest_mm or 3 * diameter_mm > 4 * @thickest_mm
}

fn Sampled.doubts(self, tree: Tree) -> Bool {
  match tree.height_source {
    :measured => is_out_of_proportion(tree.trunk.diameter_mm, tree.trunk.height_cm)
    :estimated => @is_far_from(tree.trunk.diameter_mm)
  }
}

// `estimates_cm` has the heights by diameter.
pub fn find(stand: Stand, estimates_cm: [u16]) -> Doubts {
  sampled = Sampled.of(stand)
  stretches = stand.stretches(stretch_trees)
  counts = parallel.map(stretches, stretch => count_in(stand, stretch, sampled))

  var named = List<Tree>()
  for i, stretch in stretches {
    if counts[i] > 0 and named.size < max_named {
      named.append(stand.trees_in(stretch, estimates_cm).filter(tree => sampled.doubts(tree)))
    }
  }

  named.truncate(max_named)
  Doubts { others: counts.sum() - named.size, named, sampled }
}

fn Sampled.of(stand: Stand) -> Sampled {
  var all = Sampled {}
  for part in parallel.map(stand.measurements, section => Sampled.of_section(section)) {
    all.thinnest_mm = min(all.thinnest_mm, part.thinnest_mm)
    all.thickest_mm = max(all.thickest_mm, part.thickest_mm)
  }

  all
}

fn Sampled.of_section(section: Measurements) -> Sampled {
  var found = Sampled {}
  for i in 0..section.measured_count {
    diameter_mm = diameter_of(section.measured(i))
    found.thinnest_mm = min(found.thinnest_mm, diameter_mm)
    found.thickest_mm = max(found.thickest_mm, diameter_mm)
  }

  found
}

fn count_in(stand: Stand, stretch: Stretch, sampled: Sampled) -> Int {
  section = stand.measurements[stretch.section]
  first = section.count_measured(0, stretch.first_tree)
  end = first + section.count_measured(stretch.first_tree, stretch.end_tree)

  var count = 0
  for i in first..end {
    tree = section.measured(i)
    count += Int(is_out_of_proportion(diameter_of(tree), height_of(tree)))
  }

  for i in stretch.first_tree - first..stretch.end_tree - end {
    count += Int(sampled.is_far_from(diameter_of(section.estimated(i))))
  }

  count
}
