// The measurements of some consecutive trees, in five bytes each, or three without a height.
//
// The trees that have a height are kept apart from the others, since every loop treats the two
// differently and couldn't predict which comes next.
import masks
import ./trees { BendMm, DiameterMm, HeightCm, Trunk }

// From the lowest bit, 14 for the diameter, 10 for the bend and 14 for the height, or 0 for none.
// Higher bits mean nothing.
pub type Packed = u64

pub inline fn pack(diameter_mm: u64, bend_mm: u64, height_cm: u64) -> Packed {
  diameter_mm | (bend_mm <<% 14) | (height_cm <<% 24)
}

pub inline fn diameter_of(tree: Packed) -> Int { Int(tree & 0x3fff) }
pub inline fn bend_of(tree: Packed) -> Int { Int((tree >> 14) & 0x3ff) }
pub inline fn height_of(tree: Packed) -> Int { Int((tree >> 24) & 0x3fff) }

// The bend in the lowest 10 bits, and the height above them.
pub inline fn shape_of(tree: Packed) -> Int { Int((tree >> 14) & 0xff_ffff) }

pub inline fn with_height(tree: Packed, height_cm: u16) -> Packed {
  (tree & 0xff_ffff) | (u64(height_cm) << 24)
}

// Whether its measurements are in their ranges, and it's no taller than this.
pub spec fn is_tree(tree: Packed, tallest_cm: Int) -> Bool {
  1 <= diameter_of(tree) <= 10_000
    and bend_of(tree) <= 1000
    and 130 < height_of(tree) <= min(tallest_cm, 12_000)
}

// What `trunk_of` gives, where that returns.
pub spec fn as_trunk(tree: Packed) -> Trunk {
  opaque

  claim if is_tree(tree, 12_000) {
    result.diameter_mm == diameter_of(tree)
      and result.height_cm == height_of(tree)
      and result.bend_mm == bend_of(tree)
  }

  if is_tree(tree, 12_000) {
    Trunk { diameter_mm: diameter_of(tree), height_cm: height_of(tree), bend_mm: bend_of(tree) }
  } else {
    Trunk { diameter_mm: 1, height_cm: 131, bend_mm: 0 }
  }
}

pub fn trunk_of(tree: Packed) -> Trunk {
  claim result == as_trunk(tree)

  Trunk { diameter_mm: diameter_of(tree), height_cm: height_of(tree), bend_mm: bend_of(tree) }
}

// The limits of some trees' measurements. Estimated heights stay within the measured ones.
pub data Extent {
  thinnest_mm: Int = 0x3fff,
  thickest_mm: Int = 0,
  shortest_cm: Int = 0x3fff,
  tallest_cm: Int = 0,
  most_bend_mm: Int = 0,
}

pub fn extent_of(sections: [Measurements]) -> Extent {
  var all = Extent {}
  for section in sections {
    all = Extent {
      thinnest_mm: min(all.thinnest_mm, section.extent.thinnest_mm),
      thickest_mm: max(all.thickest_mm, section.extent.thickest_mm),
      shortest_cm: min(all.shortest_cm, section.extent.shortest_cm),
      tallest_cm: max(all.tallest_cm, section.extent.tallest_cm),
      most_bend_mm: max(all.most_bend_mm, section.extent.most_bend_mm),
    }
  }

  all
}

// "Measured" and "estimated" say where a tree's height comes from.
pub type Measurements {
  pub readonly measured_count: Size,
  pub readonly estimated_count: Size,
  pub readonly extent: Extent,
  marks: List<u64>,  // a bit for each tree, which is set if it's measured

  // Each of these has 8 spare bytes, so that any tree can be loaded or stored as a word.
  measured_bytes: List<u8>,
  estimated_bytes: List<u8>,
}

pub fn Measurements.size(self) -> Size { @measured_count + @estimated_count }

pub simd fn Measurements.of(trees: [Packed]) -> Measurements {
  var marks = List.filled(trees.size / 64 + 1, u64(0)), measured_count = 0
  for i in 0..trees.size / 64 {
    row = trees[64 * i..64 * i + 64]
    marks[i] = masks.bitmask_x64(k => u32.wrap(row[k] >> 24) & 0x3fff != 0)
  }

  for i in trees.size.round_down(64)..trees.size {
    marks[i / 64] |= u64(height_of(trees[i]) != 0) << (i % 64)
  }

  for word in marks { measured_count += word.count_ones() }
  estimated_count = trees.size - measured_count
  var measured_bytes = List.filled(5 * measured_count + 8, u8(0))
  var estimated_bytes = List.filled(3 * estimated_count + 8, u8(0))
  divide(trees, marks, edit measured_bytes, edit estimated_bytes)
  Measurements {
    measured_count,
    estimated_count,
    extent: find_extent(trees),
    marks,
    measured_bytes,
    estimated_bytes,
  }
}

inline fn divide(trees: [Packed], marks: [u64], edit measured: [u8], edit estimated: [u8]) {
  var measured_at: Size = 0, estimated_at: Size = 0
  for i, word in marks {
    row = trees[64 * i..].first_items(64)
    var left = word
    while left != 0 {
      measured.store_le64(measured_at, row[left.trailing_zeros()])
      (measured_at, left) = (measured_at + 5, left & (left - 1))
    }

    left = ~word & if row.size == 64 { u64.max_value() } else { (u64(1) << row.size) - 1 }
    while left != 0 {
      estimated.store_le32(estimated_at, u32.wrap(row[left.trailing_zeros()]))
      (estimated_at, left) = (estimated_at + 3, left & (left - 1))
    }
  }
}

inline fn find_extent(trees: [Packed]) -> Extent {
  var thinnest: u32 = 0x3fff, thickest: u32 = 0, most_bend: u32 = 0
  var below_shortest: u32 = 0x3ffe, tallest: u32 = 0
  for tree in trees {
    (low, height) = (u32.wrap(tree), u32.wrap(tree >> 24) & 0x3fff)
    thinnest = min(thinnest, low & 0x3fff)
    thickest = max(thickest, low & 0x3fff)
    most_bend = max(most_bend, (low >> 14) & 0x3ff)
    below_shortest = min(below_shortest, height -% 1)  // No height wraps, and so doesn't count.
    tallest = max(tallest, height)
  }

  Extent {
    thinnest_mm: Int(thinnest),
    thickest_mm: Int(thickest),
    shortest_cm: Int(below_shortest) + 1,
    tallest_cm: Int(tallest),
    most_bend_mm: Int(most_bend),
  }
}

pub inline fn Measurements.is_measured(self, tree: Size) -> Bool {
  (@marks[tree >> 6] >> (tree & 63)) & 1 == 1
}

// How many of the trees in `from..to` are measured.
pub fn Measurements.count_measured(self, from: Size, to: Size) -> Size {
  var count = 0
  for word in @marks[from / 64..to / 64] { count += word.count_ones() }
  count + @count_in_word_before(to) - @count_in_word_before(from)
}

fn Measurements.count_in_word_before(self, tree: Size) -> Int {
  (@marks[tree / 64] & ((u64(1) << (tree % 64)) - 1)).count_ones()
}

// `at` counts only the measured trees.
pub inline fn Measurements.measured(self, at: Size) -> Packed { @measured_bytes.load_le64(5 * at) }

// `at` counts only the estimated trees. The result's height means nothing.
pub inline fn Measurements.estimated(self, at: Size) -> Packed {
  u64(@estimated_bytes.load_le32(3 * at))
}

// `estimates_cm` has the heights by diameter.
pub inline fn with_estimate(tree: Packed, estimates_cm: [u16]) -> Packed {
  with_height(tree, estimates_cm[diameter_of(tree)])
}

// Visits the measured trees in `from..to`, or else the estimated ones. `handle` gets each one's
// number among those that it visits, and its distance from `from`.
pub inline fn Measurements.each_place(
  self,
  from: Size,
  to: Size,
  are_measured: Bool,
  handle: fn(Size, Size),
) {
  var count: Size = 0
  for start in from.round_down(64)..to by 64 {
    var left = if are_measured { @marks[start / 64] } else { ~@marks[start / 64] }
    left &= u64.max_value() <<% max(from - start, 0)
    left &= u64.max_value() >> max(start + 64 - to, 0)
    while left != 0 {
      handle(count, start + left.trailing_zeros() - from)
      (count, left) = (count + 1, left & (left - 1))
    }
  }
}
