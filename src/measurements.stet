// The measurements of some consecutive trees, in five bytes each, or three without a height.
//
// The trees that have a height are kept apart from the others, since every loop treats the two
// differently and couldn't predict which comes next.
part proofs/measurements

import masks
import ./trees { BendMm, DiameterMm, HeightCm, Trunk }

// From the lowest bit, 14 for the diameter, 10 for the bend and 14 for the height, or 0 for none.
// Higher bits mean nothing.
pub type Packed = u64

pub inline fn pack(diameter_mm: u64, bend_mm: u64, height_cm: u64) -> Packed {
  claim if diameter_mm < 1 << 14 and bend_mm < 1 << 10 and height_cm < 1 << 14 {
    diameter_of(result) == diameter_mm
      and bend_of(result) == bend_mm
      and height_of(result) == height_cm
  }

  diameter_mm | (bend_mm <<% 14) | (height_cm <<% 24)
}

pub inline fn diameter_of(tree: Packed) -> Int { Int(tree & 0x3fff) }
pub inline fn bend_of(tree: Packed) -> Int { Int((tree >> 14) & 0x3ff) }
pub inline fn height_of(tree: Packed) -> Int { Int((tree >> 24) & 0x3fff) }

// The bend in the lowest 10 bits, and the height above them.
pub inline fn shape_of(tree: Packed) -> Int { Int((tree >> 14) & 0xff_ffff) }

pub inline fn with_height(tree: Packed, height_cm: u16) -> Packed {
  claim is_same_but_height(result, tree) and height_of(result) == height_cm % (1 << 14)

  (tree & 0xff_ffff) | (u64(height_cm) << 24)
}

// Whether its measurements are in their ranges, and it's no taller than this.
pub spec fn is_tree(tree: Packed, tallest_cm: Int) -> Bool {
  1 <= diameter_of(tree) <= 10_000
    and bend_of(tree) <= 1000
    and 130 < height_of(tree) <= min(tallest_cm, 12_000)
}

// What `trunk_of` gives, where that returns.
pub spec fn as_trunk(tree: Packed) -> Trunk {
  opaque

  claim if is_tree(tree, 12_000) {
    result.diameter_mm == diameter_of(tree)
      and result.height_cm == height_of(tree)
      and result.bend_mm == bend_of(tree)
  }

  if is_tree(tree, 12_000) {
    Trunk { diameter_mm: diameter_of(tree), height_cm: height_of(tree), bend_mm: bend_of(tree) }
  } else {
    Trunk { diameter_mm: 1, height_cm: 131, bend_mm: 0 }
  }
}

pub fn trunk_of(tree: Packed) -> Trunk {
  claim is_tree(tree, 12_000) and result == as_trunk(tree)

  Trunk { diameter_mm: diameter_of(tree), height_cm: height_of(tree), bend_mm: bend_of(tree) }
}

// The limits of some trees' measurements. Estimated heights stay within the measured ones.
pub data Extent {
  thinnest_mm: Int = 0x3fff,
  thickest_mm: Int = 0,
  shortest_cm: Int = 0x3fff,
  tallest_cm: Int = 0,
  most_bend_mm: Int = 0,
}
  where thinnest_mm >= 1,
    thickest_mm <= 10_000,
    shortest_cm > 130,
    tallest_cm <= 12_000,
    most_bend_mm <= 1000

pub spec fn Extent.has(self, tree: Packed) -> Bool {
  @thinnest_mm <= diameter_of(tree) <= @thickest_mm
    and bend_of(tree) <= @most_bend_mm
    and (height_of(tree) == 0 or @shortest_cm <= height_of(tree) <= @tallest_cm)
}

pub fn extent_of(sections: [Measurements]) -> Extent {
  claim every section in sections {
    every tree in section.trees { result.has(tree) }
  }

  var all = Extent {}
  for section in sections {
    all = Extent {
      thinnest_mm: min(all.thinnest_mm, section.extent.thinnest_mm),
      thickest_mm: max(all.thickest_mm, section.extent.thickest_mm),
      shortest_cm: min(all.shortest_cm, section.extent.shortest_cm),
      tallest_cm: max(all.tallest_cm, section.extent.tallest_cm),
      most_bend_mm: max(all.most_bend_mm, section.extent.most_bend_mm),
    }
  }

  all
}

// "Measured" and "estimated" say where a tree's height comes from.
pub type Measurements {
  pub readonly measured_count: Size,
  pub readonly estimated_count: Size,
  pub readonly extent: Extent,
  marks: List<u64>,  // a bit for each tree, which is set if it's measured

  // Each of these has 8 spare bytes, so that any tree can be loaded or stored as a word.
  measured_bytes: List<u8>,
  estimated_bytes: List<u8>,
  pub readonly trees: ProofOnly<List<Packed>>,  // as they were given
}
  claim @measured_count == of_kind(@trees, true).size
  claim @estimated_count == of_kind(@trees, false).size
  claim @measured_count + @estimated_count == @trees.size
  claim every tree in @trees { @extent.has(tree) }
  claim are_marks(@marks, @trees)
  claim holds(@measured_bytes, 5, of_kind(@trees, true))
  claim holds(@estimated_bytes, 3, of_kind(@trees, false))

// The trees that are measured, or else those that aren't.
pub spec fn of_kind(trees: [Packed], are_measured: Bool) -> [Packed] {
  trees.filter(tree => (height_of(tree) != 0) == are_measured)
}

pub spec fn is_same_but_height(a: Packed, b: Packed) -> Bool {
  diameter_of(a) == diameter_of(b) and bend_of(a) == bend_of(b)
}

pub spec fn is_same(a: Packed, b: Packed) -> Bool {
  is_same_but_height(a, b) and height_of(a) == height_of(b)
}

pub fn Measurements.size(self) -> Size { @measured_count + @estimated_count }

pub simd fn Measurements.of(trees: [Packed]) -> Measurements {
  claim result.trees == trees

  marks = marks_of(trees)
  measured_count = count_in_words(marks, 0, trees.size / 64, proof_only(trees))
    + count_in_word_before(marks, trees.size, proof_only(trees))
  estimated_count = trees.size - measured_count
  var measured_bytes = List.filled(5 * measured_count + 8, u8(0))
  var estimated_bytes = List.filled(3 * estimated_count + 8, u8(0))
  divide(trees, marks, edit measured_bytes, edit estimated_bytes)
  proof kinds_add_up(trees)
  Measurements {
    measured_count,
    estimated_count,
    extent: find_extent(trees),
    marks,
    measured_bytes,
    estimated_bytes,
    trees: proof_only(trees),
  }
}

inline fn marks_of(trees: [Packed]) -> List<u64> {
  claim are_marks(result, trees)

  var marks = List.filled(trees.size / 64 + 1, u64(0))
  for i in 0..trees.size / 64 {
    invariant every j in 0..i { is_word(marks[j], row_of(trees, j), true) }

    row = trees[64 * i..64 * i + 64]
    marks[i] = masks.bitmask_x64(k => u32.wrap(row[k] >> 24) & 0x3fff != 0)
  }

  rest = trees[trees.size / 64 * 64..]
  var last: u64 = 0
  for k, tree in rest {
    invariant is_word(last, rest[..k], true)

    last |= u64(height_of(tree) != 0) << k
  }

  marks[trees.size / 64] = last
  marks
}

inline fn divide(trees: [Packed], marks: [u64], edit measured: [u8], edit estimated: [u8]) {
  proved require are_marks(marks, trees), measured.size >= 8, estimated.size >= 8
  claim holds(measured, 5, of_kind(trees, true)), holds(estimated, 3, of_kind(trees, false))

  var measured_at: Size = 0, estimated_at: Size = 0
  for i, word in marks {
    invariant measured_at == 5 * of_kind(trees[..min(64 * i, trees.size)], true).size
    invariant estimated_at == 3 * of_kind(trees[..min(64 * i, trees.size)], false).size
    invariant holds(measured, 5, of_kind(trees[..min(64 * i, trees.size)], true))

    row = trees[64 * i..].first_items(64)
    others = ~word & if row.size == 64 { u64.max_value() } else { (u64(1) << row.size) - 1 }
    measured_at =
      store(row, word, true, edit measured, measured_at, proof_only(of_kind(trees[..64 * i], true)))
    estimated_at = store(
      row,
      others,
      false,
      edit estimated,
      estimated_at,
      proof_only(of_kind(trees[..64 * i], false)),
    )
  }
}

// Stores the row's trees of one kind, which `chosen` marks, after those that are `done`. Returns
// where they end.
inline fn store(
  row: [Packed],
  chosen: u64,
  are_measured: Bool,
  edit bytes: [u8],
  start: Size,
  done: ProofOnly<List<Packed>>,
) -> Size {
  spec size = if are_measured { 5 } else { 3 }
  proved require is_word(chosen, row, are_measured),
    holds(bytes, size, done),
    start == size * done.size
  claim holds(bytes, size, done + of_kind(row, are_measured))
  claim result == size * (done.size + of_kind(row, are_measured).size)

  var at = start, left = chosen
  spec var from = 0
  while left != 0 {
    invariant 0 <= from <= row.size, is_left(left, chosen, from)
    invariant at == size * (done.size + of_kind(row[..from], are_measured).size)

    k = left.trailing_zeros()
    proof visits_next(row, chosen, are_measured, left, from)
    spec before = bytes
    bytes.store_le64(at, row[k])
    proof holds_one_more(before, bytes, size, done + of_kind(row[..from], are_measured), row[k])
    (at, left) = (at + if are_measured { 5 } else { 3 }, left & (left - 1))
    spec from = k + 1
  }

  proof visits_all(row, chosen, are_measured, from)
  at
}

inline fn find_extent(trees: [Packed]) -> Extent {
  claim every tree in trees { result.has(tree) }

  var thinnest: u32 = 0x3fff, thickest: u32 = 0, most_bend: u32 = 0
  var below_shortest: u32 = 0x3ffe, tallest: u32 = 0
  for tree in trees {
    (low, height) = (u32.wrap(tree), u32.wrap(tree >> 24) & 0x3fff)
    thinnest = min(thinnest, low & 0x3fff)
    thickest = max(thickest, low & 0x3fff)
    most_bend = max(most_bend, (low >> 14) & 0x3ff)
    below_shortest = min(below_shortest, height -% 1)  // No height wraps, and so doesn't count.
    tallest = max(tallest, height)
  }

  Extent {
    thinnest_mm: Int(thinnest),
    thickest_mm: Int(thickest),
    shortest_cm: Int(below_shortest) + 1,
    tallest_cm: Int(tallest),
    most_bend_mm: Int(most_bend),
  }
}

pub inline fn Measurements.is_measured(self, tree: Size) -> Bool {
  claim result == (tree < @trees.size and height_of(@trees[tree]) != 0)

  prove tree / 64 >= @marks.size or is_word(@marks[tree / 64], row_of(@trees, tree / 64), true)
  (@marks[tree / 64] >> (tree % 64)) & 1 == 1
}

// How many of the trees in `from..to` are measured.
pub fn Measurements.count_measured(self, from: Size, to: Size) -> Size {
  require from <= to <= @size()
  claim result == of_kind(@trees[from..to], true).size

  count_in_words(@marks, from / 64, to / 64, @trees)
    + count_in_word_before(@marks, to, @trees)
    - count_in_word_before(@marks, from, @trees)
}

inline fn count_in_words(
  marks: [u64],
  from: Size,
  to: Size,
  trees: ProofOnly<List<Packed>>,
) -> Int {
  proved require are_marks(marks, trees), from <= to <= trees.size / 64
  claim result == of_kind(trees[64 * from..64 * to], true).size

  var count = 0
  for i, word in marks[from..to] {
    proof counts_word(word, row_of(trees, from + i))
    count += word.count_ones()
  }

  count
}

inline fn count_in_word_before(marks: [u64], tree: Size, trees: ProofOnly<List<Packed>>) -> Int {
  proved require are_marks(marks, trees), tree <= trees.size
  claim result == of_kind(trees[tree / 64 * 64..tree], true).size

  proof counts_bits(marks[tree / 64], row_of(trees, tree / 64), tree % 64)
  (marks[tree / 64] & ((u64(1) << (tree % 64)) - 1)).count_ones()
}

// `at` counts only the measured trees.
pub inline fn Measurements.measured(self, at: Size) -> Packed {
  claim if at < @measured_count { is_same(result, of_kind(@trees, true)[at]) }

  @measured_bytes.load_le64(5 * at)
}

// `at` counts only the estimated trees. The result's height means nothing.
pub inline fn Measurements.estimated(self, at: Size) -> Packed {
  claim if at < @estimated_count { is_same_but_height(result, of_kind(@trees, false)[at]) }

  u64(@estimated_bytes.load_le32(3 * at))
}

// `estimates_cm` has the heights by diameter.
pub inline fn with_estimate(tree: Packed, estimates_cm: [u16]) -> Packed {
  with_height(tree, estimates_cm[diameter_of(tree)])
}

// Where some consecutive trees are kept. Each kind keeps the file's order, so theirs are
// `measured(i)` for each i in one span, and `estimated(i)` for each i in the other.
pub data Spans { measured: Span = Span {}, estimated: Span = Span {} }
pub data Span { first: Size = 0, end: Size = 0 }

pub inline fn Span.size(self) -> Size { @end - @first }

pub spec fn Spans.are_of(self, trees: [Packed], from: Int, to: Int) -> Bool {
  0 <= from <= to <= trees.size
    and @end_at(trees, to)
    and @measured.is_of(trees, from, to, true)
    and @estimated.is_of(trees, from, to, false)
}

pub spec fn Spans.end_at(self, trees: [Packed], to: Int) -> Bool {
  0 <= to <= trees.size
    and @measured.end == of_kind(trees[..to], true).size
    and @measured.end + @estimated.end == to
}

spec fn Span.is_of(self, trees: [Packed], from: Int, to: Int, are_measured: Bool) -> Bool {
  kind = of_kind(trees, are_measured)
  0 <= from <= to <= trees.size
    and @first <= @end <= kind.size
    and kind[@first..@end] == of_kind(trees[from..to], are_measured)
}

// The spans of the trees in `from..to`.
pub fn Measurements.spans(self, from: Size, to: Size) -> Spans {
  require from <= to <= @size()
  claim result.are_of(@trees, from, to)

  @spans_after(@spans_after(Spans {}, 0, from), from, to)
}

// The same, given the spans of some trees that end at `from`. That saves counting from the start of
// the section.
pub inline fn Measurements.spans_after(self, before: Spans, from: Size, to: Size) -> Spans {
  proved require before.end_at(@trees, from)
  claim result.are_of(@trees, from, to)

  measured_end = before.measured.end + @count_measured(from, to)

  // The trees before these are of one kind or the other, and each kind keeps their order.
  proof {
    kinds_add_up(@trees[..from])
    are_together(@trees, from, to, true)
    are_together(@trees, from, to, false)
  }

  Spans {
    measured: Span { first: before.measured.end, end: measured_end },
    estimated: Span { first: before.estimated.end, end: to - measured_end },
  }
}

// How far from `from` the measured trees in `from..to` are, or else the estimated ones.
pub fn Measurements.places(self, from: Size, to: Size, are_measured: Bool) -> List<Size> {
  require from <= to <= @size()
  claim are_places(result, @trees[from..to], are_measured)

  spec stretch = @trees[from..to]
  var places = List<Size>(), start = from
  places.reserve_exact(to - from)
  while start < to {
    size = min(64 - start % 64, to - start)
    spec row = @trees[start..start + size]
    word = if are_measured { @marks[start / 64] } else { ~@marks[start / 64] }
    chosen = (word >> (start % 64)) & (u64.max_value() >> (64 - size))
    proof shifts(
      @marks[start / 64],
      row_of(@trees, start / 64),
      start % 64,
      size,
      are_measured,
      chosen,
    )

    var left = chosen
    spec var next = 0
    while left != 0 {
      k = left.trailing_zeros()
      proof visits_next(row, chosen, are_measured, left, next)
      proof passes_over(places, stretch, start - from + next, start - from + k, are_measured)
      proof places_next(places, stretch, start - from + k, are_measured)
      places.push(start - from + k)
      left &= left - 1
      spec next = k + 1
    }

    proof visits_all(row, chosen, are_measured, next)
    proof passes_over(places, stretch, start - from + next, start - from + size, are_measured)
    start += size
  }

  places
}

// Whether they're the places of all the trees of one kind, in order.
pub spec fn are_places(places: [Size], trees: [Packed], are_measured: Bool) -> Bool {
  kind = of_kind(trees, are_measured)
  places.size == kind.size
    and (every i, place in places { place < trees.size and trees[place] == kind[i] })
    and every place, tree in trees {
      (height_of(tree) != 0) != are_measured or any found in places { found == place }
    }
}
