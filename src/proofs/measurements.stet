// What the marks and the packed bytes hold.
part of measurements

// The trees that word i of the marks is for.
spec fn row_of(trees: [Packed], i: Int) -> [Packed] {
  require 0 <= 64 * i <= trees.size

  trees[64 * i..min(64 * i + 64, trees.size)]
}

// Whether the word's bits mark the row's trees of one kind.
spec fn is_word(word: u64, row: [Packed], are_measured: Bool) -> Bool {
  row.size <= 64 and every k in 0..64 {
    has_bit(word, k) == (k < row.size and (height_of(row[k]) != 0) == are_measured)
  }
}

spec fn are_marks(marks: [u64], trees: [Packed]) -> Bool {
  marks.size == trees.size / 64 + 1
    and every i, word in marks { is_word(word, row_of(trees, i), true) }
}

// Whether the bytes begin with the lowest `size` bytes of each tree, and have room to load them.
spec fn holds(bytes: [u8], size: Int, trees: [Packed]) -> Bool {
  opaque

  claim if trees.size == 0 { result }

  every i, tree in trees { has_tree(bytes, size * i, size, tree) }
}

spec fn has_tree(bytes: [u8], at: Int, size: Int, tree: Packed) -> Bool {
  0 <= at <= bytes.size - 8
    and bytes[at] == byte_of(tree, 0)
    and bytes[at + 1] == byte_of(tree, 1)
    and bytes[at + 2] == byte_of(tree, 2)
    and (size == 3 or bytes[at + 3] == byte_of(tree, 3) and bytes[at + 4] == byte_of(tree, 4))
}

proof fn kinds_add_up(trees: [Packed]) {
  claim of_kind(trees, true).size + of_kind(trees, false).size == trees.size
}

// A sum over some trees can be made a kind at a time.
pub proof fn splits_by_kind(trees: [Packed], amount: fn(Packed) -> Int) {
  claim trees.sum(amount) == of_kind(trees, true).sum(amount) + of_kind(trees, false).sum(amount)

  if trees.size > 0 { splits_by_kind(trees[..trees.size - 1], amount) }
}

pub proof fn joins(trees: [Packed], from: Int, middle: Int, to: Int, are_measured: Bool) {
  require 0 <= from <= middle <= to <= trees.size
  claim of_kind(trees[from..to], are_measured)
    == of_kind(trees[from..middle], are_measured) + of_kind(trees[middle..to], are_measured)
}

// Whether `left` has the chosen bits from this one on.
spec fn is_left(left: u64, chosen: u64, from: Int) -> Bool {
  every k in 0..64 { has_bit(left, k) == (k >= from and has_bit(chosen, k)) }
}

proof fn visits_next(row: [Packed], chosen: u64, are_measured: Bool, left: u64, from: Int) {
  spec k = left.trailing_zeros()

  require is_word(chosen, row, are_measured), is_left(left, chosen, from), left != 0, from >= 0

  claim from <= k < row.size, is_left(left & (left - 1), chosen, k + 1)
  claim (height_of(row[k]) != 0) == are_measured
  claim every j in from..k { (height_of(row[j]) != 0) != are_measured }
  claim of_kind(row[..k], are_measured) == of_kind(row[..from], are_measured)
  claim of_kind(row[..k + 1], are_measured) == of_kind(row[..from], are_measured) + [row[k]]

  prove of_kind(row[from..k], are_measured).size == 0
}

proof fn visits_all(row: [Packed], chosen: u64, are_measured: Bool, from: Int) {
  require is_word(chosen, row, are_measured), is_left(0, chosen, from), 0 <= from <= row.size
  claim of_kind(row, are_measured) == of_kind(row[..from], are_measured)
  claim every j in from..row.size { (height_of(row[j]) != 0) != are_measured }
}

proof fn holds_one_more(before: [u8], after: [u8], size: Int, done: [Packed], tree: Packed) {
  spec at = size * done.size

  require size == 3 or size == 5, holds(before, size, done)
  require at + 8 <= after.size == before.size, every i in 0..at { after[i] == before[i] }
  require after.load_le64(at) == tree

  claim holds(after, size, done + [tree])
}

proof fn counts_bits(word: u64, row: [Packed], n: Int) {
  require is_word(word, row, true), 0 <= n <= row.size, n < 64
  claim (word & ((u64(1) << n) - 1)).count_ones() == of_kind(row[..n], true).size

  if n == 0 { return }
  counts_bits(word, row, n - 1)
  counts_one_bit(word, n - 1)
}

proof fn counts_word(word: u64, row: [Packed]) {
  require is_word(word, row, true), row.size == 64
  claim word.count_ones() == of_kind(row, true).size

  counts_bits(word, row, 63)
  counts_top_bit(word)
}

proof fn counts_one_bit(word: u64, n: Int) {
  require 0 <= n < 63
  claim (word & ((u64(1) << (n + 1)) - 1)).count_ones()
    == (word & ((u64(1) << n) - 1)).count_ones() + Int(has_bit(word, n))
}

proof fn counts_top_bit(word: u64) {
  claim word.count_ones() == (word & ((u64(1) << 63) - 1)).count_ones() + Int(has_bit(word, 63))
}

// A tree's place among its own kind is the number of those before it.
pub proof fn finds_in_kind(trees: [Packed], at: Int) {
  require 0 <= at < trees.size

  spec are_measured = height_of(trees[at]) != 0
  spec before = of_kind(trees[..at], are_measured).size
  claim before < of_kind(trees, are_measured).size
    and of_kind(trees, are_measured)[before] == trees[at]
  claim of_kind(trees[..at], true).size + of_kind(trees[..at], false).size == at

  joins(trees, 0, at + 1, trees.size, are_measured)
}

proof fn shifts(word: u64, row: [Packed], first: Int, size: Int, are_measured: Bool, chosen: u64) {
  require is_word(word, row, true), 0 <= first, 0 < size, first + size <= row.size
  require chosen
    == ((if are_measured { word } else { ~word }) >> first) & (u64.max_value() >> (64 - size))
  claim is_word(chosen, row[first..first + size], are_measured)
}

proof fn passes_over(places: [Size], trees: [Packed], from: Int, to: Int, are_measured: Bool) {
  require 0 <= from <= to <= trees.size, are_places(places, trees[..from], are_measured)
  require every i in from..to { (height_of(trees[i]) != 0) != are_measured }
  claim are_places(places, trees[..to], are_measured)
}

proof fn places_next(places: [Size], trees: [Packed], at: Size, are_measured: Bool) {
  require at < trees.size, are_places(places, trees[..at], are_measured)
  require (height_of(trees[at]) != 0) == are_measured
  claim are_places(places + [at], trees[..at + 1], are_measured)
}

// Some trees of one kind are together among all of that kind.
proof fn are_together(trees: [Packed], from: Int, to: Int, are_measured: Bool) {
  require 0 <= from <= to <= trees.size

  spec first = of_kind(trees[..from], are_measured).size
  spec part = of_kind(trees[from..to], are_measured)
  claim first + part.size <= of_kind(trees, are_measured).size
  claim of_kind(trees, are_measured)[first..first + part.size] == part
}
