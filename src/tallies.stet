// Counts the trees that a warning is about. It walks a stretch's measured trees and then its
// estimated ones, since that's how they're kept.
import ./measurements { Packed, diameter_of, height_of, is_same, is_same_but_height, of_kind }
import ./stand as stands { Noted, Stand, Stretch }

pub trait Search {
  // Whether a tree, as it was noted, is one of those that are sought.
  spec seeks(self, noted: Packed) -> Bool

  // Whether `finds_estimated` is ready for such a tree.
  spec covers(self, noted: Packed) -> Bool

  finds_measured(self, tree: Packed) -> Bool
    claim every noted: Packed {
      if height_of(noted) != 0 and is_same(tree, noted) { result == @seeks(noted) }
    }

  // The tree's height means nothing.
  finds_estimated(self, tree: Packed) -> Bool
    claim every noted: Packed {
      if height_of(noted) == 0 and is_same_but_height(tree, noted) and @covers(noted) {
        result == @seeks(noted)
      }
    }
}

// How many trees were found, and the greatest diameter among them.
pub data Tally { count: Int = 0, thickest_mm: Int = 0 }

pub spec fn Tally.is_of<S: Search>(self, trees: [Noted], search: S) -> Bool {
  @count == trees.count(noted => search.seeks(noted.tree)) and every noted in trees {
    diameter_of(noted.tree) <= @thickest_mm or not search.seeks(noted.tree)
  }
}

pub inline fn Tally.of<S: Search>(stand: Stand, stretch: Stretch, search: S) -> Tally {
  proved require stand.has(stretch)
  proved require every tree in stand.measurements[stretch.section].trees { search.covers(tree) }
  claim result.is_of(stand.noted_in(stretch), search)

  section = stand.measurements[stretch.section]
  spans = section.spans(stretch.first_tree, stretch.end_tree)
  spec trees = section.trees[stretch.first_tree..stretch.end_tree]
  spec (measured, estimated) = (of_kind(trees, true), of_kind(trees, false))

  var tally = Tally {}
  for i in spans.measured.first..spans.measured.end {
    invariant tally.has(measured[..i - spans.measured.first], [], search)

    tree = section.measured(i)
    tally.add(tree, search.finds_measured(tree))
  }

  for i in spans.estimated.first..spans.estimated.end {
    invariant tally.has(measured, estimated[..i - spans.estimated.first], search)

    tree = section.estimated(i)
    tally.add(tree, search.finds_estimated(tree))
  }

  proof counts_by_kind(stand.noted_in(stretch), trees, search)
  tally
}

inline fn Tally.add(edit self, tree: Packed, is_found: Bool) {
  @count += Int(is_found)
  @thickest_mm = max(@thickest_mm, Int(is_found) * diameter_of(tree))
}

pub inline fn Tally.joined(self, other: Tally) -> Tally {
  Tally { count: @count + other.count, thickest_mm: max(@thickest_mm, other.thickest_mm) }
}

// What `is_of` says, for trees that have been taken apart by kind.
spec fn Tally.has<S: Search>(self, measured: [Packed], estimated: [Packed], search: S) -> Bool {
  @count == count_sought(measured, search) + count_sought(estimated, search)
    and (every tree in measured { diameter_of(tree) <= @thickest_mm or not search.seeks(tree) })
    and every tree in estimated { diameter_of(tree) <= @thickest_mm or not search.seeks(tree) }
}

spec fn count_sought<S: Search>(trees: [Packed], search: S) -> Int {
  trees.count(tree => search.seeks(tree))
}

proof fn counts_by_kind<S: Search>(noted: [Noted], trees: [Packed], search: S) {
  require noted.size == trees.size, every i, tree in trees { noted[i].tree == tree }
  claim noted.count(each => search.seeks(each.tree))
    == count_sought(of_kind(trees, true), search) + count_sought(of_kind(trees, false), search)

  if trees.size > 0 {
    counts_by_kind(noted[..trees.size - 1], trees[..trees.size - 1], search)
  }
}
