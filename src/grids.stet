// An estimated height depends only on the diameter, so in a large stand many estimated trees are
// exactly alike. A grid gives those one cell, so that the work on them can be done just once.
import ./measurements { Measurements, Packed, bend_of, diameter_of }

// For the lists, the work on a cell pays only if several trees share it.
pub const min_trees_per_cell = 8

// Numbers every pair of a diameter and a bend within a stand's extent.
pub type Grid { thinnest_mm: u16, bends: u16, pub readonly size: Size }

// Returns none unless there are this many estimated trees for each cell.
pub fn Grid.new(sections: [Measurements], trees_per_cell: Size = 1) -> Grid? {
  claim if result is some(grid) {
    every section in sections {
      every tree in section.trees { grid.has(tree) }
    }
  }

  extent = measurements.extent_of(sections)
  bends = extent.most_bend_mm + 1
  size = (extent.thickest_mm - extent.thinnest_mm + 1) * bends
  if size * trees_per_cell > sections.sum(section => section.estimated_count) { return none }
  Grid { thinnest_mm: u16(extent.thinnest_mm), bends: u16(bends), size }
}

// Whether there's a cell for the tree's diameter and bend.
pub spec fn Grid.has(self, tree: Packed) -> Bool {
  @thinnest_mm <= diameter_of(tree) and bend_of(tree) < @bends and @cell(tree) < @size
}

// A tree's cell gives back its diameter and bend.
pub proof fn finds_cell(grid: Grid, tree: Packed) {
  require grid.has(tree)
  claim 0 <= grid.cell(tree) < grid.size
  claim measurements.is_same_but_height(grid.tree(grid.cell(tree)), tree)
}

pub inline fn Grid.cell(self, tree: Packed) -> Int {
  (diameter_of(tree) - @thinnest_mm) * @bends + bend_of(tree)
}

// The cell's trees, without their height.
pub fn Grid.tree(self, cell: Size) -> Packed {
  measurements.pack(u64(@thinnest_mm + cell / @bends), u64(cell % @bends), 0)
}

pub fn Grid.first_cell(self, diameter_cm: Size) -> Size {
  ((10 * diameter_cm - @thinnest_mm) * @bends).clamp(0, @size)
}

// What's been worked out for an estimated tree in each cell.
pub data ByCell<T> { grid: Grid, values: List<T> }

// The tree's height is ignored.
pub inline fn ByCell.for_tree(self, tree: Packed) -> read T { @values[@grid.cell(tree)] }
