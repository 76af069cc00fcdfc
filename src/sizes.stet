// Sorts the trees into size classes of a centimeter, in the batches that the trials take.
//
// In a large stand, the estimated trees that are exactly alike are counted, and tried together.
import parallel
import ./grids { Grid }
import ./measurements { Extent, Measurements, Packed, bend_of, diameter_of, height_of }
import ./trees { max_diameter_cm }
import ./trials { Batch, Stem }

// Some of the sections. A class's stems are `stems[starts[cm]..starts[cm + 1]]`. They include the
// estimated trees, with no height, only if there's no grid to count those in.
data Part { stems: List<Stem>, starts: List<Size>, counts: List<u32> }

const part_count = 4

pub type Sizes { parts: List<Part>, grid: Grid?, extent: Extent }

pub fn Sizes.new(sections: [Measurements]) -> Sizes {
  require sections.size > 0

  grid = Grid.new(sections)
  groups = sections.chunks(sections.size.ceil_div(part_count)).list()
  parts = parallel.map(groups, group => Part.new(group, grid))
  Sizes { parts, grid, extent: measurements.extent_of(sections) }
}

fn Part.new(sections: [Measurements], grid: Grid?) -> Part {
  var counts = List.filled(grid?.size else 0, u32(0))
  if grid is some(cells) {
    for section in sections {
      for i in 0..section.estimated_count { counts[cells.cell(section.estimated(i))] += 1 }
    }
  }

  var starts = List<Size>.filled(max_diameter_cm + 2, 0)
  each_single(sections, grid is none, tree => { starts[diameter_of(tree) / 10 + 1] += 1 })
  for cm in 1..starts.size { starts[cm] += starts[cm - 1] }

  var stems = List<Stem>.filled(starts[max_diameter_cm + 1], 0), next = copy starts
  each_single(sections, grid is none, tree => {
    edit at = next[diameter_of(tree) / 10]
    stems[at] = stem_of(tree)
    at += 1
  })

  Part { stems, starts, counts }
}

inline fn each_single(sections: [Measurements], with_estimated: Bool, handle: fn(Packed)) {
  for section in sections {
    for i in 0..section.measured_count { handle(section.measured(i)) }
    if not with_estimated { continue }
    for i in 0..section.estimated_count {
      handle(measurements.with_height(section.estimated(i), 0))
    }
  }
}

inline fn stem_of(tree: Packed) -> Stem {
  trials.stem(u32(diameter_of(tree)), u32(height_of(tree)), u32(bend_of(tree)))
}

fn Part.class(self, diameter_cm: Size) -> [Stem] {
  @stems[@starts[diameter_cm]..@starts[diameter_cm + 1]]
}

// The classes from the thinnest tree's to the thickest's. Some may be empty.
pub fn Sizes.diameters_cm(self) -> List<Size> {
  first_cm = @extent.thinnest_mm / 10
  List<Size>.filled_by(@extent.thickest_mm / 10 - first_cm + 1, i => first_cm + i)
}

// Returns no batches if the class is empty. `estimates_cm` has the heights by diameter.
pub fn Sizes.batches(self, diameter_cm: Size, estimates_cm: [u16]) -> List<Batch> {
  var batches: List<Batch> = [Batch { stems: [] }]
  if @grid is some(grid) {
    batches[0].stems = in_order(@parts.map(part => part.class(diameter_cm)), @extent)
    for cell in grid.first_cell(diameter_cm)..grid.first_cell(diameter_cm + 1) {
      tree = grid.tree(cell)
      stem = stem_of(measurements.with_estimate(tree, estimates_cm))

      // A kind of tree joins one batch for each bit of its count.
      var count = @parts.sum(part => part.counts[cell])
      while batches.size < count.bit_width() {
        batches.push(Batch { stems: [], doublings: batches.size })
      }

      while count != 0 {
        batches[count.trailing_zeros()].stems.push(stem)
        count &= count - 1
      }
    }
  } else {
    var stems = List<Stem>()
    for part in @parts { stems.extend(part.class(diameter_cm)) }
    for edit stem in stems {
      if trials.height_of(stem) != 0 { continue }
      diameter_mm = trials.diameter_of(stem, diameter_cm)
      stem = trials.stem(u32(diameter_mm), estimates_cm[diameter_mm], trials.bend_of(stem))
    }

    batches[0].stems = in_order([stems[..]], @extent)
  }

  batches.into_filtered(batch => not batch.stems.is_empty())
}

// Puts similar trees next to each other, in a few bands of bend, and roughly by height in each.
// Every other band goes from tall to short, so that there's no jump where two meet.
fn in_order(lists: [[Stem]], extent: Extent) -> List<Stem> {
  size = lists.sum(stems => stems.size)
  rows = size / trials.lanes
  bands = (rows.isqrt() / 3).clamp(1, 8)
  slots = (2 * rows / bands).clamp(1, 128)
  band_by_bend =
    List.filled_by(extent.most_bend_mm + 1, mm => mm * bands / (extent.most_bend_mm + 1))
  slots_per_cm = (slots << 16) / (extent.tallest_cm - extent.shortest_cm + 1)

  var keys = List<u16>(), next = List.filled(bands * slots + 1, 0)
  keys.reserve(size)
  for stems in lists {
    for stem in stems {
      band = band_by_bend[trials.bend_of(stem)]
      slot = ((Int(trials.height_of(stem)) - extent.shortest_cm) * slots_per_cm) >> 16
      key = band * slots + if band % 2 == 0 { slot } else { slots - 1 - slot }
      keys.push(u16(key))
      next[key + 1] += 1
    }
  }

  for key in 1..next.size { next[key] += next[key - 1] }
  var sorted = List<Stem>.filled(size, 0), done = 0
  for stems in lists {
    for i, stem in stems {
      edit at = next[keys[done + i]]
      sorted[at] = stem
      at += 1
    }

    done += stems.size
  }

  sorted
}
