// Gets the text of the tails for some trees' lines in the list of logs. What all the stretches of
// that list share is made just once.
import parallel
import ./grids { Grid, min_trees_per_cell }
import ./log_lines { Snippets, Tails, are_tails }
import ./measurements { Measurements, Packed, height_of, of_kind, with_estimate }
import ./saw { Saw }
import ./shares { can_cut }
import ./stand { Stand, completed }

pub type TailCache { pub readonly snippets: Snippets, alike: Alike? }

// The tails for an estimated tree in each cell, in parts that are made on all cores.
data Alike { grid: Grid, parts: List<Tails> }

const part_cells = 1024

pub spec fn TailCache.is_for(self, stand: Stand, saw: Saw, estimates_cm: [u16]) -> Bool {
  every section in stand.measurements { @suits(section, saw, estimates_cm) }
}

spec fn TailCache.suits(self, section: Measurements, saw: Saw, estimates_cm: [u16]) -> Bool {
  @snippets.are_for(saw) and every tree in section.trees {
    can_cut(tree, saw, estimates_cm)
      and if @alike is some(alike) and height_of(tree) == 0 {
        alike.has(tree, saw, estimates_cm)
      } else {
        true
      }
  }
}

spec fn Alike.has(self, tree: Packed, saw: Saw, estimates_cm: [u16]) -> Bool {
  cell = @grid.cell(tree)
  0 <= cell < part_cells * @parts.size
    and @parts[cell / part_cells].has(cell % part_cells, completed(tree, estimates_cm), saw)
}

pub fn TailCache.new(
  stand: Stand,
  saw: Saw,
  estimates_cm: [u16],
  trees_per_cell: Size = min_trees_per_cell,
) -> TailCache {
  proved require shares.can_cut_all(stand, saw, estimates_cm)
  claim result.is_for(stand, saw, estimates_cm)

  snippets = Snippets.new(saw)
  grid = Grid.new(stand.measurements, trees_per_cell)
    else return TailCache { snippets, alike: none }
  parts = parallel.filled_by(
    grid.size.ceil_div(part_cells),
    part => tails_of_part(grid, part, snippets, saw, estimates_cm),
  )
  alike = Alike { grid, parts }
  prove every tree: Packed {
    if height_of(tree) == 0 and grid.has(tree) and can_cut(tree, saw, estimates_cm) {
      alike.has(tree, saw, estimates_cm)
    }
  } by {
    grids.finds_cell(grid, tree)
  }

  TailCache { snippets, alike }
}

fn tails_of_part(
  grid: Grid,
  part: Size,
  snippets: Snippets,
  saw: Saw,
  estimates_cm: [u16],
) -> Tails {
  proved require snippets.are_for(saw)
  claim every tree: Packed {
    if height_of(tree) == 0
        and grid.has(tree)
        and can_cut(tree, saw, estimates_cm)
        and grid.cell(tree) / part_cells == part {
      result.has(grid.cell(tree) % part_cells, completed(tree, estimates_cm), saw)
    }
  }

  first = part_cells * part
  var tails = Tails.of(saw, snippets, min(part_cells, grid.size - first), i => {
    with_estimate(grid.tree(first + i), estimates_cm)
  })

  tails.shrink_to_fit()
  tails
}

// The tails of some trees, apart from those that the cache already has.
pub type MissingTails { measured: Tails, estimated: Tails }

spec fn TailCache.is_completed_by(
  self,
  missing: MissingTails,
  trees: [Packed],
  saw: Saw,
  estimates_cm: [u16],
) -> Bool {
  are_all(missing.measured, of_kind(trees, true), saw, estimates_cm)
    and (@alike is not none or are_all(missing.estimated, of_kind(trees, false), saw, estimates_cm))
}

spec fn are_all(tails: Tails, trees: [Packed], saw: Saw, estimates_cm: [u16]) -> Bool {
  every i, tree in trees { tails.has(i, completed(tree, estimates_cm), saw) }
}

pub fn TailCache.make_missing(
  self,
  section: Measurements,
  from: Size,
  to: Size,
  saw: Saw,
  estimates_cm: [u16],
) -> MissingTails {
  require from <= to <= section.size()
  proved require @suits(section, saw, estimates_cm)
  claim @is_completed_by(result, section.trees[from..to], saw, estimates_cm)

  spans = section.spans(from, to)
  measured =
    Tails.of(saw, @snippets, spans.measured.size(), i => section.measured(spans.measured.first + i))
  single_count = if @alike is none { spans.estimated.size() } else { 0 }
  estimated = Tails.of(saw, @snippets, single_count, i => {
    with_estimate(section.estimated(spans.estimated.first + i), estimates_cm)
  })

  proof {
    prove every i, tree in of_kind(section.trees[from..to], true) {
      measured.has(i, completed(tree, estimates_cm), saw)
    } by {
      shares.values_measured(section.measured(spans.measured.first + i), tree, saw, estimates_cm)
    }

    prove every i, tree in of_kind(section.trees[from..to], false) {
      if @alike is none { estimated.has(i, completed(tree, estimates_cm), saw) }
    } by {
      shares.values_estimated(section.estimated(spans.estimated.first + i), tree, saw, estimates_cm)
    }
  }

  MissingTails { measured, estimated }
}

// Each tree's tails. Each kind is put in its places separately, since which comes next can't be
// predicted.
pub fn TailCache.in_order(
  self,
  missing: MissingTails,
  section: Measurements,
  from: Size,
  to: Size,
  saw: ProofOnly<Saw>,
  estimates_cm: ProofOnly<List<u16>>,
) -> List<[u8]> {
  require from <= to <= section.size()
  spec trees = section.trees[from..to]
  proved require @suits(section, saw, estimates_cm),
    @is_completed_by(missing, trees, saw, estimates_cm)
  claim result.size == trees.size
  claim every i, tree in trees { are_tails(result[i], completed(tree, estimates_cm), saw) }

  (measured, estimated) = (section.places(from, to, true), section.places(from, to, false))
  var logs = List<[u8]>.filled(to - from, [])
  for i, place in measured {
    invariant every done in measured[..i] {
      are_tails(logs[done], completed(trees[done], estimates_cm), saw)
    }

    logs[place] = missing.measured.of_tree(i)
  }

  first = section.spans(from, to).estimated.first
  for i, place in estimated {
    invariant every done in measured {
      are_tails(logs[done], completed(trees[done], estimates_cm), saw)
    }

    invariant every done in estimated[..i] {
      are_tails(logs[done], completed(trees[done], estimates_cm), saw)
    }

    tails = if @alike is some(alike) {
      cell = u64(alike.grid.cell(section.estimated(first + i)))
      alike.parts[Int(cell / part_cells)].of_tree(Int(cell % part_cells))
    } else {
      missing.estimated.of_tree(i)
    }

    logs[place] = tails
  }

  logs
}
