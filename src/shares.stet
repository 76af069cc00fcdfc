// Cuts every tree with the saw, and credits it to its owner.
part proofs/shares

import parallel
import ./accounts { Account, Quantity }
import ./cutting
import ./grids { ByCell, Grid }
import ./measurements {
  Measurements, Packed, Span, Spans, diameter_of, height_of, is_tree, of_kind, with_estimate,
}
import ./names as naming { Names }
import ./proceeds { Credit, Measure, Proceeds, Share }
import ./saw { Saw }
import ./stand { Noted, Stand, noted_in }

// What one tree adds to a share. `estimates_cm` has the heights by diameter.
pub spec fn amount(tree: Packed, measure: Measure, saw: Saw, estimates_cm: [u16]) -> Int {
  opaque
  trunk = stand.completed(tree, estimates_cm)
  match measure {
    :trees => 1
    :estimated_heights => Int(height_of(tree) == 0)
    :booked(quantity) => cutting.amount(trunk, saw.pattern_for(trunk), saw.conditions, quantity)
  }
}

// What the trees of one owner add up to, or with none, those of everyone.
pub spec fn owed(
  trees: [Noted],
  whose: Text?,
  measure: Measure,
  saw: Saw,
  estimates_cm: [u16],
) -> Int {
  trees.sum(noted => {
    if is_among(noted.name.owner, whose) {
      amount(noted.tree, measure, saw, estimates_cm)
    } else {
      0
    }
  })
}

pub spec fn is_among(owner: [u8], whose: Text?) -> Bool {
  if whose is some(name) { owner == name.bytes } else { true }
}

// Whether the saw was made for the tree's height, or for its estimate.
pub spec fn can_cut(tree: Packed, saw: Saw, estimates_cm: [u16]) -> Bool {
  if height_of(tree) != 0 { return is_tree(tree, saw.tallest_cm) }
  estimates_cm.get(diameter_of(tree)) is some(height_cm)
    and is_tree(measurements.with_height(tree, height_cm), saw.tallest_cm)
}

pub spec fn can_cut_all(stand: Stand, saw: Saw, estimates_cm: [u16]) -> Bool {
  every section in stand.measurements {
    every tree in section.trees { can_cut(tree, saw, estimates_cm) }
  }
}

pub fn total(stand: Stand, saw: Saw, estimates_cm: [u16]) -> Proceeds {
  proved require can_cut_all(stand, saw, estimates_cm)
  claim every measure: Measure {
    result.stand.amount(measure) == owed(stand.noted(), none, measure, saw, estimates_cm)
  }

  claim every owner: Text {
    every measure: Measure {
      (result.by_owner.get(owner) else Share {}).amount(measure)
        == owed(stand.noted(), owner, measure, saw, estimates_cm)
    }
  }

  by_cell = Grid.new(stand.measurements).map(grid => value_cells(grid, saw, estimates_cm))
  by_section = parallel.filled_by(stand.names.size, i => {
    share_out(stand.names[i], stand.measurements[i], saw, estimates_cm, by_cell)
  })

  var credits = List<Credit>()
  for i, more in by_section {
    proof joins_credits(
      credits,
      more,
      stand.noted_before(i),
      noted_in(stand.names[i], stand.measurements[i]),
      saw,
      estimates_cm,
    )
    credits.extend(more)
  }

  totals = proceeds.total(credits)
  proof totals_credits(totals, credits, stand.noted(), saw, estimates_cm)
  totals
}

// The account of an estimated tree in each cell.
fn value_cells(grid: Grid, saw: Saw, estimates_cm: [u16]) -> ByCell<Account> {
  claim result.grid == grid, are_cell_values(result, saw, estimates_cm)

  var values = List.filled(grid.size, Account {})
  values.parallel_chunks(2048, (first, edit part) => {
    part.copy_from(value_some_cells(grid, first, part.size, saw, estimates_cm))
  })

  ByCell { grid, values }
}

fn value_some_cells(
  grid: Grid,
  first: Size,
  count: Size,
  saw: Saw,
  estimates_cm: [u16],
) -> List<Account> {
  claim result.size == count
  claim every cell in first..first + count {
    is_cell_value(result[cell - first], cell, grid, saw, estimates_cm)
  }

  values = saw.accounts(count, i => with_estimate(grid.tree(first + i), estimates_cm))
  prove every cell in first..first + count {
    is_cell_value(values[cell - first], cell, grid, saw, estimates_cm)
  } by {
    values_a_cell(values[cell - first], cell, grid, saw, estimates_cm)
  }

  values
}

// Returns a credit for each of the section's owners.
fn share_out(
  names: Names,
  section: Measurements,
  saw: Saw,
  estimates_cm: [u16],
  by_cell: ByCell<Account>?,
) -> List<Credit> {
  proved require names.listed().size == section.trees.size
  proved require every tree in section.trees { can_cut(tree, saw, estimates_cm) }
  proved require if by_cell is some(cells) {
    are_cell_values(cells, saw, estimates_cm)
      and every tree in section.trees { cells.grid.has(tree) }
  }

  claim are_credits(result, noted_in(names, section), saw, estimates_cm)

  of_measured = value_measured(section, saw, estimates_cm)
  of_estimated: Estimated = if by_cell is some(cells) {
    :by_cell(cells)
  } else {
    :by_tree(value_estimated(section, saw, estimates_cm))
  }

  spec all = noted_in(names, section)
  var credits =
    List.filled_by(names.owners.size, i => Credit { owner: names.owners[i], share: Share {} })
  var tree: Size = 0, spans = Spans {}
  for i, run in names.runs {
    invariant tree == names.first_tree(i), spans.end_at(section.trees, tree)

    end = tree + run.trees
    spans = section.spans_after(spans, tree, end)
    measured_sum = accounts.total(of_measured[spans.measured.first..spans.measured.end])
    estimated_sum =
      of_estimated.total(section, spans.estimated, proof_only(saw), proof_only(estimates_cm))

    var share = Share {
      trees: run.trees,
      estimated_heights: spans.estimated.size(),
      account: measured_sum,
    }

    share.account.add(estimated_sum)

    spec before = credits
    credits[run.owner].share.add(share)
    proof {
      adds_up_values(
        measured_sum,
        of_measured,
        of_kind(section.trees, true),
        spans.measured.first,
        spans.measured.end,
        saw,
        estimates_cm,
      )
      adds_up_run(share, section.trees[tree..end], measured_sum, estimated_sum, saw, estimates_cm)
      has_one_owner(names, section, i)
      credits_a_run(
        before, credits, run.owner, share, all, section.trees, tree, end, saw, estimates_cm,
      )
    }

    tree = end
  }

  credits
}

fn value_measured(section: Measurements, saw: Saw, estimates_cm: [u16]) -> List<Account> {
  proved require every tree in section.trees { can_cut(tree, saw, estimates_cm) }
  claim are_values(result, of_kind(section.trees, true), saw, estimates_cm)

  values = saw.accounts(section.measured_count, i => section.measured(i))
  prove every i, tree in of_kind(section.trees, true) {
    is_value(values[i], tree, saw, estimates_cm)
  } by {
    values_measured(section.measured(i), tree, saw, estimates_cm)
  }

  values
}

fn value_estimated(section: Measurements, saw: Saw, estimates_cm: [u16]) -> List<Account> {
  proved require every tree in section.trees { can_cut(tree, saw, estimates_cm) }
  claim are_values(result, of_kind(section.trees, false), saw, estimates_cm)

  values =
    saw.accounts(section.estimated_count, i => with_estimate(section.estimated(i), estimates_cm))
  prove every i, tree in of_kind(section.trees, false) {
    is_value(values[i], tree, saw, estimates_cm)
  } by {
    values_estimated(section.estimated(i), tree, saw, estimates_cm)
  }

  values
}

// The accounts of a section's estimated trees.
type Estimated = by_cell(read ByCell<Account>) | by_tree(List<Account>)

// Adds up the section's estimated trees that are in the span.
inline fn Estimated.total(
  self,
  section: Measurements,
  span: Span,
  saw: ProofOnly<Saw>,
  estimates_cm: ProofOnly<List<u16>>,
) -> Account {
  require span.first <= span.end <= section.estimated_count
  spec trees = of_kind(section.trees, false)
  proved require @are_for(section, saw, estimates_cm)
  proved require every tree in section.trees { can_cut(tree, saw, estimates_cm) }
  claim is_sum(result, trees[span.first..span.end], saw, estimates_cm)

  match self {
    :by_tree(values) => {
      sum = accounts.total(values[span.first..span.end])
      proof adds_up_values(sum, values, trees, span.first, span.end, saw, estimates_cm)
      sum
    }
    :by_cell(cells) => {
      var sum = Account {}
      for i in span.first..span.end {
        tree = section.estimated(i)
        sum.add(cells.for_tree(tree))
        spec cell = cells.grid.cell(tree)
        proof unfold is_cell_value(cells.values[cell], cell, cells.grid, saw, estimates_cm)
        prove is_value(cells.values[cell], trees[i], saw, estimates_cm)
      }

      sum
    }
  }
}
