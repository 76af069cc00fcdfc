// Why the credits are each owner's trees.
part of shares

spec fn credited(credits: [Credit], whose: Text?, measure: Measure) -> Int {
  credits.sum(credit => if is_among(credit.owner.bytes, whose) {
    credit.share.amount(measure)
  } else {
    0
  })
}

spec fn are_credits(credits: [Credit], trees: [Noted], saw: Saw, estimates_cm: [u16]) -> Bool {
  opaque
  every whose: Text? {
    every measure: Measure {
      credited(credits, whose, measure) == owed(trees, whose, measure, saw, estimates_cm)
    }
  }
}

spec fn is_value(account: Account, tree: Packed, saw: Saw, estimates_cm: [u16]) -> Bool {
  every quantity: Quantity {
    account.amount(quantity) == amount(tree, :booked(quantity), saw, estimates_cm)
  }
}

spec fn are_values(values: [Account], trees: [Packed], saw: Saw, estimates_cm: [u16]) -> Bool {
  values.size == trees.size
    and every i, tree in trees { is_value(values[i], tree, saw, estimates_cm) }
}

spec fn is_cell_value(
  account: Account,
  cell: Int,
  grid: Grid,
  saw: Saw,
  estimates_cm: [u16],
) -> Bool {
  opaque
  every tree: Packed {
    if height_of(tree) == 0
        and grid.has(tree)
        and grid.cell(tree) == cell
        and can_cut(tree, saw, estimates_cm) {
      is_value(account, tree, saw, estimates_cm)
    }
  }
}

spec fn are_cell_values(cells: ByCell<Account>, saw: Saw, estimates_cm: [u16]) -> Bool {
  cells.values.size == cells.grid.size and every cell, account in cells.values {
    is_cell_value(account, cell, cells.grid, saw, estimates_cm)
  }
}

spec fn Estimated.are_for(self, section: Measurements, saw: Saw, estimates_cm: [u16]) -> Bool {
  match self {
    :by_tree(values) => are_values(values, of_kind(section.trees, false), saw, estimates_cm)
    :by_cell(cells) => are_cell_values(cells, saw, estimates_cm)
      and every tree in section.trees { cells.grid.has(tree) }
  }
}

pub proof fn values_measured(found: Packed, tree: Packed, saw: Saw, estimates_cm: [u16]) {
  require height_of(tree) != 0, can_cut(tree, saw, estimates_cm), measurements.is_same(found, tree)
  claim measurements.as_trunk(found) == stand.completed(tree, estimates_cm)
  claim is_tree(found, saw.tallest_cm)
}

pub proof fn values_estimated(found: Packed, tree: Packed, saw: Saw, estimates_cm: [u16]) {
  require height_of(tree) == 0,
    can_cut(tree, saw, estimates_cm),
    measurements.is_same_but_height(found, tree)
  claim diameter_of(found) < estimates_cm.size,
    is_tree(with_estimate(found, estimates_cm), saw.tallest_cm)
  claim measurements.as_trunk(with_estimate(found, estimates_cm))
    == stand.completed(tree, estimates_cm)
}

proof fn values_a_cell(account: Account, cell: Size, grid: Grid, saw: Saw, estimates_cm: [u16]) {
  require if with_estimate(grid.tree(cell), estimates_cm) returns found {
    not is_tree(found, saw.tallest_cm) or saw.is_account(account, measurements.as_trunk(found))
  }

  claim is_cell_value(account, cell, grid, saw, estimates_cm)
}

spec fn is_sum(account: Account, trees: [Packed], saw: Saw, estimates_cm: [u16]) -> Bool {
  every quantity: Quantity {
    account.amount(quantity)
      == trees.sum(tree => amount(tree, :booked(quantity), saw, estimates_cm))
  }
}

proof fn adds_up_values(
  sum: Account,
  values: [Account],
  trees: [Packed],
  from: Int,
  to: Int,
  saw: Saw,
  estimates_cm: [u16],
) {
  require are_values(values, trees, saw, estimates_cm), 0 <= from <= to <= values.size
  require every quantity: Quantity {
    sum.amount(quantity) == values[from..to].sum(account => account.amount(quantity))
  }

  claim is_sum(sum, trees[from..to], saw, estimates_cm)
}

proof fn counts_trees(trees: [Packed], saw: Saw, estimates_cm: [u16]) {
  claim trees.sum(tree => amount(tree, :trees, saw, estimates_cm)) == trees.size
  claim trees.sum(tree => amount(tree, :estimated_heights, saw, estimates_cm))
    == of_kind(trees, false).size

  if trees.last() is some(last) { counts_trees(trees[..trees.size - 1], saw, estimates_cm) }
}

proof fn adds_up_run(
  share: Share,
  trees: [Packed],
  measured_sum: Account,
  estimated_sum: Account,
  saw: Saw,
  estimates_cm: [u16],
) {
  require is_sum(measured_sum, of_kind(trees, true), saw, estimates_cm)
  require is_sum(estimated_sum, of_kind(trees, false), saw, estimates_cm)
  require share.trees == trees.size, share.estimated_heights == of_kind(trees, false).size
  require every quantity: Quantity {
    share.account.amount(quantity) == measured_sum.amount(quantity) + estimated_sum.amount(quantity)
  }

  claim every measure: Measure {
    share.amount(measure) == trees.sum(tree => amount(tree, measure, saw, estimates_cm))
  }

  counts_trees(trees, saw, estimates_cm)
  prove every quantity: Quantity {
    share.account.amount(quantity)
      == trees.sum(tree => amount(tree, :booked(quantity), saw, estimates_cm))
  } by {
    measurements.splits_by_kind(trees, tree => amount(tree, :booked(quantity), saw, estimates_cm))
  }
}

proof fn has_one_owner(names: Names, section: Measurements, run: Int) {
  require 0 <= run < names.runs.size, names.runs[run].owner < names.owners.size
  require names.listed().size == section.trees.size

  spec first = names.first_tree(run)
  claim every at in first..first + names.runs[run].trees {
    0 <= at < section.trees.size
      and noted_in(names, section)[at].name.owner == names.owners[names.runs[run].owner].bytes
  } by {
    naming.finds_tree(names, run, at - first)
  }
}

proof fn credits_a_run(
  before: [Credit],
  after: [Credit],
  number: Int,
  share: Share,
  all: [Noted],
  trees: [Packed],
  from: Int,
  to: Int,
  saw: Saw,
  estimates_cm: [u16],
) {
  require 0 <= from <= to <= all.size == trees.size,
    are_credits(before, all[..from], saw, estimates_cm)
  require 0 <= number < before.size == after.size,
    after == before.with_item_at(number, after[number])
  require after[number].owner == before[number].owner
  require every at in from..to {
    all[at].tree == trees[at] and all[at].name.owner == before[number].owner.bytes
  }

  require every measure: Measure {
    after[number].share.amount(measure)
        == before[number].share.amount(measure) + share.amount(measure)
      and share.amount(measure)
        == trees[from..to].sum(tree => amount(tree, measure, saw, estimates_cm))
  }

  claim are_credits(after, all[..to], saw, estimates_cm)

  prove every whose: Text? {
    every measure: Measure {
      credited(after, whose, measure) == owed(all[..to], whose, measure, saw, estimates_cm)
    }
  } by {
    owes_a_run(all, trees, from, to, before[number].owner.bytes, whose, measure, saw, estimates_cm)
  }
}

proof fn owes_a_run(
  all: [Noted],
  trees: [Packed],
  from: Int,
  to: Int,
  owner: [u8],
  whose: Text?,
  measure: Measure,
  saw: Saw,
  estimates_cm: [u16],
) {
  decreases to - from
  require 0 <= from <= to <= all.size == trees.size
  require every at in from..to { all[at].tree == trees[at] and all[at].name.owner == owner }
  claim owed(all[..to], whose, measure, saw, estimates_cm)
    == owed(all[..from], whose, measure, saw, estimates_cm)
      + if is_among(owner, whose) {
        trees[from..to].sum(tree => amount(tree, measure, saw, estimates_cm))
      } else {
        0
      }

  if from < to {
    owes_a_run(all, trees, from, to - 1, owner, whose, measure, saw, estimates_cm)
  }
}

proof fn joins_credits(
  a: [Credit],
  b: [Credit],
  of_a: [Noted],
  of_b: [Noted],
  saw: Saw,
  estimates_cm: [u16],
) {
  require are_credits(a, of_a, saw, estimates_cm), are_credits(b, of_b, saw, estimates_cm)
  claim are_credits(a + b, of_a + of_b, saw, estimates_cm)
}

proof fn totals_credits(
  totals: Proceeds,
  credits: [Credit],
  trees: [Noted],
  saw: Saw,
  estimates_cm: [u16],
) {
  require are_credits(credits, trees, saw, estimates_cm)
  require every measure: Measure {
    totals.stand.amount(measure) == credits.sum(credit => credit.share.amount(measure))
  }

  require every owner: Text {
    proceeds.is_owed(totals.by_owner.get(owner) else Share {}, owner, credits)
  }

  claim every measure: Measure {
    totals.stand.amount(measure) == owed(trees, none, measure, saw, estimates_cm)
  }

  claim every owner: Text {
    every measure: Measure {
      (totals.by_owner.get(owner) else Share {}).amount(measure)
        == owed(trees, owner, measure, saw, estimates_cm)
    }
  }
}
