// Why the lots have every log once.
part of mill

// Each of the first n counts times its weight.
spec fn weighted(counts: [Size], weights: [Int], n: Int) -> Int {
  opaque

  claim if n <= 0 { result == 0 }

  if not (0 < n <= min(counts.size, weights.size)) { return 0 }
  weighted(counts, weights, n - 1) + counts[n - 1] * weights[n - 1]
}

proof fn weighs_nothing(counts: [Size], weights: [Int], n: Int) {
  require every count in counts { count == 0 }
  claim weighted(counts, weights, n) == 0

  if n > 0 { weighs_nothing(counts, weights, n - 1) }
}

proof fn weighs_more(before: [Size], after: [Size], weights: [Int], at: Int, more: Int, n: Int) {
  require 0 <= at < before.size, before.size == after.size == weights.size, n <= before.size
  require every i, count in after {
    count == before[i] + if i == at { more } else { 0 }
  }

  claim weighted(after, weights, n)
    == weighted(before, weights, n) + if at < n { more * weights[at] } else { 0 }

  if n > 0 { weighs_more(before, after, weights, at, more, n - 1) }
}

spec fn Question.by_grade(self, is_estimated: Bool, saw: Saw) -> [Int] {
  saw.grades.map(sold => @of_log(sold, is_estimated))
}

spec fn Question.by_tree(self, trees: [Packed], is_estimated: Bool, saw: Saw) -> [Int] {
  trees.map(tree => @of_trunk(as_trunk(tree), is_estimated, saw))
}

spec fn Question.of_grades(self, counts: [Size], is_estimated: Bool, saw: Saw) -> Int {
  weighted(counts, @by_grade(is_estimated, saw), counts.size)
}

spec fn Question.of_counts(
  self,
  found: Offer,
  by_grade: [Size],
  is_estimated: Bool,
  saw: Saw,
) -> Int {
  found.answer(self) + @of_grades(by_grade, is_estimated, saw)
}

spec fn Question.of_copies(
  self,
  trees: [Packed],
  copies: [Size],
  is_estimated: Bool,
  saw: Saw,
) -> Int {
  weighted(copies, @by_tree(trees, is_estimated, saw), copies.size)
}

spec fn Question.of_estimated(
  self,
  sections: [Measurements],
  saw: Saw,
  estimates_cm: [u16],
) -> Int {
  sections.sum(section => @of_trees(of_kind(section.trees, false), saw, estimates_cm))
}

// Whether the saw can cut each tree of which there's a copy.
spec fn can_copy(trees: [Packed], copies: [Size], saw: Saw) -> Bool {
  trees.size == copies.size
    and every i, tree in trees { copies[i] == 0 or is_tree(tree, saw.tallest_cm) }
}

// Whether it's the noted tree with its height filled in.
spec fn stands_for(filled: Packed, noted: Packed, saw: Saw, estimates_cm: [u16]) -> Bool {
  is_tree(filled, saw.tallest_cm) and as_trunk(filled) == completed(noted, estimates_cm)
}

spec fn are_cells(trees: [Packed], grid: Grid, saw: Saw, estimates_cm: [u16]) -> Bool {
  opaque
  trees.size == grid.size and every tree: Packed {
    if height_of(tree) == 0 and grid.has(tree) and can_cut(tree, saw, estimates_cm) {
      stands_for(trees[grid.cell(tree)], tree, saw, estimates_cm)
    }
  }
}

spec fn is_part(
  part: Offer,
  trees: [Packed],
  with_estimated: Bool,
  saw: Saw,
  estimates_cm: [u16],
) -> Bool {
  opaque
  every question: Question {
    part.answer(question)
      == question.of_trees(of_kind(trees, true), saw, estimates_cm)
        + if with_estimated {
          question.of_trees(of_kind(trees, false), saw, estimates_cm)
        } else {
          0
        }
  }
}

proof fn counts_a_log(
  before: [Size],
  after: [Size],
  grade: Int,
  copies: Int,
  is_estimated: Bool,
  saw: Saw,
) {
  require 0 <= grade < before.size, before.size == after.size == saw.grades.size
  require every i, count in after {
    count == before[i] + if i == grade { copies } else { 0 }
  }

  claim every question: Question {
    question.of_grades(after, is_estimated, saw)
      == question.of_grades(before, is_estimated, saw)
        + copies * question.of_log(saw.grades[grade], is_estimated)
  } by {
    weighs_more(before, after, question.by_grade(is_estimated, saw), grade, copies, after.size)
  }
}

proof fn counts_a_tree(
  trees: [Packed],
  before: [Size],
  after: [Size],
  tree: Packed,
  grid: Grid,
  saw: Saw,
  estimates_cm: [u16],
) {
  require are_cells(trees, grid, saw, estimates_cm),
    can_copy(trees, before, saw),
    after.size == before.size
  require height_of(tree) == 0, grid.has(tree), can_cut(tree, saw, estimates_cm)
  require every i, count in after {
    count == before[i] + if i == grid.cell(tree) { 1 } else { 0 }
  }

  claim can_copy(trees, after, saw)
  claim every question: Question {
    question.of_copies(trees, after, true, saw)
      == question.of_copies(trees, before, true, saw)
        + question.of_trunk(completed(tree, estimates_cm), true, saw)
  } by {
    weighs_more(before, after, question.by_tree(trees, true, saw), grid.cell(tree), 1, after.size)
  }

  unfold are_cells(trees, grid, saw, estimates_cm)
}

proof fn weighs_each_once(
  question: Question,
  trees: [Packed],
  copies: [Size],
  noted: [Packed],
  are_estimated: Bool,
  n: Int,
  saw: Saw,
  estimates_cm: [u16],
) {
  require 0 <= n <= noted.size, noted.size == trees.size == copies.size
  require every i, tree in noted {
    copies[i] == 1
      and stands_for(trees[i], tree, saw, estimates_cm)
      and (height_of(tree) == 0) == are_estimated
  }

  claim weighted(copies, question.by_tree(trees, are_estimated, saw), n)
    == question.of_trees(noted[..n], saw, estimates_cm)

  if n > 0 {
    weighs_each_once(question, trees, copies, noted, are_estimated, n - 1, saw, estimates_cm)
  }
}

proof fn joins_sections(
  question: Question,
  stand: Stand,
  parts: [Offer],
  with_estimated: Bool,
  n: Int,
  saw: Saw,
  estimates_cm: [u16],
) {
  spec sections = stand.measurements

  require 0 <= n <= parts.size == sections.size
  require every i, part in parts {
    is_part(part, sections[i].trees, with_estimated, saw, estimates_cm)
  }

  claim question.of_trees(stand.noted_before(n).map(noted => noted.tree), saw, estimates_cm)
    == parts[..n].sum(part => part.answer(question))
      + if with_estimated { 0 } else { question.of_estimated(sections[..n], saw, estimates_cm) }

  if n == 0 { return }
  trees = sections[n - 1].trees
  joins_sections(question, stand, parts, with_estimated, n - 1, saw, estimates_cm)
  measurements.splits_by_kind(
    trees,
    tree => question.of_trunk(completed(tree, estimates_cm), height_of(tree) == 0, saw),
  )
  prove stands.noted_in(stand.names[n - 1], sections[n - 1]).map(noted => noted.tree) == trees
}

const all_liters = Question { column: :liters, among: none }
const all_sales = Question { column: :sales, among: none }

proof fn adds_up_tree(tree: Packed, saw: Saw, estimates_cm: [u16]) {
  spec (trunk, is_estimated) = (completed(tree, estimates_cm), height_of(tree) == 0)
  claim all_liters.of_trunk(trunk, is_estimated, saw)
    == shares.amount(tree, :booked(:liters), saw, estimates_cm)
  claim all_sales.of_trunk(trunk, is_estimated, saw)
    == shares.amount(tree, :booked(:sales), saw, estimates_cm)

  logs = cutting.sales_of(trunk, saw.pattern_for(trunk), saw.conditions)
  prove every sold in logs {
    all_liters.of_log(sold, is_estimated) == sold.volume.units
      and all_sales.of_log(sold, is_estimated) == sold.price.units
  }

  prove all_liters.of_logs(logs, is_estimated) == logs.sum(sold => sold.volume.units)
  prove all_sales.of_logs(logs, is_estimated) == logs.sum(sold => sold.price.units)
}

proof fn adds_up_to_stand(all: Offer, trees: [Noted], saw: Saw, estimates_cm: [u16]) {
  require every question: Question {
    all.answer(question) == question.of_trees(trees.map(noted => noted.tree), saw, estimates_cm)
  }

  claim all.lots.sum(lot => lot.volume.units)
    == shares.owed(trees, none, :booked(:liters), saw, estimates_cm)
  claim all.lots.sum(lot => lot.sales.units)
    == shares.owed(trees, none, :booked(:sales), saw, estimates_cm)

  prove every lot in all.lots {
    all_liters.of_lot(lot) == lot.volume.units and all_sales.of_lot(lot) == lot.sales.units
  }

  adds_up_trees(trees, saw, estimates_cm)
}

proof fn adds_up_trees(trees: [Noted], saw: Saw, estimates_cm: [u16]) {
  spec packed = trees.map(noted => noted.tree)
  claim all_liters.of_trees(packed, saw, estimates_cm)
    == shares.owed(trees, none, :booked(:liters), saw, estimates_cm)
  claim all_sales.of_trees(packed, saw, estimates_cm)
    == shares.owed(trees, none, :booked(:sales), saw, estimates_cm)

  last = trees.last() else return
  adds_up_trees(trees[..trees.size - 1], saw, estimates_cm)
  adds_up_tree(last.tree, saw, estimates_cm)
}
