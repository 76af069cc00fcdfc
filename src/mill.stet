// Adds up the plan's logs by length and class, which is what the mill is offered.
part proofs/mill

import csv
import parallel
import ./cutting
import ./grids { Grid, min_trees_per_cell }
import ./measurements { Measurements, Packed, as_trunk, height_of, is_tree, of_kind, with_estimate }
import ./prices { Money }
import ./sales { Sale, Volume }
import ./saw as sawing { Felled, Lane, Saw, lanes }
import ./shares { can_cut }
import ./stand as stands { Noted, Stand, completed }
import ./trees { Trunk }

// Some logs of one length and class.
pub data Lot {
  length_cm: Int,
  class_cm: Int,
  logs: Int,
  estimated_logs: Int,
  volume: Volume,
  sales: Money,
}

pub Lot is csv.Csv { volume as "volume_m3" }

pub type Column = logs | estimated_logs | liters | sales

// Asks for a column's total over the logs of one length and class, or with none, over all of them.
pub data Question { column: Column, among: (Int, Int)? }

pub spec fn Question.is_about(self, length_cm: Int, class_cm: Int) -> Bool {
  if @among is some(class) { class.0 == length_cm and class.1 == class_cm } else { true }
}

pub spec fn Question.of_lot(self, lot: Lot) -> Int {
  opaque
  if not @is_about(lot.length_cm, lot.class_cm) { return 0 }
  match @column {
    :logs => lot.logs
    :estimated_logs => lot.estimated_logs
    :liters => lot.volume.units
    :sales => lot.sales.units
  }
}

pub spec fn Question.of_log(self, sold: Sale, is_estimated: Bool) -> Int {
  opaque
  if not @is_about(sold.length_cm, sold.class_cm) { return 0 }
  match @column {
    :logs => 1
    :estimated_logs => Int(is_estimated)
    :liters => sold.volume.units
    :sales => sold.price.units
  }
}

pub spec fn Question.of_logs(self, logs: [Sale], is_estimated: Bool) -> Int {
  logs.sum(sold => @of_log(sold, is_estimated))
}

// Over the logs that exact cutting gets from the trunk, by the pattern for its band.
pub spec fn Question.of_trunk(self, trunk: Trunk, is_estimated: Bool, saw: Saw) -> Int {
  opaque
  @of_logs(cutting.sales_of(trunk, saw.pattern_for(trunk), saw.conditions), is_estimated)
}

pub spec fn Question.of_trees(self, trees: [Packed], saw: Saw, estimates_cm: [u16]) -> Int {
  trees.sum(tree => @of_trunk(completed(tree, estimates_cm), height_of(tree) == 0, saw))
}

// `count` logs that are alike.
fn Lot.of(sold: Sale, count: Size, is_estimated: Bool) -> Lot {
  claim result.logs == count
  claim every question: Question {
    question.of_lot(result) == count * question.of_log(sold, is_estimated)
  }

  Lot {
    length_cm: sold.length_cm,
    class_cm: sold.class_cm,
    logs: count,
    estimated_logs: if is_estimated { count } else { 0 },
    volume: sold.volume * count,
    sales: sold.price * count,
  }
}

fn Lot.is_before(self, other: Lot) -> Bool {
  @length_cm < other.length_cm or @length_cm == other.length_cm and @class_cm < other.class_cm
}

fn Lot.joined(self, other: Lot) -> Lot {
  require @length_cm == other.length_cm, @class_cm == other.class_cm
  claim every question: Question {
    question.of_lot(result) == question.of_lot(self) + question.of_lot(other)
  }

  Lot {
    ..self,
    logs: @logs + other.logs,
    estimated_logs: @estimated_logs + other.estimated_logs,
    volume: @volume + other.volume,
    sales: @sales + other.sales,
  }
}

// A lot for each class that has a log, by rising length and then class.
pub type Offer { pub readonly lots: List<Lot> = [] }
  claim every lot in @lots { lot.logs > 0 }
  claim every j in 0..@lots.size {
    every i in 0..j {
      (@lots[i].length_cm, @lots[i].class_cm) < (@lots[j].length_cm, @lots[j].class_cm)
    }
  }

pub spec fn Offer.answer(self, question: Question) -> Int { @lots.sum(lot => question.of_lot(lot)) }

fn Offer.add(edit self, more: Lot) {
  proved require more.logs > 0
  claim every question: Question {
    @answer(question) == (old self).answer(question) + question.of_lot(more)
  }

  at = @lots.partition_point(lot => lot.is_before(more))
  if at == @lots.size or more.is_before(@lots[at]) {
    @lots.insert(at, more)
  } else {
    @lots[at] = @lots[at].joined(more)
  }
}

fn Offer.add_all(edit self, other: Offer) {
  claim every question: Question {
    @answer(question) == (old self).answer(question) + other.answer(question)
  }

  for lot in other.lots { @add(lot) }
}

pub fn offer(
  stand: Stand,
  saw: Saw,
  estimates_cm: [u16],
  trees_per_cell: Size = min_trees_per_cell,
) -> Offer {
  proved require shares.can_cut_all(stand, saw, estimates_cm)

  // Every log is counted once, in the lot for its length and class.
  claim every question: Question {
    result.answer(question)
      == question.of_trees(stand.noted().map(noted => noted.tree), saw, estimates_cm)
  }

  // So the lots add up to the stand's volume and sales.
  claim result.lots.sum(lot => lot.volume.units)
    == shares.owed(stand.noted(), none, :booked(:liters), saw, estimates_cm)
  claim result.lots.sum(lot => lot.sales.units)
    == shares.owed(stand.noted(), none, :booked(:sales), saw, estimates_cm)

  sections = stand.measurements
  grid = Grid.new(sections, trees_per_cell)
  (alike, by_section) = parallel.both_complete(
    () => if grid is some(cells) {
      offer_alike(sections, cells, saw, estimates_cm)
    } else {
      Offer {}
    },
    () => parallel.map(sections, section => offer_singly(section, grid is none, saw, estimates_cm)),
  )

  spec start = alike
  var all = alike
  for i, part in by_section {
    invariant every question: Question {
      all.answer(question)
        == start.answer(question) + by_section[..i].sum(done => done.answer(question))
    }

    all.add_all(part)
  }

  prove every question: Question {
    all.answer(question)
      == question.of_trees(stand.noted().map(noted => noted.tree), saw, estimates_cm)
  } by {
    joins_sections(question, stand, by_section, grid is none, sections.size, saw, estimates_cm)
  }

  proof adds_up_to_stand(all, stand.noted(), saw, estimates_cm)
  all
}

// The logs of the section's measured trees, and of the others too if `with_estimated`.
fn offer_singly(
  section: Measurements,
  with_estimated: Bool,
  saw: Saw,
  estimates_cm: [u16],
) -> Offer {
  proved require every tree in section.trees { can_cut(tree, saw, estimates_cm) }
  claim is_part(result, section.trees, with_estimated, saw, estimates_cm)

  var found = offer_kind(section, true, saw, estimates_cm)
  if with_estimated { found.add_all(offer_kind(section, false, saw, estimates_cm)) }
  found
}

fn offer_kind(section: Measurements, are_measured: Bool, saw: Saw, estimates_cm: [u16]) -> Offer {
  spec kind = of_kind(section.trees, are_measured)
  proved require every tree in section.trees { can_cut(tree, saw, estimates_cm) }
  claim every question: Question {
    result.answer(question) == question.of_trees(kind, saw, estimates_cm)
  }

  trees = if are_measured {
    List.filled_by(section.measured_count, i => section.measured(i))
  } else {
    List.filled_by(section.estimated_count, i => with_estimate(section.estimated(i), estimates_cm))
  }

  prove every i, tree in kind { stands_for(trees[i], tree, saw, estimates_cm) } by {
    if are_measured {
      shares.values_measured(section.measured(i), tree, saw, estimates_cm)
    } else {
      shares.values_estimated(section.estimated(i), tree, saw, estimates_cm)
    }
  }

  copies = List<Size>.filled(trees.size, 1)
  found = offer_of(trees, copies, not are_measured, saw)
  prove every question: Question {
    found.answer(question) == question.of_trees(kind, saw, estimates_cm)
  } by {
    weighs_each_once(question, trees, copies, kind, not are_measured, kind.size, saw, estimates_cm)
  }

  found
}

// The logs of all the estimated trees.
fn offer_alike(sections: [Measurements], grid: Grid, saw: Saw, estimates_cm: [u16]) -> Offer {
  proved require every section in sections {
    every tree in section.trees { can_cut(tree, saw, estimates_cm) and grid.has(tree) }
  }

  claim every question: Question {
    result.answer(question) == question.of_estimated(sections, saw, estimates_cm)
  }

  trees = List.filled_by(grid.size, cell => with_estimate(grid.tree(cell), estimates_cm))
  prove are_cells(trees, grid, saw, estimates_cm)

  var copies = List<Size>.filled(grid.size, 0)
  prove every question: Question { question.of_copies(trees, copies, true, saw) == 0 } by {
    weighs_nothing(copies, question.by_tree(trees, true, saw), copies.size)
  }

  for i, section in sections {
    invariant every question: Question {
      question.of_copies(trees, copies, true, saw)
        == question.of_estimated(sections[..i], saw, estimates_cm)
    }

    count_cells(
      section,
      grid,
      edit copies,
      proof_only(trees),
      proof_only(saw),
      proof_only(estimates_cm),
    )
  }

  offer_of(trees, copies, true, saw)
}

fn count_cells(
  section: Measurements,
  grid: Grid,
  edit copies: [Size],
  trees: ProofOnly<List<Packed>>,
  saw: ProofOnly<Saw>,
  estimates_cm: ProofOnly<List<u16>>,
) {
  spec kind = of_kind(section.trees, false)
  proved require are_cells(trees, grid, saw, estimates_cm), can_copy(trees, copies, saw)
  proved require every tree in section.trees { can_cut(tree, saw, estimates_cm) and grid.has(tree) }
  claim can_copy(trees, copies, saw)
  claim every question: Question {
    question.of_copies(trees, copies, true, saw)
      == question.of_copies(trees, old copies, true, saw)
        + question.of_trees(kind, saw, estimates_cm)
  }

  for i in 0..section.estimated_count {
    invariant every question: Question {
      question.of_copies(trees, copies, true, saw)
        == question.of_copies(trees, old copies, true, saw)
          + question.of_trees(kind[..i], saw, estimates_cm)
    }

    cell = grid.cell(section.estimated(i))
    spec before = copies
    copies[cell] += 1
    proof counts_a_tree(trees, before, copies, kind[i], grid, saw, estimates_cm)
  }
}

// The logs of so many copies of each tree. They're first counted by grade.
fn offer_of(trees: [Packed], copies: [Size], are_estimated: Bool, saw: Saw) -> Offer {
  proved require can_copy(trees, copies, saw)
  claim every question: Question {
    result.answer(question) == question.of_copies(trees, copies, are_estimated, saw)
  }

  var found = Offer {}, by_grade = List<Size>.filled(saw.grades.size, 0)
  prove every question: Question {
    question.of_counts(found, by_grade, are_estimated, saw) == 0
  } by {
    weighs_nothing(by_grade, question.by_grade(are_estimated, saw), by_grade.size)
  }

  var felled = saw.felled(), first: Size = 0
  while first < trees.size {
    // Each log of the trees so far is either in a lot or counted under its grade.
    invariant every question: Question {
      question.of_counts(found, by_grade, are_estimated, saw)
        == weighted(copies, question.by_tree(trees, are_estimated, saw), first)
    }

    filled = min(lanes, trees.size - first)
    saw.cut_row(first, filled, i => trees[i], edit felled)
    for k in 0..filled {
      invariant every question: Question {
        question.of_counts(found, by_grade, are_estimated, saw)
          == weighted(copies, question.by_tree(trees, are_estimated, saw), first + k)
      }

      if copies[first + k] > 0 {
        add_lane(saw, felled, k, copies[first + k], are_estimated, edit found, edit by_grade)
      }
    }

    first += filled
  }

  found.add_all(offer_by_grade(by_grade, are_estimated, saw))
  found
}

inline fn add_lane(
  saw: Saw,
  felled: Felled,
  k: Lane,
  copies: Size,
  is_estimated: Bool,
  edit found: Offer,
  edit by_grade: [Size],
) {
  spec trunk = as_trunk(felled.trees[k])
  proved require copies > 0, by_grade.size == saw.grades.size
  proved require (felled.needs_exact >> k) & 1 == 1 or saw.has_cut(felled, k)
  claim every question: Question {
    question.of_counts(found, by_grade, is_estimated, saw)
      == question.of_counts(old found, old by_grade, is_estimated, saw)
        + copies * question.of_trunk(trunk, is_estimated, saw)
  }

  if (felled.needs_exact >> k) & 1 == 1 {
    found.add_exact(saw, felled.trees[k], copies, is_estimated)
  } else {
    count_lane(felled, k, copies, edit by_grade, proof_only(is_estimated), proof_only(saw))
  }
}

inline fn count_lane(
  felled: Felled,
  k: Lane,
  copies: Size,
  edit by_grade: [Size],
  is_estimated: ProofOnly<Bool>,
  saw: ProofOnly<Saw>,
) {
  spec trunk = as_trunk(felled.trees[k])
  proved require saw.has_cut(felled, k), by_grade.size == saw.grades.size
  claim every question: Question {
    question.of_grades(by_grade, is_estimated, saw)
      == question.of_grades(old by_grade, is_estimated, saw)
        + copies * question.of_trunk(trunk, is_estimated, saw)
  }

  spec logs = cutting.sales_of(trunk, saw.pattern_for(trunk), saw.conditions)
  proof sawing.has_sales(saw, felled.layers[..felled.depth], k, trunk, felled.counts[k])
  for i, layer in felled.layers[..felled.counts[k]] {
    invariant every question: Question {
      question.of_grades(by_grade, is_estimated, saw)
        == question.of_grades(old by_grade, is_estimated, saw)
          + copies * question.of_logs(logs[..i], is_estimated)
    }

    spec before = by_grade
    by_grade[Int(layer.grade[k])] += copies
    proof counts_a_log(before, by_grade, layer.grade[k], copies, is_estimated, saw)
  }
}

fn Offer.add_exact(edit self, saw: Saw, tree: Packed, copies: Size, is_estimated: Bool) {
  proved require copies > 0
  claim every question: Question {
    @answer(question)
      == (old self).answer(question) + copies * question.of_trunk(as_trunk(tree), is_estimated, saw)
  }

  logs = saw.exact_cut(tree).logs.map(log => log.sale)
  for i, sold in logs {
    invariant every question: Question {
      @answer(question)
        == (old self).answer(question) + copies * question.of_logs(logs[..i], is_estimated)
    }

    @add(Lot.of(sold, copies, is_estimated))
  }
}

fn offer_by_grade(by_grade: [Size], are_estimated: Bool, saw: Saw) -> Offer {
  proved require by_grade.size == saw.grades.size
  claim every question: Question {
    result.answer(question) == question.of_grades(by_grade, are_estimated, saw)
  }

  var found = Offer {}
  for grade, logs in by_grade {
    if logs > 0 { found.add(Lot.of(saw.grades[grade], logs, are_estimated)) }
  }

  found
}
