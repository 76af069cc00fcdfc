// Adds up the plan's logs by length and class, which is what the mill is offered.
part proofs/mill

import csv
import parallel
import ./cutting
import ./measurements { Measurements, Packed, as_trunk, height_of, is_tree, of_kind, with_estimate }
import ./prices { Money }
import ./sales { Sale, Volume }
import ./saw as sawing { Felled, Lane, Saw, lanes }
import ./shares { can_cut }
import ./sizes { Grid }
import ./stand as stands { Stand, completed }
import ./trees { Trunk }

// Some logs of one length and class.
pub data Lot {
  length_cm: Int,
  class_cm: Int,
  logs: Int,
  estimated_logs: Int,
  volume: Volume,
  sales: Money,
}

pub Lot is csv.Csv { volume as "volume_m3" }

pub type Column = logs | estimated_logs | liters | sales

// Asks for a column's total over the logs of one length and class, or with none, over all of them.
pub data Question { column: Column, among: (Int, Int)? }

pub spec fn Question.is_about(self, length_cm: Int, class_cm: Int) -> Bool {
  if @among is some(class) { class.0 == length_cm and class.1 == class_cm } else { true }
}

pub spec fn Question.of_lot(self, lot: Lot) -> Int {
  opaque
  if not @is_about(lot.length_cm, lot.class_cm) { return 0 }
  match @column {
    :logs => lot.logs
    :estimated_logs => lot.estimated_logs
    :liters => lot.volume.units
    :sales => lot.sales.units
  }
}

pub spec fn Question.of_log(self, sold: Sale, is_estimated: Bool) -> Int {
  opaque
  if not @is_about(sold.length_cm, sold.class_cm) { return 0 }
  match @column {
    :logs => 1
    :estimated_logs => Int(is_estimated)
    :liters => sold.volume.units
    :sales => sold.price.units
  }
}

// Over the logs that exact cutting gets from the trunk, by the pattern for its band.
pub spec fn Question.of_trunk(self, trunk: Trunk, is_estimated: Bool, saw: Saw) -> Int {
  opaque
  cutting.sales_of(trunk, saw.pattern_for(trunk), saw.conditions)
    .sum(sold => @of_log(sold, is_estimated))
}

pub spec fn Question.of_trees(self, trees: [Packed], saw: Saw, estimates_cm: [u16]) -> Int {
  trees.sum(tree => @of_trunk(completed(tree, estimates_cm), height_of(tree) == 0, saw))
}

// `count` logs that are alike.
fn Lot.of(sold: Sale, count: Size, is_estimated: Bool) -> Lot {
  claim result.logs == count
  claim every question: Question {
    question.of_lot(result) == count * question.of_log(sold, is_estimated)
  }

  Lot {
    length_cm: sold.length_cm,
    class_cm: sold.class_cm,
    logs: count,
    estimated_logs: if is_estimated { count } else { 0 },
    volume: sold.volume * count,
    sales: sold.price * count,
  }
}

fn Lot.is_before(self, other: Lot) -> Bool {
  @length_cm < other.length_cm or @length_cm == other.length_cm and @class_cm < other.class_cm
}

fn Lot.joined(self, other: Lot) -> Lot {
  require @length_cm == other.length_cm, @class_cm == other.class_cm
  claim every question: Question {
    question.of_lot(result) == question.of_lot(self) + question.of_lot(other)
  }

  Lot {
    ..self,
    logs: @logs + other.logs,
    estimated_logs: @estimated_logs + other.estimated_logs,
    volume: @volume + other.volume,
    sales: @sales + other.sales,
  }
}

// A lot for each class that has a log, by rising length and then class.
pub type Offer { pub readonly lots: List<Lot> = [] }
  claim every lot in @lots { lot.logs > 0 }
  claim every j in 0..@lots.size {
    every i in 0..j {
      (@lots[i].length_cm, @lots[i].class_cm) < (@lots[j].length_cm, @lots[j].class_cm)
    }
  }

pub spec fn Offer.answer(self, question: Question) -> Int { @lots.sum(lot => question.of_lot(lot)) }

fn Offer.add(edit self, more: Lot) {
  proved require more.logs > 0
  claim every question: Question {
    @answer(question) == (old self).answer(question) + question.of_lot(more)
  }

  at = @lots.partition_point(lot => lot.is_before(more))
  if at == @lots.size or more.is_before(@lots[at]) {
    @lots.insert(at, more)
  } else {
    @lots[at] = @lots[at].joined(more)
  }
}

fn Offer.add_all(edit self, other: Offer) {
  claim every question: Question {
    @answer(question) == (old self).answer(question) + other.answer(question)
  }

  for lot in other.lots { @add(lot) }
}

// Cutting each kind of estimated tree just once pays only if several trees are of that kind.
const min_trees_per_kind = 8

pub fn offer(
  stand: Stand,
  saw: Saw,
  estimates_cm: [u16],
  trees_per_kind: Size = min_trees_per_kind,
) -> Offer {
  proved require shares.can_cut_all(stand, saw, estimates_cm)

  // Every log is counted once, in the lot for its length and class.
  claim every question: Question {
    result.answer(question)
      == question.of_trees(stand.noted().map(noted => noted.tree), saw, estimates_cm)
  }

  sections = stand.measurements
  grid = Grid.new(sections, trees_per_kind)
  (alike, by_section) = parallel.both_complete(
    () => if grid is some(cells) {
      offer_alike(sections, cells, saw, estimates_cm)
    } else {
      Offer {}
    },
    () => parallel.map(sections, section => offer_singly(section, grid is none, saw, estimates_cm)),
  )

  var all = alike
  for part in by_section { all.add_all(part) }
  all
}

// The logs of the section's measured trees, and of the others too if `with_estimated`.
fn offer_singly(
  section: Measurements,
  with_estimated: Bool,
  saw: Saw,
  estimates_cm: [u16],
) -> Offer {
  var found = offer_of(saw, section.measured_count, false, i => section.measured(i), _ => 1)
  if with_estimated {
    found.add_all(
      offer_of(
        saw,
        section.estimated_count,
        true,
        i => with_estimate(section.estimated(i), estimates_cm),
        _ => 1,
      )
    )
  }

  found
}

// The logs of all the estimated trees.
fn offer_alike(sections: [Measurements], grid: Grid, saw: Saw, estimates_cm: [u16]) -> Offer {
  var by_cell = List<Size>.filled(grid.size, 0)
  for section in sections {
    for i in 0..section.estimated_count { by_cell[grid.cell(section.estimated(i))] += 1 }
  }

  offer_of(
    saw,
    grid.size,
    true,
    cell => with_estimate(grid.tree(cell), estimates_cm),
    cell => by_cell[cell],
  )
}

// The logs of the trees that `tree_at` gives for `0..count`, each of which stands for `copies_at`
// trees. They're first counted by grade.
inline fn offer_of(
  saw: Saw,
  count: Size,
  are_estimated: Bool,
  tree_at: fn(Size) -> Packed,
  copies_at: fn(Size) -> Size,
) -> Offer {
  var found = Offer {}, by_grade = List<Size>.filled(saw.grades.size, 0)
  var felled = saw.felled(), first: Size = 0
  while first < count {
    filled = min(lanes, count - first)
    saw.cut_row(first, filled, tree_at, edit felled)
    for k in 0..filled {
      add_lane(saw, felled, k, copies_at(first + k), are_estimated, edit found, edit by_grade)
    }

    first += filled
  }

  for grade, logs in by_grade {
    if logs > 0 { found.add(Lot.of(saw.grades[grade], logs, are_estimated)) }
  }

  found
}

inline fn add_lane(
  saw: Saw,
  felled: Felled,
  k: Lane,
  copies: Size,
  is_estimated: Bool,
  edit found: Offer,
  edit by_grade: [Size],
) {
  if (felled.doubts >> k) & 1 == 0 {
    for layer in felled.layers[..felled.counts[k]] { by_grade[Int(layer.grade[k])] += copies }
  } else if copies > 0 {
    for log in saw.exact_cut(felled.trees[k]).logs {
      found.add(Lot.of(log.sale, copies, is_estimated))
    }
  }
}
