// Adds up the plan's logs by length and class, which is what the mill is offered.
import csv
import parallel
import ./measurements { Measurements, Packed, with_estimate }
import ./prices { Money }
import ./sales { Sale, Volume }
import ./saw as sawing { Felled, Saw, lanes }
import ./stand { Stand }

// Some logs of one length and class.
pub data Lot {
  length_cm: Int,
  class_cm: Int,
  logs: Int,
  estimated_logs: Int,
  volume: Volume,
  sales: Money,
}

pub Lot is csv.Csv { volume as "volume_m3" }

// `count` logs that are alike.
fn Lot.of(sold: Sale, count: Size, is_estimated: Bool) -> Lot {
  Lot {
    length_cm: sold.length_cm,
    class_cm: sold.class_cm,
    logs: count,
    estimated_logs: if is_estimated { count } else { 0 },
    volume: sold.volume * count,
    sales: sold.price * count,
  }
}

fn Lot.is_before(self, other: Lot) -> Bool {
  @length_cm < other.length_cm or @length_cm == other.length_cm and @class_cm < other.class_cm
}

// A lot for each class that has a log, by rising length and then class.
pub type Offer { pub readonly lots: List<Lot> = [] }

fn Offer.add(edit self, more: Lot) {
  at = @lots.partition_point(lot => lot.is_before(more))
  if at == @lots.size or more.is_before(@lots[at]) {
    @lots.insert(at, more)
    return
  }

  edit lot = @lots[at]
  lot.logs += more.logs
  lot.estimated_logs += more.estimated_logs
  lot.volume += more.volume
  lot.sales += more.sales
}

pub fn offer(stand: Stand, saw: Saw, estimates_cm: [u16]) -> Offer {
  var all = Offer {}
  for part in parallel.map(stand.measurements, section => offer_of(section, saw, estimates_cm)) {
    for lot in part.lots { all.add(lot) }
  }

  all
}

fn offer_of(section: Measurements, saw: Saw, estimates_cm: [u16]) -> Offer {
  var found = Offer {}
  found.add_trees(saw, section.measured_count, false, i => section.measured(i))
  found.add_trees(
    saw,
    section.estimated_count,
    true,
    i => with_estimate(section.estimated(i), estimates_cm),
  )
  found
}

// Adds the logs of the trees that `tree_at` gives for `0..count`. They're first counted by grade.
inline fn Offer.add_trees(
  edit self,
  saw: Saw,
  count: Size,
  are_estimated: Bool,
  tree_at: fn(Size) -> Packed,
) {
  var counts = List<Size>.filled(saw.grades.size, 0), felled = saw.felled(), first: Size = 0
  while first < count {
    filled = min(lanes, count - first)
    saw.cut_row(first, filled, tree_at, edit felled)
    @add_row(saw, felled, filled, are_estimated, edit counts)
    first += filled
  }

  for grade, logs in counts {
    if logs > 0 { @add(Lot.of(saw.grades[grade], logs, are_estimated)) }
  }
}

fn Offer.add_row(
  edit self,
  saw: Saw,
  felled: Felled,
  filled: Size,
  are_estimated: Bool,
  edit counts: [Size],
) {
  for k in 0..filled {
    if (felled.doubts >> k) & 1 == 1 {
      for log in saw.exact_cut(felled.trees[k]).logs { @add(Lot.of(log.sale, 1, are_estimated)) }
    } else {
      for layer in felled.layers[..felled.counts[k]] { counts[Int(layer.grade[k])] += 1 }
    }
  }
}
