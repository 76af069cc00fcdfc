// Lists the trees, the logs, the owners or the mill's lots as CSV.
import cores
import csv
import format { Flat }
import io
import ./accounts { Account, Quantity }
import ./appraisal { Appraisal, Survey }
import ./cutting
import ./fast_logs
import ./mill { Lot }
import ./plain_logs
import ./prices { Money, Price }
import ./proceeds { Proceeds }
import ./road { Payout }
import ./sales { Volume }
import ./shares
import ./sheet { header, text_of, write, writer }
import ./stand { HeightSource, Stretch, Tree }
import ./stock { Stock }
import ./trees { Tenths }

pub type Listing = trees | logs | owners | mill

data TreeRow {
  tree: Text,
  owner: Text,
  diameter_cm: Tenths,
  height_cm: Int,
  height_source: HeightSource,
  pattern: Text,
  logs: Int,
  logs_cm: Int,
  saw_cuts_cm: Int,
  stump_cm: Int,
  top_cm: Int,
  value: Money,
}

data OwnerRow { owner: Text, trees: Int, estimated_heights: Int, proceeds: Money }

// A row that ends with what's kept, and then the columns that it gains when costs are given.
data Costed<Row> { row: Flat<Row>, volume_m3: Volume, sales: Money, costs: Money }

data RoadRow { row: Flat<Costed<OwnerRow>>, road: Money }

TreeRow is csv.Csv
OwnerRow is csv.Csv
RoadRow is csv.Csv
Costed<Row: csv.Csv> is csv.Csv

// Enough trees to be worth a core's while, and few enough for their text to stay in its cache.
const stretch_trees = 800

pub fn print(listing: Listing, survey: Survey, appraised: Appraisal, road_cost: Price?) {
  proved require shares.can_cut_all(survey.stand, appraised.saw, appraised.estimates_cm)

  has_costs = survey.conditions.has_costs()
  match listing {
    :trees => print_by_stretch(kept_header<TreeRow>(has_costs), survey, stretch => {
      trees = survey.stand.trees_in(stretch, appraised.estimates_cm)
      rows = trees.map(tree => tree_row(tree, survey, appraised))
      kept_text(rows, has_costs, (edit row) => { row.value = row.value.abs() }).into_bytes()
    })
    :logs => {
      stock = Stock.new(survey.stand, appraised.saw, appraised.estimates_cm)
      print_by_stretch(plain_logs.header(survey.conditions), survey, stretch => {
        fast_logs.text_in(stretch, survey, appraised, stock)
      })
    }
    :owners => {
      payouts = road.payouts(appraised.proceeds, road_cost else 0)
      rows = owner_rows(appraised.proceeds, payouts)
      io.write_stdout(
        if road_cost is none {
          kept_header<OwnerRow>(has_costs)
            + kept_text(rows, has_costs, (edit row) => { row.proceeds = row.proceeds.abs() })
        } else {
          header<RoadRow>() + road_text(rows, payouts)
        }
      )
    }
    :mill => {
      offer = mill.offer(survey.stand, appraised.saw, appraised.estimates_cm)
      io.write_stdout(header<Lot>() + text_of(offer.lots))
    }
  }
}

fn owner_rows(totals: Proceeds, payouts: [Payout]) -> List<(OwnerRow, Account)> {
  require totals.by_owner.size == payouts.size
  claim result.size == payouts.size
  claim every i, payout in payouts {
    (row, account) = result[i]
    row.owner == totals.by_owner.keys()[i]
      and row.trees == payout.share.trees
      and row.estimated_heights == payout.share.estimated_heights
      and account == payout.share.account
      and row.proceeds.units == account.sales.units - account.costs.units
  }

  List.filled_by(payouts.size, i => {
    share = payouts[i].share
    row = OwnerRow {
      owner: totals.by_owner.key_at(i),
      trees: share.trees,
      estimated_heights: share.estimated_heights,
      proceeds: share.account.value(),
    }

    (row, share.account)
  })
}

// All cores make the text, and take turns to write it.
inline fn print_by_stretch(first_line: Str, survey: Survey, text: pure fn(Stretch) -> List<u8>) {
  io.write_stdout(first_line)
  stretches = survey.stand.stretches(stretch_trees)
  cores.fold(
    stretches,
    :in_order,
    (),
    stretch => text(stretch),
    (edit _, take lines) => io.write_stdout(lines),
  )
}

fn kept_header<Row: csv.Csv>(has_costs: Bool) -> Text {
  if has_costs { header<Costed<Row>>() } else { header<Row>() }
}

// Writes rows that end with what's kept. The writer would put a whole row in quotes for a minus
// sign, so it gets a loss without one, by `drop_sign`.
fn kept_text<Row: csv.Csv + Owned>(
  take rows: List<(Row, Account)>,
  has_costs: Bool,
  drop_sign: fn(edit Row),
) -> Text {
  if not has_costs {
    var out = writer<Row>()
    for (row, _) in rows { write(edit out, row) }
    return out.take_text()
  }

  var out = writer<Costed<Row>>(), text = ""
  for (kept, account) in take rows {
    var row = kept
    drop_sign(edit row)
    write(edit out, costed(row, account))
    if account.value() < 0 { add_as_loss(edit text, out.take_text(), cell_from_end: 4) }
  }

  text + out.take_text()
}

// The same for the owners' rows, when each ends with its part of the road.
fn road_text(rows: [(OwnerRow, Account)], payouts: [Payout]) -> Text {
  var out = writer<RoadRow>(), text = ""
  for i, (kept, account) in rows {
    row = OwnerRow { ..kept, proceeds: kept.proceeds.abs() }
    write(edit out, RoadRow { row: Flat(costed(row, account)), road: payouts[i].road })
    if account.value() < 0 { add_as_loss(edit text, out.take_text(), cell_from_end: 5) }
  }

  text + out.take_text()
}

fn costed<Row: Owned>(take row: Row, account: Account) -> Costed<Row> {
  Costed { row: Flat(row), volume_m3: account.volume, sales: account.sales, costs: account.costs }
}

// Adds the lines, with a minus sign in one cell of the last. It has quotes if the others do.
fn add_as_loss(edit text: Text, lines: Str, cell_from_end: Size) {
  text.add(lines)
  var at = text.size
  for _ in 0..cell_from_end {
    at = text.bytes[..at].find_last(',') else panic("a name comes first")
  }

  text.insert(at + if text[at + 1] == '"' { 2 } else { 1 }, "-")
}

fn tree_row(tree: Tree, survey: Survey, appraised: Appraisal) -> (TreeRow, Account) {
  spec pattern = survey.pattern_for(tree, appraised.plan)
  claim result.0.height_cm == tree.trunk.height_cm and result.0.height_source == tree.height_source
  claim result.0.tree == tree.tag and result.0.owner == tree.owner
  claim result.0.diameter_cm.units == tree.trunk.diameter_mm
  claim result.0.value.units == result.1.sales.units - result.1.costs.units
  claim every quantity: Quantity {
    result.1.amount(quantity) == cutting.amount(tree.trunk, pattern, survey.conditions, quantity)
  }

  claim result.0.logs_cm + result.0.saw_cuts_cm + result.0.stump_cm + result.0.top_cm
    == result.0.height_cm

  felled = survey.cut(tree, appraised.plan)
  account = felled.account()
  row = TreeRow {
    tree: tree.tag,
    owner: tree.owner,
    diameter_cm: Tenths.units(tree.trunk.diameter_mm),
    height_cm: felled.height_cm,
    height_source: tree.height_source,
    pattern: "{survey.pattern_for(tree, appraised.plan)}",
    logs: felled.logs.size,
    logs_cm: felled.logs.sum(log => log.length_cm),
    saw_cuts_cm: felled.saw_cuts_cm,
    stump_cm: felled.stump_cm,
    top_cm: felled.top_cm,
    value: account.value(),
  }

  (row, account)
}
