// Lists the trees, the logs, the owners or the mill's lots as CSV.
import cores
import csv
import io
import ./accounts { Account, Quantity }
import ./appraisal { Appraisal, Survey }
import ./columns { Column }
import ./cutting
import ./fast_logs
import ./mill { Lot }
import ./plain_logs
import ./prices { Money, Price }
import ./proceeds { Proceeds }
import ./road { Payout }
import ./shares
import ./sheet
import ./stand { HeightSource, Stretch, Tree }
import ./tail_cache { TailCache }
import ./trees { Tenths }

pub type Listing = trees | logs | owners | mill

// A row for a tree or an owner. After its own cells come what's kept, and any columns for costs.
data Row<Cells> { cells: Cells, kept: Money, account: Account, road: Money = 0 }

data TreeCells {
  tree: Text,
  owner: Text,
  diameter_cm: Tenths,
  height_cm: Int,
  height_source: HeightSource,
  pattern: Text,
  logs: Int,
  logs_cm: Int,
  saw_cuts_cm: Int,
  stump_cm: Int,
  top_cm: Int,
}

data OwnerCells { owner: Text, trees: Int, estimated_heights: Int }

TreeCells is csv.Csv
OwnerCells is csv.Csv

// Enough trees to be worth a core's while, and few enough for their text to stay in its cache.
const stretch_trees = 800

pub fn print(
  listing: Listing,
  survey: Survey,
  appraised: Appraisal,
  road_cost: Price,
  shown: [Column],
) {
  proved require shares.can_cut_all(survey.stand, appraised.saw, appraised.estimates_cm)

  match listing {
    :trees => {
      for_trees = shown.filter(column => column.is_for_trees)
      print_by_stretch(header<TreeCells>("value", for_trees), survey, stretch => {
        trees = survey.stand.trees_in(stretch, appraised.estimates_cm)
        text_of(trees.map(tree => tree_row(tree, survey, appraised)), for_trees).into_bytes()
      })
    }
    :logs => {
      cache = TailCache.new(survey.stand, appraised.saw, appraised.estimates_cm)
      print_by_stretch(plain_logs.header(survey.conditions), survey, stretch => {
        fast_logs.text_in(stretch, survey, appraised, cache)
      })
    }
    :owners => {
      rows = owner_rows(appraised.proceeds, road.payouts(appraised.proceeds, road_cost))
      io.write_stdout(header<OwnerCells>("proceeds", shown) + text_of(rows, shown))
    }
    :mill => {
      offer = mill.offer(survey.stand, appraised.saw, appraised.estimates_cm)
      io.write_stdout(sheet.header<Lot>() + sheet.text_of(offer.lots))
    }
  }
}

// All cores make the text, and take turns to write it.
inline fn print_by_stretch(first_line: Str, survey: Survey, text: pure fn(Stretch) -> List<u8>) {
  io.write_stdout(first_line)
  stretches = survey.stand.stretches(stretch_trees)
  cores.fold(
    stretches,
    :in_order,
    (),
    stretch => text(stretch),
    (edit _, take lines) => io.write_stdout(lines),
  )
}

fn header<Cells: csv.Csv>(kept_heading: Str, shown: [Column]) -> Text {
  var headings: List<Text> = [kept_heading]
  for column in shown { headings.push(column.list_heading) }
  sheet.header<Cells>(headings)
}

fn text_of<Cells: csv.Csv>(rows: [Row<Cells>], shown: [Column]) -> Text {
  sheet.text_with_amounts(
    rows,
    row => row.cells,
    row => {
      var amounts: List<Text> = [row.kept.text()]
      for column in shown { amounts.push(column.cell(row.account, row.road)) }
      amounts
    },
  )
}

fn tree_row(tree: Tree, survey: Survey, appraised: Appraisal) -> Row<TreeCells> {
  spec pattern = survey.pattern_for(tree, appraised.plan)
  claim result.cells.height_cm == tree.trunk.height_cm
    and result.cells.height_source == tree.height_source
  claim result.cells.tree == tree.tag and result.cells.owner == tree.owner
  claim result.cells.diameter_cm.units == tree.trunk.diameter_mm
  claim result.kept.units == result.account.sales.units - result.account.costs.units
  claim every quantity: Quantity {
    result.account.amount(quantity)
      == cutting.amount(tree.trunk, pattern, survey.conditions, quantity)
  }

  claim result.cells.logs_cm
      + result.cells.saw_cuts_cm
      + result.cells.stump_cm
      + result.cells.top_cm
    == result.cells.height_cm

  felled = survey.cut(tree, appraised.plan)
  account = felled.account()
  cells = TreeCells {
    tree: tree.tag,
    owner: tree.owner,
    diameter_cm: Tenths.units(tree.trunk.diameter_mm),
    height_cm: felled.height_cm,
    height_source: tree.height_source,
    pattern: "{survey.pattern_for(tree, appraised.plan)}",
    logs: felled.logs.size,
    logs_cm: felled.logs.sum(log => log.length_cm),
    saw_cuts_cm: felled.saw_cuts_cm,
    stump_cm: felled.stump_cm,
    top_cm: felled.top_cm,
  }

  Row { cells, kept: account.value(), account }
}

fn owner_rows(totals: Proceeds, payouts: [Payout]) -> List<Row<OwnerCells>> {
  require totals.by_owner.size == payouts.size
  claim result.size == payouts.size
  claim every i, payout in payouts {
    row = result[i]
    row.cells.owner == totals.by_owner.keys()[i]
      and row.cells.trees == payout.share.trees
      and row.cells.estimated_heights == payout.share.estimated_heights
      and row.account == payout.share.account
      and row.road == payout.road
      and row.kept.units == row.account.sales.units - row.account.costs.units
  }

  List.filled_by(payouts.size, i => {
    share = payouts[i].share
    cells = OwnerCells {
      owner: totals.by_owner.key_at(i),
      trees: share.trees,
      estimated_heights: share.estimated_heights,
    }

    Row { cells, kept: share.account.value(), account: share.account, road: payouts[i].road }
  })
}
