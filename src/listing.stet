// Lists the trees, the logs or the owners as CSV.
import csv
import io
import ./appraisal { Appraisal, Survey }
import ./cutting { Cutting }
import ./prices { Money }
import ./stand { HeightSource, Tree }

pub type Listing = trees | logs | owners

type Tenths = Decimal(1)

const most_columns = csv.column_names<TreeRow>().size

data TreeRow {
  tree: Text,
  owner: Text,
  diameter_cm: Tenths,
  height_cm: Int,
  height_source: HeightSource,
  pattern: Text,
  logs: Int,
  logs_cm: Int,
  saw_cuts_cm: Int,
  stump_cm: Int,
  top_cm: Int,
  value: Money,
}

data LogRow {
  tree: Text,
  owner: Text,
  height_source: HeightSource,
  log: Int,
  start_cm: Int,
  length_cm: Int,
  thin_end_cm: Tenths,
  bow_cm: Tenths,
  class_cm: Int,
  price: Money,
}

data OwnerRow { owner: Text, trees: Int, estimated_heights: Int, proceeds: Money }

TreeRow is csv.Csv
LogRow is csv.Csv
OwnerRow is csv.Csv

pub fn write(listing: Listing, survey: Survey, appraised: Appraisal, add: fn([u8]) fails io.Error) {
  // Only a cell that could run as a formula is escaped, so that tags still match the input's.
  formats = List<csv.ColumnFormat>.filled(most_columns, :general)
  var out = csv.Writer.for_people(',', formats, line_ending: :lf)
  match listing {
    :trees => {
      out.write_header<TreeRow>()
      for stretch in survey.stand.stretches(1000) {
        for tree in survey.stand.trees_in(stretch, appraised.estimates_cm) {
          write_row(edit out, tree_row(tree, survey, appraised), add)
        }
      }
    }
    :logs => {
      out.write_header<LogRow>()
      for stretch in survey.stand.stretches(1000) {
        for tree in survey.stand.trees_in(stretch, appraised.estimates_cm) {
          for row in log_rows(tree, survey.cut(tree, appraised.plan)) {
            write_row(edit out, row, add)
          }
        }
      }
    }
    :owners => {
      out.write_header<OwnerRow>()
      for owner, share in appraised.proceeds.by_owner {
        (trees, estimated_heights) = (share.trees, share.estimated_heights)
        write_row(
          edit out,
          OwnerRow { owner, trees, estimated_heights, proceeds: share.value },
          add,
        )
      }
    }
  }

  // A stand may have no logs, which leaves the header here.
  add(out.take_text())
}

fn write_row<Row: csv.Csv>(edit out: csv.Writer, row: Row, add: fn([u8]) fails io.Error) {
  out.write_record(row) catch _ { panic("a row has the columns of its own header") }
  if out.pending_bytes() >= 1 << 16 { add(out.take_text()) }
}

fn tree_row(tree: Tree, survey: Survey, appraised: Appraisal) -> TreeRow {
  claim result.height_cm == tree.trunk.height_cm and result.height_source == tree.height_source
  claim result.logs_cm + result.saw_cuts_cm + result.stump_cm + result.top_cm == result.height_cm

  felled = survey.cut(tree, appraised.plan)
  TreeRow {
    tree: tree.tag,
    owner: tree.owner,
    diameter_cm: Tenths.units(tree.trunk.diameter_mm),
    height_cm: felled.height_cm,
    height_source: tree.height_source,
    pattern: "{survey.pattern_for(tree, appraised.plan)}",
    logs: felled.logs.size,
    logs_cm: felled.logs.sum(log => log.length_cm),
    saw_cuts_cm: felled.saw_cuts_cm,
    stump_cm: felled.stump_cm,
    top_cm: felled.top_cm,
    value: felled.value(),
  }
}

fn log_rows(tree: Tree, felled: Cutting) -> List<LogRow> {
  claim every row in result { row.height_source == tree.height_source }

  List.filled_by(felled.logs.size, i => {
    log = felled.logs[i]
    LogRow {
      tree: tree.tag,
      owner: tree.owner,
      height_source: tree.height_source,
      log: i + 1,
      start_cm: log.start_cm,
      length_cm: log.length_cm,
      thin_end_cm: Tenths.units(log.thin_end_mm),
      bow_cm: Tenths.units(log.bow_mm),
      class_cm: log.class.diameter_cm,
      price: log.class.price,
    }
  })
}
