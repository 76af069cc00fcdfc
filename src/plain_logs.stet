// The list of logs, made a row at a time from exact cutting. fast_logs.stet writes the same lines
// faster, and leaves to this the trees whose names need quotes or a mark.
import csv
import format { Flat }
import ./appraisal { Appraisal, Survey }
import ./cutting { Conditions, Cutting }
import ./prices { Money }
import ./sales { Volume }
import ./sheet
import ./stand { HeightSource, Stretch, Tree }
import ./trees { Tenths }

pub data LogRow {
  tree: Text,
  owner: Text,
  height_source: HeightSource,
  log: Int,
  start_cm: Int,
  length_cm: Int,
  thin_end_cm: Tenths,
  bow_cm: Tenths,
  class_cm: Int,
  price: Money,
}

// A log's row when costs are given.
pub data HauledRow { row: Flat<LogRow>, volume_m3: Volume, hauling: Money }

LogRow is csv.Csv
HauledRow is csv.Csv

pub fn header(conditions: Conditions) -> Text {
  if conditions.has_costs() { sheet.header<HauledRow>() } else { sheet.header<LogRow>() }
}

pub fn text_in(stretch: Stretch, survey: Survey, appraised: Appraisal) -> Text {
  trees = survey.stand.trees_in(stretch, appraised.estimates_cm)
  if survey.conditions.has_costs() {
    sheet.text_of(trees.flat_map(tree => hauled_rows(tree, survey.cut(tree, appraised.plan))))
  } else {
    sheet.text_of(trees.flat_map(tree => log_rows(tree, survey.cut(tree, appraised.plan))))
  }
}

fn log_rows(tree: Tree, felled: Cutting) -> List<LogRow> {
  claim result.size == felled.logs.size
  claim every row in result {
    row.tree == tree.tag and row.owner == tree.owner and row.height_source == tree.height_source
  }

  claim every i, row in result {
    log = felled.logs[i]
    (row.log, row.start_cm, row.length_cm) == (i + 1, log.start_cm, log.length_cm)
      and (row.thin_end_cm.units, row.bow_cm.units) == (log.thin_end_mm, log.bow_mm)
      and (row.class_cm, row.price) == (log.class.diameter_cm, log.sale.price)
  }

  List.filled_by(felled.logs.size, i => {
    log = felled.logs[i]
    LogRow {
      tree: tree.tag,
      owner: tree.owner,
      height_source: tree.height_source,
      log: i + 1,
      start_cm: log.start_cm,
      length_cm: log.length_cm,
      thin_end_cm: Tenths.units(log.thin_end_mm),
      bow_cm: Tenths.units(log.bow_mm),
      class_cm: log.class.diameter_cm,
      price: log.sale.price,
    }
  })
}

fn hauled_rows(tree: Tree, felled: Cutting) -> List<HauledRow> {
  claim result.size == felled.logs.size
  claim every i, row in result {
    row.volume_m3 == felled.logs[i].sale.volume and row.hauling == felled.logs[i].sale.hauling
  }

  rows = log_rows(tree, felled)
  List.filled_by(rows.size, i => {
    sold = felled.logs[i].sale
    HauledRow { row: Flat(rows[i]), volume_m3: sold.volume, hauling: sold.hauling }
  })
}
