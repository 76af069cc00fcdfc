// Lists the trees, the logs, the owners or the mill's lots as CSV.
import cores
import csv
import format { Flat }
import io
import ./accounts { Account, Quantity }
import ./appraisal { Appraisal, Survey }
import ./cutting { Cutting }
import ./log_lines { Lines }
import ./measurements { height_of }
import ./mill { Lot }
import ./names { Names }
import ./prices { Money, Price }
import ./proceeds { Proceeds }
import ./road { Payout }
import ./sales { Volume }
import ./shares
import ./stand { HeightSource, Noted, Stretch, Tree }
import ./stock { Stock }
import ./trees { Tenths, Trunk }

pub type Listing = trees | logs | owners | mill

const most_columns = csv.column_names<Costed<TreeRow>>().size

data TreeRow {
  tree: Text,
  owner: Text,
  diameter_cm: Tenths,
  height_cm: Int,
  height_source: HeightSource,
  pattern: Text,
  logs: Int,
  logs_cm: Int,
  saw_cuts_cm: Int,
  stump_cm: Int,
  top_cm: Int,
  value: Money,
}

data LogRow {
  tree: Text,
  owner: Text,
  height_source: HeightSource,
  log: Int,
  start_cm: Int,
  length_cm: Int,
  thin_end_cm: Tenths,
  bow_cm: Tenths,
  class_cm: Int,
  price: Money,
}

data OwnerRow { owner: Text, trees: Int, estimated_heights: Int, proceeds: Money }

// A row that ends with what's kept, and then the columns that it gains when costs are given.
data Costed<Row> { row: Flat<Row>, volume_m3: Volume, sales: Money, costs: Money }

data RoadRow { row: Flat<Costed<OwnerRow>>, road: Money }
data HauledRow { row: Flat<LogRow>, volume_m3: Volume, hauling: Money }

// A row that begins as a LogRow does.
data NameRow { tree: Text, owner: Text, log: Int }

TreeRow is csv.Csv
LogRow is csv.Csv
OwnerRow is csv.Csv
RoadRow is csv.Csv
HauledRow is csv.Csv
NameRow is csv.Csv
Costed<Row: csv.Csv> is csv.Csv

// Enough trees to be worth a core's while, and few enough for their text to stay in its cache.
const stretch_trees = 800

pub fn print(listing: Listing, survey: Survey, appraised: Appraisal, road_cost: Price?) {
  proved require shares.can_cut_all(survey.stand, appraised.saw, appraised.estimates_cm)

  has_costs = survey.conditions.has_costs()
  match listing {
    :trees => print_by_stretch(kept_header<TreeRow>(has_costs), survey, stretch => {
      trees = survey.stand.trees_in(stretch, appraised.estimates_cm)
      rows = trees.map(tree => tree_row(tree, survey, appraised))
      kept_text(rows, has_costs, (edit row) => { row.value = row.value.abs() }).into_bytes()
    })
    :logs => {
      stock = Stock.new(survey.stand, appraised.saw, appraised.estimates_cm)
      print_by_stretch(log_header(has_costs), survey, stretch => {
        logs_in(stretch, survey, appraised, stock)
      })
    }
    :owners => {
      payouts = road.payouts(appraised.proceeds, road_cost else 0)
      rows = owner_rows(appraised.proceeds, payouts)
      io.write_stdout(
        if road_cost is none {
          kept_header<OwnerRow>(has_costs)
            + kept_text(rows, has_costs, (edit row) => { row.proceeds = row.proceeds.abs() })
        } else {
          header<RoadRow>() + road_text(rows, payouts)
        }
      )
    }
    :mill => {
      offer = mill.offer(survey.stand, appraised.saw, appraised.estimates_cm)
      io.write_stdout(header<Lot>() + text_of(offer.lots))
    }
  }
}

fn owner_rows(totals: Proceeds, payouts: [Payout]) -> List<(OwnerRow, Account)> {
  require totals.by_owner.size == payouts.size
  claim result.size == payouts.size
  claim every i, payout in payouts {
    (row, account) = result[i]
    row.owner == totals.by_owner.keys()[i]
      and row.trees == payout.share.trees
      and row.estimated_heights == payout.share.estimated_heights
      and account == payout.share.account
      and row.proceeds.units == account.sales.units - account.costs.units
  }

  List.filled_by(payouts.size, i => {
    share = payouts[i].share
    row = OwnerRow {
      owner: totals.by_owner.key_at(i),
      trees: share.trees,
      estimated_heights: share.estimated_heights,
      proceeds: share.account.value(),
    }

    (row, share.account)
  })
}

// All cores make the text, and take turns to write it.
inline fn print_by_stretch(first_line: Str, survey: Survey, text: pure fn(Stretch) -> List<u8>) {
  io.write_stdout(first_line)
  stretches = survey.stand.stretches(stretch_trees)
  cores.fold(
    stretches,
    :in_order,
    (),
    stretch => text(stretch),
    (edit _, take lines) => io.write_stdout(lines),
  )
}

fn header<Row: csv.Csv>() -> Text { csv.column_names<Row>().join(",") + "\n" }

fn writer<Row: csv.Csv>() -> csv.Writer {
  // Only a cell that could run as a formula is escaped, so that tags still match the input's.
  formats = List<csv.ColumnFormat>.filled(most_columns, :general)
  var out = csv.Writer.for_people(',', formats, line_ending: :lf)

  // A writer treats the start of a file specially, and these rows aren't that.
  out.write_header<Row>()
  _ = out.take_text()
  out
}

fn write<Row: csv.Csv>(edit out: csv.Writer, row: Row) {
  out.write_record(row) catch _ { panic("a row has the columns of its own header") }
}

fn text_of<Row: csv.Csv>(rows: [Row]) -> Text {
  var out = writer<Row>()
  for row in rows { write(edit out, row) }
  out.take_text()
}

fn kept_header<Row: csv.Csv>(has_costs: Bool) -> Text {
  if has_costs { header<Costed<Row>>() } else { header<Row>() }
}

// Writes rows that end with what's kept. The writer would put a whole row in quotes for a minus
// sign, so it gets a loss without one, by `drop_sign`.
fn kept_text<Row: csv.Csv + Owned>(
  take rows: List<(Row, Account)>,
  has_costs: Bool,
  drop_sign: fn(edit Row),
) -> Text {
  if not has_costs {
    var out = writer<Row>()
    for (row, _) in rows { write(edit out, row) }
    return out.take_text()
  }

  var out = writer<Costed<Row>>(), text = ""
  for (kept, account) in take rows {
    var row = kept
    drop_sign(edit row)
    write(edit out, costed(row, account))
    if account.value() < 0 { add_as_loss(edit text, out.take_text(), cell_from_end: 4) }
  }

  text + out.take_text()
}

// The same for the owners' rows, when each ends with its part of the road.
fn road_text(rows: [(OwnerRow, Account)], payouts: [Payout]) -> Text {
  var out = writer<RoadRow>(), text = ""
  for i, (kept, account) in rows {
    row = OwnerRow { ..kept, proceeds: kept.proceeds.abs() }
    write(edit out, RoadRow { row: Flat(costed(row, account)), road: payouts[i].road })
    if account.value() < 0 { add_as_loss(edit text, out.take_text(), cell_from_end: 5) }
  }

  text + out.take_text()
}

fn costed<Row: Owned>(take row: Row, account: Account) -> Costed<Row> {
  Costed { row: Flat(row), volume_m3: account.volume, sales: account.sales, costs: account.costs }
}

// Adds the lines, with a minus sign in one cell of the last. It has quotes if the others do.
fn add_as_loss(edit text: Text, lines: Str, cell_from_end: Size) {
  text.add(lines)
  var at = text.size
  for _ in 0..cell_from_end {
    at = text.bytes[..at].find_last(',') else panic("a name comes first")
  }

  text.insert(at + if text[at + 1] == '"' { 2 } else { 1 }, "-")
}

fn log_header(has_costs: Bool) -> Text {
  if has_costs { header<HauledRow>() } else { header<LogRow>() }
}

// The plain version of `logs_in`, which it also falls back on.
fn plain_logs(stretch: Stretch, survey: Survey, appraised: Appraisal) -> Text {
  trees = survey.stand.trees_in(stretch, appraised.estimates_cm)
  if survey.conditions.has_costs() {
    text_of(trees.flat_map(tree => hauled_rows(tree, survey.cut(tree, appraised.plan))))
  } else {
    text_of(trees.flat_map(tree => log_rows(tree, survey.cut(tree, appraised.plan))))
  }
}

// The lines for these trees, from exact cutting.
spec fn exact_lines(trees: [Noted], appraised: Appraisal) -> [u8] {
  trees.flat_map(noted => {
    trunk = stand.completed(noted.tree, appraised.estimates_cm)
    log_lines.lines_for(noted.name, height_of(noted.tree) != 0, trunk, appraised.saw)
  })
}

fn logs_in(stretch: Stretch, survey: Survey, appraised: Appraisal, stock: Stock) -> List<u8> {
  proved require survey.stand.has(stretch),
    stock.is_for(survey.stand, appraised.saw, appraised.estimates_cm)
  spec are_bare = every run in stretch.first_run..stretch.end_run {
    is_written_bare(survey.stand.names[stretch.section], run)
  }

  claim if are_bare {
    result == exact_lines(survey.stand.noted_in(stretch), appraised)
  }

  (names, section) =
    (survey.stand.names[stretch.section], survey.stand.measurements[stretch.section])
  (first, size) = (stretch.first_tree, stretch.end_tree - stretch.first_tree)
  cut = stock.cut(section, first, stretch.end_tree, appraised.saw, appraised.estimates_cm)
  logs = stock.in_order(
    cut,
    section,
    first,
    stretch.end_tree,
    proof_only(appraised.saw),
    proof_only(appraised.estimates_cm),
  )
  marks = List.filled_by(size, i => section.is_measured(first + i))
  spec all = survey.stand.noted_in(stretch)
  spec trunks = all.map(noted => stand.completed(noted.tree, appraised.estimates_cm))

  // Runs that need the writer wait, so that they can share one.
  var lines = Lines.new(expected_bytes: 1 << 19), at: Size = 0
  var waiting = Stretch { ..stretch, end_run: stretch.first_run, end_tree: first }
  for run in stretch.first_run..stretch.end_run {
    invariant first + at == names.first_tree(run)
    invariant if are_bare {
      waiting.first_run == waiting.end_run
        and at <= size
        and lines.text() == exact_lines(all[..at], appraised)
    }

    end = at + names.runs[run].trees
    if is_written_bare(names, run) {
      if waiting.first_run < waiting.end_run {
        lines.add_text(plain_logs(waiting, survey, appraised))
      }

      (run_logs, run_marks) = (logs[at..end], marks[at..end])
      lines.add_run(
        stock.snippets,
        names,
        run,
        run_logs,
        run_marks,
        proof_only(trunks[at..end]),
        proof_only(appraised.saw),
      )
      proof lists_run(names, run, all, at, run_marks, trunks[at..end], appraised, end - at)
      (waiting.first_run, waiting.first_tree) = (run + 1, first + end)
    }

    (waiting.end_run, waiting.end_tree, at) = (run + 1, first + end, end)
  }

  if waiting.first_run < waiting.end_run { lines.add_text(plain_logs(waiting, survey, appraised)) }
  lines.finish()
}

proof fn lists_run(
  names: Names,
  run: Size,
  all: [Noted],
  at: Int,
  marks: [Bool],
  trunks: [Trunk],
  appraised: Appraisal,
  count: Int,
) {
  decreases count
  require run < names.runs.size,
    0 <= at,
    0 <= count <= min(marks.size, trunks.size),
    at + count <= all.size
  require every i in 0..count {
    names.listed().get(names.first_tree(run) + i) == all[at + i].name
      and marks[i] == (height_of(all[at + i].tree) != 0)
      and trunks[i] == stand.completed(all[at + i].tree, appraised.estimates_cm)
  }

  claim exact_lines(all[..at + count], appraised)
    == exact_lines(all[..at], appraised)
      + log_lines.run_lines(names, run, marks, trunks, appraised.saw, count)

  if count > 0 {
    lists_run(names, run, all, at, marks, trunks, appraised, count - 1)
  }
}

// Whether a name, or the start of one, is letters and digits with single marks between them.
fn is_harmless(name: [u8]) -> Bool {
  var may_be_mark = false
  for byte in name {
    is_mark = byte is ' ' | '-' | '_' | '.'
    if not (if is_mark { may_be_mark } else { byte.is_letter() or byte.is_digit() }) {
      return false
    }

    may_be_mark = not is_mark
  }

  true
}

// Whether the run's rows get no quotes and no marks. Where that isn't obvious, the writer is asked.
fn is_written_bare(names: Names, run: Size) -> Bool {
  if is_harmless(names.prefix(run)) and is_harmless(names.owner(run)) { return true }
  row = NameRow { tree: names.tag(run, 0), owner: names.owner(run), log: 1 }
  text_of([row]) == "{row.tree},{row.owner},1\n"
}

fn tree_row(tree: Tree, survey: Survey, appraised: Appraisal) -> (TreeRow, Account) {
  spec pattern = survey.pattern_for(tree, appraised.plan)
  claim result.0.height_cm == tree.trunk.height_cm and result.0.height_source == tree.height_source
  claim result.0.tree == tree.tag and result.0.owner == tree.owner
  claim result.0.diameter_cm.units == tree.trunk.diameter_mm
  claim result.0.value.units == result.1.sales.units - result.1.costs.units
  claim every quantity: Quantity {
    result.1.amount(quantity) == cutting.amount(tree.trunk, pattern, survey.conditions, quantity)
  }

  claim result.0.logs_cm + result.0.saw_cuts_cm + result.0.stump_cm + result.0.top_cm
    == result.0.height_cm

  felled = survey.cut(tree, appraised.plan)
  account = felled.account()
  row = TreeRow {
    tree: tree.tag,
    owner: tree.owner,
    diameter_cm: Tenths.units(tree.trunk.diameter_mm),
    height_cm: felled.height_cm,
    height_source: tree.height_source,
    pattern: "{survey.pattern_for(tree, appraised.plan)}",
    logs: felled.logs.size,
    logs_cm: felled.logs.sum(log => log.length_cm),
    saw_cuts_cm: felled.saw_cuts_cm,
    stump_cm: felled.stump_cm,
    top_cm: felled.top_cm,
    value: account.value(),
  }

  (row, account)
}

fn log_rows(tree: Tree, felled: Cutting) -> List<LogRow> {
  claim result.size == felled.logs.size
  claim every row in result {
    row.tree == tree.tag and row.owner == tree.owner and row.height_source == tree.height_source
  }

  claim every i, row in result {
    log = felled.logs[i]
    (row.log, row.start_cm, row.length_cm) == (i + 1, log.start_cm, log.length_cm)
      and (row.thin_end_cm.units, row.bow_cm.units) == (log.thin_end_mm, log.bow_mm)
      and (row.class_cm, row.price) == (log.class.diameter_cm, log.sale.price)
  }

  List.filled_by(felled.logs.size, i => {
    log = felled.logs[i]
    LogRow {
      tree: tree.tag,
      owner: tree.owner,
      height_source: tree.height_source,
      log: i + 1,
      start_cm: log.start_cm,
      length_cm: log.length_cm,
      thin_end_cm: Tenths.units(log.thin_end_mm),
      bow_cm: Tenths.units(log.bow_mm),
      class_cm: log.class.diameter_cm,
      price: log.sale.price,
    }
  })
}

fn hauled_rows(tree: Tree, felled: Cutting) -> List<HauledRow> {
  claim result.size == felled.logs.size
  claim every i, row in result {
    row.volume_m3 == felled.logs[i].sale.volume and row.hauling == felled.logs[i].sale.hauling
  }

  rows = log_rows(tree, felled)
  List.filled_by(rows.size, i => {
    sold = felled.logs[i].sale
    HauledRow { row: Flat(rows[i]), volume_m3: sold.volume, hauling: sold.hauling }
  })
}
