// Lists the trees, the logs or the owners as CSV.
import cores
import csv
import io
import parallel
import ./appraisal { Appraisal, Survey }
import ./cutting { Cutting }
import ./log_lines { Lines, Snippets, Tails }
import ./measurements { Packed, with_estimate }
import ./names { Names }
import ./prices { Money }
import ./proceeds { Proceeds }
import ./sizes { Grid }
import ./stand { HeightSource, Stretch, Tree }

pub type Listing = trees | logs | owners

type Tenths = Decimal(1)

const most_columns = csv.column_names<TreeRow>().size

data TreeRow {
  tree: Text,
  owner: Text,
  diameter_cm: Tenths,
  height_cm: Int,
  height_source: HeightSource,
  pattern: Text,
  logs: Int,
  logs_cm: Int,
  saw_cuts_cm: Int,
  stump_cm: Int,
  top_cm: Int,
  value: Money,
}

data LogRow {
  tree: Text,
  owner: Text,
  height_source: HeightSource,
  log: Int,
  start_cm: Int,
  length_cm: Int,
  thin_end_cm: Tenths,
  bow_cm: Tenths,
  class_cm: Int,
  price: Money,
}

data OwnerRow { owner: Text, trees: Int, estimated_heights: Int, proceeds: Money }

// A row that begins as a LogRow does.
data NameRow { tree: Text, owner: Text, log: Int }

TreeRow is csv.Csv
LogRow is csv.Csv
OwnerRow is csv.Csv
NameRow is csv.Csv

// Enough trees to be worth a core's while, and few enough for their text to stay in its cache.
const stretch_trees = 800

pub fn print(listing: Listing, survey: Survey, appraised: Appraisal) {
  match listing {
    :trees => print_by_stretch(header<TreeRow>(), survey, stretch => {
      trees = survey.stand.trees_in(stretch, appraised.estimates_cm)
      text_of(trees.map(tree => tree_row(tree, survey, appraised))).into_bytes()
    })
    :logs => {
      stock = Stock.new(survey, appraised)
      print_by_stretch(header<LogRow>(), survey, stretch => {
        logs_in(stretch, survey, appraised, stock)
      })
    }
    :owners => io.write_stdout(header<OwnerRow>() + text_of(owner_rows(appraised.proceeds)))
  }
}

fn owner_rows(totals: Proceeds) -> List<OwnerRow> {
  claim result.size == totals.by_owner.size
  claim every i, entry in totals.by_owner.entry_list() {
    result[i].owner == entry.key
      and result[i].trees == entry.value.trees
      and result[i].estimated_heights == entry.value.estimated_heights
      and result[i].proceeds == entry.value.value
  }

  totals.by_owner.map((owner, share) => OwnerRow {
    owner,
    trees: share.trees,
    estimated_heights: share.estimated_heights,
    proceeds: share.value,
  })
}

// All cores make the text, and take turns to write it.
inline fn print_by_stretch(first_line: Str, survey: Survey, text: pure fn(Stretch) -> List<u8>) {
  io.write_stdout(first_line)
  stretches = survey.stand.stretches(stretch_trees)
  cores.fold(
    stretches,
    :in_order,
    (),
    stretch => text(stretch),
    (edit _, take lines) => io.write_stdout(lines),
  )
}

fn header<Row: csv.Csv>() -> Text { csv.column_names<Row>().join(",") + "\n" }

fn text_of<Row: csv.Csv>(rows: [Row]) -> Text {
  // Only a cell that could run as a formula is escaped, so that tags still match the input's.
  formats = List<csv.ColumnFormat>.filled(most_columns, :general)
  var out = csv.Writer.for_people(',', formats, line_ending: :lf)

  // A writer treats the start of a file specially, and these rows aren't that.
  out.write_header<Row>()
  _ = out.take_text()
  for row in rows {
    out.write_record(row) catch _ { panic("a row has the columns of its own header") }
  }

  out.take_text()
}

// The plain version of `logs_in`, which it also falls back on.
fn plain_logs(stretch: Stretch, survey: Survey, appraised: Appraisal) -> Text {
  trees = survey.stand.trees_in(stretch, appraised.estimates_cm)
  text_of(trees.flat_map(tree => log_rows(tree, survey.cut(tree, appraised.plan))))
}

// What all the stretches of a list of logs use.
data Stock { snippets: Snippets, alike: Alike? }

// The tails for each kind of estimated tree, in parts that are made on all cores.
data Alike { grid: Grid, parts: List<Tails> }

const part_cells = 1024

// Keeping a kind's tails pays only if several trees use them.
const min_trees_per_kind = 8

fn Stock.new(
  survey: Survey,
  appraised: Appraisal,
  trees_per_kind: Size = min_trees_per_kind,
) -> Stock {
  claim result.snippets.are_for(appraised.saw)

  snippets = Snippets.new(appraised.saw)
  grid = Grid.new(survey.stand.measurements, trees_per_kind)
    else return Stock { snippets, alike: none }
  parts = parallel.filled_by(grid.size.ceil_div(part_cells), part => {
    first = part_cells * part
    var tails = Tails.of(appraised.saw, snippets, min(part_cells, grid.size - first), i => {
      with_estimate(grid.tree(first + i), appraised.estimates_cm)
    })

    tails.shrink_to_fit()
    tails
  })

  Stock { snippets, alike: Alike { grid, parts } }
}

inline fn Alike.tails_of(self, tree: Packed) -> [u8] {
  cell = u64(@grid.cell(tree))
  @parts[Int(cell / part_cells)].of_tree(Int(cell % part_cells))
}

fn logs_in(stretch: Stretch, survey: Survey, appraised: Appraisal, stock: Stock) -> List<u8> {
  proved require stock.snippets.are_for(appraised.saw)

  (names, section) =
    (survey.stand.names[stretch.section], survey.stand.measurements[stretch.section])
  first_measured = section.count_measured(0, stretch.first_tree)
  first_estimated = stretch.first_tree - first_measured
  measured_count = section.count_measured(stretch.first_tree, stretch.end_tree)
  estimated_count = stretch.end_tree - stretch.first_tree - measured_count

  measured = Tails.of(
    appraised.saw,
    stock.snippets,
    measured_count,
    i => section.measured(first_measured + i),
  )
  estimated = Tails.of(
    appraised.saw,
    stock.snippets,
    if stock.alike is none { estimated_count } else { 0 },
    i => {
      with_estimate(section.estimated(first_estimated + i), appraised.estimates_cm)
    },
  )

  // Each kind is put in its places separately, since which comes next can't be predicted.
  size = stretch.end_tree - stretch.first_tree
  var logs = List<[u8]>.filled(size, []), marks = List.filled(size, false)
  section.each_place(stretch.first_tree, stretch.end_tree, true, (i, place) => {
    (logs[place], marks[place]) = (measured.of_tree(i), true)
  })

  section.each_place(stretch.first_tree, stretch.end_tree, false, (i, place) => {
    logs[place] = if stock.alike is some(alike) {
      alike.tails_of(section.estimated(first_estimated + i))
    } else {
      estimated.of_tree(i)
    }
  })

  // Runs that need the writer wait, so that they can share one.
  var lines = Lines.new(expected_bytes: 1 << 19), at: Size = 0
  var waiting = Stretch { ..stretch, end_run: stretch.first_run, end_tree: stretch.first_tree }
  for run in stretch.first_run..stretch.end_run {
    end = at + names.runs[run].trees
    if is_written_bare(names, run) {
      if waiting.first_run < waiting.end_run {
        lines.add_text(plain_logs(waiting, survey, appraised))
      }

      lines.add_run(names, run, logs[at..end], marks[at..end])
      (waiting.first_run, waiting.first_tree) = (run + 1, stretch.first_tree + end)
    }

    (waiting.end_run, waiting.end_tree, at) = (run + 1, stretch.first_tree + end, end)
  }

  if waiting.first_run < waiting.end_run { lines.add_text(plain_logs(waiting, survey, appraised)) }
  lines.finish()
}

// Whether a name, or the start of one, is letters and digits with single marks between them.
fn is_harmless(name: [u8]) -> Bool {
  var may_be_mark = false
  for byte in name {
    is_mark = byte is ' ' | '-' | '_' | '.'
    if not (if is_mark { may_be_mark } else { byte.is_letter() or byte.is_digit() }) {
      return false
    }

    may_be_mark = not is_mark
  }

  true
}

// Whether the run's rows get no quotes and no marks. Where that isn't obvious, the writer is asked.
fn is_written_bare(names: Names, run: Size) -> Bool {
  if is_harmless(names.prefix(run)) and is_harmless(names.owner(run)) { return true }
  row = NameRow { tree: names.tag(run, 0), owner: names.owner(run), log: 1 }
  text_of([row]) == "{row.tree},{row.owner},1\n"
}

fn tree_row(tree: Tree, survey: Survey, appraised: Appraisal) -> TreeRow {
  claim result.height_cm == tree.trunk.height_cm and result.height_source == tree.height_source
  claim result.tree == tree.tag and result.owner == tree.owner
  claim result.diameter_cm.units == tree.trunk.diameter_mm
  claim result.value.units
    == cutting.worth(tree.trunk, survey.pattern_for(tree, appraised.plan), survey.conditions)
  claim result.logs_cm + result.saw_cuts_cm + result.stump_cm + result.top_cm == result.height_cm

  felled = survey.cut(tree, appraised.plan)
  TreeRow {
    tree: tree.tag,
    owner: tree.owner,
    diameter_cm: Tenths.units(tree.trunk.diameter_mm),
    height_cm: felled.height_cm,
    height_source: tree.height_source,
    pattern: "{survey.pattern_for(tree, appraised.plan)}",
    logs: felled.logs.size,
    logs_cm: felled.logs.sum(log => log.length_cm),
    saw_cuts_cm: felled.saw_cuts_cm,
    stump_cm: felled.stump_cm,
    top_cm: felled.top_cm,
    value: felled.value(),
  }
}

fn log_rows(tree: Tree, felled: Cutting) -> List<LogRow> {
  claim result.size == felled.logs.size
  claim every row in result {
    row.tree == tree.tag and row.owner == tree.owner and row.height_source == tree.height_source
  }

  claim every i, row in result {
    log = felled.logs[i]
    (row.log, row.start_cm, row.length_cm) == (i + 1, log.start_cm, log.length_cm)
      and (row.thin_end_cm.units, row.bow_cm.units) == (log.thin_end_mm, log.bow_mm)
      and (row.class_cm, row.price) == (log.class.diameter_cm, log.class.price)
  }

  List.filled_by(felled.logs.size, i => {
    log = felled.logs[i]
    LogRow {
      tree: tree.tag,
      owner: tree.owner,
      height_source: tree.height_source,
      log: i + 1,
      start_cm: log.start_cm,
      length_cm: log.length_cm,
      thin_end_cm: Tenths.units(log.thin_end_mm),
      bow_cm: Tenths.units(log.bow_mm),
      class_cm: log.class.diameter_cm,
      price: log.class.price,
    }
  })
}
