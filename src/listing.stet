// Lists the trees, the logs or the owners as CSV.
import cores
import csv
import io
import ./appraisal { Appraisal, Survey }
import ./cutting { Cutting }
import ./log_lines { Lines, Snippets }
import ./names { Names }
import ./prices { Money }
import ./saw
import ./stand { HeightSource, Stretch, Tree }

pub type Listing = trees | logs | owners

type Tenths = Decimal(1)

const most_columns = csv.column_names<TreeRow>().size

data TreeRow {
  tree: Text,
  owner: Text,
  diameter_cm: Tenths,
  height_cm: Int,
  height_source: HeightSource,
  pattern: Text,
  logs: Int,
  logs_cm: Int,
  saw_cuts_cm: Int,
  stump_cm: Int,
  top_cm: Int,
  value: Money,
}

data LogRow {
  tree: Text,
  owner: Text,
  height_source: HeightSource,
  log: Int,
  start_cm: Int,
  length_cm: Int,
  thin_end_cm: Tenths,
  bow_cm: Tenths,
  class_cm: Int,
  price: Money,
}

data OwnerRow { owner: Text, trees: Int, estimated_heights: Int, proceeds: Money }

// A row that begins as a LogRow does.
data NameRow { tree: Text, owner: Text, log: Int }

TreeRow is csv.Csv
LogRow is csv.Csv
OwnerRow is csv.Csv
NameRow is csv.Csv

// Enough trees to be worth a core's while, and few enough for their text to stay in its cache.
const stretch_trees = 800

pub fn print(listing: Listing, survey: Survey, appraised: Appraisal) {
  match listing {
    :trees => print_by_stretch(header<TreeRow>(), survey, stretch => {
      trees = survey.stand.trees_in(stretch, appraised.estimates_cm)
      text_of(trees.map(tree => tree_row(tree, survey, appraised))).into_bytes()
    })
    :logs => {
      snippets = Snippets.new(appraised.saw)
      print_by_stretch(header<LogRow>(), survey, stretch => {
        logs_in(stretch, survey, appraised, snippets)
      })
    }
    :owners => {
      rows = appraised.proceeds.by_owner.map((owner, share) => OwnerRow {
        owner,
        trees: share.trees,
        estimated_heights: share.estimated_heights,
        proceeds: share.value,
      })

      io.write_stdout(header<OwnerRow>() + text_of(rows))
    }
  }
}

// All cores make the text, and take turns to write it.
inline fn print_by_stretch(first_line: Str, survey: Survey, text: pure fn(Stretch) -> List<u8>) {
  io.write_stdout(first_line)
  stretches = survey.stand.stretches(stretch_trees)
  cores.fold(
    stretches,
    :in_order,
    (),
    stretch => text(stretch),
    (edit _, take lines) => io.write_stdout(lines),
  )
}

fn header<Row: csv.Csv>() -> Text { csv.column_names<Row>().join(",") + "\n" }

fn text_of<Row: csv.Csv>(rows: [Row]) -> Text {
  // Only a cell that could run as a formula is escaped, so that tags still match the input's.
  formats = List<csv.ColumnFormat>.filled(most_columns, :general)
  var out = csv.Writer.for_people(',', formats, line_ending: :lf)

  // A writer treats the start of a file specially, and these rows aren't that.
  out.write_header<Row>()
  _ = out.take_text()
  for row in rows {
    out.write_record(row) catch _ { panic("a row has the columns of its own header") }
  }

  out.take_text()
}

// The plain version of `logs_in`, which it also falls back on.
fn plain_logs(trees: [Tree], survey: Survey, appraised: Appraisal) -> Text {
  text_of(trees.flat_map(tree => log_rows(tree, survey.cut(tree, appraised.plan))))
}

fn logs_in(stretch: Stretch, survey: Survey, appraised: Appraisal, snippets: Snippets) -> List<u8> {
  (names, section) =
    (survey.stand.names[stretch.section], survey.stand.measurements[stretch.section])
  var lines = Lines.new(expected_bytes: 1 << 19), cursor = section.cursor_at(stretch.first_tree)
  var marks: u32 = 0, felled = appraised.saw.felled()
  var lane = saw.lanes, waiting = List<Tree>()
  for run in stretch.first_run..stretch.end_run {
    is_bare = is_written_bare(names, run)
    if is_bare { lines.begin_run(names, run) }
    var before: Size = 0
    while before < names.runs[run].trees {
      if lane == saw.lanes {
        marks = section.next_row(
          edit cursor,
          appraised.estimates_cm,
          (tree, k) => appraised.saw.load(tree, k, edit felled),
        )
        appraised.saw.cut(edit felled)
        lane = 0
      }

      // A tree that the lanes can't write waits, in case the next one can share its writer.
      sure = if is_bare { (felled.doubts >> lane).trailing_zeros() } else { 0 }
      count = min(sure, min(saw.lanes - lane, names.runs[run].trees - before))
      if count == 0 {
        waiting.push(
          stand.tree_of(names, run, before, felled.trees[lane], (marks >> lane) & 1 == 1)
        )
      } else {
        if not waiting.is_empty() {
          lines.add_text(plain_logs(waiting.take(), survey, appraised))
        }

        lines.add_trees(
          snippets,
          felled,
          marks,
          lane,
          lane + count,
          names.runs[run].serial + before,
        )
      }

      (lane, before) = (lane + max(count, 1), before + max(count, 1))
    }
  }

  if not waiting.is_empty() { lines.add_text(plain_logs(waiting, survey, appraised)) }
  lines.finish()
}

// Whether a name, or the start of one, is letters and digits with single marks between them.
fn is_harmless(name: [u8]) -> Bool {
  var may_be_mark = false
  for byte in name {
    is_mark = byte is ' ' | '-' | '_' | '.'
    if not (if is_mark { may_be_mark } else { byte.is_letter() or byte.is_digit() }) {
      return false
    }

    may_be_mark = not is_mark
  }

  true
}

// Whether the run's rows get no quotes and no marks. Where that isn't obvious, the writer is asked.
fn is_written_bare(names: Names, run: Size) -> Bool {
  if is_harmless(names.prefix(run)) and is_harmless(names.owner(run)) { return true }
  row = NameRow { tree: names.tag(run, 0), owner: names.owner(run), log: 1 }
  text_of([row]) == "{row.tree},{row.owner},1\n"
}

fn tree_row(tree: Tree, survey: Survey, appraised: Appraisal) -> TreeRow {
  claim result.height_cm == tree.trunk.height_cm and result.height_source == tree.height_source
  claim result.logs_cm + result.saw_cuts_cm + result.stump_cm + result.top_cm == result.height_cm

  felled = survey.cut(tree, appraised.plan)
  TreeRow {
    tree: tree.tag,
    owner: tree.owner,
    diameter_cm: Tenths.units(tree.trunk.diameter_mm),
    height_cm: felled.height_cm,
    height_source: tree.height_source,
    pattern: "{survey.pattern_for(tree, appraised.plan)}",
    logs: felled.logs.size,
    logs_cm: felled.logs.sum(log => log.length_cm),
    saw_cuts_cm: felled.saw_cuts_cm,
    stump_cm: felled.stump_cm,
    top_cm: felled.top_cm,
    value: felled.value(),
  }
}

fn log_rows(tree: Tree, felled: Cutting) -> List<LogRow> {
  claim every row in result { row.height_source == tree.height_source }

  List.filled_by(felled.logs.size, i => {
    log = felled.logs[i]
    LogRow {
      tree: tree.tag,
      owner: tree.owner,
      height_source: tree.height_source,
      log: i + 1,
      start_cm: log.start_cm,
      length_cm: log.length_cm,
      thin_end_cm: Tenths.units(log.thin_end_mm),
      bow_cm: Tenths.units(log.bow_mm),
      class_cm: log.class.diameter_cm,
      price: log.class.price,
    }
  })
}
