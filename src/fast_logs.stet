// The list of logs, put together from text that was made beforehand wherever the names allow that.
import csv
import ./appraisal { Appraisal, Survey }
import ./log_lines { Lines }
import ./measurements { height_of }
import ./names { Names }
import ./plain_logs
import ./sheet
import ./stand { Noted, Stretch }
import ./tail_cache { TailCache }
import ./trees { Trunk }

// A row that begins as a log's does.
data NameRow { tree: Text, owner: Text, log: Int }
NameRow is csv.Csv

// The lines for these trees, from exact cutting.
spec fn exact_lines(trees: [Noted], appraised: Appraisal) -> [u8] {
  trees.flat_map(noted => {
    trunk = stand.completed(noted.tree, appraised.estimates_cm)
    log_lines.lines_for(noted.name, height_of(noted.tree) != 0, trunk, appraised.saw)
  })
}

pub fn text_in(
  stretch: Stretch,
  survey: Survey,
  appraised: Appraisal,
  cache: TailCache,
) -> List<u8> {
  proved require survey.stand.has(stretch),
    cache.is_for(survey.stand, appraised.saw, appraised.estimates_cm)
  spec are_bare = every run in stretch.first_run..stretch.end_run {
    is_written_bare(survey.stand.names[stretch.section], run)
  }

  claim if are_bare {
    result == exact_lines(survey.stand.noted_in(stretch), appraised)
  }

  (names, section) =
    (survey.stand.names[stretch.section], survey.stand.measurements[stretch.section])
  (first, size) = (stretch.first_tree, stretch.end_tree - stretch.first_tree)
  missing =
    cache.make_missing(section, first, stretch.end_tree, appraised.saw, appraised.estimates_cm)
  logs = cache.in_order(
    missing,
    section,
    first,
    stretch.end_tree,
    proof_only(appraised.saw),
    proof_only(appraised.estimates_cm),
  )
  marks = List.filled_by(size, i => section.is_measured(first + i))
  spec all = survey.stand.noted_in(stretch)
  spec trunks = all.map(noted => stand.completed(noted.tree, appraised.estimates_cm))

  // Runs that need the writer wait, so that they can share one.
  var lines = Lines.new(expected_bytes: 1 << 19), at: Size = 0
  var waiting = Stretch { ..stretch, end_run: stretch.first_run, end_tree: first }
  for run in stretch.first_run..stretch.end_run {
    invariant first + at == names.first_tree(run)
    invariant if are_bare {
      waiting.first_run == waiting.end_run
        and at <= size
        and lines.text() == exact_lines(all[..at], appraised)
    }

    end = at + names.runs[run].trees
    if is_written_bare(names, run) {
      if waiting.first_run < waiting.end_run {
        lines.add_text(plain_logs.text_in(waiting, survey, appraised))
      }

      (run_logs, run_marks) = (logs[at..end], marks[at..end])
      lines.add_run(
        cache.snippets,
        names,
        run,
        run_logs,
        run_marks,
        proof_only(trunks[at..end]),
        proof_only(appraised.saw),
      )
      proof lists_run(names, run, all, at, run_marks, trunks[at..end], appraised, end - at)
      (waiting.first_run, waiting.first_tree) = (run + 1, first + end)
    }

    (waiting.end_run, waiting.end_tree, at) = (run + 1, first + end, end)
  }

  if waiting.first_run < waiting.end_run {
    lines.add_text(plain_logs.text_in(waiting, survey, appraised))
  }

  lines.finish()
}

proof fn lists_run(
  names: Names,
  run: Size,
  all: [Noted],
  at: Int,
  marks: [Bool],
  trunks: [Trunk],
  appraised: Appraisal,
  count: Int,
) {
  decreases count
  require run < names.runs.size,
    0 <= at,
    0 <= count <= min(marks.size, trunks.size),
    at + count <= all.size
  require every i in 0..count {
    names.listed().get(names.first_tree(run) + i) == all[at + i].name
      and marks[i] == (height_of(all[at + i].tree) != 0)
      and trunks[i] == stand.completed(all[at + i].tree, appraised.estimates_cm)
  }

  claim exact_lines(all[..at + count], appraised)
    == exact_lines(all[..at], appraised)
      + log_lines.run_lines(names, run, marks, trunks, appraised.saw, count)

  if count > 0 {
    lists_run(names, run, all, at, marks, trunks, appraised, count - 1)
  }
}

// Whether a name, or the start of one, is letters and digits with single marks between them.
fn is_harmless(name: [u8]) -> Bool {
  var may_be_mark = false
  for byte in name {
    is_mark = byte is ' ' | '-' | '_' | '.'
    if not (if is_mark { may_be_mark } else { byte.is_letter() or byte.is_digit() }) {
      return false
    }

    may_be_mark = not is_mark
  }

  true
}

// Whether the run's rows get no quotes and no marks. Where that isn't obvious, the writer is asked.
fn is_written_bare(names: Names, run: Size) -> Bool {
  if is_harmless(names.prefix(run)) and is_harmless(names.owner(run)) { return true }
  row = NameRow { tree: names.tag(run, 0), owner: names.owner(run), log: 1 }
  sheet.text_of([row]) == "{row.tree},{row.owner},1\n"
}
