// What the runs stand for.
part of names

pub spec fn serial_text(serial: Int, digits: Int) -> [u8] {
  if serial < 0 or digits <= 0 { return [] }
  (hundreds, tens, ones) =
    (u8(48 + serial / 100 % 10), u8(48 + serial / 10 % 10), u8(48 + serial % 10))
  if digits == 1 { [ones] } else if digits == 2 { [tens, ones] } else { [hundreds, tens, ones] }
}

spec fn prefix_in(runs: [Run], run: Int, prefixes: [u8]) -> [u8] {
  require 0 <= run < runs.size

  (start, end) = (if run == 0 { 0 } else { runs[run - 1].prefix_end }, runs[run].prefix_end)
  if start <= end <= prefixes.size { prefixes[start..end] } else { [] }
}

spec fn name_in(runs: [Run], run: Int, before: Int, prefixes: [u8], owners: [Text]) -> Name {
  if not (0 <= run < runs.size) { return Name { tag: [], owner: [] } }
  Name {
    tag: prefix_in(runs, run, prefixes) + serial_text(runs[run].serial + before, runs[run].digits),
    owner: if runs[run].owner < owners.size { owners[runs[run].owner].bytes } else { [] },
  }
}

spec fn list_runs(runs: [Run], prefixes: [u8], owners: [Text]) -> [Name] {
  opaque

  claim result.size == runs.sum(run => Int(run.trees))

  last = runs.last() else return []
  list_runs(runs[..runs.size - 1], prefixes, owners) + range_list(0, last.trees)
    .map(before => name_in(runs, runs.size - 1, before, prefixes, owners))
}

// Whether the runs refer only to prefixes and owners that are there.
pub spec fn Names.is_sound(self) -> Bool {
  (@runs.last()?.prefix_end else 0) == @prefixes.size
    and (every run in @runs {
      run.prefix_end <= @prefixes.size and run.owner < @owners.size
    })
    and every owner, number in @owner_numbers { number < @owners.size and @owners[number] == owner }
}

proof fn lists_run(runs: [Run], prefixes: [u8], owners: [Text], run: Int, before: Int) {
  require 0 <= run < runs.size, 0 <= before < runs[run].trees

  spec at = runs[..run].sum(each => Int(each.trees)) + before
  claim 0 <= at < list_runs(runs, prefixes, owners).size
  claim list_runs(runs, prefixes, owners)[at] == name_in(runs, run, before, prefixes, owners)

  if run < runs.size - 1 {
    lists_run(runs[..runs.size - 1], prefixes, owners, run, before)
  }
}

// A run's trees are listed together.
pub proof fn finds_tree(names: Names, run: Int, before: Int) {
  require 0 <= run < names.runs.size, 0 <= before < names.runs[run].trees

  spec at = names.first_tree(run) + before
  claim 0 <= at < names.listed().size
  claim names.listed()[at] == name_in(names.runs, run, before, names.prefixes.bytes, names.owners)

  lists_run(names.runs, names.prefixes.bytes, names.owners, run, before)
}

proof fn lists_the_same(
  runs: [Run],
  prefixes: [u8],
  owners: [Text],
  more_prefixes: [u8],
  more_owners: [Text],
) {
  require every run in runs { run.prefix_end <= prefixes.size and run.owner < owners.size }
  require prefixes.is_prefix_of(more_prefixes), owners.is_prefix_of(more_owners)
  claim list_runs(runs, more_prefixes, more_owners) == list_runs(runs, prefixes, owners)

  unfold list_runs(runs, prefixes, owners)
  unfold list_runs(runs, more_prefixes, more_owners)
  if runs.size == 0 { return }
  lists_the_same(runs[..runs.size - 1], prefixes, owners, more_prefixes, more_owners)
}

proof fn starts_a_run(was: Names, now: Names, tag: [u8], owner: [u8]) {
  spec run = was.runs.size

  require was.is_sound(),
    now.runs.size == run + 1,
    now.runs[..run] == was.runs,
    now.runs[run].trees == 1
  require was.prefixes.bytes.is_prefix_of(now.prefixes.bytes), was.owners.is_prefix_of(now.owners)
  require name_in(now.runs, run, 0, now.prefixes.bytes, now.owners) == Name { tag, owner }

  claim now.listed() == was.listed() + [Name { tag, owner }]

  lists_the_same(was.runs, was.prefixes.bytes, was.owners, now.prefixes.bytes, now.owners)
}

proof fn follows_on(was: Names, now: Names, tag: [u8], owner: [u8]) {
  spec run = was.runs.size - 1

  require run >= 0, now.runs.size == run + 1, now.runs[..run] == was.runs[..run]
  require now.runs[run].trees == was.runs[run].trees + 1
  require Run { ..now.runs[run], trees: was.runs[run].trees } == was.runs[run]
  require now.prefixes == was.prefixes, now.owners == was.owners
  require name_in(was.runs, run, was.runs[run].trees, was.prefixes.bytes, was.owners)
    == Name { tag, owner }

  claim now.listed() == was.listed() + [Name { tag, owner }]

  unfold list_runs(was.runs, was.prefixes.bytes, was.owners)
  unfold list_runs(now.runs, now.prefixes.bytes, now.owners)
}
