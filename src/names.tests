import sim

fn names_of(rows: [(Text, Text)]) -> Names {
  var names = Names.new()
  for (tag, owner) in rows { names.add(tag, owner) }
  names
}

fn Names.rows(self) -> List<(Text, Text)> {
  var rows = List<(Text, Text)>()
  for i, run in @runs {
    for before in 0..Int(run.trees) { rows.push((@tag(i, before), @owner(i))) }
  }

  rows
}

fn tagged(tags: Str) -> Names { names_of(tags.words().map(tag => (copy tag, copy "Ann"))) }

test "tags that count up are a run, until they gain a digit" {
  expect tagged("P4-8 P4-9 P4-10 P4-11 P4-12 P5-13").runs.map(run => run.trees) == [2, 3, 1]
  expect tagged("1998 1999 2000 2001 a a").runs.map(run => run.trees) == [2, 2, 1, 1]
}

test "a tag is found again inside another section's run" {
  expect may_repeat([tagged("a7 a8 a9"), tagged(each("a7", "a8", "a9", "a6 a7"))])
  expect not may_repeat([tagged("a7 a8 a9"), tagged("a6 a10 a08 a b8 8")])
}

// The tags often count up, and often come close to each other.
fn any_rows() -> List<(Text, Text)> {
  var rows = List<(Text, Text)>()
  for _ in 0..Sim.below(5) {
    prefix = sim.one_of(["", "1", "P1-", "P2-", "杉", "a long prefix 1", "a long prefix 2"])
    (first, width) = (sim.one_of([0, 5, 95, 995, 1995]) + Sim.below(8), Sim.below(5))
    for serial in first..first + Sim.below(7) {
      owner = if Sim.below(5) == 0 { "Bo" } else { "Ann" }
      rows.push((prefix + serial.zero_pad(width) + sim.one_of(["", "", "", "", "b"]), owner))
    }
  }

  rows
}

test "every tag and owner comes back, and only a repeated tag is reported" (_seed: u16) {
  (first, second) = (any_rows(), any_rows())
  expect names_of(first).rows() == first
  expect names_of(first).owners == Set.of(first.map(row => row.1)).keys()

  tags = (first + second).map(row => row.0)
  expect may_repeat([names_of(first), names_of(second)]) == (Set.of(tags).size < tags.size)
}
