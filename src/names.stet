// The tags and owners of some consecutive trees.
//
// Trees are mostly tagged in order, as P412-87, P412-88 and so on, so they're kept as runs. A tree
// that doesn't follow on from the last is a run of one.
part proofs/names

import parallel

pub const max_digits = 3
pub type Digits = u8 where it <= max_digits

// The three digits of each serial number, with the first in the lowest byte.
pub const serial_digits =
  List.filled_by(1000, n => u32.wrap(n.zero_pad(3).bytes.load_le64_padded()))

// Trees of one owner whose tags are a prefix and then `digits` digits, which count up from
// `serial`.
pub data Run {
  prefix_end: Size,  // in `Names.prefixes`, where it starts at the end of the last run's
  owner: u32,        // an index into `Names.owners`
  serial: u16,
  trees: u16,
  digits: Digits,
}

pub type Names {
  pub readonly runs: List<Run> = [],
  pub readonly owners: List<Text> = [],  // in the order of their first trees
  prefixes: Text = "",
  owner_numbers: Map<Text, u32> = Map(),
}

pub spec data Name { tag: List<u8>, owner: List<u8> }

// Each tree's tag and owner, which the runs stand for.
pub spec fn Names.listed(self) -> [Name] { list_runs(@runs, @prefixes.bytes, @owners) }

// How many trees come before this run.
pub spec fn Names.first_tree(self, run: Int) -> Int {
  require 0 <= run <= @runs.size

  @runs[..run].sum(each => Int(each.trees))
}

pub fn Names.size(self) -> Size {
  claim result == @listed().size

  @runs.sum(run => Int(run.trees))
}

pub fn Names.new() -> Names {
  claim result.is_sound() and result.listed().size == 0

  Names {}
}

pub fn Names.prefix(self, run: Size) -> Str {
  start = if run == 0 { 0 } else { @runs[run - 1].prefix_end }
  @prefixes[start..@runs[run].prefix_end]
}

// The tag of the tree that has `before` others before it in the run.
pub fn Names.tag(self, run: Size, before: Size) -> Text {
  claim result == name_in(@runs, run, before, @prefixes.bytes, @owners).tag

  (serial, digits) = (@runs[run].serial + before, @runs[run].digits)
  var tag: Text = @prefix(run)
  if digits >= 3 { tag.push('0' + u8(serial / 100 % 10)) }
  if digits >= 2 { tag.push('0' + u8(serial / 10 % 10)) }
  if digits >= 1 { tag.push('0' + u8(serial % 10)) }
  tag
}

pub fn Names.owner(self, run: Size) -> Str { @owners[@runs[run].owner] }

pub fn Names.add(edit self, tag: Str, owner: Str) {
  claim if (old self).is_sound() {
    @is_sound() and @listed() == (old self).listed() + [Name { tag: tag.bytes, owner: owner.bytes }]
  }

  (serial, digits) = serial_of(tag)
  prefix = tag[..tag.size - digits]
  var number: u32? = none
  if @runs.last() is some(last) and @owners[last.owner] == owner {
    number = last.owner
    if last.digits == digits
        and last.serial + last.trees == serial
        and @prefix(@runs.size - 1) == prefix {
      @add_followers(1)
      proof if (old self).is_sound() { follows_on(old self, self, tag.bytes, owner.bytes) }
      return
    }
  }

  known = number else @owner_numbers.get_or_insert(owner, u32(@owners.size))
  if known == @owners.size { @owners.push(owner) }
  @prefixes.add(prefix)
  @runs.push(Run { prefix_end: @prefixes.size, owner: known, serial, trees: 1, digits })
  proof if (old self).is_sound() { starts_a_run(old self, self, tag.bytes, owner.bytes) }
}

// The number that the tag ends with, and how many digits of it count.
inline fn serial_of(tag: [u8]) -> (u16, Digits) {
  claim result.1 <= tag.size and tag[tag.size - result.1..] == serial_text(result.0, result.1)

  var digits: Digits = 0, serial: u16 = 0, unit: u16 = 1
  while digits < min(tag.size, max_digits) and tag[tag.size - 1 - digits].is_digit() {
    serial += unit * u16(tag[tag.size - 1 - digits] - '0')
    (digits, unit) = (digits + 1, unit * 10)
  }

  (serial, digits)
}

// How many more trees the run has digits for.
pub fn Run.room(self) -> Int { 10.pow(@digits) - @serial - @trees }

// Adds the trees that come next in the last run.
pub fn Names.add_followers(edit self, count: Size) {
  require @runs.size > 0, count <= @runs[@runs.size - 1].room()

  @runs[@runs.size - 1].trees += u16(count)
}

// How far the names had got, for going back to.
pub type Mark { runs: Size, last_run: Run?, owners: Size }

pub fn Names.mark(self) -> Mark {
  Mark { runs: @runs.size, last_run: @runs.last(), owners: @owners.size }
}

pub fn Names.go_back(edit self, mark: Mark) {
  @runs.truncate(mark.runs)
  if mark.last_run is some(run) { @runs[mark.runs - 1] = run }
  @prefixes.truncate(mark.last_run?.prefix_end else 0)
  for owner in @owners.split_off(mark.owners) { _ = @owner_numbers.swap_remove(owner) }
}

// Frees what only adding needs. Owners that are added afterward may be listed twice.
pub fn Names.finish(edit self) {
  claim @listed() == (old self).listed()

  @owner_numbers = Map()
  @runs.shrink_to_fit()
}

// A tag's key is a hash of all but its serial number, plus that number, so a run's keys are a span.
data Span { first: Int, end: Int }

// Returns true if any tag is used twice. Otherwise it's false, unless two hashes of 62 bits
// collide.
pub fn may_repeat(sections: [Names]) -> Bool {
  var bounds: List<Int> = [0]
  for i, section in sections { bounds.push(bounds[i] + section.runs.size) }
  var spans = List.filled(bounds[sections.size], Span { first: 0, end: 0 })
  parallel.parts(edit spans, bounds, (i, edit part) => sections[i].write_spans(edit part))
  parallel.sort_by_int(edit spans, span => span.first)
  for i in 1..spans.size {
    if spans[i].first < spans[i - 1].end { return true }
  }

  false
}

fn Names.write_spans(self, edit spans: [Span]) {
  for i, run in @runs {
    prefix = @prefix(i)
    var hash = mix(u64(4 * prefix.size + run.digits))
    for word in prefix.bytes.chunks(8) { hash = mix(hash ^ word.load_le64_padded()) }
    first = Int(hash >> 2) + run.serial
    spans[i] = Span { first, end: first + run.trees }
  }
}

// SplitMix64's step.
fn mix(word: u64) -> u64 {
  var bits = word +% 0x9e37_79b9_7f4a_7c15
  bits = (bits ^ (bits >> 30)) *% 0xbf58_476d_1ce4_e5b9
  bits = (bits ^ (bits >> 27)) *% 0x94d0_49bb_1331_11eb
  bits ^ (bits >> 31)
}
