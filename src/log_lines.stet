// Writes the lines of the list of logs by copying pieces of text that were made beforehand.
//
// A line is a head, which is its tree's name, and a tail, which depends only on the measurements.
// So trees that are alike can share their tails. Each piece is copied at a fixed size, and the next
// one overwrites what it didn't need.
part proofs/tails, proofs/lines

import parallel
import ./cutting { Conditions, sale, start_of }
import ./measurements { Packed, as_trunk, is_tree }
import ./names as naming { Name, Names, serial_text }
import ./patterns { Pattern }
import ./sales { Sale }
import ./saw as sawing { Felled, Lane, Position, Saw, lanes }
import ./trees { Trunk }

// The tail of the line for each log that exact cutting gets from the tree.
pub spec fn tails_for(trunk: Trunk, saw: Saw) -> [List<u8>] {
  opaque
  pattern = saw.pattern_for(trunk)
  range_list(0, count_from(trunk, pattern, 0, saw.conditions))
    .map(below => tail_for(trunk, pattern, below, saw.conditions))
}

spec fn tail_for(trunk: Trunk, pattern: Pattern, below: Int, conditions: Conditions) -> [u8] {
  opaque
  length_cm = pattern.length_at(below) else return []
  sold = sale(trunk, pattern, below, conditions) else return []
  start_cm = start_of(pattern, below, conditions)
  position_text(below + 1, start_cm, length_cm)
    + centimeters_text(conditions.taper.exact_mm(trunk, start_cm + length_cm))
    + centimeters_text(cutting.bow_mm(trunk.bend_mm, length_cm))
    + sale_text(sold, conditions.has_costs())
}

// Up to 31 bytes of text.
type Snippet { bytes: [u8; 32], size: u8 } where size < 32

spec fn Snippet.text(self) -> [u8] { @bytes[..@size] }

fn Snippet.of(text: Str) -> Snippet {
  claim result.text() == text.bytes

  var bytes = [u8(0); 32]
  bytes[..text.size].copy_from(text)
  Snippet { bytes, size: u8(text.size) }
}

// Returns where the text ends.
inline fn Snippet.write(self, edit out: [u8], at: Size) -> Size {
  claim result <= out.size, out[..result] == (old out)[..at] + @text()

  for i in 0..32 { out[at + i] = @bytes[i] }
  at + Int(@size)
}

fn position_cells(at: Position) -> Text {
  claim result.bytes == position_text(at.number, at.start_cm, at.length_cm)

  "{at.number},{at.start_cm},{at.length_cm},"
}

fn centimeters_cell(mm: Int) -> Text {
  claim result.bytes == centimeters_text(mm)

  "{mm / 10}.{mm % 10},"
}

// These end the line, unless costs are given.
fn price_cells(sold: Sale, has_costs: Bool) -> Text {
  claim result.bytes == price_text(sold, has_costs)

  if has_costs { "{sold.class_cm},{sold.price}," } else { "{sold.class_cm},{sold.price}\n" }
}

fn hauling_cells(sold: Sale) -> Text {
  claim result.bytes == hauling_text(sold)

  "{sold.volume},{sold.hauling}\n"
}

// Up to 7 bytes of text, with their number in the last byte.
type Cell = [u8; 8]

spec fn text_in(cell: Cell) -> [u8] { cell[..Int(cell[7] & 7)] }

fn cell_of(text: Str) -> Cell {
  require text.size < 8
  claim text_in(result) == text.bytes

  var cell = [u8(0); 8]
  cell[..text.size].copy_from(text)
  cell[7] = u8(text.size)
  cell
}

inline fn write_cell(cell: Cell, edit out: [u8], at: Size) -> Size {
  claim result <= out.size, out[..result] == (old out)[..at] + text_in(cell)

  for i in 0..8 { out[at + i] = cell[i] }
  at + Int(cell[7] & 7)
}

// The lanes leave anything thicker than this to exact arithmetic.
const cell_count = 1 << 14

pub type Snippets {
  positions: List<Snippet>,
  prices: List<Snippet>,    // by grade
  haulings: List<Snippet>,  // by grade, or empty if no costs are given
  centimeters: List<Cell>,
  serials: List<u32>,
}
  claim every mm, cell in @centimeters { text_in(cell) == centimeters_text(mm) }
  claim every serial, digits in @serials { are_digits(digits, serial) }

spec fn Snippets.grade_text(self, grade: Int) -> [u8] {
  price = @prices.get(grade) else return []
  if @haulings.get(grade) is some(hauling) { price.text() + hauling.text() } else { price.text() }
}

pub spec fn Snippets.are_for(self, saw: Saw) -> Bool {
  @positions.size == saw.positions.size
    and @prices.size == saw.grades.size
    and @haulings.size == (if saw.conditions.has_costs() { saw.grades.size } else { 0 })
    and (every i, at in saw.positions {
      @positions[i].text() == position_text(at.number, at.start_cm, at.length_cm)
    })
    and every i, grade in saw.grades {
      @grade_text(i) == sale_text(grade, saw.conditions.has_costs())
    }
}

pub fn Snippets.new(saw: Saw) -> Snippets {
  claim result.are_for(saw)

  has_costs = saw.conditions.has_costs()
  Snippets {
    positions: saw.positions.map(at => Snippet.of(position_cells(at))),
    prices: parallel.map(saw.grades, grade => Snippet.of(price_cells(grade, has_costs))),
    haulings: if has_costs {
      parallel.map(saw.grades, grade => Snippet.of(hauling_cells(grade)))
    } else {
      []
    },
    centimeters: parallel.filled_by(cell_count, mm => cell_of(centimeters_cell(mm))),
    serials: List.filled_by(1000, serial => digits_of(serial)),
  }
}

// The three digits of a serial number, with the first in the lowest byte.
fn digits_of(serial: Size) -> u32 {
  claim are_digits(result, serial)

  0x30_3030 + u32(serial / 100 % 10) + 256 * u32(serial / 10 % 10) + 65_536 * u32(serial % 10)
}

// No tail is longer than this, even with a thin end of 19 digits.
const max_tail_bytes = 96

// Room for a tail, and for all that's copied past its end.
const tail_room = 96

// The tails of a few thousand trees at most. Each tree has a byte for how many it has, and each
// tail a byte for its size.
pub type Tails { bytes: List<u8> = [], starts: List<u32> = [] }

// Whether the bytes begin with the tree's tails.
pub spec fn are_tails(bytes: [u8], trunk: Trunk, saw: Saw) -> Bool {
  fits(tails_for(trunk, saw)) and packed(tails_for(trunk, saw)).is_prefix_of(bytes)
}

pub spec fn Tails.has(self, at: Int, trunk: Trunk, saw: Saw) -> Bool {
  start = @starts.get(at) else return false
  start <= @bytes.size and are_tails(@bytes[start..], trunk, saw)
}

// Cuts the trees that `tree_at` gives for `0..count`.
pub inline fn Tails.of(
  saw: Saw,
  snippets: Snippets,
  count: Size,
  tree_at: fn(Size) -> Packed,
) -> Tails {
  proved require snippets.are_for(saw)
  claim every i in 0..count {
    if is_tree(tree_at(i), saw.tallest_cm) { result.has(i, as_trunk(tree_at(i)), saw) }
  }

  if count == 0 { return Tails {} }
  var tails = Tails {}, size: Size = 0, felled = saw.felled(), first: Size = 0
  spec var done: [Packed] = []
  tails.starts.reserve_exact(count)
  while first < count {
    invariant felled.layers.size == saw.most_logs, done.size == first <= count
    invariant every i, tree in done { tree == tree_at(i) }
    invariant size <= tails.bytes.size, holds(tails.bytes[..size], tails.starts, done, saw)

    filled = min(lanes, count - first)
    saw.cut_row(first, filled, tree_at, edit felled)
    size = tails.add_row(saw, snippets, felled, filled, size, proof_only(done))
    prove every i in first..first + filled { felled.trees[i - first] == tree_at(i) }
    spec done = done + felled.trees[..filled]
    first += filled
  }

  spec written = tails.bytes[..size]
  tails.bytes.truncate(size)
  tails.bytes.grow_by(max_tail_bytes, 0)
  proof has_each(tails, written, done, saw)
  tails
}

// Writes from `start`, after the trees that are `done`, and returns where it ends.
simd fn Tails.add_row(
  edit self,
  saw: Saw,
  snippets: Snippets,
  felled: Felled,
  filled: Size,
  start: Size,
  done: ProofOnly<List<Packed>>,
) -> Size {
  require filled <= lanes
  proved require snippets.are_for(saw),
    start <= @bytes.size,
    holds(@bytes[..start], @starts, done, saw)
  proved require every k in 0..filled {
    if is_tree(felled.trees[k], saw.tallest_cm) and (felled.needs_exact >> k) & 1 == 0 {
      saw.has_cut(felled, k)
    }
  }

  claim result <= @bytes.size, holds(@bytes[..result], @starts, done + felled.trees[..filled], saw)

  var at = start
  for k in 0..filled {
    invariant at <= @bytes.size, holds(@bytes[..at], @starts, done + felled.trees[..k], saw)

    @starts.push(u32(at))
    at = if (felled.needs_exact >> k) & 1 == 1 {
      add_exact(saw, felled.trees[k], edit @bytes, at)
    } else {
      add_lane(saw, snippets, felled, k, edit @bytes, at)
    }
  }

  at
}

inline fn add_lane(
  saw: Saw,
  snippets: Snippets,
  felled: Felled,
  k: Lane,
  edit bytes: List<u8>,
  start: Size,
) -> Size {
  proved require snippets.are_for(saw), start <= bytes.size
  claim start <= result <= bytes.size, bytes[..start] == (old bytes)[..start]
  claim if saw.has_cut(felled, k) {
    are_tails(bytes[start..result], as_trunk(felled.trees[k]), saw)
  }

  layers = felled.layers[..felled.counts[k]]
  needed = start + 1 + layers.size * tail_room
  if needed > bytes.size { bytes.grow_to(needed + 2048, 0) }
  bytes[start] = u8(layers.size)

  var at = start + 1, position = Int(felled.rules[k])
  spec var texts: [List<u8>] = []
  for below, layer in layers {
    invariant position == below * saw.stride + felled.rules[k], texts.size == below, fits(texts)
    invariant start < at <= bytes.size,
      bytes[..at] == (old bytes)[..start] + [u8(layers.size)] + framed(texts)

    spec text = lane_text(saw, felled, k, below)
    size = write_tail(
      snippets,
      position,
      layer.thin_end_mm[k],
      layer.bow_mm[k],
      layer.grade[k],
      edit bytes[at..at + tail_room],
    )
    (at, position) = (at + size, position + saw.stride)
    spec texts = texts + [text]
  }

  proof if saw.has_cut(felled, k) { are_lane_tails(saw, felled, k, texts) }
  at
}

// Returns how much it wrote.
inline fn write_tail(
  snippets: Snippets,
  position: Int,
  thin_end_mm: i32,
  bow_mm: i32,
  grade: i32,
  edit tail: [u8],
) -> Size {
  claim 0 <= position < snippets.positions.size,
    0 <= grade < snippets.prices.size,
    0 < result <= min(tail.size, 256)
  claim tail[..result] == frame(
    snippets.positions[position].text()
      + centimeters_text(thin_end_mm)
      + centimeters_text(bow_mm)
      + snippets.grade_text(grade)
  )

  var end = snippets.positions[position].write(edit tail, 1)
  end = write_cell(snippets.centimeters[thin_end_mm], edit tail, end)
  end = write_cell(snippets.centimeters[bow_mm], edit tail, end)
  end = snippets.prices[grade].write(edit tail, end)
  if snippets.haulings.get(grade) is some(hauling) { end = hauling.write(edit tail, end) }
  tail[0] = u8(end - 1)
  end
}

fn add_exact(saw: Saw, tree: Packed, edit bytes: List<u8>, start: Size) -> Size {
  proved require start <= bytes.size
  claim start <= result <= bytes.size, bytes[..start] == (old bytes)[..start]
  claim are_tails(bytes[start..result], as_trunk(tree), saw)

  spec trunk = as_trunk(tree)
  logs = saw.exact_cut(tree).logs
  bytes.truncate(start)
  bytes.push(u8(logs.size))
  spec var texts: [List<u8>] = []
  for i, log in logs {
    invariant texts.size == i,
      fits(texts),
      bytes == (old bytes)[..start] + [u8(logs.size)] + framed(texts)

    var tail = position_cells(Position {
      number: i + 1,
      start_cm: log.start_cm,
      length_cm: log.length_cm,
    })
      + centimeters_cell(log.thin_end_mm)
      + centimeters_cell(log.bow_mm)
      + price_cells(log.sale, saw.conditions.has_costs())
    if saw.conditions.has_costs() { tail.add(hauling_cells(log.sale)) }
    bytes.push(u8(tail.size))
    bytes.extend(tail)
    proof unfold tail_for(trunk, saw.pattern_for(trunk), i, saw.conditions)
    spec texts = texts + [tail.bytes]
  }

  proof are_all_tails(saw, tree, texts)
  bytes.size
}

pub fn Tails.shrink_to_fit(edit self) { @bytes.shrink_to_fit() }

// One tree's tails, followed by spare bytes.
pub inline fn Tails.of_tree(self, tree: Size) -> [u8] { @bytes[@starts[tree]..] }

// A line for each log that exact cutting gets from the tree, with its name and its height's source.
pub spec fn lines_for(name: Name, is_measured: Bool, trunk: Trunk, saw: Saw) -> [u8] {
  opaque
  with_head(name.tag + after_tag(name.owner, is_measured), tails_for(trunk, saw))
}

spec fn after_tag(owner: [u8], is_measured: Bool) -> [u8] {
  [','] + owner + if is_measured { ",measured,".bytes } else { ",estimated,".bytes }
}

spec fn with_head(head: [u8], tails: [List<u8>]) -> [u8] { tails.flat_map(tail => head + tail) }

// A list that's being written. The bytes past `size` are room for more.
pub type Lines { bytes: List<u8>, size: Size = 0, heads: List<u8> = [] }
  claim @size <= @bytes.size

pub spec fn Lines.text(self) -> [u8] { @bytes[..@size] }

pub fn Lines.new(expected_bytes: Size) -> Lines {
  claim result.text().size == 0

  var bytes = List<u8>()
  bytes.reserve_exact(expected_bytes)
  Lines { bytes }
}

pub fn Lines.finish(take self) -> List<u8> {
  claim result == @text()

  var bytes = take @bytes
  bytes.truncate(@size)
  bytes
}

pub fn Lines.add_text(edit self, text: [u8]) {
  claim @text() == (old self).text() + text

  @bytes.truncate(@size)
  @bytes.extend(text)
  @size = @bytes.size
}

// Adds a run whose tag and owner need no quotes. `logs` has its trees' tails, and `is_measured`
// their marks.
pub simd fn Lines.add_run(
  edit self,
  snippets: Snippets,
  section: Names,
  run: Size,
  logs: [[u8]],
  is_measured: [Bool],
  trunks: ProofOnly<List<Trunk>>,
  saw: ProofOnly<Saw>,
) {
  require run < section.runs.size,
    logs.size == section.runs[run].trees,
    logs.size == is_measured.size
  proved require trunks.size == logs.size,
    every i, tails in logs { are_tails(tails, trunks[i], saw) }
  claim @text() == (old self).text() + run_lines(section, run, is_measured, trunks, saw, logs.size)

  // There's a head for an estimated tree, and then one for a measured tree, a letter shorter.
  (prefix, owner, digits) = (section.prefix(run), section.owner(run), Int(section.runs[run].digits))
  long_size = prefix.size + digits + owner.size + ",,estimated,".size
  @heads.grow_to(2 * (long_size + 64), 0)
  write_head(prefix, digits, owner, false, edit @heads[..long_size + 64])
  write_head(prefix, digits, owner, true, edit @heads[long_size + 64..][..long_size + 64])

  first_serial = Int(section.runs[run].serial)
  serials = snippets.serials[first_serial..][..logs.size]
  for tails in logs.first_items(trees_ahead) { prefetch(tails) }
  var at = @size
  for i, tails in logs {
    if i + trees_ahead < logs.size { prefetch(logs[i + trees_ahead]) }

    needed = at + Int(tails[0]) * (long_size + max_tail_bytes) + 64
    if needed > @bytes.size { @bytes.grow_to(needed + 8192, 0) }

    head = @heads[(long_size + 64) * Int(is_measured[i])..][..long_size + 64]
    serial = with_digits(head.load_le32(prefix.size), serials[i], digits)
    head_size = long_size - Int(is_measured[i])
    spec name = Name {
      tag: prefix.bytes + serial_text(first_serial + i, digits),
      owner: owner.bytes,
    }

    proof {
      fills_gap(
        head,
        prefix.bytes,
        digits,
        after_tag(owner.bytes, is_measured[i]),
        first_serial + i,
        serials[i],
        serial,
      )
      naming.finds_tree(section, run, i)
      prove section.listed()[section.first_tree(run) + i] == name
      unfold lines_for(name, is_measured[i], trunks[i], saw)
    }

    size = write_lines(
      head,
      head_size,
      prefix.size,
      serial,
      tails,
      edit @bytes[at..],
      proof_only(tails_for(trunks[i], saw)),
    )
    at += size
  }

  @size = at
}

const trees_ahead = 12

inline fn prefetch(tails: [u8]) {
  for line in 0..4 { tails.prefetch(64 * line) }
}

// Leaves a gap for the serial number.
fn write_head(prefix: Str, digits: Size, owner: Str, is_measured: Bool, edit head: [u8]) {
  claim is_head(head, prefix.bytes, digits, after_tag(owner.bytes, is_measured))

  source = if is_measured { ",measured," } else { ",estimated," }
  head[..prefix.size].copy_from(prefix)
  head[prefix.size + digits] = ','
  edit rest = head[prefix.size + digits + 1..]
  rest[..owner.size].copy_from(owner)
  rest[owner.size..][..source.size].copy_from(source)
}

// Puts the last `count` of a serial number's three digits at the start of four bytes.
inline fn with_digits(word: u32, digits: u32, count: Int) -> u32 {
  (word & (u32.max_value() <<% (8 * count))) | (digits >> (24 - 8 * count))
}

// Returns how much it wrote. Nearly every line can be copied in two or three pieces of a fixed
// size.
inline fn write_lines(
  head: [u8],
  head_size: Size,
  serial_at: Size,
  serial: u32,
  tails: [u8],
  edit out: [u8],
  texts: ProofOnly<List<List<u8>>>,
) -> Size {
  require serial_at + 4 <= head_size, head_size + 64 <= head.size
  spec whole = patched(head[..head_size], serial_at, serial)
  proved require fits(texts), packed(texts).is_prefix_of(tails)
  claim result <= out.size, out[..result] == with_head(whole, texts)

  var at: Size = 0, from: Size = 1, left = Int(tails[0])
  if head_size <= 64 {
    var start = [u8(0); 64]
    for i in 0..64 { start[i] = head[i] }
    while left > 0 {
      invariant 0 <= left <= texts.size, from == 1 + framed(texts[..texts.size - left]).size

      tail = tails[from..from + 65]
      if tail[0] > 64 { break }
      proof finds_frame(tails, texts, texts.size - left)
      write_short_line(start, head_size, serial_at, serial, tail, edit out[at..at + 128])
      (at, from, left) = (at + head_size + tail[0], from + 1 + tail[0], left - 1)
    }
  }

  if left == 0 { return at }
  write_long_lines(head[..head_size], serial_at, serial, tails, from, left, edit out, at, texts)
}

inline fn write_short_line(
  head: [u8; 64],
  head_size: Size,
  serial_at: Size,
  serial: u32,
  tail: [u8],
  edit line: [u8],
) {
  proved require serial_at + 4 <= head_size <= 64, tail.size == 65, tail[0] <= 64, line.size == 128
  claim line[..head_size + tail[0]]
    == patched(head[..head_size], serial_at, serial) + tail[1..1 + Int(tail[0])]

  for i in 0..64 { line[i] = head[i] }
  line.store_le32(serial_at, serial)
  for i in 0..32 { line[head_size + i] = tail[1 + i] }
  if tail[0] > 32 {
    for i in 32..64 { line[head_size + i] = tail[1 + i] }
  }
}

// Writes the last `count` lines, whose tails begin at `first`, and returns where they end.
fn write_long_lines(
  head: [u8],
  serial_at: Size,
  serial: u32,
  tails: [u8],
  first: Size,
  count: Int,
  edit out: [u8],
  start: Size,
  texts: ProofOnly<List<List<u8>>>,
) -> Size {
  require serial_at + 4 <= head.size
  spec whole = patched(head, serial_at, serial)
  proved require fits(texts), packed(texts).is_prefix_of(tails), 0 <= count <= texts.size
  proved require first == 1 + framed(texts[..texts.size - count]).size
  proved require start <= out.size, out[..start] == with_head(whole, texts[..texts.size - count])
  claim result <= out.size, out[..result] == with_head(whole, texts)

  var at = start, from = first
  for i in 0..count {
    invariant from == 1 + framed(texts[..texts.size - count + i]).size
    invariant at <= out.size, out[..at] == with_head(whole, texts[..texts.size - count + i])

    proof finds_frame(tails, texts, texts.size - count + i)
    tail = tails[from + 1..][..tails[from]]
    out[at..][..head.size].copy_from(head)
    out.store_le32(at + serial_at, serial)
    out[at + head.size..][..tail.size].copy_from(tail)
    (at, from) = (at + head.size + tail.size, from + 1 + tail.size)
  }

  at
}
