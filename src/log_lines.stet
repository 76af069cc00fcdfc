// Writes the lines of the list of logs by copying pieces of text that were made beforehand.
//
// A line is a head, which is its tree's name, and a tail, which depends only on the measurements.
// So trees that are alike can share their tails. Each piece is copied at a fixed size, and the next
// one overwrites what it didn't need.
import ./cutting { Piece }
import ./measurements { Packed }
import ./names { Names }
import ./prices { Money }
import ./saw { Felled, Position, Saw, lanes }

// Up to 31 bytes of text.
data Snippet { bytes: [u8; 32], size: u8 }

fn Snippet.of(text: Str) -> Snippet {
  var bytes = [u8(0); 32]
  bytes[..31][..text.size].copy_from(text)
  Snippet { bytes, size: u8(text.size) }
}

// Returns where the text ends.
inline fn Snippet.write(self, edit out: [u8], at: Size) -> Size {
  for i in 0..32 { out[at + i] = @bytes[i] }
  at + Int(@size & 31)
}

fn position_cells(at: Position) -> Text { "{at.number},{at.start_cm},{at.length_cm}," }
fn centimeters_cell(mm: Int) -> Text { "{mm / 10}.{mm % 10}," }
fn class_cells(class_cm: Int, price: Money) -> Text { "{class_cm},{price}\n" }

// The cell for each number of millimeters, with its size in the last byte. The lanes leave anything
// thicker to exact arithmetic.
const centimeters = List.filled_by(1 << 14, mm => {
  text = centimeters_cell(mm)
  text.bytes.load_le64_padded() | (u64(text.size) << 56)
})

inline fn write_centimeters(mm: i32, edit out: [u8], at: Size) -> Size {
  cell = centimeters[mm]
  out.store_le64(at, cell)
  at + Int((cell >> 56) & 7)
}

pub type Snippets { positions: List<Snippet>, grades: List<Snippet> }

pub fn Snippets.new(saw: Saw) -> Snippets {
  Snippets {
    positions: saw.positions.map(at => Snippet.of(position_cells(at))),
    grades: saw.grades.map(
      grade => Snippet.of(class_cells(grade.class_cm, Money.units(grade.price_units)))
    ),
  }
}

// No tail is longer than this, even with a thin end of 19 digits.
const max_tail_bytes = 64

// Room for a tail, and for all that's copied past its end.
const tail_room = 80

// The tails of a few thousand trees at most. Each tree has a byte for how many it has, and each
// tail a byte for its size.
pub type Tails { bytes: List<u8> = [], starts: List<u32> = [] }

// Cuts the trees that `tree_at` gives for `0..count`.
pub inline fn Tails.of(
  saw: Saw,
  snippets: Snippets,
  count: Size,
  tree_at: fn(Size) -> Packed,
) -> Tails {
  var tails = Tails {}, size: Size = 0
  tails.starts.reserve_exact(count)
  if count > 0 {
    var felled = saw.felled()
    for first in 0..count by lanes {
      filled = min(lanes, count - first)
      saw.cut_row(first, filled, tree_at, edit felled)
      size = tails.add_row(saw, snippets, felled, filled, size)
    }
  }

  tails.bytes.truncate(size)
  tails.bytes.grow_by(max_tail_bytes, 0)
  tails
}

// Writes from `start`, and returns where it ends.
simd fn Tails.add_row(
  edit self,
  saw: Saw,
  snippets: Snippets,
  felled: Felled,
  filled: Size,
  start: Size,
) -> Size {
  require filled <= lanes

  var at = start
  for k in 0..filled {
    if (felled.doubts >> k) & 1 == 1 {
      at = @add_exact(saw.exact_cut(felled.trees[k]).logs, at)
      continue
    }

    layers = felled.layers[..felled.counts[k]]
    needed = at + 1 + layers.size * tail_room
    if needed > @bytes.size { @bytes.grow_to(needed + 2048, 0) }
    @starts.push(u32(at))
    @bytes[at] = u8(layers.size)
    at += 1

    var position = Int(felled.rules[k])
    for layer in layers {
      edit tail = @bytes[at..at + tail_room]
      var end = snippets.positions[position].write(edit tail, 1)
      end = write_centimeters(layer.thin_end_mm[k], edit tail, end)
      end = write_centimeters(layer.bow_mm[k], edit tail, end)
      end = snippets.grades[layer.grade[k]].write(edit tail, end)
      tail[0] = u8(end - 1)
      (at, position) = (at + end, position + saw.stride)
    }
  }

  at
}

fn Tails.add_exact(edit self, logs: [Piece], start: Size) -> Size {
  @starts.push(u32(start))
  @bytes.truncate(start)
  @bytes.push(u8(logs.size))
  for i, log in logs {
    tail = position_cells(Position {
      number: i + 1,
      start_cm: log.start_cm,
      length_cm: log.length_cm,
    })
      + centimeters_cell(log.thin_end_mm)
      + centimeters_cell(log.bow_mm)
      + class_cells(log.class.diameter_cm, log.class.price)
    @bytes.push(u8(tail.size))
    @bytes.extend(tail)
  }

  @bytes.size
}

pub fn Tails.shrink_to_fit(edit self) { @bytes.shrink_to_fit() }

// One tree's tails, followed by spare bytes.
pub inline fn Tails.of_tree(self, tree: Size) -> [u8] { @bytes[@starts[tree]..] }

// A list that's being written. The bytes past `size` are room for more.
pub type Lines { bytes: List<u8>, size: Size = 0, heads: List<u8> = [] }

pub fn Lines.new(expected_bytes: Size) -> Lines {
  var bytes = List<u8>()
  bytes.reserve_exact(expected_bytes)
  Lines { bytes }
}

pub fn Lines.finish(take self) -> List<u8> {
  var bytes = take @bytes
  bytes.truncate(@size)
  bytes
}

pub fn Lines.add_text(edit self, text: [u8]) {
  @bytes.truncate(@size)
  @bytes.extend(text)
  @size = @bytes.size
}

// Adds a run whose tag and owner need no quotes. `logs` has its trees' tails, and `is_measured`
// their marks.
pub simd fn Lines.add_run(edit self, section: Names, run: Size, logs: [[u8]], is_measured: [Bool]) {
  require logs.size == is_measured.size

  // There's a head for an estimated tree, and then one for a measured tree, a letter shorter.
  (prefix, owner, digits) = (section.prefix(run), section.owner(run), Int(section.runs[run].digits))
  long_size = prefix.size + digits + owner.size + ",,estimated,".size
  @heads.grow_to(2 * (long_size + 64), 0)
  write_head(prefix, digits, owner, ",estimated,", edit @heads[..long_size])
  write_head(prefix, digits, owner, ",measured,", edit @heads[long_size + 64..])

  (kept, unused_bits) = (u32.max_value() <<% (8 * digits), 24 - 8 * digits)
  serials = names.serial_digits[Int(section.runs[run].serial)..][..logs.size]
  for tails in logs.first_items(trees_ahead) { prefetch(tails) }
  var at = @size
  for i, tails in logs {
    if i + trees_ahead < logs.size { prefetch(logs[i + trees_ahead]) }

    // Growing a little at a time brings the bytes into the cache just before they're written.
    needed = at + Int(tails[0]) * (long_size + max_tail_bytes) + 64
    if needed > @bytes.size { @bytes.grow_to(needed + 8192, 0) }

    head = @heads[(long_size + 64) * Int(is_measured[i])..][..long_size + 64]
    serial = (head.load_le32(prefix.size) & kept) | (serials[i] >> unused_bits)
    head_size = long_size - Int(is_measured[i])
    at += write_lines(head, head_size, prefix.size, serial, tails, edit @bytes[at..])
  }

  @size = at
}

const trees_ahead = 12

inline fn prefetch(tails: [u8]) {
  for line in 0..4 { tails.prefetch(64 * line) }
}

// Leaves a gap for the serial number.
fn write_head(prefix: Str, digits: Size, owner: Str, source: Str, edit head: [u8]) {
  head[..prefix.size].copy_from(prefix)
  head[prefix.size + digits] = ','
  edit rest = head[prefix.size + digits + 1..]
  rest[..owner.size].copy_from(owner)
  rest[owner.size..][..source.size].copy_from(source)
}

// Returns how much it wrote. Nearly every line can be copied in two pieces of a fixed size.
inline fn write_lines(
  head: [u8],
  head_size: Size,
  serial_at: Size,
  serial: u32,
  tails: [u8],
  edit out: [u8],
) -> Size {
  require serial_at < head_size, head_size + 64 <= head.size

  var at: Size = 0, from: Size = 1, left = Int(tails[0])
  if head_size <= 64 {
    var start = [u8(0); 64]
    for i in 0..64 { start[i] = head[i] }
    while left > 0 {
      tail = tails[from..from + 33]
      if tail[0] > 32 { break }
      edit line = out[at..at + 96]
      for i in 0..64 { line[i] = start[i] }
      line.store_le32(serial_at, serial)
      for i in 0..32 { line[head_size + i] = tail[1 + i] }
      (at, from, left) = (at + head_size + tail[0], from + 1 + tail[0], left - 1)
    }
  }

  if left == 0 { return at }
  at + write_long_lines(head[..head_size], serial_at, serial, tails[from..], left, edit out[at..])
}

fn write_long_lines(
  head: [u8],
  serial_at: Size,
  serial: u32,
  tails: [u8],
  count: Int,
  edit out: [u8],
) -> Size {
  var at: Size = 0, rest = tails
  for _ in 0..count {
    tail = rest[1..][..rest[0]]
    out[at..][..head.size].copy_from(head)
    out.store_le32(at + serial_at, serial)
    out[at + head.size..][..tail.size].copy_from(tail)
    (at, rest) = (at + head.size + tail.size, rest[1 + tail.size..])
  }

  at
}
