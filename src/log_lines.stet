// Writes the lines of the list of logs by copying pieces of text that were made beforehand.
//
// Each piece is copied at a fixed size, and the next one overwrites what it didn't need.
import ./names { Names }
import ./prices { Money }
import ./saw { Felled, Saw }

// Up to 31 bytes of text, with their number in the last byte.
type Snippet = [u8; 32]

fn snippet(text: Str) -> Snippet {
  var bytes = [u8(0); 32]
  bytes[..31][..text.size].copy_from(text)
  bytes[31] = u8(text.size)
  bytes
}

// Returns where the text ends.
inline fn write_snippet(text: Snippet, edit out: [u8], at: Size) -> Size {
  for i in 0..32 { out[at + i] = text[i] }
  at + Int(text[31] & 31)
}

// Millimeters as a cell of centimeters, with the size in the last byte. The lanes leave anything
// thicker to exact arithmetic.
const centimeters = List.filled_by(1 << 14, mm => {
  text = "{mm / 10}.{mm % 10},"
  text.bytes.load_le64_padded() | (u64(text.size) << 56)
})

inline fn write_centimeters(mm: i32, edit out: [u8], at: Size) -> Size {
  cell = centimeters[mm]
  out.store_le64(at, cell)
  at + Int((cell >> 56) & 7)
}

pub type Snippets {
  positions: List<Snippet>,  // such as "2,422,400,"
  classes: List<Snippet>,    // such as "18,1680.00" and a line feed
  stride: Size,
}

pub fn Snippets.new(saw: Saw) -> Snippets {
  Snippets {
    positions: saw.positions.map(at => snippet("{at.number},{at.start_cm},{at.length_cm},")),
    classes: saw.grades.map(
      grade => snippet("{grade.class_cm},{Money.units(grade.price_units)}\n")
    ),
    stride: saw.stride,
  }
}

// What's written past the cells that a tree's lines share, at the most.
const tail_bytes = 80
const line_bytes = 64

// A list that's being written. The bytes past `size` are room for more.
pub type Lines {
  bytes: List<u8>,
  size: Size = 0,

  // The cells that the lines of the run in hand begin with, for an estimated tree and then for a
  // measured one, whose word is a letter shorter. Each is followed by spare bytes.
  heads: List<u8> = [],
  head_size: Size = 0,  // of the first
  serial_at: Size = 0,
  digits: names.Digits = 0,
}

pub fn Lines.new(expected_bytes: Size) -> Lines {
  var bytes = List<u8>()
  bytes.reserve_exact(expected_bytes)
  Lines { bytes }
}

pub fn Lines.finish(take self) -> List<u8> {
  var bytes = take @bytes
  bytes.truncate(@size)
  bytes
}

pub fn Lines.add_text(edit self, text: [u8]) {
  @bytes.truncate(@size)
  @bytes.extend(text)
  @size = @bytes.size
}

// Begins a run whose tag and owner need no quotes.
pub fn Lines.begin_run(edit self, section: Names, run: Size) {
  (prefix, owner, digits) = (section.prefix(run), section.owner(run), section.runs[run].digits)
  size = prefix.size + digits + owner.size + ",,estimated,".size
  @heads.grow_to(2 * (size + 64), 0)
  write_head(prefix, digits, owner, ",estimated,", edit @heads[..size])
  write_head(prefix, digits, owner, ",measured,", edit @heads[size + 64..])
  (@head_size, @serial_at, @digits) = (size, prefix.size, digits)
}

// Adds the logs of some lanes, whose trees are in the run in hand and aren't in doubt. `marks` has
// a bit for each lane that's measured.
pub simd fn Lines.add_trees(
  edit self,
  snippets: Snippets,
  felled: Felled,
  marks: u32,
  from: Size,
  to: Size,
  first_serial: Size,
) {
  require from <= to <= saw.lanes

  // Growing a little at a time brings the bytes into the cache just before they're written.
  (long_size, serial_at) = (@head_size, @serial_at)
  @bytes.grow_to(@size + (to - from) * felled.depth * (long_size + tail_bytes) + line_bytes, 0)

  (kept, unused_bits) = (u32.max_value() <<% (8 * Int(@digits)), 24 - 8 * Int(@digits))
  var at = @size
  edit out = @bytes[..]
  for k in from..to {
    is_measured = Int((marks >> k) & 1)
    head = @heads[(long_size + 64) * is_measured..][..long_size + 64]
    head_size = long_size - is_measured
    serial = (head.load_le32(serial_at) & kept)
      | (names.serial_digits[first_serial + k - from] >> unused_bits)
    var start = [u8(0); 64], position = Int(felled.rules[k])
    for i in 0..64 { start[i] = head[i] }
    for layer in felled.layers[..felled.counts[k]] {
      edit line = out[at..at + line_bytes]
      for i in 0..64 { line[i] = start[i] }
      if head_size > 64 { out[at..at + head_size].copy_from(head[..head_size]) }
      out.store_le32(at + serial_at, serial)

      at += head_size
      edit tail = out[at..at + tail_bytes]
      var end = write_snippet(snippets.positions[position], edit tail, 0)
      end = write_centimeters(layer.thin_end_mm[k], edit tail, end)
      end = write_centimeters(layer.bow_mm[k], edit tail, end)
      at += write_snippet(snippets.classes[layer.grade[k]], edit tail, end)
      position += snippets.stride
    }
  }

  @size = at
}

// Leaves a gap for the serial number.
fn write_head(prefix: Str, digits: Size, owner: Str, source: Str, edit head: [u8]) {
  head[..prefix.size].copy_from(prefix)
  head[prefix.size + digits] = ','
  edit rest = head[prefix.size + digits + 1..]
  rest[..owner.size].copy_from(owner)
  rest[owner.size..][..source.size].copy_from(source)
}
