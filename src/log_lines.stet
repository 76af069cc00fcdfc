// Writes the lines of the list of logs by copying pieces of text that were made beforehand.
//
// Each piece is copied at a fixed size, and the next one overwrites what it didn't need.
import ./measurements { Packed }
import ./names { Names }
import ./prices { Money }
import ./saw { Logs, Saw }

// Some text, with at least one cell and the byte that ends it.
data Snippet<n> { bytes: [u8; n], size: u8 } where size <= n

fn Snippet.of<n>(text: Str) -> Snippet<n> {
  var bytes = [u8(0); n]
  bytes[..text.size].copy_from(text)
  Snippet { bytes, size: u8(text.size) }
}

// Returns where the text ends.
inline fn Snippet.write<n>(self, edit out: [u8], at: Size) -> Size {
  out[at..at + n].copy_from(@bytes)
  at + @size
}

// Millimeters as a cell of centimeters, with the size in the last byte. The lanes leave anything
// thicker to exact arithmetic.
const centimeters = List.filled_by(1 << 14, mm => {
  text = "{mm / 10}.{mm % 10},"
  text.bytes.load_le64_padded() | (u64(text.size) << 56)
})

inline fn write_centimeters(mm: i32, edit out: [u8], at: Size) -> Size {
  cell = centimeters[mm]
  out.store_le64(at, cell)
  at + Int(cell >> 56)
}

pub type Snippets {
  positions: List<Snippet<16>>,  // such as "2,422,400,"
  classes: List<Snippet<24>>,    // such as "18,1680.00" and a line feed
  class_by_grade: List<u32>,
}

pub fn Snippets.new(saw: Saw) -> Snippets {
  var classes = List<Snippet<24>>(), class_by_grade = List<u32>()
  for alike in saw.grades.chunks_by(grade => grade.class_cm) {
    class_by_grade.grow_by(alike.size, u32(classes.size))
    classes.push(Snippet.of<24>("{alike[0].class_cm},{Money.units(alike[0].price_units)}\n"))
  }

  positions = saw.positions.map(at => Snippet.of<16>("{at.number},{at.start_cm},{at.length_cm},"))
  Snippets { positions, classes, class_by_grade }
}

// What's written past the cells that a tree's lines share, at the most.
const tail_bytes = 64

// A list that's being written. The bytes past `size` are room for more.
pub type Lines {
  bytes: List<u8>,
  size: Size = 0,

  // The cells that the lines of the run in hand begin with, for an estimated tree and then for a
  // measured one, whose word is a letter shorter. Each is followed by spare bytes.
  heads: List<u8> = [],
}

pub fn Lines.new(expected_bytes: Size) -> Lines {
  var bytes = List<u8>()
  bytes.reserve_exact(expected_bytes)
  Lines { bytes }
}

pub fn Lines.finish(take self) -> List<u8> {
  var bytes = take @bytes
  bytes.truncate(@size)
  bytes
}

pub fn Lines.add_text(edit self, text: [u8]) {
  @bytes.truncate(@size)
  @bytes.extend(text)
  @size = @bytes.size
}

// Adds the logs of a run whose tag and owner need no quotes. `next` gives each of its trees, and
// whether it's measured. `exact` gives the lines of a tree that the lanes can't cut.
pub inline fn Lines.add_run(
  edit self,
  snippets: Snippets,
  saw: Saw,
  section: Names,
  run: Size,
  next: fn() -> (Packed, Bool),
  exact: fn(Size, Packed, Bool) -> Text,
) {
  (prefix, owner) = (section.prefix(run), section.owner(run))
  (first, digits) = (Int(section.runs[run].serial), Int(section.runs[run].digits))
  long_size = prefix.size + digits + owner.size + ",,estimated,".size
  stride = long_size + 64
  @heads.grow_to(2 * stride, 0)
  write_head(prefix, digits, owner, ",estimated,", edit @heads[..stride])
  write_head(prefix, digits, owner, ",measured,", edit @heads[stride..])

  kept = u32.max_value() <<% (8 * digits)
  for before in 0..Int(section.runs[run].trees) {
    (tree, is_measured) = next()
    head = @heads[stride * Int(is_measured)..][..stride]
    head_size = long_size - Int(is_measured)
    serial = (head.load_le32(prefix.size) & kept)
      | (names.serial_digits[first + before] >> (24 - 8 * digits))

    var at = @size
    is_cut = saw.cut(tree, logs => {
      // Growing a little at a time brings the bytes into the cache just before they're written.
      needed = at + 8 * (long_size + tail_bytes)
      if needed > @bytes.size { @bytes.grow_to(needed + 4096, 0) }
      at = write_logs(logs, snippets, head, head_size, prefix.size, serial, edit @bytes, at)
    })

    if is_cut { @size = at } else { @add_text(exact(before, tree, is_measured)) }
  }
}

// Leaves a gap for the serial number.
fn write_head(prefix: Str, digits: Size, owner: Str, source: Str, edit head: [u8]) {
  head[..prefix.size].copy_from(prefix)
  head[prefix.size + digits] = ','
  edit rest = head[prefix.size + digits + 1..]
  rest[..owner.size].copy_from(owner)
  rest[owner.size..][..source.size].copy_from(source)
}

inline fn write_logs(
  logs: Logs,
  snippets: Snippets,
  head: [u8],
  head_size: Size,
  serial_at: Size,
  serial: u32,
  edit out: [u8],
  from: Size,
) -> Size {
  var at = from, start = [u8(0); 64]
  for k in 0..64 { start[k] = head[k] }
  for log in 0..logs.count {
    for k in 0..64 { out[at + k] = start[k] }
    if head_size > 64 { out[at..at + head_size].copy_from(head[..head_size]) }
    out.store_le32(at + serial_at, serial)
    at = snippets.positions[logs.first_position + log].write(edit out, at + head_size)
    at = write_centimeters(logs.thin_end_mm[log], edit out, at)
    at = write_centimeters(logs.bow_mm[log], edit out, at)
    at = snippets.classes[snippets.class_by_grade[logs.grade[log]]].write(edit out, at)
  }

  at
}
