// Reads rows of trees in vector lanes, if they're written in the usual way: with no quotes, no
// spaces around a cell, and numbers such as 30, 30.5 or 20.75. It leaves all else to the plain
// reader, including every mistake but the ones that `Stand.of_sections` looks for.
part standard_rows

import csv
import masks
import unicode
import ./input
import ./measurements { Packed }
import ./names { Names, Run }
import ./stand { Draft }
import ./trees { breast_height_cm, max_diameter_cm, max_height_cm }

// A buffer's text is between these margins, which loads may stray into. The byte before the text
// has to be a line feed.
pub const margin = 64
pub const buffer_bytes = (1 << 16) + margin
pub const max_text_end = (1 << 16) - margin

// The most text to scan at once, which keeps the work in the first cache.
pub const batch_bytes = 8192

const lanes = 16

// The shortest row is "a,b,1,,0" and a line feed.
const max_rows = batch_bytes / 9

type Column = Int where 0 <= it < batch_bytes

// Where the cells are in a row. A CR ends a cell as a comma does, so it adds an empty column.
pub type Layout {
  columns: Column,
  has_cr: Bool,
  tree: Column,
  owner: Column,
  diameter: Column,
  height: Column,
  bend: Column,
}

// `header` is the first line, with its ending. Returns none if it isn't a good header by itself.
pub fn Layout.of(header: Str) -> Layout? {
  [headings] = (csv.rows(header, ',') catch _ { return none }) else return none
  if headings.any(heading => heading.has('\r')) { return none }
  names = headings.map(heading => input.column_name(heading))
  has_cr = header.ends_with("\r\n")
  Layout {
    columns: try Column.of(names.size + Int(has_cr)),
    has_cr,
    tree: try only_column(names, "tree"),
    owner: try only_column(names, "owner"),
    diameter: try only_column(names, "diameter_cm"),
    height: try only_column(names, "height_m"),
    bend: try only_column(names, "bend_cm"),
  }
}

// Returns none unless exactly one column has this name.
fn only_column(names: [Text], wanted: Str) -> Column? {
  if names.count(name => name == wanted) > 1 { return none }
  Column.of(try names.find(wanted))
}

// Whether it has just the five columns, in the order that the README gives.
fn Layout.is_standard(self) -> Bool {
  (@tree, @owner, @diameter, @height, @bend, @columns - Int(@has_cr)) == (0, 1, 2, 3, 4, 5)
}

// The last eight bytes of each row's numbers.
data Words { diameters: List<u64>, heights: List<u64>, bends: List<u64> }

// `ends` has where each cell ends, or each line, after the line feed before the text.
pub type Scanner { layout: Layout, ends: List<u16>, words: Words }

pub fn Scanner.new(layout: Layout) -> Scanner {
  zeros = List.filled(max_rows + lanes, u64(0))
  words = Words { diameters: zeros, heights: zeros, bends: zeros }
  Scanner { layout, ends: List.filled(batch_bytes + 128, 0), words }
}

// Adds the rows in `buffer[from..to]`, which ends with a line feed. Returns false, and adds none of
// them, unless they're all good and usual.
pub fn Scanner.scan(edit self, buffer: [u8], from: Size, to: Size, edit draft: Draft) -> Bool {
  require buffer.size == buffer_bytes, margin <= from < to <= max_text_end

  if to - from > batch_bytes { return false }
  mark = draft.names.mark()
  found = if @layout.is_standard() {
    @split_by_lines(buffer, from, to, edit draft.names)
  } else {
    @split_by_cells(buffer, from, to, edit draft.names)
  }

  // The trees replace the diameters.
  if found is some(rows) and convert(rows, edit @words.diameters, @words.heights, @words.bends) {
    draft.trees.extend(@words.diameters[..rows])
    return true
  }

  draft.names.go_back(mark)
  false
}

// Adds the names and collects the numbers' words, in any layout. Returns the number of rows.
fn Scanner.split_by_cells(
  edit self,
  buffer: [u8],
  from: Size,
  to: Size,
  edit names: Names,
) -> Size? {
  found = find_ends(buffer, from, to, edit @ends)
  rows = found.line_feeds
  if found.has_quote or rows > max_rows or found.cells != rows * @layout.columns { return none }
  if found.returns != if @layout.has_cr { rows } else { 0 } { return none }
  if not found.is_ascii and buffer[from..to].utf8() is none { return none }
  if not gather(
    @layout,
    buffer,
    @ends,
    edit @words.diameters[..rows],
    edit @words.heights[..rows],
    edit @words.bends[..rows],
  ) {
    return none
  }

  if add_names(@layout, buffer, @ends, rows, edit names) { rows } else { none }
}

data Found { cells: Int, line_feeds: Int, returns: Int, has_quote: Bool, is_ascii: Bool }

simd fn find_ends(buffer: [u8], from: Size, to: Size, edit ends: [u16]) -> Found {
  require buffer.size == buffer_bytes, 0 < from < to <= max_text_end

  ends[0] = u16(from - 1)
  var cells: Size = 0, line_feeds = 0, returns = 0, quotes: u64 = 0, high: u64 = 0
  for at in from..to by 64 {
    var block = [u8(0); 64]
    for k in 0..64 { block[k] = buffer[at + k] }
    inside = u64.max_value() >> max(at + 64 - to, 0)
    feeds = masks.bitmask_x64(k => block[k] == '\n') & inside
    crs = masks.bitmask_x64(k => block[k] == '\r') & inside
    quotes |= masks.bitmask_x64(k => block[k] == '"') & inside
    high |= masks.bitmask_x64(k => block[k] >= 128)
    line_feeds += feeds.count_ones()
    returns += crs.count_ones()

    // Writing a fixed number of ends, of which some mean nothing, saves a guess at how many.
    var left = (masks.bitmask_x64(k => block[k] == ',') & inside) | feeds | crs
    count = left.count_ones()
    edit room = ends[cells + 1..cells + 65]
    for group in 0..4 {
      for i in 0..14 {
        room[14 * group + i] = u16.wrap(at + left.trailing_zeros())
        left &= left -% 1
      }

      if left == 0 { break }
    }

    // More cells than that can't be usual rows, and leave the count wrong.
    if left != 0 { quotes = 1 }
    cells += count
  }

  Found { cells, line_feeds, returns, has_quote: quotes != 0, is_ascii: high == 0 }
}

// Collects the numbers' bytes. Returns false unless each row's last cell ends its line.
fn gather(
  layout: Layout,
  buffer: [u8],
  ends: [u16],
  edit diameters: [u64],
  edit heights: [u64],
  edit bends: [u64],
) -> Bool {
  require buffer.size == buffer_bytes, heights.size == diameters.size, bends.size == diameters.size

  (ending, compared) = if layout.has_cr {
    (u16(0x0a0d), u16(0xffff))
  } else {
    (u16(0x0a00), u16(0xff00))
  }

  var wrong: u16 = 0, at = 1
  for row in 0..diameters.size {
    diameters[row] = buffer.load_le64(Int(ends[at + layout.diameter]) - 8)
    heights[row] = buffer.load_le64(Int(ends[at + layout.height]) - 8)
    bends[row] = buffer.load_le64(Int(ends[at + layout.bend]) - 8)
    at += layout.columns
    wrong |= buffer.load_le16(Int(ends[at - 1]) - 1) ^ ending
  }

  wrong & compared == 0
}

// What these are after the XOR that turns digits into their values.
const point: u32 = 0x1e
const comma: u32 = 0x1c
const line_feed: u32 = 0x3a

// Stands for a number that isn't usual, and is beyond every range.
const unusual: u32 = 1 << 20

// Reads the cell that ends with this word, if it's one to three digits, and then perhaps a point
// and one or two more. Returns it in tenths, and the digit for the hundredths.
inline fn number(word: u64) -> (u32, u32) {
  (low, high) = (u32.wrap(word) ^ 0x3030_3030, u32.wrap(word >> 32) ^ 0x3030_3030)
  (last, second_last) = (high >> 24, (high >> 16) & 255)
  (has_one, has_two) = (second_last == point, (second_last < 10) & ((high >> 8) & 255 == point))
  whole = if has_one {
    (high <<% 16) | (low >> 16)
  } else if has_two {
    (high <<% 24) | (low >> 8)
  } else {
    high
  }

  tenths = if has_one { last } else if has_two { second_last } else { 0 }
  hundredths = if has_one { 0 } else if has_two { last } else { 0 }

  (ones, tens, hundreds) = (whole >> 24, (whole >> 16) & 255, (whole >> 8) & 255)
  has_tens = tens < 10
  has_hundreds = has_tens & (hundreds < 10)
  before = if has_hundreds { whole & 255 } else if has_tens { hundreds } else { tens }
  is_usual = (max(ones, max(tenths, hundredths)) < 10) & ((before == comma) | (before == line_feed))
  value = tenths
    + 10 * ones
    + (if has_tens { 100 * tens } else { 0 })
    + (if has_hundreds { 1000 * hundreds } else { 0 })
  (if is_usual { value } else { unusual }, hundredths)
}

// Replaces each diameter's bytes with its tree. Returns false if any number is unusual or out of
// range.
simd fn convert(rows: Size, edit diameters: [u64], heights: [u64], bends: [u64]) -> Bool {
  require rows <= max_rows, diameters.size == max_rows + lanes
  require heights.size == diameters.size, bends.size == diameters.size

  var wrong: u16 = 0
  for at in 0..rows by lanes {
    var trees = [u64(0); lanes], faults = [u32(0); lanes]
    for k in 0..lanes {
      (diameter_mm, diameter_rest) = number(diameters[at + k])
      (bend_mm, bend_rest) = number(bends[at + k])
      (height_dm, height_rest) = number(heights[at + k])
      last = u32.wrap(heights[at + k] >> 56)
      is_empty = (last == ',') | (last == '\n')
      height_cm = if is_empty { 0 } else { 10 * height_dm + height_rest }
      is_good = (diameter_mm -% 1 < 10 * max_diameter_cm)
        & (bend_mm <= 1000)
        & (is_empty | (height_cm -% (breast_height_cm + 1) < max_height_cm - breast_height_cm))
      faults[k] = diameter_rest | bend_rest | if is_good { 0 } else { 1 }
      trees[k] = measurements.pack(u64(diameter_mm), u64(bend_mm), u64(height_cm))
    }

    for k in 0..lanes { diameters[at + k] = trees[k] }
    wrong |= masks.bitmask_x16(k => faults[k] != 0) & (0xffff >> max(at + lanes - rows, 0))
  }

  wrong == 0
}

inline fn cell(buffer: [u8], ends: [u16], at: Size) -> [u8] {
  buffer[Int(ends[at]) + 1..Int(ends[at + 1])]
}

// Returns none if the cell is empty, or has something to trim.
fn name_in(cell: [u8]) -> Str? {
  name = try cell.utf8()
  if name.is_empty() or unicode.trim(name).size < name.size { none } else { name }
}

fn add_names(layout: Layout, buffer: [u8], ends: [u16], rows: Size, edit names: Names) -> Bool {
  var row = 0
  while row < rows {
    at = row * layout.columns
    tag = name_in(cell(buffer, ends, at + layout.tree)) else return false
    owner = name_in(cell(buffer, ends, at + layout.owner)) else return false
    names.add(tag, owner)
    row += 1

    // Once two trees are in order, many more probably are.
    run = names.runs[names.runs.size - 1]
    if run.trees > 1 and tag.size < 64 and owner.size < 64 {
      followers = count_followers(layout, buffer, ends[at..], run, min(rows - row, run.room()))
      names.add_followers(followers)
      row += followers
    }
  }

  true
}

// Counts the rows after the first that continue its run, up to `most`. Each cell is compared along
// with the byte that ends it, which tests its length too.
simd fn count_followers(layout: Layout, buffer: [u8], ends: [u16], run: Run, most: Size) -> Size {
  require buffer.size == buffer_bytes

  (tag, owner) = (cell(buffer, ends, layout.tree), cell(buffer, ends, layout.owner))
  var first_tag = [u8(0); 64], first_owner = [u8(0); 64]
  for k in 0..64 { first_tag[k] = buffer[Int(ends[layout.tree]) + 1 + k] }
  for k in 0..64 { first_owner[k] = buffer[Int(ends[layout.owner]) + 1 + k] }

  prefix_size = u8(tag.size - run.digits)
  serial_mask = (u32(1) << (8 * Int(run.digits))) - 1
  tag_mask = ((u64(1) << Int(prefix_size)) - 1) | (u64(1) << tag.size)
  owner_mask = u64.max_value() >> (63 - owner.size)
  unused_bits = 8 * (names.max_digits - Int(run.digits))
  var at: Size = 0
  for count, digits in names.serial_digits[Int(run.serial + run.trees)..][..most] {
    at += layout.columns
    (tag_at, owner_at) = (Int(ends[at + layout.tree]) + 1, Int(ends[at + layout.owner]) + 1)
    differences = (masks.bitmask_x64(k => buffer[tag_at + k] != first_tag[k]) & tag_mask)
      | (masks.bitmask_x64(k => buffer[owner_at + k] != first_owner[k]) & owner_mask)
      | u64((buffer.load_le32(tag_at + prefix_size) & serial_mask) ^ (digits >> unused_bits))
    if differences != 0 { return count }
  }

  most
}
