// Splits rows whose columns are in the standard order, in half the time that any order takes. A row
// that continues a run begins just as the last one did, so only two commas have to be found.
part of scanner

// As `split_by_cells` does. A quote or a CR among the numbers is left for `convert` to refuse.
fn Scanner.split_by_lines(
  edit self,
  buffer: [u8],
  from: Size,
  to: Size,
  edit names: Names,
) -> Size? {
  rows = find_line_ends(buffer, from, to, edit @ends)
  if rows > max_rows { return none }

  var row: Size = 0
  while row < rows {
    line = cell(buffer, @ends, row)
    (tag, rest) = line.cut(',')
    owner = (try rest).cut(',').0
    head_size = tag.size + owner.size + 2
    if head_size > line.size or line[..head_size].find_in(quote_or_cr) is not none { return none }
    names.add(try name_in(tag), try name_in(owner))

    run = names.runs[names.runs.size - 1]
    most = if head_size <= 64 { min(rows - row, 1 + run.room()) } else { 1 }
    head = Head { size: head_size, tag_size: tag.size, run, has_cr: @layout.has_cr }
    count = follow(
      buffer,
      @ends[row..],
      head,
      edit @words.diameters[row..row + most],
      edit @words.heights[row..row + most],
      edit @words.bends[row..row + most],
    )
    if count == 0 { return none }
    names.add_followers(count - 1)
    row += count
  }

  rows
}

const quote_or_cr = ascii_set("\"\r")

// Returns the number of lines.
simd fn find_line_ends(buffer: [u8], from: Size, to: Size, edit ends: [u16]) -> Size {
  require buffer.size == buffer_bytes, 0 < from < to <= max_text_end

  ends[0] = u16(from - 1)
  var lines: Size = 0
  for at in from..to by 64 {
    inside = u64.max_value() >> max(at + 64 - to, 0)
    var left = masks.bitmask_x64(k => buffer[at + k] == '\n') & inside
    count = left.count_ones()

    // Writing a fixed number of ends, of which some mean nothing, saves a guess at how many.
    var next = lines + 1
    loop {
      edit room = ends[next..next + 3]
      for i in 0..3 {
        room[i] = u16.wrap(at + left.trailing_zeros())
        left &= left -% 1
      }

      if left == 0 { break }
      next += 3
    }

    lines += count
  }

  lines
}

// The tag and the owner, with their commas, of a row that's the last of `run` so far.
data Head { size: Size, tag_size: Size, run: Run, has_cr: Bool }

// Collects the words of the first row, and of those after it that continue its run, as far as
// there's room. Returns how many rows that is.
simd fn follow(
  buffer: [u8],
  ends: [u16],
  head: Head,
  edit diameters: [u64],
  edit heights: [u64],
  edit bends: [u64],
) -> Size {
  require buffer.size == buffer_bytes, heights.size == diameters.size, bends.size == diameters.size
  require ends.size > diameters.size

  var first = [u8(0); 64]
  for k in 0..64 { first[k] = buffer[Int(ends[0]) + 1 + k] }

  digits = Int(head.run.digits)
  (size, serial_at) = (Int(u16(head.size)), Int(u16(head.tag_size - digits)))
  serial_bytes = if serial_at < 64 { ((u64(1) << digits) - 1) <<% serial_at } else { 0 }
  fixed = (u64.max_value() >> max(64 - size, 0)) & ~serial_bytes
  (serial_mask, unused_bits) = ((u32(1) << (8 * digits)) - 1, 8 * (names.max_digits - digits))
  serials = names.serial_digits[Int(head.run.serial + head.run.trees) - 1..][..diameters.size]
  (cr_size, cr_mask) = if head.has_cr { (1, u8(255)) } else { (0, u8(0)) }

  for row, serial in serials {
    (start, end) = (Int(ends[row]) + 1, Int(ends[row + 1]) - cr_size)
    numbers = start + size
    if numbers > end or end - numbers > 31 { return row }
    commas = masks.bitmask_x32(k => buffer[numbers + k] == ',') & ((u32(1) << (end - numbers)) - 1)
    differences = (masks.bitmask_x64(k => buffer[start + k] != first[k]) & fixed)
      | u64((buffer.load_le32(start + serial_at) & serial_mask) ^ (serial >> unused_bits))
      | u64((buffer[end] ^ '\r') & cr_mask)
    if differences != 0 or commas.count_ones() != 2 { return row }

    diameters[row] = buffer.load_le64(numbers + commas.trailing_zeros() - 8)
    heights[row] = buffer.load_le64(numbers + (commas & (commas -% 1)).trailing_zeros() - 8)
    bends[row] = buffer.load_le64(end - 8)
  }

  serials.size
}
