// How the pieces of a line fit together.
part of log_lines

// The lines for the first few trees of a run.
pub spec fn run_lines(
  section: Names,
  run: Int,
  is_measured: [Bool],
  trunks: [Trunk],
  saw: Saw,
  count: Int,
) -> [u8] {
  if not (0 <= run < section.runs.size and 0 < count <= min(is_measured.size, trunks.size)) {
    return []
  }

  name = section.listed().get(section.first_tree(run) + count - 1) else return []
  run_lines(section, run, is_measured, trunks, saw, count - 1)
    + lines_for(name, is_measured[count - 1], trunks[count - 1], saw)
}

spec fn bytes_in(word: u32) -> [u8] {
  [u8(word % 256), u8(word / 256 % 256), u8(word / 65_536 % 256), u8(word / 16_777_216)]
}

spec fn are_digits(word: u32, serial: Int) -> Bool {
  bytes_in(word) == serial_text(serial, 3) + [0]
}

spec fn patched(head: [u8], at: Int, word: u32) -> [u8] {
  if 0 <= at <= head.size - 4 { head[..at] + bytes_in(word) + head[at + 4..] } else { head }
}

spec fn is_head(head: [u8], prefix: [u8], digits: Int, rest: [u8]) -> Bool {
  digits >= 0
    and prefix.size + digits + rest.size <= head.size
    and head[..prefix.size] == prefix
    and head[prefix.size + digits..prefix.size + digits + rest.size] == rest
}

proof fn places_digits(word: u32, digits: u32, count: Int) {
  require 0 <= count <= 3, bytes_in(digits)[3] == 0
  claim every i in 0..4 {
    bytes_in(with_digits(word, digits, count))[i]
      == if i < count { bytes_in(digits)[3 - count + i] } else { bytes_in(word)[i] }
  } by {
    cases count, i
  }
}

proof fn fills_gap(
  head: [u8],
  prefix: [u8],
  count: Int,
  rest: [u8],
  serial: Int,
  digits: u32,
  word: u32,
) {
  require is_head(head, prefix, count, rest),
    rest.size >= 4,
    count <= 3,
    serial >= 0,
    are_digits(digits, serial)
  require word == with_digits(head.load_le32(prefix.size), digits, count)
  claim patched(head[..prefix.size + count + rest.size], prefix.size, word)
    == prefix + serial_text(serial, count) + rest

  at = prefix.size
  prove bytes_in(head.load_le32(at)) == head[at..at + 4]
  places_digits(head.load_le32(at), digits, count)
}

proof fn finds_frame(tails: [u8], texts: [List<u8>], n: Int) {
  require fits(texts), packed(texts).is_prefix_of(tails), 0 <= n < texts.size

  spec from = 1 + framed(texts[..n]).size
  claim from + 1 + texts[n].size <= tails.size, tails[from] == texts[n].size
  claim tails[from + 1..from + 1 + texts[n].size] == texts[n]
  claim framed(texts[..n + 1]).size == from + texts[n].size
}
