// What the bytes of some tails hold.
part of log_lines

spec fn position_text(number: Int, start_cm: Int, length_cm: Int) -> [u8] {
  signed_decimal(number)
    + [',']
    + signed_decimal(start_cm)
    + [',']
    + signed_decimal(length_cm)
    + [',']
}

spec fn centimeters_text(mm: Int) -> [u8] {
  signed_decimal(mm / 10) + ['.'] + signed_decimal(mm % 10) + [',']
}

spec fn price_text(sold: Sale, has_costs: Bool) -> [u8] {
  signed_decimal(sold.class_cm)
    + [',']
    + "{sold.price}".bytes
    + if has_costs { [','] } else { ['\n'] }
}

spec fn hauling_text(sold: Sale) -> [u8] {
  "{sold.volume}".bytes + [','] + "{sold.hauling}".bytes + ['\n']
}

spec fn sale_text(sold: Sale, has_costs: Bool) -> [u8] {
  opaque
  if has_costs { price_text(sold, true) + hauling_text(sold) } else { price_text(sold, false) }
}

// How many logs exact cutting gets, if it gets at least `below`.
spec fn count_from(trunk: Trunk, pattern: Pattern, below: Int, conditions: Conditions) -> Int {
  opaque

  decreases trunk.height_cm - start_of(pattern, below, conditions)
  claim result >= below

  if sale(trunk, pattern, below, conditions) is none { return below }
  count_from(trunk, pattern, below + 1, conditions)
}

proof fn counts_logs(
  trunk: Trunk,
  pattern: Pattern,
  below: Int,
  count: Int,
  conditions: Conditions,
) {
  decreases count - below
  require below <= count, sale(trunk, pattern, count, conditions) is none
  require every i in below..count { sale(trunk, pattern, i, conditions) is not none }
  claim count_from(trunk, pattern, below, conditions) == count

  if below < count { counts_logs(trunk, pattern, below + 1, count, conditions) }
}

spec fn fits(texts: [List<u8>]) -> Bool {
  texts.size < 256 and every text in texts { text.size < 256 }
}

spec fn frame(text: [u8]) -> [u8] { [u8(text.size % 256)] + text }
spec fn framed(texts: [List<u8>]) -> [u8] { texts.flat_map(text => frame(text)) }
spec fn packed(texts: [List<u8>]) -> [u8] { [u8(texts.size % 256)] + framed(texts) }

spec fn holds(bytes: [u8], starts: [u32], trees: [Packed], saw: Saw) -> Bool {
  opaque

  claim if starts.size == 0 and trees.size == 0 { result }

  starts.size == trees.size and every i, tree in trees {
    not is_tree(tree, saw.tallest_cm)
      or starts[i] <= bytes.size and are_tails(bytes[starts[i]..], as_trunk(tree), saw)
  }
}

proof fn has_each(tails: Tails, written: [u8], trees: [Packed], saw: Saw) {
  require holds(written, tails.starts, trees, saw), written.is_prefix_of(tails.bytes)
  claim every i, tree in trees {
    if is_tree(tree, saw.tallest_cm) { tails.has(i, as_trunk(tree), saw) }
  }
}

// The tail that's copied together for a lane's log.
spec fn lane_text(saw: Saw, felled: Felled, k: Lane, below: Int) -> [u8] {
  opaque
  at = below * saw.stride + felled.rules[k]
  if not (0 <= below < felled.layers.size and 0 <= at < saw.positions.size) { return [] }
  (layer, position) = (felled.layers[below], saw.positions[at])
  grade = saw.grades.get(layer.grade[k]) else return []
  position_text(position.number, position.start_cm, position.length_cm)
    + centimeters_text(layer.thin_end_mm[k])
    + centimeters_text(layer.bow_mm[k])
    + sale_text(grade, saw.conditions.has_costs())
}

proof fn are_all_tails(saw: Saw, tree: Packed, texts: [List<u8>]) {
  spec (trunk, pattern) = (as_trunk(tree), saw.pattern_for(as_trunk(tree)))

  require sale(trunk, pattern, texts.size, saw.conditions) is none,
    every i, text in texts {
      sale(trunk, pattern, i, saw.conditions) is not none
        and text == tail_for(trunk, pattern, i, saw.conditions)
    }

  claim tails_for(as_trunk(tree), saw) == texts

  counts_logs(trunk, pattern, 0, texts.size, saw.conditions)
}

proof fn are_lane_tails(saw: Saw, felled: Felled, k: Lane, texts: [List<u8>]) {
  require saw.has_cut(felled, k), texts.size == felled.counts[k]
  require every i, text in texts { text == lane_text(saw, felled, k, i) }
  claim tails_for(as_trunk(felled.trees[k]), saw) == texts

  trunk = as_trunk(felled.trees[k])
  pattern = saw.pattern_for(trunk)
  prove every i, text in texts {
    sale(trunk, pattern, i, saw.conditions) is not none
      and text == tail_for(trunk, pattern, i, saw.conditions)
  } by {
    sawing.is_exact(saw, trunk, i, felled.layers[i], k, felled.rules[k])
  }

  are_all_tails(saw, felled.trees[k], texts)
}
