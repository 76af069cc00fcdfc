// How the sections make up the stand.
part of stand

// The trees of the first few sections.
spec fn list_sections(names: [Names], sections: [Measurements], count: Int) -> [Noted] {
  if not (0 < count <= min(names.size, sections.size)) { return [] }
  (named, section) = (names[count - 1], sections[count - 1])
  if named.listed().size != section.trees.size { return [] }
  list_sections(names, sections, count - 1) + noted_in(named, section)
}

proof fn counts_sections(stand: Stand, count: Int) {
  require 0 <= count <= stand.names.size
  claim stand.noted_before(count).size == stand.measurements[..count].sum(section => section.size())

  if count > 0 { counts_sections(stand, count - 1) }
}

proof fn lists_the_same(
  names: [Names],
  sections: [Measurements],
  more_names: [Names],
  more_sections: [Measurements],
  count: Int,
) {
  require 0 <= count <= min(names.size, sections.size),
    count <= min(more_names.size, more_sections.size)
  require every i in 0..count {
    identical(names[i], more_names[i]) and identical(sections[i], more_sections[i])
  }

  claim list_sections(more_names, more_sections, count) == list_sections(names, sections, count)

  if count > 0 {
    lists_the_same(names, sections, more_names, more_sections, count - 1)
  }
}
