// How the sections make up the stand.
part of stand

// The trees of the first few sections.
spec fn list_sections(names: [Names], sections: [Measurements], count: Int) -> [Noted] {
  if not (0 < count <= min(names.size, sections.size)) { return [] }
  (named, section) = (names[count - 1], sections[count - 1])
  if named.listed().size != section.trees.size { return [] }
  list_sections(names, sections, count - 1) + noted_in(named, section)
}

proof fn counts_sections(stand: Stand, count: Int) {
  require 0 <= count <= stand.names.size
  claim stand.noted_before(count).size == stand.measurements[..count].sum(section => section.size())

  if count > 0 { counts_sections(stand, count - 1) }
}
