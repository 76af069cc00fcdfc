// The cooperative's list of trees, and the plain way to read it.
part models/stand, proofs/stand

import csv
import unicode
import ./input { Mistake }
import ./measurements { Measurements, Packed, bend_of, diameter_of, height_of, of_kind }
import ./names as naming { Name, Names }
import ./trees { BendMm, DiameterMm, HeightCm, Hundredths, Tenths, Trunk }

pub type HeightSource = measured | estimated

pub data Tree { tag: Text, owner: Text, trunk: Trunk, height_source: HeightSource }

// A tree as it was written down.
pub data Entry {
  tag: Text,
  owner: Text,
  diameter_mm: DiameterMm,
  height_cm: HeightCm?,
  bend_mm: BendMm,
}

data Row { tree: Text, owner: Text, diameter_cm: Tenths, height_m: Hundredths?, bend_cm: Tenths }
Row is csv.Csv

// The trees in the order of the file, in sections that can be worked on separately. Section i is
// `names[i]` and `measurements[i]`. Some tree has a measured height, and no two have the same tag.
pub type Stand { pub readonly names: List<Names>, pub readonly measurements: List<Measurements> }
  claim @names.size == @measurements.size
  claim every i, names in @names { names.listed().size == @measurements[i].trees.size }

// A tree as a section keeps it. Its height is 0 if none was measured.
pub spec data Noted { name: Name, tree: Packed }

pub spec fn noted_in(names: Names, section: Measurements) -> [Noted] {
  opaque

  require names.listed().size == section.trees.size
  claim result.size == section.trees.size
  claim every i, noted in result {
    noted.name == names.listed()[i] and noted.tree == section.trees[i]
  }

  range_list(0, section.trees.size)
    .map(i => Noted { name: names.listed()[i], tree: section.trees[i] })
}

// All the trees, in the order of the file.
pub spec fn Stand.noted(self) -> [Noted] { @noted_before(@names.size) }

pub spec fn Stand.noted_before(self, section: Int) -> [Noted] {
  list_sections(@names, @measurements, section)
}

pub fn Stand.size(self) -> Size {
  claim result == @noted().size

  proof counts_sections(self, @names.size)
  @measurements.sum(section => section.size())
}

fn Stand.add(edit self, take section: Section) {
  claim @noted() == (old self).noted() + noted_in(section.names, section.measurements)

  Section { names, measurements } = take section
  @names.push(names)
  @measurements.push(measurements)
}

pub type Section { names: Names, measurements: Measurements }
  claim @names.listed().size == @measurements.trees.size

// A section that's being read.
pub data Draft { names: Names = Names.new(), trees: List<Packed> = [] }

pub fn Draft.finish(take self) -> Section {
  require @names.size() == @trees.size
  claim result.names.listed() == @names.listed() and result.measurements.trees == @trees

  var names = take @names
  names.finish()
  Section { names, measurements: Measurements.of(@trees) }
}

const section_trees = 1 << 15

pub fn parse(text: Str) -> Stand {
  entries = read_entries(text)
  if entries.all(entry => entry.height_cm is none) { fail no_height() }
  Stand.of(entries)
}

fn no_height() -> Mistake {
  Mistake { message: "no tree has a height to estimate the others from" }
}

fn Stand.of(entries: [Entry], per_section: Size = section_trees) -> Stand {
  require per_section > 0
  claim result.noted().size == entries.size
  claim every i, entry in entries { is_noted(result.noted()[i], entry) }

  var stand = Stand { names: [], measurements: [] }, done: Size = 0
  while done < entries.size {
    invariant done <= entries.size, stand.noted().size == done

    part = entries[done..].first_items(per_section)
    stand.add(Section.of(part))
    done += part.size
  }

  stand
}

fn Section.of(entries: [Entry]) -> Section {
  claim result.measurements.trees.size == entries.size
  claim every i, noted in noted_in(result.names, result.measurements) {
    is_noted(noted, entries[i])
  }

  var draft = Draft {}
  for done, entry in entries {
    invariant draft.names.is_sound(), draft.names.listed().size == done, draft.trees.size == done
    invariant every i in 0..done {
      is_noted(Noted { name: draft.names.listed()[i], tree: draft.trees[i] }, entries[i])
    }

    draft.add(entry)
  }

  draft.finish()
}

// Whether it's just what was written down.
spec fn is_noted(noted: Noted, entry: Entry) -> Bool {
  noted.name.tag == entry.tag.bytes
    and noted.name.owner == entry.owner.bytes
    and diameter_of(noted.tree) == entry.diameter_mm
    and bend_of(noted.tree) == entry.bend_mm
    and height_of(noted.tree) == (entry.height_cm else 0)
}

// Returns none if the plain reader might refuse these sections, as a whole.
pub fn Stand.of_sections(take sections: List<Section>) -> Stand? {
  claim if result is some(stand) {
    stand.noted() == sections.flat_map(section => noted_in(section.names, section.measurements))
  }

  var stand = Stand { names: [], measurements: [] }
  for i, section in take sections {
    invariant stand.noted()
      == (old sections)[..i].flat_map(each => noted_in(each.names, each.measurements))

    stand.add(section)
  }

  if stand.measurements.all(section => section.measured_count == 0) { return none }
  if stand.names.any(names => names.owners.any(owner => is_ditto_mark(owner))) { return none }
  if naming.may_repeat(stand.names) { return none }
  stand
}

// Adds the rows of a table to a draft. It doesn't look for tags that are repeated.
pub fn read_rows(text: Str, edit draft: Draft) {
  input.each_row<Row>(text, (row, _) => draft.add(row.entry()))
}

fn Draft.add(edit self, entry: Entry) {
  @names.add(entry.tag, entry.owner)
  @trees.push(entry.packed())
}

fn Entry.packed(self) -> Packed {
  measurements.pack(u64(@diameter_mm), u64(@bend_mm), u64(@height_cm else 0))
}

// Some whole runs of one section, which are its trees `first_tree..end_tree`.
pub data Stretch { section: Size, first_run: Size, end_run: Size, first_tree: Size, end_tree: Size }

pub spec fn Stand.has(self, stretch: Stretch) -> Bool {
  names = @names.get(stretch.section) else return false
  stretch.first_run <= stretch.end_run <= names.runs.size
    and stretch.first_tree == names.first_tree(stretch.first_run)
    and stretch.end_tree == names.first_tree(stretch.end_run)
}

pub spec fn Stand.noted_in(self, stretch: Stretch) -> [Noted] {
  if stretch.section >= @names.size { return [] }
  all = noted_in(@names[stretch.section], @measurements[stretch.section])
  if stretch.first_tree <= stretch.end_tree <= all.size {
    all[stretch.first_tree..stretch.end_tree]
  } else {
    []
  }
}

// Divides the stand into stretches of about this many trees, or up to a run more.
pub fn Stand.stretches(self, size: Size) -> List<Stretch> {
  claim every stretch in result { @has(stretch) }

  // Every tree is in one of them, and in its place.
  claim result.flat_map(stretch => @noted_in(stretch)) == @noted()

  var stretches = List<Stretch>()
  for section, names in @names {
    invariant stretches.flat_map(stretch => @noted_in(stretch)) == @noted_before(section)

    spec all = noted_in(names, @measurements[section])
    var first_run = 0, first_tree = 0, end_tree = 0
    for i, run in names.runs {
      invariant 0 <= first_run <= i, i < names.runs.size or first_run == i
      invariant first_tree == names.first_tree(first_run), end_tree == names.first_tree(i)
      invariant 0 <= first_tree <= end_tree <= all.size
      invariant every stretch in stretches { @has(stretch) }
      invariant stretches.flat_map(stretch => @noted_in(stretch))
        == @noted_before(section) + all[..first_tree]

      end_tree += run.trees
      if end_tree - first_tree >= size or i + 1 == names.runs.size {
        prove all[..end_tree] == all[..first_tree] + all[first_tree..end_tree]
        stretches.push(Stretch { section, first_run, end_run: i + 1, first_tree, end_tree })
        (first_run, first_tree) = (i + 1, end_tree)
      }
    }
  }

  stretches
}

// The tree's measurements, with the estimate for its diameter if it has no height.
pub spec fn completed(tree: Packed, estimates_cm: [u16]) -> Trunk {
  if height_of(tree) != 0 { return measurements.as_trunk(tree) }
  measurements.as_trunk(measurements.with_height(tree, estimates_cm.get(diameter_of(tree)) else 0))
}

// Whether the tree is the one that was noted, and says truly where its height came from.
pub spec fn is_as_noted(tree: Tree, noted: Noted, estimates_cm: [u16]) -> Bool {
  tree.tag.bytes == noted.name.tag
    and tree.owner.bytes == noted.name.owner
    and tree.trunk == completed(noted.tree, estimates_cm)
    and tree.trunk.diameter_mm == diameter_of(noted.tree)
    and tree.trunk.bend_mm == bend_of(noted.tree)
    and (tree.height_source is :estimated) == (height_of(noted.tree) == 0)
    and (tree.height_source is :estimated or tree.trunk.height_cm == height_of(noted.tree))
}

// `estimates_cm` has the heights by diameter.
pub fn Stand.trees_in(self, stretch: Stretch, estimates_cm: [u16]) -> List<Tree> {
  claim if @has(stretch) {
    result.size == @noted_in(stretch).size
      and every i, tree in result { is_as_noted(tree, @noted_in(stretch)[i], estimates_cm) }
  }

  (names, section) = (@names[stretch.section], @measurements[stretch.section])
  spec all = noted_in(names, section)
  var found = List<Tree>(), measured = section.count_measured(0, stretch.first_tree)
  for run in stretch.first_run..stretch.end_run {
    invariant if @has(stretch) {
      stretch.first_tree + found.size == names.first_tree(run)
        and stretch.first_tree + found.size <= all.size
        and measured == of_kind(section.trees[..stretch.first_tree + found.size], true).size
        and every i, tree in found { is_as_noted(tree, all[stretch.first_tree + i], estimates_cm) }
    }

    for before in 0..Int(names.runs[run].trees) {
      invariant if @has(stretch) {
        stretch.first_tree + found.size == names.first_tree(run) + before
          and stretch.first_tree + found.size <= all.size
          and measured == of_kind(section.trees[..stretch.first_tree + found.size], true).size
          and every i, tree in found {
            is_as_noted(tree, all[stretch.first_tree + i], estimates_cm)
          }
      }

      proof if @has(stretch) { naming.finds_tree(names, run, before) }
      at = stretch.first_tree + found.size
      found.push(Tree {
        tag: names.tag(run, before),
        owner: names.owner(run),
        trunk: trunk_at(section, at, measured, estimates_cm),
        height_source: if section.is_measured(at) { :measured } else { :estimated },
      })

      measured += Int(section.is_measured(at))
    }
  }

  found
}

// `measured` is how many of the trees before this one are.
inline fn trunk_at(section: Measurements, at: Size, measured: Int, estimates_cm: [u16]) -> Trunk {
  claim if at < section.trees.size and measured == of_kind(section.trees[..at], true).size {
    tree = section.trees[at]
    result == completed(tree, estimates_cm)
      and result.diameter_mm == diameter_of(tree)
      and result.bend_mm == bend_of(tree)
      and (height_of(tree) == 0 or result.height_cm == height_of(tree))
  }

  proof if at < section.trees.size { measurements.finds_in_kind(section.trees, at) }
  measurements.trunk_of(
    if section.is_measured(at) {
      section.measured(measured)
    } else {
      measurements.with_estimate(section.estimated(at - measured), estimates_cm)
    }
  )
}

fn read_entries(text: Str) -> List<Entry> {
  var entries = List<Entry>(), line_by_tag = Map<Text, Int>()
  input.each_row<Row>(text, (row, line) => {
    entry = row.entry() catch mistake { fail Mistake { ..mistake, line } }
    first_line = line_by_tag.get_or_insert(entry.tag, line)
    if first_line != line {
      fail Mistake { line, message: "tree {entry.tag} is already on line {first_line}" }
    }

    entries.push(entry)
  })

  if entries.is_empty() { fail Mistake { message: "there are no trees" } }
  entries
}

fn Row.entry(self) -> Entry {
  (tag, owner) = (unicode.trim(@tree), unicode.trim(@owner))
  if tag == "" { fail Mistake { message: "tree: is empty" } }
  if owner == "" { fail Mistake { message: "owner: is empty" } }
  if is_ditto_mark(owner) {
    fail Mistake { message: "owner: is a ditto mark, so write the name out" }
  }

  diameter_mm = DiameterMm.of(@diameter_cm.units)
    else fail Mistake { message: "diameter_cm: has to be from 0.1 to 1000" }
  bend_mm = BendMm.of(@bend_cm.units)
    else fail Mistake { message: "bend_cm: has to be from 0 to 100" }

  var height_cm: HeightCm? = none
  if @height_m is some(meters) {
    height_cm = HeightCm.of(meters.units)
      else fail Mistake { message: "height_m: has to be from 1.31 to 120, or empty" }
  }

  Entry { tag, owner, diameter_mm, height_cm, bend_mm }
}

fn is_ditto_mark(owner: Str) -> Bool { owner is "\"" | "''" | "“" | "”" | "\u{3003}" | "同上" }
