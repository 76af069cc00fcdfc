// The cooperative's list of trees, and the plain way to read it.
import csv
import ./heights { Curve, Sample }
import ./input { Mistake }
import ./measurements { Measurements, Packed }
import ./names { Names }
import ./trees { BendMm, DiameterMm, HeightCm, Trunk }

pub type HeightSource = measured | estimated

pub data Tree { tag: Text, owner: Text, trunk: Trunk, height_source: HeightSource }

// A tree as it was written down.
pub data Entry {
  tag: Text,
  owner: Text,
  diameter_mm: DiameterMm,
  height_cm: HeightCm?,
  bend_mm: BendMm,
}

type Tenths = Decimal(1)
type Hundredths = Decimal(2)

data Row { tree: Text, owner: Text, diameter_cm: Tenths, height_m: Hundredths?, bend_cm: Tenths }
Row is csv.Csv

// The trees in the order of the file, in sections that can be worked on separately. Section i is
// `names[i]` and `measurements[i]`. Some tree has a measured height, and no two have the same tag.
pub type Stand { pub readonly names: List<Names>, pub readonly measurements: List<Measurements> }

pub fn Stand.size(self) -> Size { @measurements.sum(section => section.size()) }

fn Stand.add(edit self, take section: Section) {
  @names.push(take section.names)
  @measurements.push(take section.measurements)
}

pub data Section { names: Names, measurements: Measurements }

// A section that's being read.
pub data Draft { names: Names = Names.new(), trees: List<Packed> = [] }

pub fn Draft.finish(take self) -> Section {
  var names = take @names
  names.finish()
  Section { names, measurements: Measurements.of(@trees) }
}

const section_trees = 1 << 15

pub fn parse(text: Str) -> Stand {
  entries = read_entries(text)
  if entries.all(entry => entry.height_cm is none) { fail no_height() }
  Stand.of(entries)
}

fn no_height() -> Mistake {
  Mistake { message: "no tree has a height to estimate the others from" }
}

fn Stand.of(entries: [Entry], per_section: Size = section_trees) -> Stand {
  require per_section > 0
  tested claim result.entries() == entries

  var stand = Stand { names: [], measurements: [] }
  for part in entries.chunks(per_section) {
    var draft = Draft {}
    for entry in part { draft.add(entry) }
    stand.add(draft.finish())
  }

  stand
}

// Returns none if the plain reader might refuse these sections, as a whole.
pub fn Stand.of_sections(take sections: List<Section>) -> Stand? {
  var stand = Stand { names: [], measurements: [] }
  for section in take sections { stand.add(section) }
  if stand.measurements.all(section => section.measured_count == 0) { return none }
  if names.may_repeat(stand.names) { return none }
  stand
}

// Adds the rows of a table to a draft. It doesn't look for tags that are repeated.
pub fn read_rows(text: Str, edit draft: Draft) {
  input.each_row<Row>(text, (row, _) => draft.add(row.entry()))
}

fn Draft.add(edit self, entry: Entry) {
  @names.add(entry.tag, entry.owner)
  @trees.push(entry.packed())
}

fn Entry.packed(self) -> Packed {
  measurements.pack(u64(@diameter_mm), u64(@bend_mm), u64(@height_cm else 0))
}

// Some whole runs of one section, which are its trees `first_tree..end_tree`.
pub data Stretch { section: Size, first_run: Size, end_run: Size, first_tree: Size, end_tree: Size }

// Divides the stand into stretches of about this many trees, or up to a run more.
pub fn Stand.stretches(self, size: Size) -> List<Stretch> {
  var stretches = List<Stretch>()
  for section, names in @names {
    var first_run = 0, first_tree = 0, end_tree = 0
    for i, run in names.runs {
      end_tree += run.trees
      if end_tree - first_tree >= size or i + 1 == names.runs.size {
        stretches.push(Stretch { section, first_run, end_run: i + 1, first_tree, end_tree })
        (first_run, first_tree) = (i + 1, end_tree)
      }
    }
  }

  stretches
}

// `estimates_cm` has the heights by diameter.
pub fn Stand.trees_in(self, stretch: Stretch, estimates_cm: [u16]) -> List<Tree> {
  (names, section) = (@names[stretch.section], @measurements[stretch.section])
  var found = List<Tree>(), measured = section.count_measured(0, stretch.first_tree)
  for run in stretch.first_run..stretch.end_run {
    for before in 0..Int(names.runs[run].trees) {
      at = stretch.first_tree + found.size
      is_measured = section.is_measured(at)
      tree = if is_measured {
        section.measured(measured)
      } else {
        measurements.with_estimate(section.estimated(at - measured), estimates_cm)
      }

      measured += Int(is_measured)
      found.push(Tree {
        tag: names.tag(run, before),
        owner: names.owner(run),
        trunk: measurements.trunk_of(tree),
        height_source: if is_measured { :measured } else { :estimated },
      })
    }
  }

  found
}

pub fn Stand.entries(self) -> List<Entry> {
  any_heights = List.filled(10 * trees.max_diameter_cm + 1, u16(trees.max_height_cm))
  @stretches(section_trees).flat_map(stretch => @trees_in(stretch, any_heights)).map(tree => Entry {
    tag: tree.tag,
    owner: tree.owner,
    diameter_mm: tree.trunk.diameter_mm,
    height_cm: if tree.height_source is :measured { tree.trunk.height_cm } else { none },
    bend_mm: tree.trunk.bend_mm,
  })
}

// The plain version of all the trees, for claims and tests.
pub fn Stand.trees(self) -> List<Tree> {
  with_heights(@entries()) catch _ { panic("some tree has a measured height") }
}

fn read_entries(text: Str) -> List<Entry> {
  var entries = List<Entry>(), line_by_tag = Map<Text, Int>()
  input.each_row<Row>(text, (row, line) => {
    entry = row.entry() catch mistake { fail Mistake { ..mistake, line } }
    first_line = line_by_tag.get_or_insert(entry.tag, line)
    if first_line != line {
      fail Mistake { line, message: "tree {entry.tag} is already on line {first_line}" }
    }

    entries.push(entry)
  })

  if entries.is_empty() { fail Mistake { message: "there are no trees" } }
  entries
}

fn Row.entry(self) -> Entry {
  if @tree == "" { fail Mistake { message: "tree: is empty" } }
  if @owner == "" { fail Mistake { message: "owner: is empty" } }
  diameter_mm = DiameterMm.of(@diameter_cm.units)
    else fail Mistake { message: "diameter_cm: has to be from 0.1 to 1000" }
  bend_mm = BendMm.of(@bend_cm.units)
    else fail Mistake { message: "bend_cm: has to be from 0 to 100" }

  var height_cm: HeightCm? = none
  if @height_m is some(meters) {
    height_cm = HeightCm.of(meters.units)
      else fail Mistake { message: "height_m: has to be from 1.31 to 120, or empty" }
  }

  Entry { tag: @tree, owner: @owner, diameter_mm, height_cm, bend_mm }
}

// Whether the tree is the one that was written down, and says truly where its height came from.
spec fn is_faithful(tree: Tree, entry: Entry) -> Bool {
  tree.tag == entry.tag
    and tree.owner == entry.owner
    and tree.trunk.diameter_mm == entry.diameter_mm
    and tree.trunk.bend_mm == entry.bend_mm
    and match entry.height_cm {
      some(height_cm) => tree.height_source is :measured and tree.trunk.height_cm == height_cm
      none => tree.height_source is :estimated
    }
}

fn with_heights(entries: [Entry]) -> List<Tree> {
  claim succeeds == entries.any(entry => entry.height_cm is not none)
  claim if succeeds {
    result.size == entries.size and every i, tree in result { is_faithful(tree, entries[i]) }
  }

  samples = entries.filter_map(entry => {
    Sample { diameter_mm: entry.diameter_mm, height_cm: try entry.height_cm }
  })

  curve = Curve.fit(samples) else fail no_height()

  entries.map(entry => Tree {
    tag: entry.tag,
    owner: entry.owner,
    trunk: Trunk {
      diameter_mm: entry.diameter_mm,
      height_cm: entry.height_cm else curve.height_cm(entry.diameter_mm),
      bend_mm: entry.bend_mm,
    },
    height_source: if entry.height_cm is none { :estimated } else { :measured },
  })
}
