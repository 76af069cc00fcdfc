// Reads the cooperative's list of trees.
import csv
import ./heights { Curve, Sample }
import ./input { Mistake }
import ./trees { BendMm, DiameterMm, HeightCm, Trunk }

pub type HeightSource = measured | estimated

pub data Tree { tag: Text, owner: Text, trunk: Trunk, height_source: HeightSource }

// A tree as it was written down.
data Entry {
  tag: Text,
  owner: Text,
  diameter_mm: DiameterMm,
  height_cm: HeightCm?,
  bend_mm: BendMm,
}

type Tenths = Decimal(1)
type Hundredths = Decimal(2)

data Row { tree: Text, owner: Text, diameter_cm: Tenths, height_m: Hundredths?, bend_cm: Tenths }
Row is csv.Csv

pub fn parse(text: Str) -> List<Tree> { with_heights(read_entries(text)) }

fn read_entries(text: Str) -> List<Entry> {
  var entries = List<Entry>(), line_by_tag = Map<Text, Int>()
  input.each_row<Row>(text, (row, line) => {
    entry = row.entry() catch mistake { fail Mistake { ..mistake, line } }
    first_line = line_by_tag.get_or_insert(entry.tag, line)
    if first_line != line {
      fail Mistake { line, message: "tree {entry.tag} is already on line {first_line}" }
    }

    entries.push(entry)
  })

  if entries.is_empty() { fail Mistake { message: "there are no trees" } }
  entries
}

fn Row.entry(self) -> Entry {
  if @tree == "" { fail Mistake { message: "tree: is empty" } }
  if @owner == "" { fail Mistake { message: "owner: is empty" } }
  diameter_mm = DiameterMm.of(@diameter_cm.units)
    else fail Mistake { message: "diameter_cm: has to be from 0.1 to 1000" }
  bend_mm = BendMm.of(@bend_cm.units)
    else fail Mistake { message: "bend_cm: has to be from 0 to 100" }

  var height_cm: HeightCm? = none
  if @height_m is some(meters) {
    height_cm = HeightCm.of(meters.units)
      else fail Mistake { message: "height_m: has to be from 1.31 to 120, or empty" }
  }

  Entry { tag: @tree, owner: @owner, diameter_mm, height_cm, bend_mm }
}

// Whether the tree is the one that was written down, and says truly where its height came from.
spec fn is_faithful(tree: Tree, entry: Entry) -> Bool {
  tree.tag == entry.tag
    and tree.owner == entry.owner
    and tree.trunk.diameter_mm == entry.diameter_mm
    and tree.trunk.bend_mm == entry.bend_mm
    and match entry.height_cm {
      some(height_cm) => tree.height_source is :measured and tree.trunk.height_cm == height_cm
      none => tree.height_source is :estimated
    }
}

fn with_heights(entries: [Entry]) -> List<Tree> {
  claim succeeds == entries.any(entry => entry.height_cm is not none)
  claim if succeeds {
    result.size == entries.size and every i, tree in result { is_faithful(tree, entries[i]) }
  }

  samples = entries.filter_map(entry => {
    Sample { diameter_mm: entry.diameter_mm, height_cm: try entry.height_cm }
  })

  curve = Curve.fit(samples)
    else fail Mistake { message: "no tree has a height to estimate the others from" }

  entries.map(entry => Tree {
    tag: entry.tag,
    owner: entry.owner,
    trunk: Trunk {
      diameter_mm: entry.diameter_mm,
      height_cm: entry.height_cm else curve.height_cm(entry.diameter_mm),
      bend_mm: entry.bend_mm,
    },
    height_source: if entry.height_cm is none { :estimated } else { :measured },
  })
}
