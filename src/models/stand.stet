// A plain model of a stand's trees, which the tests compare the program with. The command never
// runs it, so these claims say only that the model is sound. In a .tests file they'd go unproved.
part of stand

import ../heights { Curve, Sample }

// The trees as they were written down.
pub fn Stand.entries(self) -> List<Entry> {
  any_heights = List.filled(10 * trees.max_diameter_cm + 1, u16(trees.max_height_cm))
  @stretches(section_trees).flat_map(stretch => @trees_in(stretch, any_heights)).map(tree => Entry {
    tag: tree.tag,
    owner: tree.owner,
    diameter_mm: tree.trunk.diameter_mm,
    height_cm: if tree.height_source is :measured { tree.trunk.height_cm } else { none },
    bend_mm: tree.trunk.bend_mm,
  })
}

// All the trees, with any missing heights from `Curve.fit`.
pub fn Stand.trees(self) -> List<Tree> {
  with_heights(@entries()) catch _ { panic("some tree has a measured height") }
}

// Whether the tree is the one that was written down, and says truly where its height came from.
spec fn is_faithful(tree: Tree, entry: Entry) -> Bool {
  tree.tag == entry.tag
    and tree.owner == entry.owner
    and tree.trunk.diameter_mm == entry.diameter_mm
    and tree.trunk.bend_mm == entry.bend_mm
    and match entry.height_cm {
      some(height_cm) => tree.height_source is :measured and tree.trunk.height_cm == height_cm
      none => tree.height_source is :estimated
    }
}

fn with_heights(entries: [Entry]) -> List<Tree> {
  claim succeeds == entries.any(entry => entry.height_cm is not none)
  claim if succeeds {
    result.size == entries.size and every i, tree in result { is_faithful(tree, entries[i]) }
  }

  samples = entries.filter_map(entry => {
    Sample { diameter_mm: entry.diameter_mm, height_cm: try entry.height_cm }
  })

  curve = Curve.fit(samples) else fail no_height()

  entries.map(entry => Tree {
    tag: entry.tag,
    owner: entry.owner,
    trunk: Trunk {
      diameter_mm: entry.diameter_mm,
      height_cm: entry.height_cm else curve.height_cm(entry.diameter_mm),
      bend_mm: entry.bend_mm,
    },
    height_source: if entry.height_cm is none { :estimated } else { :measured },
  })
}
