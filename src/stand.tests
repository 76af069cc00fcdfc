import sim
import ./samples { estimates_for, summary_of, tree_header }

fn refusal(text: Str) -> Text {
  _ = parse(text) catch mistake { return summary_of(mistake) }
  "accepted"
}

test "a missing height is estimated and marked, and the others are kept" {
  stand = parse(tree_header + "a,Ann,10,10,0\nb, Bo ,20.0, ,1.5\nc,Ann,80,25.00,0\n").trees()
  expect stand.map(tree => (tree.trunk.height_cm, tree.height_source.name))
    == [(1000, "measured"), (1500, "estimated"), (2500, "measured")]
  expect stand[1].tag == "b" and stand[1].owner == "Bo"
  expect stand[1].trunk == Trunk { diameter_mm: 200, height_cm: 1500, bend_mm: 15 }
}

test "the ends of each range are accepted" {
  expect parse(tree_header + "a,Ann,0.1,1.31,0\nb,Ann,1000,120,100\n").size() == 2
}

test "a measurement out of its range is refused" {
  expect refusal(tree_header + "a,Ann,{each("0", "-3", "1000.1")},20,0")
    == "2: diameter_cm: has to be from 0.1 to 1000"
  expect refusal(tree_header + "a,Ann,30,{each("0", "1.3", "120.01")},0")
    == "2: height_m: has to be from 1.31 to 120, or empty"
  expect refusal(tree_header + "a,Ann,30,20,{each("-0.1", "100.1")}")
    == "2: bend_cm: has to be from 0 to 100"
}

test "only a height may be left empty" {
  expect refusal(tree_header + ",Ann,30,20,0") == "2: tree: is empty"
  expect refusal(tree_header + "a, ,30,20,0") == "2: owner: is empty"
  expect refusal(tree_header + "a,Ann,,20,0").starts_with("2: diameter_cm: is empty")
  expect refusal(tree_header + "a,Ann,30,20,").starts_with("2: bend_cm: is empty")
}

test "a tree can't be counted twice" {
  expect refusal(tree_header + "7,Ann,30,20,0\n8,Ann,30,20,0\n7,Bo,31,,0")
    == "4: tree 7 is already on line 2"
}

test "a stand needs a tree, and a height" {
  expect refusal(tree_header) == "0: there are no trees"
  expect refusal(tree_header + "a,Ann,30,,0")
    == "0: no tree has a height to estimate the others from"
  expect refusal("tree,owner,diameter_cm,hieght_m,bend_cm\na,Ann,30,20,0")
    == "2: height_m: there's no column with this name"
}

test "the stretches have the plain version's trees, however the stand is divided" (
  kinds: [Entry; 4],
  count: u8,
) {
  entries = List.filled_by(1 + Int(count) % 40, i => Entry {
    ..kinds[Sim.below(4)],
    tag: "P{i / 13}-{i}",
    owner: "owner {i / 7 % 3}",
  })

  stand = Stand.of(entries, per_section: 1 + Sim.below(20))
  expect stand.entries() == entries
  if entries.all(entry => entry.height_cm is none) { return }
  estimates_cm = estimates_for(stand)
  expect stand.stretches(Sim.below(9)).flat_map(stretch => stand.trees_in(stretch, estimates_cm))
    == with_heights(entries)
}
