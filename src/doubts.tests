import sim
import ./reading
import ./samples { estimates_for, tree_header }

fn doubts_in(rows: Str, bytes_each: Size = 1000) -> Doubts {
  found = reading.parse(tree_header + rows, bytes_each)
  find(found, estimates_for(found))
}

fn tags_in(rows: Str) -> Text { doubts_in(rows).named.map(tree => tree.tag).join(" ") }

test "a measured tree may be from 20 to 200 times as tall as it's thick" {
  expect tags_in("a,Ann,60,12,0\nb,Ann,30,60,0\nc,Ann,600,120,0\nd,Ann,0.7,1.4,0") == ""
  expect tags_in("a,Ann,60,11.99,0\nb,Ann,60.1,12,0\nc,Ann,30,60.01,0\nd,Ann,29.9,60,0")
    == "a b c d"
  expect tags_in("a,Ann,1000,1.31,0\nb,Ann,0.1,120,100") == "a b"
}

test "an estimated tree may be from 3/4 of the thinnest measured one to 4/3 of the thickest" {
  rows = "a,Ann,22.4,,0\nb,Ann,22.5,,0\nc,Ann,80,,0\nd,Ann,80.1,,0\n"
  expect tags_in("{rows}e,Ann,60,30,0\nf,Ann,30,20,0") == "a d"

  // These limits are 22.575 and 80.267 cm, and rounding either one could move it.
  expect tags_in("{rows}e,Ann,60.2,30,0\nf,Ann,30.1,20,0\ng,Ann,22.6,,0\nh,Ann,80.3,,0") == "a b h"
}

test "a doubtful tree counts among the measured ones" {
  expect tags_in("a,Ann,30,20,0\nb,Ann,305,20,0\nc,Ann,400,,0\nd,Ann,407,,0") == "b d"
}

data Sketch { tag: Text, mm: Int, cm: Int? }

test "the first 20 are named and the rest counted, however the stand is divided" (bytes_each: u8) {
  slips_in_ten = sim.one_of([0, 1, 5, 10])
  sketches = List.filled_by(1 + Sim.below(60), i => {
    is_slip = Sim.below(10) < slips_in_ten
    Sketch {
      tag: "P{i / 13}-{i}",
      mm: if is_slip { sim.one_of([30, 224, 225, 400, 401, 3000]) } else { 300 },
      cm: if i == 0 or Sim.below(5) == 0 { sim.one_of([599, 600, 2000, 6000, 6001]) } else { none },
    }
  })

  measured_mm = sketches.filter(tree => tree.cm is not none).map(tree => tree.mm).sorted()
  (thinnest, thickest) = (measured_mm[0], measured_mm[measured_mm.size - 1])
  expected = sketches.filter(tree => match tree.cm {
    some(cm) => cm < 2 * tree.mm or cm > 20 * tree.mm
    none => tree.mm < (3 * thinnest).ceil_div(4) or tree.mm > 4 * thickest / 3
  })

  rows = sketches.map(tree => {
    height = if tree.cm is some(cm) { "{cm / 100}.{(cm % 100).zero_pad(2)}" } else { "" }
    "{tree.tag},Ann,{tree.mm / 10}.{tree.mm % 10},{height},0\n"
  })

  found = doubts_in(rows.join(""), 1 + 4 * Int(bytes_each))
  expect found.named.map(tree => tree.tag) == expected.first_items(20).map(tree => tree.tag)
  expect found.others == max(expected.size - 20, 0)
  expect found.sampled == Sampled { thinnest_mm: thinnest, thickest_mm: thickest }
}
