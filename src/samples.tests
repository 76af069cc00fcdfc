// Inputs and helpers that the tests of several modules share.
import sim
import ./cutting { Costs }
import ./heights
import ./input { Mistake }
import ./measurements
import ./patterns { Pattern }
import ./plan { Plan, SizeClass }
import ./prices { LengthCm, Money, PriceList }
import ./stand { Stand }
import ./taper { Taper }
import ./trees { Trunk }

pub const tree_header = "tree,owner,diameter_cm,height_m,bend_cm\n"

pub const open_quote =
  "a quote isn't closed on its line. A cell can't span lines, and a ditto mark may be the cause"

// Every centimeter up to 60 has its own price, so an error of one class shows.
pub fn fine_prices(lengths: [Int]) -> PriceList {
  var text = "length_cm,diameter_cm,price\n"
  for length in lengths {
    for diameter in 4..=60 {
      text.add("{length},{diameter},{length + diameter * diameter}.01\n")
    }

    text.add("{length},1000,7\n")
  }

  PriceList.parse(text)
}

// The last one's terms nearly cancel at breast height on a short tree, which is hard on floats.
pub const tapers = [
  Taper.parse("x", 0),
  Taper.parse("2.1x - 2.2x^2 + 1.25x^3", 45),
  Taper.parse("1 + 0.000001x", 0),
  Taper.parse("x^5", 500),
  Taper.parse("0.1 + 3x - 7x^2 + 11x^3 - 9x^4 + 3.2x^5", 1),
  Taper.parse("0.000001x + 300x^3 - 900x^4 + 720.1x^5", 0),
]

const lengths_cm: List<LengthCm> = [50, 200, 300, 400, 601]
pub const price_list = fine_prices(lengths_cm.map(length => Int(length)))

// A few classes of each length, with prices and rates up to this many hundredths, in no order.
pub fn any_prices(most_units: Int) -> PriceList {
  var text = "length_cm,diameter_cm,price,price_per_m3\n"
  for length in lengths_cm {
    for diameter in Set.of(List.filled_by(1 + Sim.below(4), _ => 1 + Sim.below(45))) {
      units = Sim.below(most_units + 1)
      text.add(
        "{length},{diameter},{if Sim.below(3) == 0 { "{units / 5}e-2," } else { ",{units}e-2" }}\n"
      )
    }
  }

  PriceList.parse(text)
}

// Often none, and otherwise up to this many hundredths.
pub fn any_costs(most_units: Int) -> Costs? {
  if Sim.below(4) == 0 { return none }
  Costs {
    felling: Money.units(Sim.below(most_units + 1) / 5),
    hauling: Money.units(Sim.below(most_units + 1)),
  }
}

pub fn any_pattern() -> Pattern {
  Pattern {
    lengths_cm: List.filled_by(1 + Sim.below(4), _ => sim.one_of(lengths_cm)),
    repeats_last: Sim.below(2) == 0,
  }
}

pub fn ordinary_trunk() -> Trunk {
  Trunk {
    diameter_mm: 50 + Sim.below(600),
    height_cm: 131 + Sim.below(3500),
    bend_mm: Sim.below(3) * Sim.below(40),
  }
}

// What a drawn stand's trees may be like. Each measurement has so many values, from its least.
pub data Variety {
  most_trees: Int,
  owners: List<Text> = ["Ann"],
  thinnest_mm: Int,
  diameters: Int,
  shortest_cm: Int,
  measured_one_in: Int = 3,
  bends: Int,
  bend_step_mm: Int = 1,
}

// The first tree always has a height.
pub fn any_tree_file(variety: Variety) -> Text {
  var text: Text = tree_header
  for i in 0..1 + Sim.below(variety.most_trees) {
    is_measured = i == 0 or Sim.below(variety.measured_one_in) == 0
    height = if is_measured { "{variety.shortest_cm + Sim.below(2000)}e-2" } else { "" }
    diameter_mm = variety.thinnest_mm + Sim.below(variety.diameters)
    bend_mm = variety.bend_step_mm * Sim.below(variety.bends)
    text.add("{i},{sim.one_of(variety.owners)},{diameter_mm}e-1,{height},{bend_mm}e-1\n")
  }

  text
}

// The heights by diameter, as the program estimates them.
pub fn estimates_for(trees: Stand) -> List<u16> {
  heights.estimates_cm(trees.measurements, measurements.extent_of(trees.measurements))
}

// Rule i is for trees from `i * width_cm`, and has pattern i.
pub fn plan_of(rules: Size, width_cm: Size) -> Plan {
  classes = List.filled_by(rules, i => SizeClass {
    diameter_cm: width_cm * i,
    earnings: List.filled_by(rules, pattern => Money.units(Int(pattern == i))),
  })

  plan.choose(classes, rules)
}

// Its line, or 0 if it has none, and its message.
pub fn summary_of(mistake: Mistake) -> Text { "{mistake.line else 0}: {mistake.message}" }
