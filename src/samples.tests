// Inputs that the tests of several modules share.
import sim
import ./cutting { Costs }
import ./patterns { Pattern }
import ./prices { LengthCm, Money, PriceList }
import ./taper { Taper }
import ./trees { Trunk }

pub const tree_header = "tree,owner,diameter_cm,height_m,bend_cm\n"

// Every centimeter up to 60 has its own price, so an error of one class shows.
pub fn fine_prices(lengths: [Int]) -> PriceList {
  var text = "length_cm,diameter_cm,price\n"
  for length in lengths {
    for diameter in 4..=60 {
      text.add("{length},{diameter},{length + diameter * diameter}.01\n")
    }

    text.add("{length},1000,7\n")
  }

  PriceList.parse(text)
}

// The last one's terms nearly cancel at breast height on a short tree, which is hard on floats.
pub const tapers = [
  Taper.parse("x", 0),
  Taper.parse("2.1x - 2.2x^2 + 1.25x^3", 45),
  Taper.parse("1 + 0.000001x", 0),
  Taper.parse("x^5", 500),
  Taper.parse("0.1 + 3x - 7x^2 + 11x^3 - 9x^4 + 3.2x^5", 1),
  Taper.parse("0.000001x + 300x^3 - 900x^4 + 720.1x^5", 0),
]

const lengths_cm: List<LengthCm> = [50, 200, 300, 400, 601]
pub const price_list = fine_prices(lengths_cm.map(length => Int(length)))

// A few classes of each length, with prices and rates up to this many hundredths, in no order.
pub fn any_prices(most_units: Int) -> PriceList {
  var text = "length_cm,diameter_cm,price,price_per_m3\n"
  for length in lengths_cm {
    for diameter in Set.of(List.filled_by(1 + Sim.below(4), _ => 1 + Sim.below(45))) {
      units = Sim.below(most_units + 1)
      text.add(
        "{length},{diameter},{if Sim.below(3) == 0 { "{units / 5}e-2," } else { ",{units}e-2" }}\n"
      )
    }
  }

  PriceList.parse(text)
}

// Often none, and otherwise up to this many hundredths.
pub fn any_costs(most_units: Int) -> Costs? {
  if Sim.below(4) == 0 { return none }
  Costs {
    felling: Money.units(Sim.below(most_units + 1) / 5),
    hauling: Money.units(Sim.below(most_units + 1)),
  }
}

pub fn any_pattern() -> Pattern {
  Pattern {
    lengths_cm: List.filled_by(1 + Sim.below(4), _ => sim.one_of(lengths_cm)),
    repeats_last: Sim.below(2) == 0,
  }
}

pub fn ordinary_trunk() -> Trunk {
  Trunk {
    diameter_mm: 50 + Sim.below(600),
    height_cm: 131 + Sim.below(3500),
    bend_mm: Sim.below(3) * Sim.below(40),
  }
}
