// How trunks narrow. A diameter here is an exact fraction until it's rounded down to a millimeter,
// so rounding error can't move a log across the edge of a price class.
import ./input { Mistake }
import ./trees { Trunk, breast_height_cm, max_height_cm }

pub const max_power = 5

pub type Millionths = Int where -1_000_000_000 <= it <= 1_000_000_000

// The share of a diameter that's bark.
pub type BarkPermille = Int where 0 <= it <= 500

type Coefficient = Decimal(6)
type TrunkCm = Int where 0 <= it <= max_height_cm

// A trunk's width is proportional to a polynomial in x, which is 0 at the tip and 1 at the ground.
pub type Taper {
  pub readonly coefficients: [Millionths; 6],  // by power
  pub readonly bark_permille: BarkPermille,
}

// Reads a formula such as "2.1x - 2.2x^2 + 1.25x^3".
pub fn Taper.parse(formula: Str, bark_permille: BarkPermille) -> Taper {
  var coefficients: [Millionths; 6] = [0; 6], powers = Set<Int>()
  for term in formula.replace("-", "+-").trim().trim_prefix("+").split('+') {
    (coefficient, power) = parse_term(term.trim()) else fail Mistake {
      message: "\"{term.trim()}\" isn't a term such as -2.5x^2, with a power up to {max_power} "
        + "and a coefficient up to 1000 that has at most 6 decimals",
    }

    if powers.has(power) { fail Mistake { message: "there are two terms in x^{power}" } }
    powers.add(power)
    coefficients[power] = coefficient
  }

  taper = Taper { coefficients, bark_permille }
  taper.check_shape()
  taper
}

fn parse_term(term: Str) -> (Millionths, Int)? {
  (before, after) = term.trim_prefix("-").cut('x')
  digits = before.trim()
  size = if digits == "" and after is not none {
    1_000_000
  } else {
    (try Coefficient.read(digits)).units
  }

  power = match after {
    none => 0
    some("") => 1
    some(exponent) => Int(try u8.of(try (try exponent.strip_prefix("^")).parse_digits(10)))
  }

  if power > max_power { return none }
  (try Millionths.of(if term.starts_with("-") { -size } else { size }), power)
}

// Tries the formula at each centimeter of the tallest tree.
fn Taper.check_shape(self) {
  if @coefficients[0] < 0 {
    fail Mistake { message: "the trunk is thinner than nothing at its tip" }
  }

  for from_tip in 0..max_height_cm {
    if @width(from_tip + 1, max_height_cm) <= @width(from_tip, max_height_cm) {
      x = F64(from_tip) / F64(max_height_cm)
      fail Mistake { message: "the trunk doesn't narrow toward its tip near x = {x.to_fixed(2)}" }
    }
  }
}

// The formula at x = from_tip / height, multiplied by height^5 to make it a whole number.
pub spec fn Taper.exact_width(self, from_tip: Int, height: Int) -> Int {
  (a, k, h) = (@coefficients, from_tip, height)
  a[0] * h * h * h * h * h
    + a[1] * k * h * h * h * h
    + a[2] * k * k * h * h * h
    + a[3] * k * k * k * h * h
    + a[4] * k * k * k * k * h
    + a[5] * k * k * k * k * k
}

pub fn Taper.width(self, from_tip: TrunkCm, height: TrunkCm) -> i128 {
  claim result == @exact_width(from_tip, height)

  (a, k, h) = (@coefficients, i128(from_tip), i128(height))
  quadratic = (a[5] * k + a[4] * h) * k + a[3] * h * h
  ((quadratic * k + a[2] * h * h * h) * k + a[1] * h * h * h * h) * k + a[0] * h * h * h * h * h
}

// Whether the wood under the bark is at least `mm` across, at `at_cm` above the ground.
pub spec fn Taper.reaches(self, trunk: Trunk, at_cm: Int, mm: Int) -> Bool {
  there = @exact_width(trunk.height_cm - at_cm, trunk.height_cm)
  at_breast = @exact_width(trunk.height_cm - breast_height_cm, trunk.height_cm)
  at_breast > 0 and mm * (1000 * at_breast) <= trunk.diameter_mm * (1000 - @bark_permille) * there
}

// The thickest whole number of millimeters that the wood reaches there.
pub spec fn Taper.exact_mm(self, trunk: Trunk, at_cm: Int) -> Int {
  opaque

  claim every mm: Int {
    if @has_breast(trunk) { @reaches(trunk, at_cm, mm) == (mm <= result) }
  }

  there = @exact_width(trunk.height_cm - at_cm, trunk.height_cm)
  at_breast = @exact_width(trunk.height_cm - breast_height_cm, trunk.height_cm)
  if at_breast <= 0 { return 0 }
  rounded_down(trunk.diameter_mm * (1000 - @bark_permille) * there, 1000 * at_breast)
}

pub spec fn Taper.has_breast(self, trunk: Trunk) -> Bool {
  @exact_width(trunk.height_cm - breast_height_cm, trunk.height_cm) > 0
}

spec fn rounded_down(top: Int, bottom: Int) -> Int {
  opaque

  require bottom > 0
  claim every n: Int { (n * bottom <= top) == (n <= result) }

  if top >= 0 { top / bottom } else { -((bottom - 1 - top) / bottom) }
}

// The diameter under the bark at `at_cm` above the ground, rounded down.
pub fn Taper.diameter_mm(self, trunk: Trunk, at_cm: Int) -> Int {
  require 0 <= at_cm <= trunk.height_cm
  claim @reaches(trunk, at_cm, result) and not @reaches(trunk, at_cm, result + 1)
  claim result == @exact_mm(trunk, at_cm)

  there = @width(trunk.height_cm - at_cm, trunk.height_cm)
  at_breast = @width(trunk.height_cm - breast_height_cm, trunk.height_cm)
  if at_breast <= 0 {
    panic("a trunk that narrows all the way up has wood at breast height")
  }

  wood = trunk.diameter_mm * (1000 - @bark_permille)
  Int((wood * there).floor_div(1000 * at_breast))
}
