// How trunks narrow. A diameter here is an exact fraction until it's rounded down to a millimeter,
// so rounding error can't move a log across the edge of a price class.
part proofs/taper

import ./input { Mistake }
import ./trees { HeightCm, Trunk, breast_height_cm, max_height_cm }

pub const max_power = 5

pub type Millionths = Int where -1_000_000_000 <= it <= 1_000_000_000

// The share of a diameter that's bark.
pub type BarkPermille = Int where 0 <= it <= 500

type Formula = [Millionths; 6]  // by power
type Coefficient = Decimal(6)
type TrunkCm = Int where 0 <= it <= max_height_cm

// A trunk's width is proportional to a polynomial in x, which is 0 at the tip and 1 at the ground.
pub type Taper { pub readonly coefficients: Formula, pub readonly bark_permille: BarkPermille }
  claim narrows(@coefficients)

// Reads a formula such as "2.1x - 2.2x^2 + 1.25x^3".
pub fn Taper.parse(formula: Str, bark_permille: BarkPermille) -> Taper {
  var coefficients: Formula = [0; 6], powers = Set<Int>()
  for term in formula.replace("-", "+-").trim().trim_prefix("+").split('+') {
    (coefficient, power) = parse_term(term.trim()) else fail Mistake {
      message: "\"{term.trim()}\" isn't a term such as -2.5x^2, with a power up to {max_power} "
        + "and a coefficient up to 1000 that has at most 6 decimals",
    }

    if powers.has(power) { fail Mistake { message: "there are two terms in x^{power}" } }
    powers.add(power)
    coefficients[power] = coefficient
  }

  check_shape(coefficients)
  Taper { coefficients, bark_permille }
}

fn parse_term(term: Str) -> (Millionths, Int)? {
  (before, after) = term.trim_prefix("-").cut('x')
  digits = before.trim()
  size = if digits == "" and after is not none {
    1_000_000
  } else {
    (try Coefficient.read(digits)).units
  }

  power = match after {
    none => 0
    some("") => 1
    some(exponent) => Int(try u8.of(try (try exponent.strip_prefix("^")).parse_digits(10)))
  }

  if power > max_power { return none }
  (try Millionths.of(if term.starts_with("-") { -size } else { size }), power)
}

// Tries the formula at each centimeter of the tallest tree.
fn check_shape(coefficients: Formula) {
  claim if succeeds { narrows(coefficients) }

  if coefficients[0] < 0 {
    fail Mistake { message: "the trunk is thinner than nothing at its tip" }
  }

  for from_tip in 0..max_height_cm {
    if width(coefficients, from_tip + 1, max_height_cm)
        <= width(coefficients, from_tip, max_height_cm) {
      x = F64(from_tip) / F64(max_height_cm)
      fail Mistake { message: "the trunk doesn't narrow toward its tip near x = {x.to_fixed(2)}" }
    }
  }
}

// The formula at x = from_tip / height, multiplied by height^5 to make it a whole number.
pub spec fn Taper.exact_width(self, from_tip: Int, height: Int) -> Int {
  polynomial(@coefficients, from_tip, height)
}

spec fn polynomial(a: Formula, k: Int, h: Int) -> Int {
  a[0] * h * h * h * h * h
    + a[1] * k * h * h * h * h
    + a[2] * k * k * h * h * h
    + a[3] * k * k * k * h * h
    + a[4] * k * k * k * k * h
    + a[5] * k * k * k * k * k
}

fn width(a: Formula, from_tip: TrunkCm, height: TrunkCm) -> i128 {
  claim result == polynomial(a, from_tip, height)

  (k, h) = (i128(from_tip), i128(height))
  quadratic = (a[5] * k + a[4] * h) * k + a[3] * h * h
  ((quadratic * k + a[2] * h * h * h) * k + a[1] * h * h * h * h) * k + a[0] * h * h * h * h * h
}

// Whether the wood under the bark is at least `mm` across, at `at_cm` above the ground.
pub spec fn Taper.reaches(self, trunk: Trunk, at_cm: Int, mm: Int) -> Bool {
  there = @exact_width(trunk.height_cm - at_cm, trunk.height_cm)
  at_breast = @exact_width(trunk.height_cm - breast_height_cm, trunk.height_cm)
  at_breast > 0 and mm * (1000 * at_breast) <= trunk.diameter_mm * (1000 - @bark_permille) * there
}

// The thickest whole number of millimeters that the wood reaches there.
pub spec fn Taper.exact_mm(self, trunk: Trunk, at_cm: Int) -> Int {
  opaque

  claim every mm: Int {
    if @has_breast(trunk) { @reaches(trunk, at_cm, mm) == (mm <= result) }
  }

  there = @exact_width(trunk.height_cm - at_cm, trunk.height_cm)
  at_breast = @exact_width(trunk.height_cm - breast_height_cm, trunk.height_cm)
  if at_breast <= 0 { return 0 }
  rounded_down(trunk.diameter_mm * (1000 - @bark_permille) * there, 1000 * at_breast)
}

pub spec fn Taper.has_breast(self, trunk: Trunk) -> Bool {
  @exact_width(trunk.height_cm - breast_height_cm, trunk.height_cm) > 0
}

spec fn rounded_down(top: Int, bottom: Int) -> Int {
  opaque

  require bottom > 0
  claim every n: Int { (n * bottom <= top) == (n <= result) }

  if top >= 0 { top / bottom } else { -((bottom - 1 - top) / bottom) }
}

// The diameter under the bark at `at_cm` above the ground, rounded down.
pub fn Taper.diameter_mm(self, trunk: Trunk, at_cm: Int) -> Int {
  require 0 <= at_cm <= trunk.height_cm
  claim @reaches(trunk, at_cm, result) and not @reaches(trunk, at_cm, result + 1)
  claim result == @exact_mm(trunk, at_cm)

  there = width(@coefficients, trunk.height_cm - at_cm, trunk.height_cm)
  at_breast = width(@coefficients, trunk.height_cm - breast_height_cm, trunk.height_cm)
  if at_breast <= 0 {
    panic("a trunk that narrows all the way up has wood at breast height")
  }

  wood = trunk.diameter_mm * (1000 - @bark_permille)
  Int((wood * there).floor_div(1000 * at_breast))
}

// A formula is only known to narrow from each of 12,000 points to the next, so a trunk could swell
// between them. This is a limit on that, in 65,536ths of its diameter at breast height.
pub type Swelling = Int where 0 <= it <= unlimited

pub const unlimited = 1 << 40

pub spec fn Taper.swells_within(self, height_cm: Int, swelling: Int) -> Bool {
  opaque

  claim if swelling >= unlimited { result }

  at_breast = @exact_width(height_cm - breast_height_cm, height_cm)
  swelling >= unlimited
    or at_breast > 0
      and 131_072 * steepness(@coefficients) * fifth_power(height_cm)
        <= swelling * (max_height_cm * at_breast)
}

pub fn Taper.most_swelling(self, height_cm: HeightCm) -> Swelling {
  claim every more in result..unlimited + 1 { @swells_within(height_cm, more) }

  at_breast = width(@coefficients, height_cm - breast_height_cm, height_cm)
  if at_breast <= 0 { return unlimited }
  h = i128(height_cm)
  rise = 131_072 * i128(steepness(@coefficients)) * h * h * h * h * h
  swelling = Int(min(rise / (max_height_cm * at_breast) + 1, unlimited))
  prove every more in swelling..unlimited + 1 { @swells_within(height_cm, more) } by {
    unfold @swells_within(height_cm, more)
    mul_monotonic(swelling, more, max_height_cm * at_breast)
  }

  swelling
}

// No slope of the formula is greater.
fn steepness(a: Formula) -> Int {
  a[1].abs() + 2 * a[2].abs() + 3 * a[3].abs() + 4 * a[4].abs() + 5 * a[5].abs()
}

// Higher up, a trunk is never thicker by more than its swelling allows.
pub proof fn swells_no_more(
  taper: Taper,
  trunk: Trunk,
  low_cm: Int,
  high_cm: Int,
  swelling: Swelling,
) {
  require 0 <= low_cm <= high_cm <= trunk.height_cm
  require swelling < unlimited, taper.swells_within(trunk.height_cm, swelling)
  claim taper.exact_mm(trunk, high_cm)
    <= taper.exact_mm(trunk, low_cm) + trunk.diameter_mm * swelling / 65_536 + 1

  (a, h) = (taper.coefficients, trunk.height_cm)
  nearly_narrows(a, h - high_cm, h - low_cm, h)
  in_millimeters(
    taper.exact_width(h - high_cm, h),
    taper.exact_width(h - low_cm, h),
    taper.exact_width(h - breast_height_cm, h),
    trunk.diameter_mm,
    1000 - taper.bark_permille,
    swelling,
  )
}
