// Works out diameters in floats, for vector lanes, and says when exact arithmetic is needed.
//
// A reading is a diameter in 65,536ths of a millimeter. The floats are out by less than one of
// those, so only a reading that's next to a whole millimeter needs exact arithmetic.
part proofs/gauge

import ./cutting { straight_edge_cm }
import ./prices { LengthCm }
import ./proofs/rounding { first_error, last_error, stands_for }
import ./taper { Taper }
import ./trees { HeightCm, Trunk, breast_height_cm, max_height_cm }

const fraction_bits = 16
const per_mm = 65_536.0

// A reading stops at this whole number of millimeters, and so needs exact arithmetic there.
const max_reading = 1 << 30

// Stands for the reading of a log that there's no room for. It's under 1 mm, and is certain.
pub const no_wood: i32 = 2

// Where the formula is smaller than this at breast height, its terms nearly cancel.
const least_at_breast = 1e-4

// The taper's coefficients, divided by the sum of their sizes. So no partial sum exceeds 1.
type Formula = [F64; 6]

pub type Gauge {
  pub readonly taper: Taper,
  formula: Formula,
  pub readonly is_cubic: Bool,  // or simpler

  // By height, what turns the formula's value into a reading for a tree of 1 mm. It's 0 where the
  // floats can't be trusted, so that every reading needs exact arithmetic.
  scales: List<F64>,
}
  claim is_formula(@formula, @taper)
  claim if @is_cubic { @taper.coefficients[4] == 0 and @taper.coefficients[5] == 0 }
  claim @scales.size == max_height_cm + 1
  claim every height_cm, scale in @scales { is_scale_for(scale, @formula, @taper, height_cm) }

// Trees of other heights can be read too, but always need exact arithmetic.
pub fn Gauge.new(taper: Taper, shortest_cm: HeightCm, tallest_cm: HeightCm) -> Gauge {
  claim result.taper == taper

  formula = formula_of(taper)
  var scales = List.filled(max_height_cm + 1, 0.0)
  for height_cm in shortest_cm..tallest_cm + 1 {
    scales[height_cm] = scale_for(formula, taper, height_cm)
  }

  is_cubic = taper.coefficients[4] == 0 and taper.coefficients[5] == 0
  Gauge { taper, formula, is_cubic, scales }
}

fn formula_of(taper: Taper) -> Formula {
  claim is_formula(result, taper)

  var formula: Formula = [0.0; 6]
  for power, coefficient in taper.coefficients {
    formula[power] = fraction(coefficient, size_of(taper))
  }

  formula
}

fn size_of(taper: Taper) -> Int {
  a = taper.coefficients
  max(a[0].abs() + a[1].abs() + a[2].abs() + a[3].abs() + a[4].abs() + a[5].abs(), 1)
}

fn fraction(top: Int, bottom: Int) -> F64 {
  require bottom > 0, -bottom <= top <= bottom
  claim stands_for(result, top, bottom, first_error)

  sixtieths = Int(i128(top) * rounding.one / bottom)
  proof rounding.of_fraction(top, bottom, sixtieths)
  F64(sixtieths) / rounding.float_one
}

fn scale_for(formula: Formula, taper: Taper, height_cm: HeightCm) -> F64 {
  claim is_scale_for(result, formula, taper, height_cm)

  at_breast = width(formula, 1.0 / F64(height_cm), F64(breast_height_cm), false)
  if not (at_breast >= least_at_breast) { return 0.0 }
  per_mm * F64(1000 - taper.bark_permille) / (1000.0 * at_breast)
}

inline fn width(a: Formula, inverse_height: F64, at_cm: F64, is_cubic: Bool) -> F64 {
  x = inverse_height.mul_add(-at_cm, 1.0)
  high = if is_cubic { a[3] } else { a[5].mul_add(x, a[4]).mul_add(x, a[3]) }
  high.mul_add(x, a[2]).mul_add(x, a[1]).mul_add(x, a[0])
}

pub inline fn Gauge.scale(self, diameter_mm: Int, height_cm: Int) -> F64 {
  F64(diameter_mm) * @scales[height_cm]
}

// Reads a trunk at `at_cm` above the ground. `is_cubic` is the gauge's own, or false. It's passed
// in so that the caller can test it outside its loop.
pub inline fn Gauge.read(self, scale: F64, inverse_height: F64, at_cm: F64, is_cubic: Bool) -> i32 {
  // The truth is less than 2 below the reading, and less than 1 above it.
  found = width(@formula, inverse_height, at_cm, is_cubic).mul_add(scale, 1.0)
  i32(found.to_int_clamped(0, max_reading))
}

// What `read` gives for a trunk. If it's certain, its whole millimeters are exactly right.
pub spec fn Gauge.reading(self, trunk: Trunk, at_cm: Int) -> i32 {
  opaque

  claim 0 <= result <= max_reading
  claim if 0 <= at_cm <= trunk.height_cm and not needs_exact(result) {
    whole_mm(result) == @taper.exact_mm(trunk, at_cm) and @taper.has_breast(trunk)
  }

  if not (0 <= at_cm <= trunk.height_cm) { return 0 }
  scale = @scale(trunk.diameter_mm, trunk.height_cm)
  reading = @read(scale, 1.0 / F64(trunk.height_cm), F64(at_cm), @is_cubic)
  reads_exactly(self, trunk, at_cm, reading)
  reading
}

pub inline fn Gauge.needs_exact_at(self, trunk: Trunk, at_cm: Int) -> Bool {
  claim if 0 <= at_cm <= trunk.height_cm { result == needs_exact(@reading(trunk, at_cm)) }

  scale = @scale(trunk.diameter_mm, trunk.height_cm)
  needs_exact(@read(scale, 1.0 / F64(trunk.height_cm), F64(at_cm), @is_cubic))
}

// What `Taper.diameter_mm` gives, but in floats wherever they're certain.
pub inline fn Gauge.diameter_mm(self, trunk: Trunk, at_cm: Int) -> Int {
  require 0 <= at_cm <= trunk.height_cm
  claim result == @taper.exact_mm(trunk, at_cm)

  scale = @scale(trunk.diameter_mm, trunk.height_cm)
  reading = @read(scale, 1.0 / F64(trunk.height_cm), F64(at_cm), @is_cubic)
  prove reading == @reading(trunk, at_cm)
  if needs_exact(reading) { @taper.diameter_mm(trunk, at_cm) } else { Int(whole_mm(reading)) }
}

// The diameter rounded down, unless the reading needs exact arithmetic.
pub inline fn whole_mm(reading: i32) -> i32 { reading >> fraction_bits }

// Divides by 10, for anything from 0 to 16,388.
pub inline fn whole_cm(mm: i32) -> i32 {
  claim if 0 <= mm <= 16_388 { result == mm / 10 }

  (mm * 6554) >> 16
}

// This is 0 if the reading needs exact arithmetic, and otherwise positive.
pub inline fn certainty(reading: i32) -> i32 { reading & 0xfffe }

pub inline fn needs_exact(reading: i32) -> Bool { certainty(reading) == 0 }

// Equals `cutting.bow_mm`. The exact bow is a whole number of 160,000ths and the float is out by
// far less than half of one, so adding all but that half rounds it up.
pub inline fn bow_mm(bend_mm: F64, squared_length: F64) -> i32 {
  per_square = 1.0 / F64(straight_edge_cm * straight_edge_cm)
  i32(
    (bend_mm * per_square).mul_add(squared_length, 1.0 - 0.5 * per_square)
      .to_int_clamped(0, max_reading)
  )
}

// Converts a number that isn't negative, by way of its opposite. The compiler does a plain
// conversion of such a number one lane at a time.
pub inline fn float_of(n: i32) -> F64 {
  claim if n >= 0 { result == F64(n) }
  claim if n > 0 { identical(result, F64(n)) }

  0.0 - F64(-n)
}

pub proof fn bow_is_exact(bend_mm: trees.BendMm, length_cm: LengthCm, squared: i32) {
  require squared == length_cm * length_cm
  claim bow_mm(float_of(i32(bend_mm)), F64(squared)) == cutting.bow_mm(bend_mm, length_cm)

  bow_rounds_up(i32(bend_mm), squared)
}
