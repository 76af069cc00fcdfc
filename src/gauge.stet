// Works out diameters in floats, for vector lanes, and says when the answer is in doubt.
//
// A reading is a diameter in 65,536ths of a millimeter. The floats are out by less than one of
// those, so only a reading that's next to a whole millimeter needs exact arithmetic.
import ./cutting { straight_edge_cm }
import ./prices { LengthCm }
import ./taper { Taper }
import ./trees { HeightCm, breast_height_cm, max_diameter_cm, max_height_cm }

const fraction_bits = 16
const per_mm = 65_536.0

// A reading stops at this whole number of millimeters, and so is in doubt there.
const max_reading = 1 << 30

// Stands for the reading of a log that there's no room for. It's under 1 mm, and isn't in doubt.
pub const no_wood: i32 = 2

pub type Gauge {
  formula: [F64; 6],
  pub readonly is_cubic: Bool,  // or simpler
  steepness: F64,               // no slope of the formula is greater

  // By height, what turns the formula's value into a reading for a tree of 1 mm. It's 0 where the
  // floats can't be trusted, which puts every reading in doubt.
  scales: List<F64>,
}

// Trees of other heights can be read too, but are always in doubt.
pub fn Gauge.new(taper: Taper, shortest_cm: HeightCm, tallest_cm: HeightCm) -> Gauge {
  var formula = [0.0; 6], steepness = 0.0
  for power, coefficient in taper.coefficients {
    formula[power] = F64(coefficient)
    steepness += F64(power * coefficient.abs())
  }

  // With x at most 1, no partial sum of the formula exceeds the sum of its coefficients' sizes. A
  // reading takes fewer than 40 roundings of 2^-53 of that, and this allows for 900.
  formula_error = 1e-13 * F64(taper.coefficients.sum(coefficient => coefficient.abs()))

  var scales = List.filled(max_height_cm + 1, 0.0)
  for height_cm in shortest_cm..=tallest_cm {
    exact_at_breast = taper.width(height_cm - breast_height_cm, height_cm)
    at_breast = F64(exact_at_breast) / F64(height_cm).powi(5)
    scale = per_mm * F64(1000 - taper.bark_permille) / (1000.0 * at_breast)
    if 0.0 < scale and F64(10 * max_diameter_cm) * scale * formula_error < 1.0 {
      scales[height_cm] = scale
    }
  }

  Gauge { formula, is_cubic: formula[4] == 0.0 and formula[5] == 0.0, steepness, scales }
}

pub inline fn Gauge.scale(self, diameter_mm: Int, height_cm: Int) -> F64 {
  F64(diameter_mm) * @scales[height_cm]
}

// Reads a trunk at `at_cm` above the ground. `is_cubic` is the gauge's own, or false. It's passed
// in so that the caller can test it outside its loop.
pub inline fn Gauge.read(self, scale: F64, inverse_height: F64, at_cm: F64, is_cubic: Bool) -> i32 {
  a = @formula
  x = inverse_height.mul_add(-at_cm, 1.0)
  high = if is_cubic { a[3] } else { a[5].mul_add(x, a[4]).mul_add(x, a[3]) }
  width = high.mul_add(x, a[2]).mul_add(x, a[1]).mul_add(x, a[0])

  // The truth is now less than 2 below the reading, and less than 1 above it.
  i32(width.mul_add(scale, 1.0).to_int_clamped(0, max_reading))
}

// The diameter rounded down, unless the reading is in doubt.
pub inline fn whole_mm(reading: i32) -> i32 { reading >> fraction_bits }

// Divides by 10, for anything from 0 to 16,388.
pub inline fn whole_cm(mm: i32) -> i32 { (mm * 6554) >> 16 }

// This is 0 if the reading is in doubt, and otherwise positive.
pub inline fn certainty(reading: i32) -> i32 { reading & 0xfffe }

pub inline fn is_in_doubt(reading: i32) -> Bool { certainty(reading) == 0 }

// How much thicker any of these trunks could be, anywhere above a diameter that was rounded down. A
// formula is only known to narrow from each of 12,000 points to the next, so it could swell between
// them.
pub inline fn Gauge.most_swelling_mm<n>(self, scales: [F64; n]) -> Int {
  factor = 2.0 * @steepness / (per_mm * F64(max_height_cm))
  var most: i32 = 0
  for k in 0..n {
    swelling = if scales[k] == 0.0 { F64.infinity() } else { scales[k] * factor }
    most = max(most, i32(swelling.to_int_clamped(0, max_reading)))
  }

  Int(most) + 2
}

// Equals `cutting.bow_mm`. The exact bow is a whole number of 160,000ths and the float is out by
// far less than half of one, so adding all but that half rounds it up.
pub inline fn bow_mm(bend_mm: F64, squared_length: F64) -> i32 {
  per_square = 1.0 / F64(straight_edge_cm * straight_edge_cm)
  i32(
    (bend_mm * per_square).mul_add(squared_length, 1.0 - 0.5 * per_square)
      .to_int_clamped(0, max_reading)
  )
}

// Converts a number that isn't negative, by way of 2^52 + n. The compiler does a plain conversion
// of such a number one lane at a time.
pub inline fn float_of(n: i32) -> F64 {
  F64.from_bits(0x4330_0000_0000_0000 | u64(u32.wrap(n))) - 4_503_599_627_370_496.0
}
