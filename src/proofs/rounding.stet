// Lemmas on how far a float is from the fraction that it stands for.
//
// A claim's own floats round, so it can't compare a float with a fraction. Each float is turned
// into a whole number of 2^-60ths instead, and errors are counted in those.

pub const one = 1 << 60
pub const float_one = 1_152_921_504_606_846_976.0

type Fixed = Int where -(1 << 62) <= it <= 1 << 62
type Cm = Int where 0 <= it <= 12_000

// The error of a coefficient or of x, and what each step of Horner's rule adds to it.
pub const first_error = 1500
pub const step_error = 8500
pub const last_error = first_error + 5 * step_error

pub spec fn is_near(a: Int, b: Int, error: Int) -> Bool { -error <= a - b <= error }

// Whether x is about `top / bottom`, which is between -1 and 1.
pub spec fn stands_for(x: F64, top: Int, bottom: Int, error: Int) -> Bool {
  opaque
  x.abs() <= 1.01 and is_near(fixed(x) * bottom, top * one, error * bottom)
}

spec fn fixed(x: F64) -> Int {
  opaque
  (x * float_one).to_int_clamped(-(1 << 62), 1 << 62)
}

spec fn is_fixed(x: F64, n: Fixed) -> Bool { (F64(n) - x * float_one).abs() <= 600.0 }

proof fn has_fixed(x: F64) {
  require x.abs() <= 2.1
  claim -(1 << 62) <= fixed(x) <= 1 << 62 and is_fixed(x, fixed(x))
}

proof fn same_size(x: F64, n: Fixed) {
  require x.abs() <= 2.1, is_fixed(x, n)
  claim if x.abs() <= 1.01 { is_near(n, 0, 2 * one) }
  claim if is_near(n, 0, one + (1 << 20)) { x.abs() <= 1.01 }
  claim if x >= 1e-4 { n >= 115_000_000_000_000 }
}

pub proof fn scaled(a: Int, b: Int, error: Int, factor: Int, most: Int) {
  require is_near(a, b, error), is_near(factor, 0, most)
  claim is_near(a * factor, b * factor, error * most)
}

pub proof fn is_small(x: F64, top: Int, bottom: Int, error: Int) {
  require stands_for(x, top, bottom, error)
  claim x.abs() <= 1.01
}

// A fraction may be written with larger numbers, and its error may be overstated.
pub proof fn widened(x: F64, top: Int, bottom: Int, error: Int, factor: Int, more: Int) {
  require stands_for(x, top, bottom, error), factor > 0, bottom > 0, error <= more
  claim stands_for(x, top * factor, bottom * factor, more)
}

// `n` is the fraction in 2^-60ths, rounded either way.
pub proof fn of_fraction(top: Int, bottom: Int, n: Fixed) {
  require is_near(top, 0, bottom), bottom > 0, is_near(n * bottom, top * one, bottom)
  claim stands_for(F64(n) / float_one, top, bottom, first_error)

  x = F64(n) / float_one
  fixed_fraction(n, fixed(x))
}

proof fn fixed_fraction(n: Fixed, found: Fixed) {
  require is_near(n, 0, one + 1), is_fixed(F64(n) / float_one, found)
  claim is_near(found, n, 1400)
}

// x, which is 0 at a tree's tip and 1 at the ground.
pub proof fn of_position(at: Cm, height: Cm) {
  require at <= height, height > 130

  spec x = (1.0 / F64(height)).mul_add(-F64(at), 1.0)
  claim stands_for(x, height - at, height, first_error)

  prove x.abs() <= 1.01
  fixed_position(at, height, fixed(x))
}

proof fn fixed_position(at: Cm, height: Cm, n: Fixed) {
  require at <= height, height > 130, is_fixed((1.0 / F64(height)).mul_add(-F64(at), 1.0), n)
  claim is_near(n * height, (height - at) * one, first_error * height)
}

// One step of Horner's rule, where w is p / d, x is k / h and a is q / d.
pub proof fn of_step(w: F64, x: F64, a: F64, p: Int, q: Int, d: Int, k: Int, h: Int, error: Int) {
  require d > 0, h > 0, 0 <= k <= h, 0 <= error <= last_error, is_near(p * k + q * h, 0, d * h)
  require stands_for(w, p, d, error), stands_for(x, k, h, first_error)
  require stands_for(a, q, d, first_error)
  claim stands_for(w.mul_add(x, a), p * k + q * h, d * h, error + step_error)

  r = w.mul_add(x, a)
  has_fixed(w)
  same_size(w, fixed(w))
  fixed_step(w, x, a, fixed(w), fixed(x), fixed(a), fixed(r))
  whole_step(fixed(w), fixed(x), fixed(a), fixed(r), p, q, d, k, h, error)
}

proof fn fixed_step(w: F64, x: F64, a: F64, wn: Fixed, xn: Fixed, an: Fixed, rn: Fixed) {
  require w.abs() <= 1.01, x.abs() <= 1.01, a.abs() <= 1.01
  require is_fixed(w, wn), is_fixed(x, xn), is_fixed(a, an), is_fixed(w.mul_add(x, a), rn)
  claim is_near(rn * one, wn * xn + an * one, 4000 * one)
}

proof fn whole_step(
  w: Int,
  x: Int,
  a: Int,
  r: Int,
  p: Int,
  q: Int,
  d: Int,
  k: Int,
  h: Int,
  e: Int,
) {
  require d > 0, h > 0, 0 <= k <= h, 0 <= e <= last_error, is_near(p * k + q * h, 0, d * h)
  require is_near(w, 0, 2 * one), is_near(w * d, p * one, e * d)
  require is_near(x * h, k * one, first_error * h), is_near(a * d, q * one, first_error * d)
  require is_near(r * one, w * x + a * one, 4000 * one)
  claim is_near(r * d * h, (p * k + q * h) * one, (e + step_error) * d * h)
  claim is_near(r, 0, one + e + step_error)

  // The new error is the old one, this step's rounding, x's error times w, and a's error.
  scaled(r * one, w * x + a * one, 4000 * one, d * h, d * h)
  scaled(x * h, k * one, first_error * h, w, 2 * one)
  scaled(w * d, p * one, e * d, k, h)
}

// A diameter in millimeters, times the thousandths of it that are wood.
type Wood = Int where 500 <= it <= 10_000_000

// A reading that wasn't clamped.
type Reading = Int where 2 <= it < 1 << 30

// Whether the scale is about `65_536 * wood / (1000 * at_breast)`.
pub spec fn is_scale(scale: F64, wood: Wood, at_breast: F64) -> Bool {
  0.0 <= scale <= 1e13 and (scale * at_breast - 65.536 * F64(wood)).abs() <= 1e-6
}

// The true diameter is less than 2 below a reading, and less than 1 above it. The formula's exact
// values are `there / bottom` and `at_breast / bottom`, and w and b stand for those.
pub proof fn of_reading(
  w: F64,
  b: F64,
  scale: F64,
  wood: Wood,
  reading: Reading,
  there: Int,
  at_breast: Int,
  bottom: Int,
) {
  require bottom > 0, b >= 1e-4, is_scale(scale, wood, b)
  require stands_for(w, there, bottom, last_error), stands_for(b, at_breast, bottom, last_error)
  require reading == w.mul_add(scale, 1.0).to_int_clamped(0, 1 << 30)
  claim at_breast > 0
  claim (reading - 2) * 1000 * at_breast < 65_536 * wood * there < (reading + 1) * 1000 * at_breast

  has_fixed(w)
  same_size(b, fixed(b))

  // The reading is about w * scale, and the scale is about wood / b.
  truncated(w, scale, reading)

  // Multiplying by b leaves only products, which can be compared as whole numbers.
  times_breast(w, b, scale, reading)

  // The scale drops out.
  without_scale(w, b, scale * b, wood, reading)
  fixed_reading(w, b, fixed(w), fixed(b), wood, reading)
  whole_reading(fixed(w), fixed(b), wood, reading, there, at_breast, bottom)
}

proof fn truncated(w: F64, scale: F64, r: Reading) {
  require w.abs() <= 1.01, 0.0 <= scale <= 1e13
  require r == w.mul_add(scale, 1.0).to_int_clamped(0, 1 << 30)
  claim (F64(r) - 0.5 - w * scale).abs() <= 0.51
}

proof fn times_breast(w: F64, b: F64, scale: F64, r: Reading) {
  require w.abs() <= 1.01, 1e-4 <= b <= 1.01, 0.0 <= scale <= 1e13
  require (F64(r) - 0.5 - w * scale).abs() <= 0.51
  claim ((F64(r) - 0.5) * b - w * (scale * b)).abs() <= 0.53 * b
}

proof fn without_scale(w: F64, b: F64, product: F64, wood: Wood, r: Reading) {
  require w.abs() <= 1.01, 1e-4 <= b <= 1.01, 0.0 <= product <= 1e9
  require (product - 65.536 * F64(wood)).abs() <= 1e-6
  require ((F64(r) - 0.5) * b - w * product).abs() <= 0.53 * b
  claim ((F64(r) - 0.5) * b - 65.536 * F64(wood) * w).abs() <= 0.56 * b
}

proof fn fixed_reading(w: F64, b: F64, wn: Fixed, bn: Fixed, wood: Wood, r: Reading) {
  require w.abs() <= 1.01, 1e-4 <= b <= 1.01, is_fixed(w, wn), is_fixed(b, bn)
  require ((F64(r) - 0.5) * b - 65.536 * F64(wood) * w).abs() <= 0.56 * b
  claim is_near((2 * r - 1) * 1000 * bn, 131_072 * wood * wn, 1200 * bn)
}

proof fn whole_reading(w: Int, b: Int, wood: Wood, r: Reading, there: Int, at_breast: Int, d: Int) {
  require d > 0, b >= 115_000_000_000_000
  require is_near(w * d, there * one, last_error * d),
    is_near(b * d, at_breast * one, last_error * d)
  require is_near((2 * r - 1) * 1000 * b, 131_072 * wood * w, 1200 * b)
  claim at_breast > 0,
    is_near((2 * r - 1) * 1000 * at_breast, 131_072 * wood * there, 2900 * at_breast)

  // The errors of w and of b each cost under half a unit, since b is at least 1e-4.
  scaled(w * d, there * one, last_error * d, wood, 10_000_000)
  scaled(b * d, at_breast * one, last_error * d, 2 * r - 1, 1 << 31)
}
