// Why a reading that's certain is exact.
part of gauge

spec fn is_formula(formula: Formula, taper: Taper) -> Bool {
  every power in 0..6 {
    stands_for(formula[power], taper.coefficients[power], size_of(taper), first_error)
  }
}

spec fn is_scale_for(scale: F64, formula: Formula, taper: Taper, height_cm: Int) -> Bool {
  at_breast = width(formula, 1.0 / F64(height_cm), F64(breast_height_cm), false)
  identical(scale, 0.0)
    or at_breast >= least_at_breast
      and identical(scale, per_mm * F64(1000 - taper.bark_permille) / (1000.0 * at_breast))
}

// A partial sum of Horner's rule is no greater than the sizes of its coefficients.
proof fn stays_within(p: Int, a: Int, k: Int, h: Int, power: Int, sum: Int, size: Int, total: Int) {
  require 0 <= k <= h, power > 0, rounding.is_near(p, 0, sum * power)
  require rounding.is_near(a, 0, size), sum + size <= total
  claim rounding.is_near(p * k + a * power * h, 0, (sum + size) * (power * h))
  claim rounding.is_near(p * k + a * power * h, 0, total * power * h)
}

// `w` stands for the terms above `at`, which come to `p / (size_of(taper) * power)`.
proof fn next_term(
  formula: Formula,
  taper: Taper,
  at: Int,
  w: F64,
  x: F64,
  p: Int,
  power: Int,
  sum: Int,
  k: Int,
  h: Int,
) {
  require 0 <= at < 5, is_formula(formula, taper), 0 <= k <= h, h > 0, power > 0

  spec a = taper.coefficients[at]
  spec total = size_of(taper)

  require stands_for(x, k, h, first_error)
  require stands_for(w, p, total * power, first_error + (4 - at) * rounding.step_error)
  require rounding.is_near(p, 0, sum * power), sum + a.abs() <= total

  claim rounding.is_near(p * k + a * power * h, 0, (sum + a.abs()) * (power * h))
  claim stands_for(
    w.mul_add(x, formula[at]),
    p * k + a * power * h,
    total * (power * h),
    first_error + (5 - at) * rounding.step_error,
  )

  // The sum stays between -1 and 1, so each step adds no more than a fixed error.
  stays_within(p, a, k, h, power, sum, a.abs(), total)
  error = first_error + (4 - at) * rounding.step_error
  rounding.of_step(w, x, formula[at], p, a * power, total * power, k, h, error)
}

proof fn width_is_near(f: Formula, taper: Taper, h: HeightCm, at_cm: Int, is_cubic: Bool) {
  require is_formula(f, taper), 0 <= at_cm <= h
  require if is_cubic { taper.coefficients[4] == 0 and taper.coefficients[5] == 0 }
  claim stands_for(
    width(f, 1.0 / F64(h), F64(at_cm), is_cubic),
    taper.exact_width(h - at_cm, h),
    size_of(taper) * (h * h * h * h * h),
    last_error,
  )

  (a, k, x) = (taper.coefficients, h - at_cm, (1.0 / F64(h)).mul_add(-F64(at_cm), 1.0))
  rounding.of_position(at_cm, h)
  p4 = a[5] * k + a[4] * h
  p3 = p4 * k + a[3] * h * h
  p2 = p3 * k + a[2] * h * h * h
  p1 = p2 * k + a[1] * h * h * h * h
  sum3 = a[5].abs() + a[4].abs() + a[3].abs()
  next_term(f, taper, 4, f[5], x, a[5], 1, a[5].abs(), k, h)
  next_term(f, taper, 3, f[5].mul_add(x, f[4]), x, p4, h, a[5].abs() + a[4].abs(), k, h)

  w3 = if is_cubic { f[3] } else { f[5].mul_add(x, f[4]).mul_add(x, f[3]) }
  error = first_error + 2 * rounding.step_error
  rounding.widened(f[3], a[3], size_of(taper), first_error, h * h, error)

  w2 = w3.mul_add(x, f[2])
  w1 = w2.mul_add(x, f[1])
  next_term(f, taper, 2, w3, x, p3, h * h, sum3, k, h)
  next_term(f, taper, 1, w2, x, p2, h * h * h, sum3 + a[2].abs(), k, h)
  next_term(f, taper, 0, w1, x, p1, h * h * h * h, sum3 + a[2].abs() + a[1].abs(), k, h)
}

proof fn scale_is_near(at_breast: F64, mm: trees.DiameterMm, wood: Int) {
  require 500 <= wood <= 1000, least_at_breast <= at_breast <= 1.01
  claim rounding.is_scale(
    F64(mm) * (per_mm * F64(wood) / (1000.0 * at_breast)),
    mm * wood,
    at_breast,
  )
}

proof fn no_scale_needs_exact(w: F64, mm: trees.DiameterMm) {
  require w.abs() <= 1.01
  claim w.mul_add(F64(mm) * 0.0, 1.0).to_int_clamped(0, max_reading) <= 1
}

proof fn has_margin(reading: i32) {
  require 0 <= reading <= max_reading, not needs_exact(reading)
  claim 2 <= reading < max_reading
  claim 65_536 * whole_mm(reading) + 2 <= reading < 65_536 * (whole_mm(reading) + 1)
}

proof fn reads_exactly(gauge: Gauge, trunk: Trunk, at_cm: Int, reading: i32) {
  spec scale = gauge.scale(trunk.diameter_mm, trunk.height_cm)

  require 0 <= at_cm <= trunk.height_cm
  require reading == gauge.read(scale, 1.0 / F64(trunk.height_cm), F64(at_cm), gauge.is_cubic)

  claim if not needs_exact(reading) {
    whole_mm(reading) == gauge.taper.exact_mm(trunk, at_cm) and gauge.taper.has_breast(trunk)
  }

  if needs_exact(reading) { return }
  (taper, h, mm) = (gauge.taper, trunk.height_cm, trunk.diameter_mm)
  w = width(gauge.formula, 1.0 / F64(h), F64(at_cm), gauge.is_cubic)
  b = width(gauge.formula, 1.0 / F64(h), F64(breast_height_cm), false)
  there = taper.exact_width(h - at_cm, h)
  at_breast = taper.exact_width(h - breast_height_cm, h)
  bottom = size_of(taper) * (h * h * h * h * h)
  has_margin(reading)
  width_is_near(gauge.formula, taper, h, at_cm, gauge.is_cubic)
  width_is_near(gauge.formula, taper, h, breast_height_cm, false)
  rounding.is_small(b, at_breast, bottom, last_error)
  no_scale_needs_exact(w, mm)

  wood = mm * (1000 - taper.bark_permille)
  scale_is_near(b, mm, 1000 - taper.bark_permille)
  rounding.of_reading(w, b, scale, wood, reading, there, at_breast, bottom)
  prove taper.reaches(trunk, at_cm, whole_mm(reading))
  prove not taper.reaches(trunk, at_cm, whole_mm(reading) + 1)
}

proof fn bow_rounds_up(bend_mm: i32, squared: i32) {
  require 0 <= bend_mm <= 1000, 0 <= squared <= 144_000_000

  spec bow = bow_mm(float_of(bend_mm), F64(squared))
  claim (bow - 1) * 160_000 < bend_mm * squared <= bow * 160_000
}
