// Why a trunk can't swell by much between the points where it's known to narrow.
part of taper

spec fn narrows_at(a: Formula, from_tip: Int) -> Bool {
  opaque
  polynomial(a, from_tip, max_height_cm) < polynomial(a, from_tip + 1, max_height_cm)
}

spec fn narrows(a: Formula) -> Bool {
  every k in 0..max_height_cm { narrows_at(a, k) }
}

spec fn fifth_power(n: Int) -> Int { n * n * n * n * n }

proof fn narrows_between(a: Formula, high: Int, low: Int) {
  require narrows(a), 0 <= high <= low <= max_height_cm
  claim polynomial(a, high, max_height_cm) <= polynomial(a, low, max_height_cm)

  if high == low { return }
  narrows_between(a, high, low - 1)
  unfold narrows_at(a, low - 1)
}

// p and q are the same power of x and y, and `top` is that power of h.
proof fn next_power(x: Int, y: Int, h: Int, p: Int, q: Int, top: Int, rise: Int) {
  require 0 <= x <= y <= h, 0 <= p <= q <= top, (q - p) * h <= rise * (y - x) * top
  claim 0 <= p * x <= q * y <= top * h
  claim (q * y - p * x) * h <= (rise + 1) * (y - x) * (top * h)
}

proof fn term_is_near(coefficient: Int, change: Int, most: Int, rest: Int) {
  require 0 <= change <= most, rest >= 0, -1_000_000_000 <= coefficient <= 1_000_000_000
  claim -(coefficient.abs() * most * rest)
    <= coefficient * change * rest
    <= coefficient.abs() * most * rest
}

proof fn is_no_steeper(a: Formula, x: Int, y: Int, h: Int) {
  require 0 <= x <= y <= h, h > 0

  spec most = steepness(a) * (y - x) * (h * h * h * h)
  claim -most <= polynomial(a, y, h) - polynomial(a, x, h) <= most

  next_power(x, y, h, x * x, y * y, h * h, 2)
  next_power(x, y, h, x * x * x, y * y * y, h * h * h, 3)
  next_power(x, y, h, x * x * x * x, y * y * y * y, h * h * h * h, 4)
  term_is_near(a[1], y - x, y - x, h * h * h * h)
  term_is_near(a[2], y * y - x * x, 2 * (y - x) * h, h * h * h)
  term_is_near(a[3], y * y * y - x * x * x, 3 * (y - x) * h * h, h * h)
  term_is_near(a[4], y * y * y * y - x * x * x * x, 4 * (y - x) * h * h * h, h)
  term_is_near(a[5], fifth_power(y) - fifth_power(x), 5 * (y - x) * h * h * h * h, 1)
}

// The formula at k / h is near its value at the point i / 12,000 just before that.
proof fn is_near_a_point(a: Formula, k: Int, h: Int, i: Int) {
  require 0 <= k <= h, h > 0, 0 <= i, i * h <= max_height_cm * k < i * h + h

  spec change = fifth_power(max_height_cm) * polynomial(a, k, h)
    - fifth_power(h) * polynomial(a, i, max_height_cm)
  spec most = 12_000 * 12_000 * 12_000 * 12_000 * steepness(a) * fifth_power(h)
  claim -most <= change <= most

  is_no_steeper(a, i * h, max_height_cm * k, max_height_cm * h)
  mul_monotonic(max_height_cm * k - i * h, h, steepness(a) * (h * h * h * h))
}

proof fn nearly_narrows(a: Formula, high: Int, low: Int, h: Int) {
  require narrows(a), 0 <= high <= low <= h, h > 0
  claim max_height_cm * (polynomial(a, high, h) - polynomial(a, low, h))
    <= 2 * steepness(a) * fifth_power(h)

  // Each place is near a point, and from one point to the other the trunk narrows.
  (i, j) = (max_height_cm * high / h, max_height_cm * low / h)
  is_near_a_point(a, high, h, i)
  is_near_a_point(a, low, h, j)
  narrows_between(a, i, j)
  mul_monotonic(polynomial(a, i, max_height_cm), polynomial(a, j, max_height_cm), fifth_power(h))
}

proof fn in_millimeters(high: Int, low: Int, at_breast: Int, mm: Int, wood: Int, swelling: Int) {
  require at_breast > 0, mm > 0, 0 < wood <= 1000, swelling >= 0
  require 65_536 * (high - low) <= swelling * at_breast
  claim rounded_down(mm * wood * high, 1000 * at_breast)
    <= rounded_down(mm * wood * low, 1000 * at_breast) + mm * swelling / 65_536 + 1

  (above, below) = (
    rounded_down(mm * wood * high, 1000 * at_breast),
    rounded_down(mm * wood * low, 1000 * at_breast),
  )
  prove above * (1000 * at_breast) <= mm * wood * high
  mul_monotonic(65_536 * (high - low), swelling * at_breast, mm * wood)
}
