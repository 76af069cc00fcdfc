const posts = PriceClass { diameter_cm: 8, price: 150 }

test "a scaled diameter is rounded down to a centimeter, and stops at 1000" {
  expect scaled_cm(each(230, 239)) == 23 and scaled_cm(each(-15, 9)) == 0
  expect scaled_cm(9999) == 999 and scaled_cm(each(10_000, 10_010, 1 << 50)) == 1000
}

test "a volume is rounded down to a thousandth of a cubic meter" {
  expect Sale.of(posts, 400, 23).volume == 0.211
  expect Sale.of(posts, 50, 4).volume == 0 and Sale.of(posts, 12_000, 1000).volume == 12_000
}

test "a rate is paid on the rounded volume, and rounded down to a hundredth" {
  rated = PriceClass { diameter_cm: 14, price: 11_000.50, is_per_m3: true }
  expect Sale.of(rated, 400, 18).price == 1419.06 and Sale.of(posts, 400, 18).price == 150

  dearest = PriceClass { ..rated, price: 20_000_000 }
  expect not Sale.of(dearest, 400, 50).is_too_dear() and Sale.of(dearest, 401, 50).is_too_dear()
  expect Sale.of(dearest, 12_000, 1000).price == 240_000_000_000
}
