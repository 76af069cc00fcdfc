const posts = PriceClass { diameter_cm: 8, price: 150 }

test "a scaled diameter is rounded down to a centimeter, and stops at 1000" {
  expect scaled_cm(each(230, 239)) == 23 and scaled_cm(each(-15, 9)) == 0
  expect scaled_cm(9999) == 999 and scaled_cm(each(10_000, 10_010, 1 << 50)) == 1000
}

test "a volume is rounded down to a thousandth of a cubic meter" {
  expect Sale.of(posts, 400, 23, 0).volume == 0.211
  expect Sale.of(posts, 50, 4, 0).volume == 0 and Sale.of(posts, 12_000, 1000, 0).volume == 12_000
}

test "a rate is paid on the rounded volume, and rounded down to a hundredth" {
  rated = PriceClass { diameter_cm: 14, price: 11_000.50, is_per_m3: true }
  expect Sale.of(rated, 400, 18, 0).price == 1419.06 and Sale.of(posts, 400, 18, 0).price == 150

  dearest = PriceClass { ..rated, price: 20_000_000 }
  expect not Sale.of(dearest, 400, 50, 0).is_too_dear()
    and Sale.of(dearest, 401, 50, 0).is_too_dear()
  expect Sale.of(dearest, 12_000, 1000, 0).price == 240_000_000_000
}

test "hauling is rounded down for each log, and has a price's limit" {
  expect Sale.of(posts, 400, 23, 7000.55).hauling == 1477.11
  expect not Sale.of(posts, 400, 50, 20_000_000).is_too_dear()
  expect Sale.of(posts, 401, 50, 20_000_000).is_too_dear()
}

test "the limit is the thinnest class that pays, even if it only breaks even" {
  // Logs of these diameters have 0.160, 0.025 and 0.078 cubic meters.
  classes = [
    PriceClass { diameter_cm: 20, price: 2240 },
    posts,
    PriceClass { diameter_cm: 14, price: 8000, is_per_m3: true },
  ]
  expect limit_cm(classes, 400, each<Price>(0, 6000, 6000.39)) == 8
  expect limit_cm(classes, 400, each<Price>(6000.40, 8000, 8000.12)) == 14
  expect limit_cm(classes, 400, each<Price>(8000.13, 14_000.06)) == 20
  expect limit_cm(classes, 400, 14_000.07) is none
}
