const posts = PriceClass { diameter_cm: 8, price: 150 }

test "a scaled diameter is rounded down to a centimeter, and stops at 1000" {
  expect scaled_cm(each(230, 239)) == 23 and scaled_cm(each(-15, 9)) == 0
  expect scaled_cm(9999) == 999 and scaled_cm(each(10_000, 10_010, 1 << 50)) == 1000
}

test "a volume is rounded down to a thousandth of a cubic meter" {
  expect Sale.of(posts, 400, 23, 0).volume == 0.211
  expect Sale.of(posts, 50, 4, 0).volume == 0 and Sale.of(posts, 12_000, 1000, 0).volume == 12_000
}

test "a rate is paid on the rounded volume, and rounded down to a hundredth" {
  rated = PriceClass { diameter_cm: 14, price: 11_000.50, is_per_m3: true }
  expect Sale.of(rated, 400, 18, 0).price == 1419.06 and Sale.of(posts, 400, 18, 0).price == 150

  dearest = PriceClass { ..rated, price: 20_000_000 }
  expect not Sale.of(dearest, 400, 50, 0).is_too_dear()
    and Sale.of(dearest, 401, 50, 0).is_too_dear()
  expect Sale.of(dearest, 12_000, 1000, 0).price == 240_000_000_000
}

test "hauling is rounded down for each log, and has a price's limit" {
  expect Sale.of(posts, 400, 23, 7000.55).hauling == 1477.11
  expect not Sale.of(posts, 400, 50, 20_000_000).is_too_dear()
  expect Sale.of(posts, 401, 50, 20_000_000).is_too_dear()
}

test "the limit is the thinnest class that pays, even if it only breaks even" {
  // Logs of these diameters have 0.16, 0.0256 and 0.0784 cubic meters.
  classes = [
    PriceClass { diameter_cm: 20, price: 2240 },
    posts,
    PriceClass { diameter_cm: 14, price: 8000, is_per_m3: true },
  ]
  expect limit_cm(classes, 400, each<Price>(0, 5859.37)) == 8
  expect limit_cm(classes, 400, each<Price>(5859.38, 6000, 6000.39, 6000.40, 8000)) == 14
  expect limit_cm(classes, 400, each<Price>(8000.01, 8000.12, 8000.13, 14_000)) == 20
  expect limit_cm(classes, 400, each<Price>(14_000.01, 14_000.06, 14_000.07)) is none
}

test "the smallest and the largest logs pay by the same rule" {
  free = PriceClass { diameter_cm: 1, price: 0, is_per_m3: each(false, true) }
  expect pays(free, 50, 0) and not pays(free, 50, 0.01)

  // This log has 12,000 cubic meters.
  dearest = PriceClass { diameter_cm: 1000, price: 20_000_000 }
  expect pays(dearest, 12_000, 1666.66)
    and not pays(dearest, 12_000, each<Price>(1666.67, max_price))
  expect pays(PriceClass { ..dearest, is_per_m3: true }, 12_000, max_price)
}
