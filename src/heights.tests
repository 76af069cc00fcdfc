fn estimate(measured: [(DiameterMm, HeightCm)], diameter_mm: DiameterMm) -> Int? {
  samples = measured.map(pair => Sample { diameter_mm: pair.0, height_cm: pair.1 })
  (try Curve.fit(samples)).height_cm(diameter_mm)
}

test "each doubling of the diameter adds the same height" {
  expect estimate([(100, 1000), (800, 2500)], 200) == 1500
  expect estimate([(800, 2500), (100, 1000)], 400) == 2000
}

test "scattered samples are fitted by least squares" {
  // The mean is 1600 cm at 200 mm, and the slope is 500 cm for each doubling.
  expect estimate([(100, 1000), (200, 1800), (400, 2000)], 283) == 1850
}

test "an estimate stays within the measured heights" {
  expect estimate([(300, 1800), (301, 2200)], 600) == 2200
  expect estimate([(300, 1800), (301, 2200)], 1) == 1800
}

test "samples that show no rise give their mean" {
  diameter: DiameterMm = each(1, 333, 10_000)
  expect estimate([(333, 1700)], diameter) == 1700
  expect estimate([(333, 1700), (333, 1801), (333, 2100)], diameter) == 1867
  expect estimate([(200, 2000), (400, 1000)], diameter) == 1500
}

expect estimate([], 300) is none

test "a thicker tree is never estimated to be shorter" (
  samples: List<Sample>,
  a: DiameterMm,
  b: DiameterMm,
) {
  curve = Curve.fit(samples) else return
  expect curve.slope.is_finite()
  expect curve.height_cm(min(a, b)) <= curve.height_cm(max(a, b))
}

test "the table has the plain curve's estimates" (first: List<Sample>, second: List<Sample>) {
  curve = Curve.fit(first + second) else return
  sections = [first, second].map(
    samples => Measurements.of(
      samples.map(sample => measurements.pack(u64(sample.diameter_mm), 0, u64(sample.height_cm)))
        + [measurements.pack(200, 0, 0), measurements.pack(400, 0, 0)]
    )
  )

  estimates = estimates_cm(sections, measurements.extent_of(sections))
  for mm in 200..=400 { expect estimates[mm] == curve.height_cm(mm) }
}
