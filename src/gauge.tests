import ./samples { tapers }
import ./trees { DiameterMm, Trunk }

const gauges = tapers.map(taper => Gauge.new(taper, 131, 12_000))

fn Gauge.reading_of(self, trunk: Trunk, at_cm: Int) -> i32 {
  scale = @scale(trunk.diameter_mm, trunk.height_cm)
  @read(scale, 1.0 / F64(trunk.height_cm), F64(at_cm), @is_cubic)
}

test "a reading that's certain is exact" (trunk: Trunk, position: u16) {
  at_cm = Int(position) % (trunk.height_cm + 1)
  for i, gauge in gauges {
    reading = gauge.reading_of(trunk, at_cm)
    expect needs_exact(reading) or whole_mm(reading) == tapers[i].diameter_mm(trunk, at_cm)
  }
}

test "a whole number of millimeters needs exact arithmetic" (
  diameter_mm: DiameterMm,
  height_cm: HeightCm,
) {
  trunk = Trunk { diameter_mm, height_cm, bend_mm: 0 }
  expect needs_exact(gauges[0].reading_of(trunk, 130))
}

test "an ordinary reading is certain, unless the gauge wasn't made for its height" {
  trunk = Trunk { diameter_mm: 300, height_cm: 1930, bend_mm: 0 }
  expect not needs_exact(gauges[each(0..gauges.size)].reading_of(trunk, 421))
  expect needs_exact(Gauge.new(tapers[1], 1000, 1929).reading_of(trunk, 421))
  expect whole_mm(no_wood) == 0 and not needs_exact(no_wood)
}

test "a bow is the exact one" (bend_mm: trees.BendMm, length_cm: LengthCm) {
  for length in [length_cm, 200, 400, 12_000] {
    expect bow_mm(F64(bend_mm), F64(length * length)) == cutting.bow_mm(bend_mm, length)
  }
}

test "millimeters are rounded down to centimeters" {
  for mm in 0..=16_388 { expect whole_cm(i32(mm)) == mm / 10 }
}
