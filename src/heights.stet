// Estimates the heights that nobody measured, from the trees of the same stand that were.
import ./trees { DiameterMm, HeightCm }

pub data Sample { diameter_mm: DiameterMm, height_cm: HeightCm }

// A least-squares fit of height to the logarithm of diameter.
pub type Curve {
  mean_log_diameter: F64,
  mean_height_cm: F64,
  slope: F64,
  pub readonly shortest_cm: HeightCm,
  pub readonly tallest_cm: HeightCm,
} where shortest_cm <= tallest_cm

// Returns none if there are no samples.
pub fn Curve.fit(samples: [Sample]) -> Curve? {
  claim (result is none) == samples.is_empty()
  claim if result is some(curve) {
    samples.any(sample => sample.height_cm == curve.shortest_cm)
      and samples.any(sample => sample.height_cm == curve.tallest_cm)
  }

  shortest_cm = (try samples.min_by(sample => sample.height_cm)).height_cm
  tallest_cm = (try samples.max_by(sample => sample.height_cm)).height_cm
  mean_log_diameter = samples.sum(sample => F64(sample.diameter_mm).ln()) / F64(samples.size)
  mean_height_cm = F64(samples.sum(sample => Int(sample.height_cm))) / F64(samples.size)

  var covariance = 0.0, variance = 0.0
  for sample in samples {
    offset = F64(sample.diameter_mm).ln() - mean_log_diameter
    covariance += offset * (F64(sample.height_cm) - mean_height_cm)
    variance += offset * offset
  }

  // Samples of one diameter show no slope, and ones that say thicker trees are shorter show only
  // noise. Either way, the mean is the best guess.
  is_one_diameter = samples.all(sample => sample.diameter_mm == samples[0].diameter_mm)
  slope = if is_one_diameter or covariance < 0.0 { 0.0 } else { covariance / variance }
  Curve { mean_log_diameter, mean_height_cm, slope, shortest_cm, tallest_cm }
}

// Stays within the measured heights, since a curve through a few similar trees can be far off for
// a very different one.
pub fn Curve.height_cm(self, diameter_mm: DiameterMm) -> HeightCm {
  claim @shortest_cm <= result <= @tallest_cm

  fitted = @mean_height_cm + @slope * (F64(diameter_mm).ln() - @mean_log_diameter)
  fitted.round().to_int_clamped(@shortest_cm, @tallest_cm)
}
