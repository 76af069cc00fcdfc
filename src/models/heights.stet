// A plain model of the fit in `estimates_cm`, which the tests compare that with, so don't merge the
// two. The command never runs it, so these claims say only that the model is sound.
part of heights

pub data Sample { diameter_mm: DiameterMm, height_cm: HeightCm }

// Returns none if there are no samples.
pub fn Curve.fit(samples: [Sample]) -> Curve? {
  claim (result is none) == samples.is_empty()
  claim if result is some(curve) {
    samples.any(sample => sample.height_cm == curve.shortest_cm)
      and samples.any(sample => sample.height_cm == curve.tallest_cm)
  }

  shortest_cm = (try samples.min_by(sample => sample.height_cm)).height_cm
  tallest_cm = (try samples.max_by(sample => sample.height_cm)).height_cm
  mean_log_diameter = samples.sum(sample => F64(sample.diameter_mm).ln()) / F64(samples.size)
  mean_height_cm = F64(samples.sum(sample => Int(sample.height_cm))) / F64(samples.size)

  var covariance = 0.0, variance = 0.0
  for sample in samples {
    offset = F64(sample.diameter_mm).ln() - mean_log_diameter
    covariance += offset * (F64(sample.height_cm) - mean_height_cm)
    variance += offset * offset
  }

  is_one_diameter = samples.all(sample => sample.diameter_mm == samples[0].diameter_mm)
  slope = if is_one_diameter or covariance < 0.0 { 0.0 } else { covariance / variance }
  Curve { mean_log_diameter, mean_height_cm, slope, shortest_cm, tallest_cm }
}
