// Estimates the heights that nobody measured, from the trees of the same stand that were.
part models/heights

import ./measurements { Extent, Measurements, diameter_of, height_of }
import ./trees { DiameterMm, HeightCm, max_diameter_cm }

// A least-squares fit of height to the logarithm of diameter.
pub type Curve {
  mean_log_diameter: F64,
  mean_height_cm: F64,
  slope: F64,
  pub readonly shortest_cm: HeightCm,
  pub readonly tallest_cm: HeightCm,
} where shortest_cm <= tallest_cm

// Stays within the measured heights, since a curve through a few similar trees can be far off for
// a very different one.
pub fn Curve.height_cm(self, diameter_mm: DiameterMm) -> HeightCm {
  claim @shortest_cm <= result <= @tallest_cm

  fitted = @mean_height_cm + @slope * (F64(diameter_mm).ln() - @mean_log_diameter)
  fitted.round().to_int_clamped(@shortest_cm, @tallest_cm)
}

// The estimated height for each diameter in millimeters that the stand spans. Some tree has to be
// measured. The sums are in the same order as those of the tests' model, `Curve.fit`, so the two
// agree to the last bit.
pub fn estimates_cm(sections: [Measurements], extent: Extent) -> List<u16> {
  claim result.size == 10_001 and every mm in extent.thinnest_mm..extent.thickest_mm + 1 {
    extent.shortest_cm <= result[mm] <= extent.tallest_cm
  }

  var logarithms = List.filled(1 << 14, 0.0)
  for mm in extent.thinnest_mm..=extent.thickest_mm { logarithms[mm] = F64(mm).ln() }

  var log_sum = 0.0, height_sum = 0, thinnest_mm = Int.max_value(), thickest_mm = 0
  for section in sections {
    for i in 0..section.measured_count {
      tree = section.measured(i)
      log_sum += logarithms[diameter_of(tree)]
      height_sum += height_of(tree)
      thinnest_mm = min(thinnest_mm, diameter_of(tree))
      thickest_mm = max(thickest_mm, diameter_of(tree))
    }
  }

  count = F64(sections.sum(section => section.measured_count))
  (mean_log_diameter, mean_height_cm) = (log_sum / count, F64(height_sum) / count)
  var covariance = 0.0, variance = 0.0
  for section in sections {
    for i in 0..section.measured_count {
      tree = section.measured(i)
      offset = logarithms[diameter_of(tree)] - mean_log_diameter
      covariance += offset * (F64(height_of(tree)) - mean_height_cm)
      variance += offset * offset
    }
  }

  // Trees of one diameter show no slope, and ones that say thicker trees are shorter show only
  // noise. Either way, the mean is the best guess.
  curve = Curve {
    mean_log_diameter,
    mean_height_cm,
    slope: if thinnest_mm == thickest_mm or covariance < 0.0 { 0.0 } else { covariance / variance },
    shortest_cm: extent.shortest_cm,
    tallest_cm: extent.tallest_cm,
  }

  var estimates = List.filled(10 * max_diameter_cm + 1, u16(0))
  for mm in extent.thinnest_mm..extent.thickest_mm + 1 { estimates[mm] = u16(curve.height_cm(mm)) }
  estimates
}
