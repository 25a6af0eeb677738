// The textbook's least-squares line, which fit.stet is proved to work out.
import ./curve { Point }
import ./fit { Fit }

spec fn mean_strain(points: [Point]) -> F64 { points.sum(point => point.strain) / F64(points.size) }

spec fn mean_stress(points: [Point]) -> F64 { points.sum(point => point.stress) / F64(points.size) }

pub spec fn strain_squares(points: [Point], mean: F64) -> F64 {
  points.sum(point => (point.strain - mean) * (point.strain - mean))
}

pub spec fn stress_squares(points: [Point], mean: F64) -> F64 {
  points.sum(point => (point.stress - mean) * (point.stress - mean))
}

pub spec fn products(points: [Point], strain: F64, stress: F64) -> F64 {
  points.sum(point => (point.strain - strain) * (point.stress - stress))
}

pub spec fn slope(points: [Point]) -> F64 {
  products(points, mean_strain(points), mean_stress(points))
    / strain_squares(points, mean_strain(points))
}

pub spec fn r_squared(points: [Point]) -> F64 {
  slope(points) * products(points, mean_strain(points), mean_stress(points))
    / stress_squares(points, mean_stress(points))
}

pub spec fn has_rising_line(points: [Point]) -> Bool {
  points.size >= 2
    and (any point in points { point.strain != points[0].strain })
    and (any point in points { point.stress != points[0].stress })
    and slope(points) > 0.0
    and slope(points).is_finite()
}

pub spec fn is_fit_of(fit: Fit, points: [Point]) -> Bool {
  fit.count == points.size
    and identical(fit.mean_strain, mean_strain(points))
    and identical(fit.mean_stress, mean_stress(points))
    and identical(fit.strain_squares, strain_squares(points, mean_strain(points)))
    and identical(fit.stress_squares, stress_squares(points, mean_stress(points)))
    and identical(fit.products, products(points, mean_strain(points), mean_stress(points)))
    and identical(fit.stiffness, slope(points))
}
