// The least-squares line of stress on strain.
import ./curve { Point }
import ./least_squares

pub type NoFit = too_few_readings | strain_is_constant | not_rising

// The sums are taken about the means, and are kept so that the page can show its working.
pub data Fit {
  count: Size,
  mean_strain: F64,
  mean_stress: F64,
  strain_squares: F64,
  stress_squares: F64,
  products: F64,
  // The slope, in megapascals.
  stiffness: F64,
}

pub fn Fit.new(points: [Point]) -> Fit fails NoFit {
  claim if succeeds { result.stiffness > 0.0 and result.count == points.size }
  claim succeeds == least_squares.has_rising_line(points)
  claim if succeeds { least_squares.is_fit_of(result, points) }

  // The reason that the page gives for having no line is the true one.
  claim (fails :too_few_readings) == (points.size < 2)
  claim (fails :strain_is_constant)
    == (points.size >= 2 and every point in points { point.strain == points[0].strain })

  if points.size < 2 { fail NoFit.too_few_readings }

  // Rounding in a mean would give equal values a tiny spread, and so a meaningless slope.
  if points.all(point => point.strain == points[0].strain) { fail NoFit.strain_is_constant }
  if points.all(point => point.stress == points[0].stress) { fail NoFit.not_rising }

  mean_strain = points.sum(point => point.strain) / F64(points.size)
  mean_stress = points.sum(point => point.stress) / F64(points.size)
  var strain_squares = 0.0, stress_squares = 0.0, products = 0.0
  for at, point in points {
    invariant identical(strain_squares, least_squares.strain_squares(points[..at], mean_strain))
    invariant identical(stress_squares, least_squares.stress_squares(points[..at], mean_stress))
    invariant identical(products, least_squares.products(points[..at], mean_strain, mean_stress))

    across = point.strain - mean_strain
    up = point.stress - mean_stress
    strain_squares += across * across
    stress_squares += up * up
    products += across * up
  }

  stiffness = products / strain_squares
  if not (stiffness > 0.0 and stiffness.is_finite()) { fail NoFit.not_rising }
  Fit {
    count: points.size,
    mean_strain,
    mean_stress,
    strain_squares,
    stress_squares,
    products,
    stiffness,
  }
}

// The strain at which the line has no stress, which the slack correction takes as the true zero.
pub fn Fit.slack(self) -> F64 { @mean_strain - @mean_stress / @stiffness }

// What would be left of a reading's strain, less the slack, if it were unloaded at this slope.
pub fn Fit.permanent_strain(self, point: Point) -> F64 {
  point.strain - @slack() - point.stress / @stiffness
}

// R², which is 1 for readings that lie exactly on the line.
pub fn Fit.straightness(self) -> F64 { @stiffness * @products / @stress_squares }
