// How far a specimen stretched and necked, going by its broken pieces or else by its curve.
import ./broken_pieces { Measurement, measure_elongation, measure_reduction }
import ./curve { Curve }
import ./ending { Ending, find_ending }
import ./faults { Fault }
import ./fit { Fit }
import ./specimen { Specimen }

// No window changes any of this, so it's worked out once for the whole map.
pub data Ductility { ending: Ending, gain: Measurement, reduction: Measurement }

pub type Basis = at_the_break | lower_bound | measured

pub data Elongation { percent: F64, basis: Basis }

pub fn Ductility.new(specimen: Specimen, curve: Curve, faults: [Fault]) -> Ductility {
  claim result.ending == find_ending(curve, faults)
  claim identical(result.gain, measure_elongation(specimen.dimensions, specimen.pieces))
  claim identical(result.reduction, measure_reduction(specimen.dimensions, specimen.pieces))

  Ductility {
    ending: find_ending(curve, faults),
    gain: measure_elongation(specimen.dimensions, specimen.pieces),
    reduction: measure_reduction(specimen.dimensions, specimen.pieces),
  }
}

// The elongation that's judged, in a window that has this fit.
pub fn Ductility.elongation(self, curve: Curve, fit: Fit?) -> Elongation? {
  // The curve has a say only while there's no final gauge length, even one that's impossible.
  claim match @gain {
    :blank => identical(result, curve_elongation(curve, @ending, fit))
    :impossible => result is none
    :gives(percent) => identical(result, some(Elongation { percent, basis: :measured }))
  }

  match @gain {
    :blank => curve_elongation(curve, @ending, fit)
    :impossible => none
    :gives(percent) => Elongation { percent, basis: :measured }
  }
}

pub fn curve_elongation(curve: Curve, ending: Ending, fit: Fit?) -> Elongation? {
  claim (result is none) == (fit is none or curve.points.is_empty() or ending is :disturbed(_))
  claim if result is some(found) and fit is some(line) and curve.points.last() is some(last) {
    slack = line.mean_strain - line.mean_stress / line.stiffness
    lasting = (last.strain - slack - last.stress / line.stiffness) * 100.0
    found.percent == (if lasting > 0.0 { lasting } else { 0.0 })
      and found.basis == if ending is :broke { Basis.at_the_break } else { Basis.lower_bound }
  }

  basis: Basis = match ending {
    :broke => :at_the_break
    :unbroken | :gauge_stopped => :lower_bound
    :disturbed(_) => return none
  }

  percent = (try fit).permanent_strain(try curve.points.last()) * 100.0
  Elongation { percent: if percent > 0.0 { percent } else { 0.0 }, basis }
}
