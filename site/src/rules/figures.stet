// The figures that one window gives, in megapascals or percent, and never rounded.
import ./criteria { Criterion }
import ./curve { Curve }
import ./doubt { is_doubtful, is_in_doubt }
import ./ductility { Ductility, Elongation }
import ./interpretation { Interpretation, Offset, interpret }
import ./specimen { FitWindow }

// A doubtful yield is shown, but no limit is held against it.
pub data Figures {
  stiffness: F64?,
  yield_strength: F64?,
  is_yield_doubtful: Bool = false,
  peak: F64?,
  elongation: Elongation? = none,
  reduction: F64? = none,
}

pub fn Figures.new(curve: Curve, ductility: Ductility, interpretation: Interpretation) -> Figures {
  claim (result.yield_strength is not none) == (interpretation is :yields(_, _, _))
  claim result.is_yield_doubtful
    == (interpretation is :yields(_, _, crossing) and is_in_doubt(curve, crossing))

  // Each figure is the very number that was worked out, with no rounding.
  claim identical(result.peak, curve.peak?.stress)
  claim match interpretation {
    :unfitted(_) => result.stiffness is none
    :never_meets(fit, _) => identical(result.stiffness, some(fit.stiffness))
    :yields(fit, _, crossing) => identical(result.stiffness, some(fit.stiffness))
      and identical(result.yield_strength, some(crossing.stress))
  }

  claim identical(result.elongation, ductility.elongation(curve, interpretation.fit()))
  claim identical(
    result.reduction,
    if ductility.reduction is :gives(percent) { some(percent) } else { none },
  )

  Figures {
    stiffness: interpretation.fit()?.stiffness,
    yield_strength: interpretation.crossing()?.stress,
    is_yield_doubtful: interpretation.crossing() is some(crossing) and is_doubtful(curve, crossing),
    peak: curve.peak?.stress,
    elongation: ductility.elongation(curve, interpretation.fit()),
    reduction: ductility.reduction.figure(),
  }
}

// The figure that a limit is about, as it was found, even if it's doubtful or a lower bound.
pub fn Figures.found_for(self, criterion: Criterion) -> F64? {
  match criterion {
    :least_yield | :most_yield => @yield_strength
    :least_peak => @peak
    :least_stiffness => @stiffness
    :least_elongation => @elongation?.percent
    :least_reduction => @reduction
  }
}

pub fn Figures.is_doubtful_for(self, criterion: Criterion) -> Bool {
  criterion is :least_yield | :most_yield and @is_yield_doubtful
}

// No choice of window can credit a specimen with a strength that it never showed.
pub proof fn strengths_were_reached(
  curve: Curve,
  ductility: Ductility,
  window: FitWindow,
  offset: Offset,
) {
  claim if interpret(curve, window, offset) returns interpretation {
    figures = Figures(curve, ductility, interpretation)
    if figures.peak is some(peak) {
      (any point in curve.points { point.stress == peak })
        and (every point in curve.points { point.stress <= peak })
        and not (figures.yield_strength is some(strength) and strength > peak)
    } else {
      curve.points.is_empty() and figures.yield_strength is none
    }
  }
}
