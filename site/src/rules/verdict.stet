// Holds the figures against the technician's limits. Everything here is in unrounded megapascals or
// percent, and no rule imports the display's settings, so neither units nor rounding can reach a
// verdict.
import json { Json }
import ./curve { Curve }
import ./doubt { is_doubtful, is_in_doubt }
import ./ductility { Ductility, Elongation }
import ./interpretation { Interpretation, Offset, interpret }
import ./specimen { FitWindow, Specimen }

// A figure within one pascal of its limit meets it, as does one within a millionth of a percentage
// point. Without this, an exact tie would be settled by the last bit of a conversion, and so by the
// units that the limit happened to be typed in.
pub const tie = 1e-6

// A limit on ductility is in percent, and any other is in megapascals.
pub type Limit = F64 where 0.001 <= it <= 1e7

pub table Criterion | label: Str            | is_minimum: Bool {
  least_yield       | "Yield at least"      | true
  most_yield        | "Yield at most"       | false
  least_peak        | "Peak at least"       | true
  least_stiffness   | "Stiffness at least"  | true
  least_elongation  | "Elongation at least" | true
  least_reduction   | "Reduction at least"  | true
}

pub Criterion is Json

pub fn Criterion.takes(self, limit: Limit) -> Bool {
  match self {
    :least_elongation => 0.01 <= limit <= 1000.0
    :least_reduction => 0.01 <= limit <= 100.0
    else => true
  }
}

pub type Limits = Map<Criterion, Limit>

// A doubtful yield is shown, but no limit is held against it.
pub data Figures {
  stiffness: F64?,
  yield_strength: F64?,
  is_yield_doubtful: Bool = false,
  peak: F64?,
  elongation: Elongation? = none,
  reduction: F64? = none,
}

// A verdict is undecided if a figure that it needs is missing or doubtful, or if there are no
// limits.
pub table Verdict | label: Str {
  pass            | "Pass"
  failed          | "Fail"
  undecided       | "No verdict"
}

pub fn Figures.new(curve: Curve, ductility: Ductility, interpretation: Interpretation) -> Figures {
  claim (result.yield_strength is not none) == (interpretation is :yields(_, _, _))
  claim result.is_yield_doubtful
    == (interpretation is :yields(_, _, crossing) and is_in_doubt(curve, crossing))

  // Each figure that's judged is the very number that was worked out, with no rounding.
  claim identical(result.peak, curve.peak?.stress)
  claim match interpretation {
    :unfitted(_) => result.stiffness is none
    :never_meets(fit, _) => identical(result.stiffness, some(fit.stiffness))
    :yields(fit, _, crossing) => identical(result.stiffness, some(fit.stiffness))
      and identical(result.yield_strength, some(crossing.stress))
  }

  claim identical(result.elongation, ductility.elongation(curve, interpretation.fit()))
  claim identical(
    result.reduction,
    if ductility.reduction is :gives(percent) { some(percent) } else { none },
  )

  Figures {
    stiffness: interpretation.fit()?.stiffness,
    yield_strength: interpretation.crossing()?.stress,
    is_yield_doubtful: interpretation.crossing() is some(crossing) and is_doubtful(curve, crossing),
    peak: curve.peak?.stress,
    elongation: ductility.elongation(curve, interpretation.fit()),
    reduction: ductility.reduction.figure(),
  }
}

// No choice of window can credit a specimen with a strength that it never showed.
pub proof fn strengths_were_reached(
  curve: Curve,
  ductility: Ductility,
  window: FitWindow,
  offset: Offset,
) {
  claim if interpret(curve, window, offset) returns interpretation {
    figures = Figures(curve, ductility, interpretation)
    if figures.peak is some(peak) {
      (any point in curve.points { point.stress == peak })
        and (every point in curve.points { point.stress <= peak })
        and not (figures.yield_strength is some(strength) and strength > peak)
    } else {
      curve.points.is_empty() and figures.yield_strength is none
    }
  }
}

// A lower bound that falls short of its limit counts as missing.
pub fn Figures.tested_by(self, criterion: Criterion, limit: F64) -> F64? {
  match criterion {
    :least_yield | :most_yield => if @is_yield_doubtful { none } else { @yield_strength }
    :least_peak => @peak
    :least_stiffness => @stiffness
    :least_elongation => {
      found = try @elongation
      if found.basis != :lower_bound or found.percent >= limit - tie { found.percent } else { none }
    }
    :least_reduction => @reduction
  }
}

pub fn Criterion.check(self, figures: Figures, limit: F64) -> Verdict {
  figure = figures.tested_by(self, limit) else return :undecided
  is_met = if @is_minimum { figure >= limit - tie } else { figure <= limit + tie }
  if is_met { :pass } else { :failed }
}

spec fn reaches(figure: F64?, limit: F64?) -> Bool {
  if limit is some(least) { figure is some(value) and value >= least - 1e-6 } else { true }
}

spec fn stays_under(figure: F64?, limit: F64?) -> Bool {
  if limit is some(most) { figure is some(value) and value <= most + 1e-6 } else { true }
}

pub fn judge(figures: Figures, limits: Limits) -> Verdict {
  spec firm_yield = if figures.is_yield_doubtful { none } else { figures.yield_strength }

  // Nothing passes on a figure that's missing, doubtful or out of bounds, and all else passes.
  claim (result == :pass)
    == (not limits.is_empty()
      and reaches(firm_yield, limits.get(:least_yield))
      and stays_under(firm_yield, limits.get(:most_yield))
      and reaches(figures.peak, limits.get(:least_peak))
      and reaches(figures.stiffness, limits.get(:least_stiffness))
      and reaches(figures.elongation?.percent, limits.get(:least_elongation))
      and reaches(figures.reduction, limits.get(:least_reduction)))

  // One broken limit fails the specimen, whatever else is missing.
  claim (result == :failed)
    == (any criterion, limit in limits { criterion.check(figures, limit) == :failed })

  if limits.any((criterion, limit) => criterion.check(figures, limit) == :failed) { return :failed }
  if limits.is_empty() { return :undecided }
  if limits.all((criterion, limit) => criterion.check(figures, limit) == :pass) { return :pass }
  :undecided
}

pub proof fn a_missing_figure_breaks_no_limit(figures: Figures, criterion: Criterion, limit: F64) {
  claim (criterion.check(figures, limit) == :undecided)
    == (figures.tested_by(criterion, limit) is none)
}

// In any window, a doubtful yield is judged as a missing one is, and any other yield is judged.
pub proof fn a_doubtful_yield_decides_nothing(
  curve: Curve,
  ductility: Ductility,
  interpretation: Interpretation,
  limits: Limits,
  limit: F64,
) {
  spec figures = Figures(curve, ductility, interpretation)
  claim if interpretation is :yields(_, _, crossing) {
    if is_in_doubt(curve, crossing) {
      judge(figures, limits) == judge(Figures { ..figures, yield_strength: none }, limits)
    } else {
      every criterion: Criterion {
        if criterion is :least_yield | :most_yield { criterion.check(figures, limit) != :undecided }
      }
    }
  }
}

// Whatever the rule, a specimen that stretched no further as its force fell isn't judged on that
// fall, however it was logged.
pub proof fn a_sheer_fall_meets_and_breaks_no_limit(
  curve: Curve,
  ductility: Ductility,
  window: FitWindow,
  offset: Offset,
  criterion: Criterion,
  limit: F64,
) {
  require criterion is :least_yield | :most_yield

  claim if interpret(curve, window, offset) returns interpretation
      and interpretation is :yields(_, _, crossing)
      and curve.peak is some(peak)
      and crossing.after.index > peak.index
      and every point in curve.points {
        point.index <= peak.index or (point.stress < peak.stress and point.strain == peak.strain)
      } {
    criterion.check(Figures(curve, ductility, interpretation), limit) == :undecided
  }

  prove every one in curve.points {
    every other in curve.points {
      if one.strain == other.strain { one.strain - other.strain == 0.0 }
    }
  }
}

// In any window of any curve, and so for any pin or sister, a specimen with a lower bound fails
// just if it would with no elongation at all.
pub proof fn a_lower_bound_fails_nothing(figures: Figures, limits: Limits) {
  claim if figures.elongation is some(found) and found.basis == :lower_bound {
    (judge(figures, limits) == :failed)
      == (judge(Figures { ..figures, elongation: none }, limits) == :failed)
  }
}

// Any other figure that's short of its limit breaks it, and a missing one doesn't.
pub proof fn too_little_ductility_fails(figures: Figures, limit: F64) {
  claim (Criterion.least_elongation.check(figures, limit) == :failed)
    == (figures.elongation is some(found)
      and found.basis != :lower_bound
      and not (found.percent >= limit - 1e-6))
  claim (Criterion.least_reduction.check(figures, limit) == :failed)
    == (figures.reduction is some(percent) and not (percent >= limit - 1e-6))
}

// Whatever the rule, a bar isn't failed for stretch that nobody recorded: if the readings stop
// before a break, or the gauge stands still from before the break to the end.
pub proof fn unrecorded_stretch_fails_nothing(
  specimen: Specimen,
  curve: Curve,
  interpretation: Interpretation,
  limit: F64,
  stuck_at: F64,
) {
  require specimen.pieces.gauge_length is none
  require curve.after_break.is_empty()
    or (curve.points.size >= 2
      and every point in curve.points[curve.points.size - 2..] + curve.after_break {
        point.strain == stuck_at
      })

  claim if Ductility(specimen, curve) returns ductility {
    Criterion.least_elongation.check(Figures(curve, ductility, interpretation), limit) != :failed
  }
}

// Once a final gauge length is entered, no window or exclusion changes the elongation that's
// judged. Nor can any change the reduction of area.
pub proof fn the_pieces_outrank_the_curve(
  specimen: Specimen,
  other: Specimen,
  first: Interpretation,
  second: Interpretation,
) {
  require identical(other.dimensions, specimen.dimensions)
  require identical(other.pieces, specimen.pieces)

  claim if Curve(specimen) returns curve
      and Curve(other) returns other_curve
      and Ductility(specimen, curve) returns ductility
      and Ductility(other, other_curve) returns other_ductility {
    (one, two) = (Figures(curve, ductility, first), Figures(other_curve, other_ductility, second))
    (specimen.pieces.gauge_length is none or identical(one.elongation, two.elongation))
      and identical(one.reduction, two.reduction)
  }
}

// Without a limit on ductility, it has no say in the verdict.
pub proof fn unlimited_ductility_decides_nothing(figures: Figures, limits: Limits) {
  require not limits.has(:least_elongation) and not limits.has(:least_reduction)

  claim judge(figures, limits)
    == judge(Figures { ..figures, elongation: none, reduction: none }, limits)
}
