// Holds the figures against the technician's limits. Everything here is in megapascals or percent,
// and is rounded only if the specification says so. No rule imports the display's settings, so
// neither its units nor its rounding can reach a verdict.
import json { Json }
import ./curve { Curve }
import ./doubt { is_doubtful, is_in_doubt }
import ./ductility { Ductility, Elongation }
import ./interpretation { Interpretation, Offset, interpret }
import ./rounding { RoundingStep, moves_half_a_step_at_most, step_for_strength }
import ./specimen { FitWindow, Specimen }
import ./tie { tie }

// A limit on ductility is in percent, and any other is in megapascals.
pub type Limit = F64 where 0.001 <= it <= 1e7

pub table Criterion | label: Str            | is_minimum: Bool {
  least_yield       | "Yield at least"      | true
  most_yield        | "Yield at most"       | false
  least_peak        | "Peak at least"       | true
  least_stiffness   | "Stiffness at least"  | true
  least_elongation  | "Elongation at least" | true
  least_reduction   | "Reduction at least"  | true
}

pub Criterion is Json

pub fn Criterion.takes(self, limit: Limit) -> Bool {
  match self {
    :least_elongation => 0.01 <= limit <= 1000.0
    :least_reduction => 0.01 <= limit <= 100.0
    else => true
  }
}

pub type Limits = Map<Criterion, Limit>

// All that a verdict goes by. If it `is_rounded`, figures are rounded before they're judged.
pub data Specification { limits: Limits, is_rounded: Bool = false }

// A doubtful yield is shown, but no limit is held against it.
pub data Figures {
  stiffness: F64?,
  yield_strength: F64?,
  is_yield_doubtful: Bool = false,
  peak: F64?,
  elongation: Elongation? = none,
  reduction: F64? = none,
}

// A verdict is undecided if a figure that it needs is missing or doubtful, or if there are no
// limits.
pub table Verdict | label: Str {
  pass            | "Pass"
  failed          | "Fail"
  undecided       | "No verdict"
}

pub fn Figures.new(curve: Curve, ductility: Ductility, interpretation: Interpretation) -> Figures {
  claim (result.yield_strength is not none) == (interpretation is :yields(_, _, _))
  claim result.is_yield_doubtful
    == (interpretation is :yields(_, _, crossing) and is_in_doubt(curve, crossing))

  // Each figure is the very number that was worked out, with no rounding.
  claim identical(result.peak, curve.peak?.stress)
  claim match interpretation {
    :unfitted(_) => result.stiffness is none
    :never_meets(fit, _) => identical(result.stiffness, some(fit.stiffness))
    :yields(fit, _, crossing) => identical(result.stiffness, some(fit.stiffness))
      and identical(result.yield_strength, some(crossing.stress))
  }

  claim identical(result.elongation, ductility.elongation(curve, interpretation.fit()))
  claim identical(
    result.reduction,
    if ductility.reduction is :gives(percent) { some(percent) } else { none },
  )

  Figures {
    stiffness: interpretation.fit()?.stiffness,
    yield_strength: interpretation.crossing()?.stress,
    is_yield_doubtful: interpretation.crossing() is some(crossing) and is_doubtful(curve, crossing),
    peak: curve.peak?.stress,
    elongation: ductility.elongation(curve, interpretation.fit()),
    reduction: ductility.reduction.figure(),
  }
}

// No choice of window can credit a specimen with a strength that it never showed.
pub proof fn strengths_were_reached(
  curve: Curve,
  ductility: Ductility,
  window: FitWindow,
  offset: Offset,
) {
  claim if interpret(curve, window, offset) returns interpretation {
    figures = Figures(curve, ductility, interpretation)
    if figures.peak is some(peak) {
      (any point in curve.points { point.stress == peak })
        and (every point in curve.points { point.stress <= peak })
        and not (figures.yield_strength is some(strength) and strength > peak)
    } else {
      curve.points.is_empty() and figures.yield_strength is none
    }
  }
}

pub fn Criterion.rounding_step(self, limit: F64) -> RoundingStep? {
  match self {
    :least_yield | :most_yield | :least_peak => step_for_strength(limit)
    :least_stiffness => none
    :least_elongation => RoundingStep.half_percent
    :least_reduction => RoundingStep.whole_percent
  }
}

// The figure that a limit is about, as it was found, even if it's doubtful or a lower bound.
pub fn Figures.found_for(self, criterion: Criterion) -> F64? {
  match criterion {
    :least_yield | :most_yield => @yield_strength
    :least_peak => @peak
    :least_stiffness => @stiffness
    :least_elongation => @elongation?.percent
    :least_reduction => @reduction
  }
}

// The figure that's held against a limit. A doubtful yield counts as missing, and so does a lower
// bound that falls short.
pub fn Figures.tested_by(self, criterion: Criterion, limit: F64, is_rounded: Bool) -> F64? {
  var figure = try @found_for(criterion)
  if is_rounded and criterion.rounding_step(limit) is some(step) { figure = step.round(figure) }
  match criterion {
    :least_yield | :most_yield if @is_yield_doubtful => none
    :least_elongation if @elongation?.basis is some(:lower_bound) => if figure >= limit - tie {
      figure
    } else {
      none
    }
    else => figure
  }
}

pub fn Criterion.check(self, figures: Figures, limit: F64, is_rounded: Bool) -> Verdict {
  figure = figures.tested_by(self, limit, is_rounded) else return :undecided
  is_met = if @is_minimum { figure >= limit - tie } else { figure <= limit + tie }
  if is_met { :pass } else { :failed }
}

// README.md's table of steps. It's kept apart from the code's, so that one slip can't change both.
spec fn as_judged(found: F64, criterion: Criterion, limit: F64, is_rounded: Bool) -> F64 {
  match criterion {
    _ if not is_rounded => found
    :least_stiffness => found
    :least_elongation => RoundingStep.half_percent.round(found)
    :least_reduction => RoundingStep.whole_percent.round(found)
    else => step_for_strength(limit).round(found)
  }
}

spec fn reaches(figure: F64?, criterion: Criterion, specification: Specification) -> Bool {
  least = specification.limits.get(criterion) else return true
  figure is some(found)
    and as_judged(found, criterion, least, specification.is_rounded) >= least - 1e-6
}

spec fn stays_under(figure: F64?, criterion: Criterion, specification: Specification) -> Bool {
  most = specification.limits.get(criterion) else return true
  figure is some(found)
    and as_judged(found, criterion, most, specification.is_rounded) <= most + 1e-6
}

pub fn judge(figures: Figures, specification: Specification) -> Verdict {
  spec firm_yield = if figures.is_yield_doubtful { none } else { figures.yield_strength }

  // Nothing passes on a figure that's missing, doubtful or out of bounds, and all else passes.
  claim (result == :pass)
    == (not specification.limits.is_empty()
      and reaches(firm_yield, :least_yield, specification)
      and stays_under(firm_yield, :most_yield, specification)
      and reaches(figures.peak, :least_peak, specification)
      and reaches(figures.stiffness, :least_stiffness, specification)
      and reaches(figures.elongation?.percent, :least_elongation, specification)
      and reaches(figures.reduction, :least_reduction, specification))

  // One broken limit fails the specimen, whatever else is missing.
  claim (result == :failed) == (any criterion, limit in specification.limits {
    criterion.check(figures, limit, specification.is_rounded) == :failed
  })

  Specification { limits, is_rounded } = specification
  if limits.any((criterion, limit) => criterion.check(figures, limit, is_rounded) == :failed) {
    return :failed
  }

  if limits.is_empty() { return :undecided }
  if limits.all((criterion, limit) => criterion.check(figures, limit, is_rounded) == :pass) {
    return :pass
  }

  :undecided
}

pub proof fn a_missing_figure_breaks_no_limit(
  figures: Figures,
  criterion: Criterion,
  limit: F64,
  is_rounded: Bool,
) {
  claim (criterion.check(figures, limit, is_rounded) == :undecided)
    == (figures.tested_by(criterion, limit, is_rounded) is none)
}

// With the box clear, a limit is broken just if a firm figure, as it was found, is beyond it.
pub proof fn unrounded_figures_are_judged_as_found(
  figures: Figures,
  criterion: Criterion,
  limit: F64,
) {
  spec firm = match criterion {
    :least_yield | :most_yield => if figures.is_yield_doubtful {
      none
    } else {
      figures.yield_strength
    }
    :least_peak => figures.peak
    :least_stiffness => figures.stiffness
    :least_elongation => if figures.elongation?.basis is some(:lower_bound) {
      none
    } else {
      figures.elongation?.percent
    }
    :least_reduction => figures.reduction
  }

  claim (criterion.check(figures, limit, false) == :failed)
    == (firm is some(found)
      and not (if criterion == :most_yield {
        found <= limit + 1e-6
      } else {
        found >= limit - 1e-6
      }))
}

// Whatever the rule, rounding only matters to a figure that's right by its limit: it can't pass a
// bar that's well short, or fail one that's well clear. It never matters to the stiffness.
pub proof fn rounding_decides_only_close_calls(
  figures: Figures,
  criterion: Criterion,
  limit: Limit,
) {
  claim if criterion.check(figures, limit, true) != criterion.check(figures, limit, false) {
    criterion != :least_stiffness
      and figures.found_for(criterion) is some(found)
      and (not (found.abs() <= 1e7)
        or (found - limit).abs() <= if criterion == :least_elongation { 0.25001 } else { 0.50001 })
  }

  if figures.found_for(criterion) is some(found)
      and found.abs() <= 1e7
      and criterion.rounding_step(limit) is some(step) {
    moves_half_a_step_at_most(step, found)
  }
}

// In any window, a doubtful yield is judged as a missing one is, and any other yield is judged.
pub proof fn a_doubtful_yield_decides_nothing(
  curve: Curve,
  ductility: Ductility,
  interpretation: Interpretation,
  specification: Specification,
  limit: F64,
  is_rounded: Bool,
) {
  spec figures = Figures(curve, ductility, interpretation)
  claim if interpretation is :yields(_, _, crossing) {
    if is_in_doubt(curve, crossing) {
      judge(figures, specification)
        == judge(Figures { ..figures, yield_strength: none }, specification)
    } else {
      every criterion: Criterion {
        if criterion is :least_yield | :most_yield {
          criterion.check(figures, limit, is_rounded) != :undecided
        }
      }
    }
  }
}

// Whatever the rule, a specimen that stretched no further as its force fell isn't judged on that
// fall, however it was logged.
pub proof fn a_sheer_fall_meets_and_breaks_no_limit(
  curve: Curve,
  ductility: Ductility,
  window: FitWindow,
  offset: Offset,
  criterion: Criterion,
  limit: F64,
  is_rounded: Bool,
) {
  require criterion is :least_yield | :most_yield

  claim if interpret(curve, window, offset) returns interpretation
      and interpretation is :yields(_, _, crossing)
      and curve.peak is some(peak)
      and crossing.after.index > peak.index
      and every point in curve.points {
        point.index <= peak.index or (point.stress < peak.stress and point.strain == peak.strain)
      } {
    criterion.check(Figures(curve, ductility, interpretation), limit, is_rounded) == :undecided
  }

  prove every one in curve.points {
    every other in curve.points {
      if one.strain == other.strain { one.strain - other.strain == 0.0 }
    }
  }
}

// In any window of any curve, and so for any pin or sister, a specimen with a lower bound fails
// just if it would with no elongation at all.
pub proof fn a_lower_bound_fails_nothing(figures: Figures, specification: Specification) {
  claim if figures.elongation is some(found) and found.basis == :lower_bound {
    (judge(figures, specification) == :failed)
      == (judge(Figures { ..figures, elongation: none }, specification) == :failed)
  }
}

// Any other figure that's short of its limit breaks it, and a missing one doesn't.
pub proof fn too_little_ductility_fails(figures: Figures, limit: F64, is_rounded: Bool) {
  claim (Criterion.least_elongation.check(figures, limit, is_rounded) == :failed)
    == (figures.elongation is some(found)
      and found.basis != :lower_bound
      and not (as_judged(found.percent, :least_elongation, limit, is_rounded) >= limit - 1e-6))
  claim (Criterion.least_reduction.check(figures, limit, is_rounded) == :failed)
    == (figures.reduction is some(percent)
      and not (as_judged(percent, :least_reduction, limit, is_rounded) >= limit - 1e-6))
}

// Whatever the rule, a bar isn't failed for stretch that nobody recorded: if the readings stop
// before a break, or the gauge stands still from before the break to the end.
pub proof fn unrecorded_stretch_fails_nothing(
  specimen: Specimen,
  curve: Curve,
  interpretation: Interpretation,
  limit: F64,
  is_rounded: Bool,
  stuck_at: F64,
) {
  require specimen.pieces.gauge_length is none
  require curve.after_break.is_empty()
    or (curve.points.size >= 2
      and every point in curve.points[curve.points.size - 2..] + curve.after_break {
        point.strain == stuck_at
      })

  claim if Ductility(specimen, curve) returns ductility {
    Criterion.least_elongation.check(Figures(curve, ductility, interpretation), limit, is_rounded)
      != :failed
  }
}

// Once a final gauge length is entered, no window or exclusion changes the elongation that's
// judged. Nor can any change the reduction of area.
pub proof fn the_pieces_outrank_the_curve(
  specimen: Specimen,
  other: Specimen,
  first: Interpretation,
  second: Interpretation,
) {
  require identical(other.dimensions, specimen.dimensions)
  require identical(other.pieces, specimen.pieces)

  claim if Curve(specimen) returns curve
      and Curve(other) returns other_curve
      and Ductility(specimen, curve) returns ductility
      and Ductility(other, other_curve) returns other_ductility {
    (one, two) = (Figures(curve, ductility, first), Figures(other_curve, other_ductility, second))
    (specimen.pieces.gauge_length is none or identical(one.elongation, two.elongation))
      and identical(one.reduction, two.reduction)
  }
}

// Without a limit on ductility, it has no say in the verdict.
pub proof fn unlimited_ductility_decides_nothing(figures: Figures, specification: Specification) {
  require not specification.limits.has(:least_elongation)
    and not specification.limits.has(:least_reduction)

  claim judge(figures, specification)
    == judge(Figures { ..figures, elongation: none, reduction: none }, specification)
}
