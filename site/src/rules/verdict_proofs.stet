// What's proved of the verdict, beyond the claims of `judge` itself. Nothing here runs.
import ./criteria { Criterion, Limit }
import ./curve { Curve }
import ./doubt { is_in_doubt }
import ./ductility { Ductility }
import ./faults { Fault }
import ./figures { Figures }
import ./interpretation { Interpretation, Offset, interpret }
import ./rounding { moves_half_a_step_at_most }
import ./specimen { FitWindow, Specimen }
import ./verdict { Requirement, Specification, as_judged, judge }

pub proof fn a_missing_figure_breaks_no_limit(figures: Figures, requirement: Requirement) {
  claim (requirement.check(figures) == :undecided) == (requirement.judged_figure(figures) is none)
}

// With the box clear, a limit is broken just if a firm figure, as it was found, is beyond it.
pub proof fn unrounded_figures_are_judged_as_found(
  figures: Figures,
  criterion: Criterion,
  limit: F64,
) {
  spec firm = match criterion {
    :least_yield | :most_yield => if figures.is_yield_doubtful {
      none
    } else {
      figures.yield_strength
    }
    :least_peak => figures.peak
    :least_stiffness => figures.stiffness
    :least_elongation => if figures.elongation?.basis is some(:lower_bound) {
      none
    } else {
      figures.elongation?.percent
    }
    :least_reduction => figures.reduction
  }

  claim (Requirement { criterion, limit, is_rounded: false }.check(figures) == :failed)
    == (firm is some(found)
      and not (if criterion == :most_yield {
        found <= limit + 1e-6
      } else {
        found >= limit - 1e-6
      }))
}

// Whatever the rule, rounding only matters to a figure that's right by its limit: it can't pass a
// bar that's well short, or fail one that's well clear. It never matters to the stiffness.
pub proof fn rounding_decides_only_close_calls(
  figures: Figures,
  criterion: Criterion,
  limit: Limit,
) {
  spec rounded = Requirement { criterion, limit, is_rounded: true }
  claim if rounded.check(figures) != Requirement { ..rounded, is_rounded: false }.check(figures) {
    criterion != :least_stiffness
      and figures.found_for(criterion) is some(found)
      and (not (found.abs() <= 1e7)
        or (found - limit).abs() <= if criterion == :least_elongation { 0.25001 } else { 0.50001 })
  }

  if figures.found_for(criterion) is some(found)
      and found.abs() <= 1e7
      and Requirement { criterion, limit, is_rounded: true }.rounding_step() is some(step) {
    moves_half_a_step_at_most(step, found)
  }
}

// In any window, a doubtful yield is judged as a missing one is, and any other yield is judged.
pub proof fn a_doubtful_yield_decides_nothing(
  curve: Curve,
  ductility: Ductility,
  interpretation: Interpretation,
  specification: Specification,
) {
  spec figures = Figures(curve, ductility, interpretation)
  claim if interpretation is :yields(_, _, crossing) {
    if is_in_doubt(curve, crossing) {
      judge(figures, specification)
        == judge(Figures { ..figures, yield_strength: none }, specification)
    } else {
      every requirement: Requirement {
        if requirement.criterion is :least_yield | :most_yield {
          requirement.check(figures) != :undecided
        }
      }
    }
  }
}

// Whatever the rule, a specimen that stretched no further as its force fell isn't judged on that
// fall, however it was logged.
pub proof fn a_sheer_fall_meets_and_breaks_no_limit(
  curve: Curve,
  ductility: Ductility,
  window: FitWindow,
  offset: Offset,
  requirement: Requirement,
) {
  require requirement.criterion is :least_yield | :most_yield

  claim if interpret(curve, window, offset) returns interpretation
      and interpretation is :yields(_, _, crossing)
      and curve.peak is some(peak)
      and crossing.after.index > peak.index
      and every point in curve.points {
        point.index <= peak.index or (point.stress < peak.stress and point.strain == peak.strain)
      } {
    requirement.check(Figures(curve, ductility, interpretation)) == :undecided
  }

  prove every one in curve.points {
    every other in curve.points {
      if one.strain == other.strain { one.strain - other.strain == 0.0 }
    }
  }
}

// In any window of any curve, and so for any pin or sister, a specimen with a lower bound fails
// just if it would with no elongation at all.
pub proof fn a_lower_bound_fails_nothing(figures: Figures, specification: Specification) {
  claim if figures.elongation is some(found) and found.basis == :lower_bound {
    (judge(figures, specification) == :failed)
      == (judge(Figures { ..figures, elongation: none }, specification) == :failed)
  }
}

// Any other figure that's short of its limit breaks it, and a missing one doesn't.
pub proof fn too_little_ductility_fails(figures: Figures, requirement: Requirement) {
  spec least = requirement.limit - 1e-6
  spec is_broken = requirement.check(figures) == :failed

  claim if requirement.criterion == :least_elongation {
    is_broken
      == (figures.elongation is some(found)
        and found.basis != :lower_bound
        and not (as_judged(found.percent, requirement) >= least))
  }

  claim if requirement.criterion == :least_reduction {
    is_broken
      == (figures.reduction is some(percent) and not (as_judged(percent, requirement) >= least))
  }
}

// Whatever the rule, a bar isn't failed for stretch that nobody recorded: if the readings stop
// before a break, or the gauge stands still from before the break to the end.
pub proof fn unrecorded_stretch_fails_nothing(
  specimen: Specimen,
  curve: Curve,
  faults: [Fault],
  interpretation: Interpretation,
  requirement: Requirement,
  stuck_at: F64,
) {
  require requirement.criterion == :least_elongation
  require specimen.pieces.gauge_length is none
  require curve.after_break.is_empty()
    or (curve.points.size >= 2
      and every point in curve.points[curve.points.size - 2..] + curve.after_break {
        point.strain == stuck_at
      })

  claim if Ductility(specimen, curve, faults) returns ductility {
    requirement.check(Figures(curve, ductility, interpretation)) != :failed
  }
}

// Once a final gauge length is entered, no window or exclusion changes the elongation that's
// judged. Nor can any change the reduction of area.
pub proof fn the_pieces_outrank_the_curve(
  specimen: Specimen,
  other: Specimen,
  faults: [Fault],
  other_faults: [Fault],
  first: Interpretation,
  second: Interpretation,
) {
  require identical(other.dimensions, specimen.dimensions)
  require identical(other.pieces, specimen.pieces)

  claim if Curve(specimen) returns curve
      and Curve(other) returns other_curve
      and Ductility(specimen, curve, faults) returns ductility
      and Ductility(other, other_curve, other_faults) returns other_ductility {
    (one, two) = (Figures(curve, ductility, first), Figures(other_curve, other_ductility, second))
    (specimen.pieces.gauge_length is none or identical(one.elongation, two.elongation))
      and identical(one.reduction, two.reduction)
  }
}

// Without a limit on ductility, it has no say in the verdict.
pub proof fn unlimited_ductility_decides_nothing(figures: Figures, specification: Specification) {
  require not specification.limits.has(:least_elongation)
    and not specification.limits.has(:least_reduction)

  claim judge(figures, specification)
    == judge(Figures { ..figures, elongation: none, reduction: none }, specification)
}
