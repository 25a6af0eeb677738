// Holds the figures against the technician's limits. Everything here is in megapascals or percent,
// and is rounded only if the specification says so. No rule imports the display's settings, so
// neither its units nor its rounding can reach a verdict.
import ./criteria { Criterion, Limits }
import ./figures { Figures }
import ./rounding { RoundingStep, step_for_strength }
import ./tie { tie }

// All that a verdict goes by. If it `is_rounded`, figures are rounded before they're judged.
pub data Specification { limits: Limits, is_rounded: Bool = false }

// One limit of a specification, with all that it takes to judge a figure against it.
pub data Requirement { criterion: Criterion, limit: F64, is_rounded: Bool }

// A verdict is undecided if a figure that it needs is missing or doubtful, or if there are no
// limits.
pub table Verdict | label: Str {
  pass            | "Pass"
  failed          | "Fail"
  undecided       | "No verdict"
}

pub fn Specification.requirement(self, criterion: Criterion, limit: F64) -> Requirement {
  Requirement { criterion, limit, is_rounded: @is_rounded }
}

// There's none if the figure is judged as it was found.
pub fn Requirement.rounding_step(self) -> RoundingStep? {
  if not @is_rounded { return none }
  match @criterion {
    :least_yield | :most_yield | :least_peak => step_for_strength(@limit)
    :least_stiffness => none
    :least_elongation => RoundingStep.half_percent
    :least_reduction => RoundingStep.whole_percent
  }
}

// The figure that's held against the limit. A doubtful yield counts as missing, and so does a lower
// bound that falls short.
pub fn Requirement.judged_figure(self, figures: Figures) -> F64? {
  if figures.is_doubtful_for(@criterion) { return none }
  var figure = try figures.found_for(@criterion)
  if @rounding_step() is some(step) { figure = step.round(figure) }
  is_lower_bound =
    @criterion == :least_elongation and figures.elongation?.basis is some(:lower_bound)
  if is_lower_bound and not @is_met_by(figure) { none } else { figure }
}

fn Requirement.is_met_by(self, figure: F64) -> Bool {
  if @criterion.is_minimum { figure >= @limit - tie } else { figure <= @limit + tie }
}

pub fn Requirement.check(self, figures: Figures) -> Verdict {
  figure = @judged_figure(figures) else return :undecided
  if @is_met_by(figure) { :pass } else { :failed }
}

// README.md's table of steps. It's kept apart from the code's, so that one slip can't change both.
pub spec fn as_judged(found: F64, requirement: Requirement) -> F64 {
  match requirement.criterion {
    _ if not requirement.is_rounded => found
    :least_stiffness => found
    :least_elongation => RoundingStep.half_percent.round(found)
    :least_reduction => RoundingStep.whole_percent.round(found)
    else => step_for_strength(requirement.limit).round(found)
  }
}

spec fn reaches(figure: F64?, criterion: Criterion, specification: Specification) -> Bool {
  limit = specification.limits.get(criterion) else return true
  requirement = Requirement { criterion, limit, is_rounded: specification.is_rounded }
  figure is some(found) and as_judged(found, requirement) >= limit - 1e-6
}

spec fn stays_under(figure: F64?, criterion: Criterion, specification: Specification) -> Bool {
  limit = specification.limits.get(criterion) else return true
  requirement = Requirement { criterion, limit, is_rounded: specification.is_rounded }
  figure is some(found) and as_judged(found, requirement) <= limit + 1e-6
}

pub fn judge(figures: Figures, specification: Specification) -> Verdict {
  spec firm_yield = if figures.is_yield_doubtful { none } else { figures.yield_strength }

  // Nothing passes on a figure that's missing, doubtful or out of bounds, and all else passes.
  claim (result == :pass)
    == (not specification.limits.is_empty()
      and reaches(firm_yield, :least_yield, specification)
      and stays_under(firm_yield, :most_yield, specification)
      and reaches(figures.peak, :least_peak, specification)
      and reaches(figures.stiffness, :least_stiffness, specification)
      and reaches(figures.elongation?.percent, :least_elongation, specification)
      and reaches(figures.reduction, :least_reduction, specification))

  // One broken limit fails the specimen, whatever else is missing.
  claim (result == :failed) == (any criterion, limit in specification.limits {
    Requirement { criterion, limit, is_rounded: specification.is_rounded }.check(figures) == :failed
  })

  findings = specification.limits.map((criterion, limit) => {
    specification.requirement(criterion, limit).check(figures)
  })

  if findings.has(:failed) { return :failed }
  if findings.is_empty() or findings.has(:undecided) { :undecided } else { :pass }
}
