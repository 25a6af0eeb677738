// The line of the verdict's working that holds one figure against its limit.
import ../rules/criteria { Criterion }
import ../rules/figures { Figures }
import ../rules/rounding { RoundingStep }
import ../rules/verdict { Requirement, Verdict }
import ./display { Display, mark_if_doubtful, mark_with_basis }
import ./limits { quantity_of }
import ./rounded_figures { Rounded }
import ./working { Sum }

table describe(verdict: Verdict) -> Str {
  :pass      => "Met"
  :failed    => "Not met"
  :undecided => "Can't tell"
}

pub fn comparison(requirement: Requirement, figures: Figures, display: Display) -> Sum {
  claim result.finding == some(requirement.check(figures))
  claim (result.answer == "Met") == (result.finding == some(:pass))

  (found, limit) = match (figures.found_for(requirement.criterion), requirement.rounding_step()) {
    (none, _) => ("none", limit_as_entered(requirement, display))
    (some(figure), none) => show_unrounded(figure, requirement, figures, display)
    (some(figure), some(step)) => show_rounded(figure, step, requirement, figures, display)
  }

  finding = requirement.check(figures)
  Sum { ..Sum(requirement.criterion.label, limit, "found {found}", describe(finding)), finding }
}

fn limit_as_entered(requirement: Requirement, display: Display) -> Text {
  display.show_entry(quantity_of(requirement.criterion), requirement.limit)
}

// Gives the words for the figure, and for its limit.
fn show_unrounded(
  figure: F64,
  requirement: Requirement,
  figures: Figures,
  display: Display,
) -> (Text, Text) {
  criterion = requirement.criterion

  // A doubtful figure isn't compared, so it needs no digits to show which side it's on.
  (shown, limit) = if figures.is_doubtful_for(criterion) {
    (display.show(quantity_of(criterion), figure), limit_as_entered(requirement, display))
  } else {
    display.compare(quantity_of(criterion), figure, requirement.limit)
  }

  aside = if requirement.is_rounded { ", not rounded" } else { "" }
  (mark_for_criterion(shown, criterion, figures) + aside, limit)
}

fn show_rounded(
  figure: F64,
  step: RoundingStep,
  requirement: Requirement,
  figures: Figures,
  display: Display,
) -> (Text, Text) {
  criterion = requirement.criterion
  shown = Rounded(display, quantity_of(criterion), step, figure, requirement.limit)
  before = mark_for_criterion(shown.found, criterion, figures)
  after = mark_for_criterion(shown.rounded, criterion, figures)
  ("{before}, rounded to {after} in steps of {shown.step}", shown.limit)
}

// Adds whichever mark the criterion's figure has wherever it's shown.
fn mark_for_criterion(shown: Str, criterion: Criterion, figures: Figures) -> Text {
  match criterion {
    :least_yield | :most_yield => mark_if_doubtful(shown, figures)
    :least_elongation if figures.elongation is some(found) => mark_with_basis(shown, found.basis)
    else => shown
  }
}
