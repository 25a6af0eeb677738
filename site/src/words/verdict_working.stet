// The working for the verdict.
import ../rules/criteria { Criterion }
import ../rules/curve { Point }
import ../rules/figures { Figures }
import ../rules/verdict { Requirement, Specification, Verdict, judge }
import ./comparison { comparison }
import ./display { Display }
import ./working { Step, Subject, Sum, Working, work_out }

table step_behind(criterion: Criterion) -> Step {
  :least_yield or :most_yield => :offset_yield
  :least_peak                 => :peak
  :least_stiffness            => :stiffness
  :least_elongation           => :elongation
  :least_reduction            => :reduction
}

spec fn findings(subject: Subject, criteria: [Criterion]) -> [Verdict?] {
  Specification { limits, is_rounded } = subject.specification
  figures = subject.worked.figures
  criteria.filter(criterion => limits.has(criterion)).map(criterion => {
    some(
      Requirement { criterion, limit: limits.get(criterion) else 0.0, is_rounded }.check(figures)
    )
  })
}

// Whatever the units and the rounding, she reads the same verdict, and the same finding on each
// limit.
pub proof fn the_display_changes_no_verdict(subject: Subject, one: Display, other: Display) {
  claim if work_out(:verdict, subject, one) returns first
      and work_out(:verdict, subject, other) returns second {
    first.headline == second.headline
      and first.sums.map(sum => sum.finding) == second.sums.map(sum => sum.finding)
  }
}

pub fn against_limits(subject: Subject, display: Display) -> Working {
  claim result.headline == judge(subject.worked.figures, subject.specification).label
  claim result.sums.map(sum => sum.finding) == findings(subject, Criterion.all)

  (figures, specification) = (subject.worked.figures, subject.specification)
  overall = judge(figures, specification)
  if specification.limits.is_empty() {
    return Working {
      headline: overall.label,
      caption: "enter a limit",
      story: "Enter at least one limit to get a verdict.",
    }
  }

  var sums = List<Sum>(), readings = List<Point>(), caption = "every limit is met"
  for criterion in Criterion.all {
    limit = specification.limits.get(criterion) else continue
    requirement = specification.requirement(criterion, limit)
    step = step_behind(criterion)
    if overall != :pass and requirement.check(figures) == overall {
      cause = if overall == :failed { "on" } else { lack(step, figures) }
      caption = "{cause} {step.label.lower_ascii()}"
    }

    sums.push(comparison(requirement, figures, display))

    // No reading is behind an elongation that was measured on the pieces.
    if step != :elongation or subject.worked.ductility.gain is :blank {
      readings.extend(work_out(step, subject, display).readings)
    }
  }

  Working {
    headline: overall.label,
    caption,
    story: "A pass needs every limit to be met. {method(specification)}",
    sums,
    readings,
  }
}

fn method(specification: Specification) -> Text {
  if specification.is_rounded {
    "Rounded figures were judged: each goes to its nearest step, or from halfway to the even one. "
      + "A strength's step is in the units that its limit was entered in. Stiffness and limits "
      + "aren't rounded."
  } else {
    "Figures are compared before they're rounded, and get extra digits here if that's what it "
      + "takes to see which side they're on."
  }
}

fn lack(step: Step, figures: Figures) -> Text {
  match step {
    :offset_yield if figures.is_yield_doubtful => "doubtful"
    :elongation if figures.elongation is not none => "unsettled"
    else => "no"
  }
}
