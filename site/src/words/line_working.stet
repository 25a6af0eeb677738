// The working for the results that depend on where the line is drawn.
import ../rules/curve { Point, point_at }
import ../rules/doubt { going_on_strain, is_doubtful, is_down_from_peak }
import ../rules/fit { Fit, NoFit }
import ../rules/offset_yield { Crossing, Line }
import ./display { Display, plain }
import ./working { Subject, Sum, Working, span_of }

pub fn slack(subject: Subject, display: Display) -> Working {
  fit = subject.interpretation.fit() else return unfitted("No line", subject)
  example = point_at(subject.specimen, subject.inspected)
  zero = display.show(:strain, fit.slack())
  elastic = "{display.show(:stress, fit.mean_stress)} ÷ {display.show(:stiffness, fit.stiffness)}"
  Working {
    headline: zero,
    caption: "off every strain",
    story: "The grips bed in before the specimen stretches. So the fitted line is followed down "
      + "to zero stress, and strain is counted from there. The ruler moves, and the readings don't.",
    sums: [
      means(fit, display),
      Sum(
        "Slack",
        "ε₀ = εₘ − σₘ ÷ E",
        "{display.show(:strain, fit.mean_strain)} − {elastic}",
        zero,
      ),
      Sum(
        "Reading {example.index + 1}",
        "ε − ε₀",
        "{display.show(:strain, example.strain)} − {bracketed(zero)}",
        display.show(:strain, example.strain - fit.slack()),
      ),
    ],
    readings: subject.curve.within(subject.window) + [example],
  }
}

pub fn stiffness(subject: Subject, display: Display) -> Working {
  fit = subject.interpretation.fit() else return unfitted("No line", subject)
  products = display.show(:stress, fit.products)
  squares = display.ratio(fit.strain_squares)
  slope = display.show(:stiffness, fit.stiffness)
  Working {
    headline: slope,
    caption: "readings {span_of(subject.window)}",
    story: "This is the slope of the least-squares line through the {fit.count} readings in your "
      + "window. It's the one step that takes judgment, and the yield inherits it.",
    sums: [
      means(fit, display),
      Sum("Products", "P = Σ(ε − εₘ)(σ − σₘ)", "over {fit.count} readings", products),
      Sum("Squares", "S = Σ(ε − εₘ)²", "over {fit.count} readings", squares),
      Sum("Stiffness", "E = P ÷ S", "{products} ÷ {squares}", slope),
    ],
    readings: subject.curve.within(subject.window),
  }
}

pub fn offset_yield(subject: Subject, display: Display) -> Working {
  match subject.interpretation {
    :unfitted(_) => unfitted("No yield", subject)
    :never_meets(fit, line) => missed_yield(subject, fit, line, display)
    :yields(fit, line, crossing) => found_yield(subject, fit, line, crossing, display)
  }
}

fn found_yield(
  subject: Subject,
  fit: Fit,
  line: Line,
  crossing: Crossing,
  display: Display,
) -> Working {
  (before, after) = (crossing.before, crossing.after)
  (from, to) = (display.number(:stress, before.stress), display.number(:stress, after.stress))
  strength = display.show(:stress, crossing.stress)
  numbers = "{from} + ({to} − {bracketed(from)}) × {display.ratio(crossing.share)}"
  Working {
    headline: strength,
    caption: if is_doubtful(subject.curve, crossing) {
      "doubtful"
    } else {
      "at {plain(subject.offset)}% offset"
    },
    story: "The fitted line is moved {plain(subject.offset)}% to the right. Reading {before.index + 1} "
      + "is above it and reading {after.index + 1} isn't, so the curve meets it between those two."
      + caution(subject, crossing)
      + explain_doubt(subject, crossing),
    sums: [
      foot(subject, fit, line, display),
      gap("g₁ = σ₁ − E(ε₁ − f)", before, line, display),
      gap("g₂ = σ₂ − E(ε₂ − f)", after, line, display),
      Sum("Yield", "σ₁ + (σ₂ − σ₁) × g₁/(g₁ − g₂)", numbers, strength),
    ],
    readings: [before, after],
  }
}

fn caution(subject: Subject, crossing: Crossing) -> Text {
  if not is_down_from_peak(subject.curve, crossing) { return "" }
  peak = subject.curve.peak else panic("a yield has readings")
  " The force is already down from its peak at reading {peak.index + 1}. If the specimen was "
    + "breaking or being unloaded, this isn't a yield, so exclude the readings of that fall."
}

fn explain_doubt(subject: Subject, crossing: Crossing) -> Text {
  if not is_doubtful(subject.curve, crossing) { return "" }
  " The curve doesn't go on for another {plain(going_on_strain * 100.0)}% of strain after reading "
    + "{crossing.after.index + 1}, so this yield is doubtful, and can't pass or fail the specimen."
}

fn missed_yield(subject: Subject, fit: Fit, line: Line, display: Display) -> Working {
  last = subject.curve.points.last() else panic("a fit has readings")
  lasting = permanent(fit, last, display)
  (ending, moral) = if subject.curve.after_break.is_empty() {
    ("The readings stop at", "A yield isn't guessed from beyond them.")
  } else {
    ("The specimen broke or was unloaded after", "The fall that follows isn't a yield.")
  }

  Working {
    headline: "No yield",
    caption: "the line misses",
    story: "The offset line never meets the curve. {ending} reading {last.index + 1}, with a "
      + "permanent strain of {lasting.answer}, short of the {plain(subject.offset)}% offset. {moral}",
    sums: [
      foot(subject, fit, line, display),
      gap("g = σ − E(ε − f)", last, line, display),
      lasting,
    ],
    readings: [last],
  }
}

pub fn permanent(fit: Fit, point: Point, display: Display) -> Sum {
  lasting = display.show(:strain, fit.permanent_strain(point))
  corrected =
    "{display.show(:strain, point.strain)} − {bracketed(display.show(:strain, fit.slack()))}"
  elastic = "{display.show(:stress, point.stress)} ÷ {display.show(:stiffness, fit.stiffness)}"
  Sum("Permanent", "ε − ε₀ − σ ÷ E", "{corrected} − {elastic}", lasting)
}

fn unfitted(headline: Str, subject: Subject) -> Working {
  :unfitted(reason) = subject.interpretation else panic("the window has a fit")
  Working {
    headline,
    caption: "move the window",
    story: "No line can be fitted, because {describe(reason)}. Without one there's no slack, stiffness or yield.",
    readings: subject.curve.within(subject.window),
  }
}

pub table describe(reason: NoFit) -> Str {
  :too_few_readings   => "the window has fewer than two readings that count"
  :strain_is_constant => "the extension doesn't change inside the window"
  :not_rising         => "stress doesn't rise with strain inside the window"
}

fn means(fit: Fit, display: Display) -> Sum {
  both = "{display.show(:strain, fit.mean_strain)}, {display.show(:stress, fit.mean_stress)}"
  Sum("Means", "εₘ, σₘ", "over {fit.count} readings", both)
}

fn foot(subject: Subject, fit: Fit, line: Line, display: Display) -> Sum {
  numbers = "{display.show(:strain, fit.slack())} + {plain(subject.offset)}%"
  Sum("Line's foot", "f = ε₀ + offset", numbers, display.show(:strain, line.foot))
}

fn gap(formula: Str, point: Point, line: Line, display: Display) -> Sum {
  run = "{display.show(:strain, point.strain)} − {bracketed(display.show(:strain, line.foot))}"
  numbers =
    "{display.show(:stress, point.stress)} − {display.show(:stiffness, line.stiffness)} × ({run})"
  Sum("Gap at {point.index + 1}", formula, numbers, display.show(:stress, line.gap(point)))
}

fn bracketed(number: Str) -> Text {
  if number.starts_with("−") { "({number})" } else { number }
}
