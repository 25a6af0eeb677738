// The working for the results that depend on where the line is drawn.
import ../rules/curve { Point, point_at }
import ../rules/doubt { going_on_strain, is_down_from_peak }
import ../rules/fit { Fit, NoFit }
import ../rules/offset_yield { Crossing, Line }
import ../rules/worked { Worked }
import ./display { Display, plain }
import ./working { Sum, Working, span_of }

pub fn slack(worked: Worked, inspected: Size, display: Display) -> Working {
  fit = worked.interpretation.fit() else return unfitted("No line", worked)
  example = point_at(worked.specimen, inspected)
  zero = display.show(:strain, fit.slack())
  elastic = "{display.show(:stress, fit.mean_stress)} ÷ {display.show(:stiffness, fit.stiffness)}"
  Working {
    headline: zero,
    caption: "off every strain",
    story: "The grips bed in before the specimen stretches. So the fitted line is followed down "
      + "to zero stress, and strain is counted from there. The ruler moves, and the readings don't.",
    sums: [
      means(fit, display),
      Sum(
        "Slack",
        "ε₀ = εₘ − σₘ ÷ E",
        "{display.show(:strain, fit.mean_strain)} − {elastic}",
        zero,
      ),
      Sum(
        "Reading {example.index + 1}",
        "ε − ε₀",
        "{display.show(:strain, example.strain)} − {bracketed(zero)}",
        display.show(:strain, example.strain - fit.slack()),
      ),
    ],
    readings: worked.fitted() + [example],
  }
}

pub fn stiffness(worked: Worked, display: Display) -> Working {
  fit = worked.interpretation.fit() else return unfitted("No line", worked)
  products = display.show(:stress, fit.products)
  squares = display.ratio(fit.strain_squares)
  slope = display.show(:stiffness, fit.stiffness)
  Working {
    headline: slope,
    caption: "readings {span_of(worked.window)}",
    story: "This is the slope of the least-squares line through the {fit.count} readings in your "
      + "window. It's the one step that takes judgment, and the yield inherits it.",
    sums: [
      means(fit, display),
      Sum("Products", "P = Σ(ε − εₘ)(σ − σₘ)", "over {fit.count} readings", products),
      Sum("Squares", "S = Σ(ε − εₘ)²", "over {fit.count} readings", squares),
      Sum("Stiffness", "E = P ÷ S", "{products} ÷ {squares}", slope),
    ],
    readings: worked.fitted(),
  }
}

pub fn offset_yield(worked: Worked, display: Display) -> Working {
  match worked.interpretation {
    :unfitted(_) => unfitted("No yield", worked)
    :never_meets(fit, line) => missed_yield(worked, fit, line, display)
    :yields(fit, line, crossing) => found_yield(worked, fit, line, crossing, display)
  }
}

fn found_yield(
  worked: Worked,
  fit: Fit,
  line: Line,
  crossing: Crossing,
  display: Display,
) -> Working {
  (before, after) = (crossing.before, crossing.after)
  (from, to) = (display.number(:stress, before.stress), display.number(:stress, after.stress))
  strength = display.show(:stress, crossing.stress)
  numbers = "{from} + ({to} − {bracketed(from)}) × {display.ratio(crossing.share)}"
  Working {
    headline: strength,
    caption: if worked.figures.is_yield_doubtful {
      "doubtful"
    } else {
      "at {plain(worked.offset)}% offset"
    },
    story: "The fitted line is moved {plain(worked.offset)}% to the right. Reading {before.index + 1} "
      + "is above it and reading {after.index + 1} isn't, so the curve meets it between those two."
      + caution(worked, crossing)
      + explain_doubt(worked, crossing),
    sums: [
      foot(worked, fit, line, display),
      gap("g₁ = σ₁ − E(ε₁ − f)", before, line, display),
      gap("g₂ = σ₂ − E(ε₂ − f)", after, line, display),
      Sum("Yield", "σ₁ + (σ₂ − σ₁) × g₁/(g₁ − g₂)", numbers, strength),
    ],
    readings: [before, after],
  }
}

fn caution(worked: Worked, crossing: Crossing) -> Text {
  if not is_down_from_peak(worked.curve, crossing) { return "" }
  peak = worked.curve.peak else panic("a yield has readings")
  " The force is already down from its peak at reading {peak.index + 1}. If the specimen was "
    + "breaking or being unloaded, this isn't a yield, so exclude the readings of that fall."
}

fn explain_doubt(worked: Worked, crossing: Crossing) -> Text {
  if not worked.figures.is_yield_doubtful { return "" }
  " The curve doesn't go on for another {plain(going_on_strain * 100.0)}% of strain after reading "
    + "{crossing.after.index + 1}, so this yield is doubtful, and can't pass or fail the specimen."
}

fn missed_yield(worked: Worked, fit: Fit, line: Line, display: Display) -> Working {
  last = worked.curve.points.last() else panic("a fit has readings")
  lasting = permanent(fit, last, display)
  (ending, moral) = if worked.curve.after_break.is_empty() {
    ("The readings stop at", "A yield isn't guessed from beyond them.")
  } else {
    ("The specimen broke or was unloaded after", "The fall that follows isn't a yield.")
  }

  Working {
    headline: "No yield",
    caption: "the line misses",
    story: "The offset line never meets the curve. {ending} reading {last.index + 1}, with a "
      + "permanent strain of {lasting.answer}, short of the {plain(worked.offset)}% offset. {moral}",
    sums: [foot(worked, fit, line, display), gap("g = σ − E(ε − f)", last, line, display), lasting],
    readings: [last],
  }
}

pub fn permanent(fit: Fit, point: Point, display: Display) -> Sum {
  lasting = display.show(:strain, fit.permanent_strain(point))
  corrected =
    "{display.show(:strain, point.strain)} − {bracketed(display.show(:strain, fit.slack()))}"
  elastic = "{display.show(:stress, point.stress)} ÷ {display.show(:stiffness, fit.stiffness)}"
  Sum("Permanent", "ε − ε₀ − σ ÷ E", "{corrected} − {elastic}", lasting)
}

fn unfitted(headline: Str, worked: Worked) -> Working {
  :unfitted(reason) = worked.interpretation else panic("the window has a fit")
  Working {
    headline,
    caption: "move the window",
    story: "No line can be fitted, because {describe(reason)}. Without one there's no slack, stiffness or yield.",
    readings: worked.fitted(),
  }
}

pub table describe(reason: NoFit) -> Str {
  :too_few_readings   => "the window has fewer than two readings that count"
  :strain_is_constant => "the extension doesn't change inside the window"
  :not_rising         => "stress doesn't rise with strain inside the window"
}

fn means(fit: Fit, display: Display) -> Sum {
  both = "{display.show(:strain, fit.mean_strain)}, {display.show(:stress, fit.mean_stress)}"
  Sum("Means", "εₘ, σₘ", "over {fit.count} readings", both)
}

fn foot(worked: Worked, fit: Fit, line: Line, display: Display) -> Sum {
  numbers = "{display.show(:strain, fit.slack())} + {plain(worked.offset)}%"
  Sum("Line's foot", "f = ε₀ + offset", numbers, display.show(:strain, line.foot))
}

fn gap(formula: Str, point: Point, line: Line, display: Display) -> Sum {
  run = "{display.show(:strain, point.strain)} − {bracketed(display.show(:strain, line.foot))}"
  numbers =
    "{display.show(:stress, point.stress)} − {display.show(:stiffness, line.stiffness)} × ({run})"
  Sum("Gap at {point.index + 1}", formula, numbers, display.show(:stress, line.gap(point)))
}

fn bracketed(number: Str) -> Text {
  if number.starts_with("−") { "({number})" } else { number }
}
