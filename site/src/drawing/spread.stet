// A histogram of the yields that the plausible windows give.
import ../rules/figures { Figures }
import ../rules/specimen { FitWindow }
import ../rules/survey { Survey }
import ../rules/verdict { Specification, Verdict, judge }
import ./span { Span }

const bins = 50

pub data Finding { window: FitWindow, strength: F64, figures: Figures, verdict: Verdict }

// `limits` are those on the yield that are near enough to draw. `bars` are SVG paths, in percent.
pub data Spread {
  lowest: Finding,
  highest: Finding,
  span: Span,
  limits: List<F64>,
  bars: Map<Verdict, Text>,
}

// There's none if no plausible window gives a yield.
pub fn Spread.of(survey: Survey, specification: Specification) -> Spread? {
  findings = survey.trials.filter_map(trial => Finding {
    window: trial.window,
    strength: try trial.figures.yield_strength,
    figures: trial.figures,
    verdict: judge(trial.figures, specification),
  })

  lowest = try findings.min_by(finding => finding.strength)
  highest = try findings.max_by(finding => finding.strength)
  nearby = Span.around([lowest.strength, highest.strength]).padded(2.0, 2.0)
  var near_limits = List<F64>()
  for limit in [specification.limits.get(:least_yield), specification.limits.get(:most_yield)] {
    if limit is some(strength) and nearby.has(strength) { near_limits.push(strength) }
  }

  span = Span.around(near_limits + [lowest.strength, highest.strength]).padded(0.05, 0.05)
  Spread { lowest, highest, span, limits: near_limits, bars: stacked_bars(findings, span) }
}

fn stacked_bars(findings: [Finding], span: Span) -> Map<Verdict, Text> {
  width = 100 / bins
  var counts = Map<(Verdict, Int), Int>(), totals = List.filled(bins, 0)
  for finding in findings {
    bin = span.percent(finding.strength).floor().to_int_clamped(0, 99) / width
    counts.get_or_insert((finding.verdict, bin), 0) += 1
    totals[bin] += 1
  }

  // Each bar starts a little tall, so that a lone window can still be seen.
  each_window = 90.0 / F64(totals.max() else 1)
  var bars = Map<Verdict, Text>(), tops = List.filled(bins, 100.0)
  for (verdict, bin), count in counts {
    bottom = tops[bin]
    tops[bin] -= 3.0 + F64(count) * each_window
    bars.get_or_insert(verdict, "").add("M{bin * width} {bottom}V{tops[bin]}h1.6V{bottom}z")
  }

  bars
}
