// The working for the elongation, from the curve and from the broken pieces.
import ../rules/curve { point_at }
import ../rules/ductility { curve_elongation }
import ../rules/faults { Fault }
import ../rules/worked { Worked }
import ./display { Display }
import ./line_working { describe, permanent }
import ./working { Sum, Working }

pub fn elongation(worked: Worked, display: Display) -> Working {
  var working = from_curve(worked, display)
  length = worked.specimen.pieces.gauge_length else {
    if worked.interpretation is :unfitted(_) or worked.ductility.ending is not :broke {
      working.story += " To settle it, measure the final gauge length on the broken pieces."
    }

    return working
  }

  (headline, caption, story) = match worked.ductility.gain.figure() {
    some(percent) => (
      display.show(:percent, percent),
      "measured",
      "The gain that you measured on the broken pieces replaces the curve's figure in every window.",
    )
    none => (
      Text("No figure"),
      "check the lengths",
      "The pieces are shorter than the gauge length, so there's no figure, and the curve's isn't used instead. Measure both lengths again.",
    )
  }

  first = display.show_entry(:length, worked.specimen.dimensions.gauge_length)
  numbers = "({display.show_entry(:length, length)} − {first}) ÷ {first}"
  working.sums.push(Sum("Measured", "(Lᵤ − L₀) ÷ L₀", numbers, headline))
  Working { ..working, headline, caption, story: "{story} {working.story}" }
}

fn from_curve(worked: Worked, display: Display) -> Working {
  (curve, ending) = (worked.curve, worked.ductility.ending)
  if ending is :disturbed(fault) { return disturbed(worked, fault) }
  fit = match worked.interpretation {
    :never_meets(fit, _) | :yields(fit, _, _) => fit
    :unfitted(reason) => return Working {
      headline: "No figure",
      caption: "move the window",
      story: "The curve gives no elongation without a fitted line, and {describe(reason)}.",
      readings: curve.within(worked.window),
    }
  }

  last = curve.points.last() else panic("a fit has readings")
  found = curve_elongation(curve, ending, fit) else panic("a sound curve with a fit has one")
  place = "reading {last.index + 1}"
  caveat = match ending {
    :unbroken => " It's only a lower bound, because the curve has no break."
    :gauge_stopped => " It's only a lower bound, because the gauge had stopped: that reading is one of three in a row with the same extension."
    else => " The specimen then broke or was unloaded."
  }

  Working {
    headline: display.show(:percent, found.percent),
    caption: if found.basis == :lower_bound { "at least" } else { "at {place}" },
    story: "The curve's figure is the permanent strain at {place}, its last, and is never under 0%.{caveat}",
    sums: [
      Sum {
        ..permanent(fit, last, display),
        name: "From the curve",
        answer: display.show_elongation(found),
      },
    ],
    readings: [last],
  }
}

fn disturbed(worked: Worked, fault: Fault) -> Working {
  trouble = if fault.kind == :spike {
    "the force spikes at reading {fault.index + 1}, and a spike can pass for the break. Exclude it if it's a glitch"
  } else {
    "the gauge may have slipped at reading {fault.index + 1}, which would put every later strain in doubt"
  }

  Working {
    headline: "No figure",
    caption: if fault.kind == :spike { "the force spikes" } else { "the gauge slips" },
    story: "The curve gives no elongation, because {trouble}.",
    readings: [point_at(worked.specimen, fault.index)],
  }
}
