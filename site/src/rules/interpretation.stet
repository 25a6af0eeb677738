// All that follows from one choice of window.
import ./curve { Curve }
import ./fit { Fit, NoFit }
import ./least_squares
import ./offset_yield { Crossing, Line, find_crossing, is_interpolated, meets_at, stays_above }
import ./specimen { FitWindow }

// The permanent strain that defines yield, in percent.
pub type Offset = F64 where 0.01 <= it <= 5.0

pub const usual_offset = 0.2

pub type Interpretation =
  | unfitted(NoFit)
  | never_meets(fit: Fit, line: Line)
  | yields(fit: Fit, line: Line, crossing: Crossing)

pub fn interpret(curve: Curve, window: FitWindow, offset: Offset) -> Interpretation {
  spec fitted = curve.points.filter(point => window.first <= point.index <= window.last)
  spec searched = curve.points.filter(point => window.first <= point.index)

  // There's a line whenever the window's readings rise. It's their fit, moved over by the offset.
  claim match result {
    :unfitted(reason) =>
      not least_squares.has_rising_line(fitted) and Fit(fitted) fails found and found == reason
    :never_meets(fit, line) | :yields(fit, line, _) => least_squares.has_rising_line(fitted)
      and least_squares.is_fit_of(fit, fitted)
      and line.stiffness == fit.stiffness
      and identical(line.foot, fit.mean_strain - fit.mean_stress / fit.stiffness + offset / 100.0)
  }

  // The yield is the first place, from the window's start on, where the curve comes down onto it.
  claim if result is :never_meets(_, line) {
    every at in 1..searched.size { not meets_at(searched, line, at) }
  }

  claim if result is :yields(_, line, crossing) {
    is_interpolated(crossing, line) and any at in 1..searched.size {
      meets_at(searched, line, at)
        and identical(crossing.before, searched[at - 1])
        and identical(crossing.after, searched[at])
        and every earlier in 1..at { not meets_at(searched, line, earlier) }
    }
  }

  // The page never says that the line misses a curve which is above it and later under it.
  claim if result is :never_meets(_, line) { stays_above(searched, line) }

  // A curve that stays clear above the line never gets a yield.
  claim if result is :yields(_, line, _) {
    any point in curve.points { line.gap(point) <= 0.0 }
  }

  // Whatever the window, a yield lies between two readings that count, and so not after the break.
  claim if result is :yields(_, _, crossing) {
    curve.points.any(point => identical(point, crossing.before))
      and curve.points.any(point => identical(point, crossing.after))
  }

  fit = Fit(curve.within(window)) catch reason { return :unfitted(reason) }
  line = Line { foot: fit.slack() + offset / 100.0, stiffness: fit.stiffness }
  crossing = find_crossing(curve.onward(window), line) else return :never_meets(fit, line)
  :yields(fit, line, crossing)
}

pub fn Interpretation.fit(self) -> Fit? {
  match self {
    :unfitted(_) => none
    :never_meets(fit, _) | :yields(fit, _, _) => fit
  }
}

// Without a line, strain is left uncorrected.
pub fn Interpretation.slack(self) -> F64 { @fit()?.slack() else 0.0 }

pub fn Interpretation.offset_line(self) -> Line? {
  match self {
    :unfitted(_) => none
    :never_meets(_, line) | :yields(_, line, _) => line
  }
}

pub fn Interpretation.crossing(self) -> Crossing? {
  if self is :yields(_, _, crossing) { crossing } else { none }
}
