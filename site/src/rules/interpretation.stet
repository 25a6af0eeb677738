// All that follows from one choice of window.
import ./curve { Curve }
import ./fit { Fit, NoFit }
import ./offset_yield { Crossing, Line, find_crossing }
import ./specimen { FitWindow }

// The permanent strain that defines yield, in percent.
pub type Offset = F64 where 0.01 <= it <= 5.0

pub const usual_offset = 0.2

pub type Interpretation =
  | unfitted(NoFit)
  | never_meets(fit: Fit, line: Line)
  | yields(fit: Fit, line: Line, crossing: Crossing)

pub fn interpret(curve: Curve, window: FitWindow, offset: Offset) -> Interpretation {
  // A curve that stays clear above the line never gets a yield.
  claim if result is :yields(_, line, _) {
    any point in curve.points { line.gap(point) <= 0.0 }
  }

  // Whatever the window, a yield lies between two readings that count, and so not after the break.
  claim if result is :yields(_, _, crossing) {
    curve.points.any(point => identical(point, crossing.before))
      and curve.points.any(point => identical(point, crossing.after))
  }

  fit = Fit(curve.within(window)) catch reason { return :unfitted(reason) }
  line = Line { foot: fit.slack() + offset / 100.0, stiffness: fit.stiffness }
  crossing = find_crossing(curve.onward(window), line) else return :never_meets(fit, line)
  :yields(fit, line, crossing)
}

pub fn Interpretation.fit(self) -> Fit? {
  match self {
    :unfitted(_) => none
    :never_meets(fit, _) | :yields(fit, _, _) => fit
  }
}

// Without a line, strain is left uncorrected.
pub fn Interpretation.slack(self) -> F64 { @fit()?.slack() else 0.0 }

pub fn Interpretation.offset_line(self) -> Line? {
  match self {
    :unfitted(_) => none
    :never_meets(_, line) | :yields(_, line, _) => line
  }
}

pub fn Interpretation.crossing(self) -> Crossing? {
  if self is :yields(_, _, crossing) { crossing } else { none }
}
