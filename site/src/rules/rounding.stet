// Rounds a figure as a certificate does. This is part of a specification, and has nothing to do
// with how figures are displayed.
import ./tie { tie }
import ./units { ksi }

// A step is one of so many `parts` of a unit, whose size is in megapascals or percent.
pub table RoundingStep | unit_size: F64 | parts: F64 {
  megapascal           | 1.0            | 1.0
  tenth_of_ksi         | ksi            | 10.0
  half_percent         | 1.0            | 2.0
  whole_percent        | 1.0            | 1.0
}

// This converts as a typed limit does, so a figure that's rounded onto its limit equals it.
pub fn RoundingStep.times(self, count: F64) -> F64 { count / @parts * @unit_size }

// Goes to the nearest step, or from halfway to the even number of steps.
pub fn RoundingStep.round(self, figure: F64) -> F64 {
  below = (figure / @times(1.0)).floor()
  past_halfway = figure - @times(below + 0.5)
  is_odd = (below / 2.0).floor() * 2.0 != below
  goes_up = if past_halfway.abs() <= tie { is_odd } else { past_halfway > 0.0 }
  @times(if goes_up { below + 1.0 } else { below })
}

// README.md's steps. They share no number with the code, so that one slip can't change both.
spec fn size_of(step: RoundingStep) -> F64 {
  match step {
    :megapascal | :whole_percent => 1.0
    :tenth_of_ksi => 0.6894757293168361
    :half_percent => 0.5
  }
}

pub proof fn moves_half_a_step_at_most(step: RoundingStep, figure: F64) {
  require figure.abs() <= 1e7

  spec half = size_of(step) / 2.0
  claim (step.round(figure) - figure).abs() <= half + 1.1e-6

  below = (figure / step.times(1.0)).floor()
  (down, up) = (step.times(below), step.times(below + 1.0))
  past_halfway = figure - step.times(below + 0.5)
  prove below.abs() <= 3e7 by { cases step }
  prove past_halfway.abs() <= half + 2e-8 by { cases step }
  prove (figure - down - past_halfway - half).abs() <= 2e-8 by { cases step }
  prove (up - figure + past_halfway - half).abs() <= 2e-8 by { cases step }
  prove if past_halfway <= tie { (down - figure).abs() <= half + 1.1e-6 } by { cases step }
  prove if past_halfway >= -tie { (up - figure).abs() <= half + 1.1e-6 } by { cases step }
}

// A limit that was typed in ksi is kept as just that figure times the size of a ksi, which would
// take some 16 digits to type in megapascals. So the limit itself tells its unit, even in work that
// was saved before that mattered, and the units on show have no say.
pub fn step_for_strength(limit: F64) -> RoundingStep {
  if (limit / ksi).round_to(6) * ksi == limit { :tenth_of_ksi } else { :megapascal }
}
