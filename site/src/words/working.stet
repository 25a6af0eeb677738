// Each result, with the arithmetic and the readings behind it.
import ../rules/curve { Curve, Point }
import ../rules/ductility { Ductility }
import ../rules/figures { Figures }
import ../rules/interpretation { Interpretation }
import ../rules/specimen { FitWindow, Specimen }
import ../rules/verdict { Specification, Verdict }
import ./display { Display }
import ./elongation_working
import ./line_working
import ./reading_working
import ./reduction_working
import ./verdict_working

pub table Step | label: Str {
  stress       | "Stress"
  strain       | "Strain"
  slack        | "Slack"
  stiffness    | "Stiffness"
  offset_yield | "Offset yield"
  peak         | "Peak strength"
  elongation   | "Elongation"
  reduction    | "Reduction of area"
  verdict      | "Verdict"
}

// Stress and strain are worked for the one reading that's `inspected`.
pub data Subject {
  specimen: Specimen,
  curve: Curve,
  ductility: Ductility,
  window: FitWindow,
  offset: F64,
  interpretation: Interpretation,
  specification: Specification,
  inspected: Size,
}

// One line of arithmetic, in symbols and then in numbers. A comparison with a limit has a finding.
pub data Sum { name: Text, formula: Text, numbers: Text, answer: Text, finding: Verdict? = none }

pub data Working {
  headline: Text,
  caption: Text,
  story: Text,
  sums: List<Sum> = [],
  readings: List<Point> = [],
}

pub fn Subject.figures(self) -> Figures { Figures(@curve, @ductility, @interpretation) }

pub fn Sum.new(name: Str, formula: Str, numbers: Str, answer: Str) -> Sum {
  Sum { name, formula, numbers, answer }
}

pub fn work_out(step: Step, subject: Subject, display: Display) -> Working {
  match step {
    :stress => reading_working.stress(subject, display)
    :strain => reading_working.strain(subject, display)
    :slack => line_working.slack(subject, display)
    :stiffness => line_working.stiffness(subject, display)
    :offset_yield => line_working.offset_yield(subject, display)
    :peak => reading_working.peak(subject, display)
    :elongation => elongation_working.elongation(subject, display)
    :reduction => reduction_working.reduction(subject, display)
    :verdict => verdict_working.against_limits(subject, display)
  }
}

// People count readings from 1.
pub fn span_of(window: FitWindow) -> Text { "{window.first + 1}–{window.last + 1}" }
