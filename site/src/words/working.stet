// Each result, with the arithmetic and the readings behind it.
import ../rules/curve { Point }
import ../rules/specimen { FitWindow }
import ../rules/verdict { Specification, Verdict }
import ../rules/worked { Worked }
import ./display { Display }
import ./elongation_working
import ./line_working
import ./reading_working
import ./reduction_working
import ./verdict_working

pub table Step | label: Str {
  stress       | "Stress"
  strain       | "Strain"
  slack        | "Slack"
  stiffness    | "Stiffness"
  offset_yield | "Offset yield"
  peak         | "Peak strength"
  elongation   | "Elongation"
  reduction    | "Reduction of area"
  verdict      | "Verdict"
}

// What the working explains: a window's figures, the specification that they're judged by, and the
// one reading that's `inspected`, whose stress and strain are worked.
pub data Subject { worked: Worked, specification: Specification, inspected: Size }

// One line of arithmetic, in symbols and then in numbers. A comparison with a limit has a finding.
pub data Sum { name: Text, formula: Text, numbers: Text, answer: Text, finding: Verdict? = none }

pub data Working {
  headline: Text,
  caption: Text,
  story: Text,
  sums: List<Sum> = [],
  readings: List<Point> = [],
}

pub fn Sum.new(name: Str, formula: Str, numbers: Str, answer: Str) -> Sum {
  Sum { name, formula, numbers, answer }
}

pub fn work_out(step: Step, subject: Subject, display: Display) -> Working {
  (worked, inspected) = (subject.worked, subject.inspected)
  match step {
    :stress => reading_working.stress(worked, inspected, display)
    :strain => reading_working.strain(worked, inspected, display)
    :slack => line_working.slack(worked, inspected, display)
    :stiffness => line_working.stiffness(worked, display)
    :offset_yield => line_working.offset_yield(worked, display)
    :peak => reading_working.peak(worked, display)
    :elongation => elongation_working.elongation(worked, display)
    :reduction => reduction_working.reduction(worked, display)
    :verdict => verdict_working.against_limits(subject, display)
  }
}

// People count readings from 1.
pub fn span_of(window: FitWindow) -> Text { "{window.first + 1}–{window.last + 1}" }
