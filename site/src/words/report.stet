// The whole working as plain text, so that another technician can repeat it.
import ../rules/survey { Survey }
import ../rules/verdict { judge }
import ../rules/worked { Worked }
import ./display { Display }
import ./judgment { describe_faults, describe_objection, opinion }
import ./working { Step, Subject, span_of, work_out }

pub fn write(subject: Subject, survey: Survey, display: Display) -> Text {
  var parts: List<Text> = [choices(subject.worked, survey)]
  for step in Step.all { parts.push(section(step, subject, display)) }

  verdict = judge(subject.worked.figures, subject.specification)
  (title, detail) =
    opinion(survey.tally(subject.specification), verdict, subject.specification.limits)
  parts.push("{title} ({survey.standard.strictness.name} standard)\n{detail}\n")
  if describe_faults(subject.worked.faults) is some(warning) { parts.push("{warning}\n") }
  parts.join("\n")
}

fn choices(worked: Worked, survey: Survey) -> Text {
  specimen = worked.specimen
  objection = worked.objection(survey.standard)
  excluded = worked.curve.excluded.map(point => "{point.index + 1}").join(", ")
  """
    {specimen.name}{if specimen.is_invented { " (invented)" } else { "" }}
    Readings: {specimen.reading_count()}
    Excluded: {if excluded.is_empty() { "none" } else { excluded }}
    Window: {span_of(worked.window)} ({objection.map(describe_objection) else "Plausible"})

    """
}

fn section(step: Step, subject: Subject, display: Display) -> Text {
  working = work_out(step, subject, display)
  var text = "{step.label}: {working.headline} ({working.caption})\n{working.story}\n"
  for sum in working.sums {
    text.add("  {sum.name}: {sum.formula} | {sum.numbers} | {sum.answer}\n")
  }

  text
}
