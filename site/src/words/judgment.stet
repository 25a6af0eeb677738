// What the page says about a technician's window.
import ../rules/plausible { Objection, least_readings }
import ../rules/survey { Tally }
import ../rules/verdict { Limits, Verdict }
import ./display { percent }

pub fn describe_objection(objection: Objection) -> Text {
  match objection {
    :too_few_readings => "Under {least_readings} readings"
    :past_the_knee => "Past the knee"
    :too_short => "Too short"
    :not_straight => "Not straight"
  }
}

table outcome(verdict: Verdict) -> Str {
  :pass      => "a pass"
  :failed    => "a fail"
  :undecided => "no verdict"
}

table survival(verdict: Verdict) -> Str {
  :pass      => "The pass survives"
  :failed    => "The fail survives"
  :undecided => "No window settles it"
}

// A title and a sentence on how a verdict stands up to the plausible windows.
pub fn opinion(tally: Tally, verdict: Verdict, limits: Limits, is_sampled: Bool) -> (Text, Text) {
  if limits.is_empty() and tally.total() > 0 {
    return (
      "Enter a limit",
      "The map will then show which windows pass this specimen, and which fail it.",
    )
  }

  own = "Your window gives {outcome(verdict)}."
  sampled = if is_sampled { " sampled from this long pull" } else { "" }
  match tally.standing(verdict) {
    :unopposed => (
      "No window is plausible",
      "{own} No stretch of this curve is long and straight enough to check that against.",
    )
    :survives => (survival(verdict), "{own} So does every plausible window{sampled}.")
    :overruled =>
      ("No plausible window agrees", "{own} Every plausible window{sampled} says otherwise.")
    :contested => {
      dissent = percent(tally.total() - tally.count(verdict), tally.total())
      windows = "{tally.total().with_commas()} plausible windows{sampled}"
      ("It depends on the line", "{own} Of the {windows}, {dissent} say otherwise.")
    }
  }
}
