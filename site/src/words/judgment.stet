// What the page says about a technician's window, and how far her verdict can be trusted.
import ../rules/criteria { Limits }
import ../rules/faults { Fault }
import ../rules/plausible { Objection, least_readings }
import ../rules/survey { Tally }
import ../rules/verdict { Verdict }
import ./display { percent }

pub fn describe_objection(objection: Objection) -> Text {
  match objection {
    :too_few_readings => "Under {least_readings} readings"
    :past_the_knee => "Past the knee"
    :too_short => "Too short"
    :not_straight => "Not straight"
  }
}

table outcome(verdict: Verdict) -> Str {
  :pass      => "a pass"
  :failed    => "a fail"
  :undecided => "no verdict"
}

table survival(verdict: Verdict) -> Str {
  :pass      => "The pass survives"
  :failed    => "The fail survives"
  :undecided => "No window settles it"
}

// A title and a sentence on how a verdict stands up to the plausible windows.
pub fn opinion(tally: Tally, verdict: Verdict, limits: Limits) -> (Text, Text) {
  if limits.is_empty() and tally.total() > 0 {
    return (
      "Enter a limit",
      "The map will then show which windows pass this specimen, and which fail it.",
    )
  }

  own = "Your window gives {outcome(verdict)}."
  sampled = if tally.is_sampled { " sampled from this long pull" } else { "" }
  untried = "Those between the samples weren't tried."
  match tally.standing(verdict) {
    :unopposed => (
      "No window is plausible",
      "{own} No stretch of this curve is long and straight enough to check that against.",
    )
    :survives => (survival(verdict), "{own} So does every plausible window.")
    :overruled => ("No plausible window agrees", "{own} Every plausible window says otherwise.")
    :sample_is_empty => (
      "No sampled window is plausible",
      "{own} No window{sampled} is fit to check that against. {untried}",
    )
    :sample_agrees =>
      ("The sampled windows agree", "{own} So does every plausible window{sampled}. {untried}")
    :sample_disagrees => (
      "No sampled window agrees",
      "{own} Every plausible window{sampled} says otherwise. {untried}",
    )
    :contested => {
      dissent = percent(tally.total() - tally.count(verdict), tally.total())
      windows = "{tally.total().with_commas()} plausible windows{sampled}"
      ("It depends on the line", "{own} Of the {windows}, {dissent} say otherwise.")
    }
  }
}

// This names the first fault, and counts the rest.
pub fn describe_faults(faults: [Fault]) -> Text? {
  first = try faults.first()
  sign = match first.kind {
    :backward_slip => "the extension jumps backward under load, so the gauge may have slipped"
    :forward_slip => "the extension jumps forward under load, so the gauge may have slipped"
    :dropout => "the force drops and comes straight back, so the signal may have cut out"
    :spike => "the force leaps and comes straight back, so it may be a glitch"
  }

  others = if faults.size > 1 {
    " It's the first of {faults.size.with_commas()} odd readings."
  } else {
    ""
  }

  "At reading {first.index + 1} {sign}.{others}"
}
