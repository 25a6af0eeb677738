// What the page says about a technician's window.
import ../rules/plausible { Objection, least_readings }

pub fn describe_objection(objection: Objection) -> Text {
  match objection {
    :too_few_readings => "Under {least_readings} readings"
    :past_the_knee => "Past the knee"
    :too_short => "Too short"
    :not_straight => "Not straight"
  }
}
