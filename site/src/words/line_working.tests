import ../rules/curve { Curve }
import ../rules/ductility { Ductility }
import ../rules/fixtures { continued, sound_pull, specimen_of, straight_rise, window }
import ../rules/interpretation { interpret }
import ../rules/verdict { Specification }

fn yield_of(pull: [(F64, F64)]) -> Working {
  specimen = specimen_of(pull)
  (curve, fitted) = (Curve(specimen), window(0, 10))
  interpretation = interpret(curve, fitted, 0.2)
  subject = Subject {
    specimen,
    curve,
    ductility: Ductility(specimen, curve),
    window: fitted,
    offset: 0.2,
    interpretation,
    specification: Specification { limits: Map() },
    inspected: 0,
  }

  offset_yield(subject, Display {})
}

fn has_caution(working: Working) -> Bool { working.story.contains("this isn't a yield") }

test "however the force falls from a straight rise, there's no yield without a caution" (
  fall: List<(i8, i8)>,
) {
  var pull = straight_rise()
  for (opened, lost) in fall {
    (percent, stress) = pull[pull.size - 1]
    pull.push((percent + F64(opened) / 100.0, min(stress - F64(lost), 999.0)))
  }

  working = yield_of(pull)
  expect working.headline == "No yield" or has_caution(working)
}

test "a yield on the way up, or on a level plateau, needs no caution" {
  working = yield_of(each(sound_pull(), continued(straight_rise(), 5, (0.15, 0.0))))
  expect working.headline != "No yield" and not has_caution(working)
}
