import ../rules/fixtures { continued, sound_pull, specimen_of, straight_rise, window, worked_in }

fn yield_of(pull: [(F64, F64)]) -> Working {
  offset_yield(worked_in(specimen_of(pull), window(0, 10)), Display {})
}

fn has_caution(working: Working) -> Bool { working.story.contains("this isn't a yield") }

test "however the force falls from a straight rise, there's no yield without a caution" (
  fall: List<(i8, i8)>,
) {
  var pull = straight_rise()
  for (opened, lost) in fall {
    (percent, stress) = pull[pull.size - 1]
    pull.push((percent + F64(opened) / 100.0, min(stress - F64(lost), 999.0)))
  }

  working = yield_of(pull)
  expect working.headline == "No yield" or has_caution(working)
}

test "a yield on the way up, or on a level plateau, needs no caution" {
  working = yield_of(each(sound_pull(), continued(straight_rise(), 5, (0.15, 0.0))))
  expect working.headline != "No yield" and not has_caution(working)
}
