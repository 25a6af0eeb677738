import ./criteria { Limits }
import ./faults { find_faults }
import ./fixtures { figures_of, necked_pull, slipped, specimen_of, stalled, survey_of, window }
import ./specimen { Pieces, Reading, Recording }
import ./units { LengthUnit }
import ./verdict { Specification }

fn elongation_of(specimen: Specimen) -> Elongation? {
  figures_of(specimen, window(0, 10)).elongation
}

fn gives(specimen: Specimen, percent: F64, basis: Basis) -> Bool {
  elongation_of(specimen) is some(found)
    and found.percent.is_near(percent, 1e-9)
    and found.basis == basis
}

fn excluding(pull: [(F64, F64)], indexes: [Int]) -> Specimen {
  Specimen { ..specimen_of(pull), excluded: Set.of(indexes) }
}

test "neither the slack nor the recorded unit changes the elongation, or its verdict" {
  (extension_unit, slack) = (each(LengthUnit.all), each(0.0, 0.05, -0.05))
  readings = necked_pull().map(((percent, stress)) => Reading {
    force: stress * 10.0,
    extension: (percent + slack) / extension_unit.millimeters,
  })

  recording = Frozen.of(Recording { readings, extension_unit })
  specimen = Specimen { ..specimen_of(necked_pull()), recording }
  expect gives(specimen, 20.0, :at_the_break)

  var limits: Limits = Map()
  limits[:least_elongation] = 20.0
  expect survey_of(specimen, 0.2, :usual).tally(Specification { limits }).passed == 28
  limits[:least_elongation] = 20.01
  expect survey_of(specimen, 0.2, :usual).tally(Specification { limits }).failed == 28
}

test "a curve that ends to the left of its line has stretched by 0%" {
  expect gives(specimen_of(necked_pull()[..11] + [(0.21, 440.0), (0.5, 0.0)]), 0.0, :at_the_break)
}

test "a curve with no break gives a lower bound" {
  expect gives(excluding(necked_pull(), [17]), 20.0, :lower_bound)
}

test "a gauge has stopped if the last reading is the first, second or third of three alike" {
  expect gives(specimen_of(stalled(necked_pull(), 14)), 11.75, :lower_bound)
  expect gives(specimen_of(stalled(necked_pull(), 12)), 0.35, :lower_bound)
  (second, third) = each((0.0, 0.0), (420.0, 0.0), (420.0, 420.0))
  pull = necked_pull()[..17] + [(20.21, second), (20.21, third), (23.0, 0.0)]
  expect gives(specimen_of(pull), 20.0, :lower_bound)
}

test "two alike aren't enough, and nor are three that leave out the last reading" {
  expect gives(specimen_of(stalled(necked_pull(), 16)), 20.0, :at_the_break)
  expect gives(specimen_of(necked_pull() + [(23.0, 0.0), (23.0, 0.0)]), 20.0, :at_the_break)
  paused = necked_pull()[..16] + [(18.0, 460.0), (18.0, 460.0)] + necked_pull()[16..]
  expect gives(specimen_of(paused), 20.0, :at_the_break)
}

test "an excluded reading neither counts among the three nor parts them" {
  pull = necked_pull()[..17] + [(20.21, 0.0), (23.0, 0.0), (20.21, 0.0)]
  expect gives(specimen_of(pull), 20.0, :at_the_break)
  expect gives(excluding(pull, [18]), 20.0, :lower_bound)
  expect gives(excluding(pull, [17, 18]), 20.0, :at_the_break)
}

test "a slip either way leaves no elongation" {
  expect elongation_of(specimen_of(slipped(necked_pull(), 6, each(0.1, -0.13)))) is none
}

test "a dropout leaves the elongation, but a spike after it doesn't until it's excluded" {
  var pull = necked_pull()[..13] + [(1.0, 425.0), (2.0, 100.0), (3.0, 440.0), (4.0, 450.0)]
  pull.extend(necked_pull()[13..])
  expect find_faults(Curve(specimen_of(pull))).map(fault => fault.kind) == [:dropout]
  expect gives(specimen_of(pull), 20.0, :at_the_break)
  pull[17].1 = 560.0
  expect elongation_of(specimen_of(pull)) is none
  expect gives(excluding(pull, [17]), 20.0, :at_the_break)
}

test "a final gauge length gives the elongation, whatever the curve's troubles" {
  var specimen = each(
    excluding(necked_pull(), List.filled_by(10, at => Int(at))),
    excluding(necked_pull(), List.filled_by(18, at => Int(at))),
    specimen_of(slipped(necked_pull(), 6, 0.1)),
  )
  expect elongation_of(specimen) is none
  specimen.pieces.gauge_length = 121.0
  expect gives(specimen, 21.0, :measured)
}

test "pieces that are too short don't fall back on the curve" {
  pieces = Pieces { gauge_length: 99.0 }
  expect elongation_of(Specimen { ..specimen_of(necked_pull()), pieces }) is none
}

test "wherever a gauge stops, the elongation is a true lower bound" {
  found = elongation_of(specimen_of(stalled(necked_pull(), each(10..16))))
  expect found is some(bound) and bound.basis == :lower_bound and bound.percent < 20.0
}
