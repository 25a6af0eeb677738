// Each invented test has to show what its note says.
import ../rules/curve { Curve }
import ../rules/faults { Fault, find_faults }
import ../rules/fixtures { survey_of }
import ../rules/interpretation { interpret }
import ../rules/survey { Tally, with_suggested_window }

fn tally_of(batch: Batch, at: Int = 0) -> Tally {
  survey_of(batch.specimens[at], batch.offset, batch.strictness).tally(batch.specification())
}

test "every specimen opens on a plausible window" {
  for specimen in invented_bench().batches.flat_map(batch => batch.specimens) {
    expect survey_of(specimen, 0.2, :usual).trials.any(trial => trial.window == specimen.window)
  }
}

test "the knees and the maps stay as they are" {
  specimens = invented_bench().batches.flat_map(batch => batch.specimens)
  surveys = specimens.map(specimen => survey_of(specimen, 0.2, :usual))
  expect surveys.map(survey => Int(survey.standard.knee_index))
    == [98, 98, 98, 86, 84, 74, 87, 80, 78]
  expect surveys.map(survey => Int(survey.trials.size))
    == [572, 694, 544, 377, 1724, 981, 2485, 2105, 202]
}

test "one stainless bar is borderline, and its sisters fall on either side" {
  batch = borderline()
  expect tally_of(batch).passed > 100 and tally_of(batch).failed > 100
  expect tally_of(batch, at: 1).standing(:pass) == :survives
  expect tally_of(batch, at: 2).standing(:failed) == :survives
}

test "the slipping gauge can pass a strip that really fails" {
  batch = slipping_gauge()
  expect batch.specimens[0].millimeters(40) < batch.specimens[0].millimeters(39)
  expect tally_of(batch).standing(:pass) == :contested
  expect tally_of(batch, at: 1).standing(:failed) == :survives
}

test "the suggested window sees through loose grips" {
  batch = loose_grips()
  rod = with_suggested_window(batch.specimens[0])
  fit = interpret(Curve(rod), rod.window, 0.2).fit() else panic("no fit")
  expect fit.stiffness.is_near(207_000.0, 2000.0) and fit.slack().is_near(0.0014, 0.00002)
  expect tally_of(batch).standing(:pass) == :survives
}

test "excluding the dropout turns every fail to a pass" {
  var batch = dropout()
  expect tally_of(batch).standing(:failed) == :survives
  batch.specimens[0].apply(:exclude([88]))
  expect tally_of(batch).standing(:pass) == :survives
}

test "the brittle steel never has a yield, and the stopped copper only sometimes" {
  expect tally_of(brittle()).standing(:undecided) == :survives
  expect tally_of(stopped_early()).standing(:undecided) == :contested
}

test "the planted faults are found, and no others" {
  specimens = invented_bench().batches.flat_map(batch => batch.specimens)
  expect specimens.flat_map(specimen => find_faults(Curve(specimen)))
    == [Fault { kind: :backward_slip, index: 40 }, Fault { kind: :dropout, index: 88 }]
}
