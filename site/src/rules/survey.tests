import ./fixtures {
  continued, ductile, figures_of, indexes, specimen_of, survey_of, window, worked_in,
}
import ./plausible { Objection }
import ./specimen { Reading, Recording }
import ./units { ForceUnit }

fn objection_to(specimen: Specimen, chosen: FitWindow) -> Objection? {
  worked = worked_in(specimen, chosen)
  worked.objection(Standard(readings_to_knee(worked.curve), :strict))
}

fn ramp(count: Int) -> Specimen {
  specimen_of(List.filled_by(count, i => (F64(i) / 1000.0, F64(i))))
}

test "the plausible windows are those of five or more readings on the straight part" {
  survey = survey_of(ductile(), 0.2, :usual)
  expect survey.trials.map(trial => trial.window)
    == [window(1, 5), window(1, 6), window(2, 6), window(1, 7), window(2, 7), window(3, 7)]
}

test "each kind of implausible window is named" {
  expect objection_to(ductile(), window(1, 4)) == some(:too_few_readings)
  expect objection_to(ductile(), window(1, 9)) == some(:past_the_knee)
  expect objection_to(ductile(), window(1, 8)) == some(:not_straight)
  expect objection_to(ramp(100), window(10, 39)) == some(:too_short)
  expect objection_to(ramp(100), window(10, 40)) is none
}

test "no window ends on an excluded reading" {
  survey = survey_of(Specimen { ..ductile(), excluded: Set.of([2]) }, 0.2, :usual)
  expect indexes(survey.ends) == [0, 1, 3, 4, 5, 6, 7, 8]
}

test "a long rise is sampled" {
  expect not survey_of(ramp(120), 0.2, :usual).is_sampled
  survey = survey_of(ramp(239), 0.2, :usual)
  expect survey.is_sampled and indexes(survey.ends) == List.filled_by(120, i => Int(i) * 2)
}

test "the sample has windows on the rise that follows a preload" {
  // It's loaded at 160 GPa, let down and reloaded at 200 GPa, and then goes on at 160 GPa.
  var pull: List<(F64, F64)> = [(0.0, 0.0)]
  for step in [(0.00125, 2.0), (-0.001, -2.0), (0.001, 2.0), (0.00125, 2.0)] {
    pull = continued(pull, 100, step)
  }

  trials = survey_of(specimen_of(pull), 0.2, :usual).trials
  expect trials.any(trial => 200 <= trial.window.first and trial.window.last <= 300)
}

// The load goes to this stress, in this many readings.
type Turn = Int where 0 <= it <= 390
type Pace = Int where 1 <= it <= 60
type Cycles = List<(Turn, Pace)> where it.size <= 4

test "however the load goes up and down, each reading is near one that the map tries" (
  cycles: Cycles,
) {
  set_time_limit(120s)
  var pull: List<(F64, F64)> = [(0.0, 0.0)]
  for (stress, pace) in cycles.map(((turn, pace)) => (F64(turn), Int(pace))) + [(400.0, 130)] {
    step = (stress - pull[pull.size - 1].1) / F64(pace)
    pull = continued(pull, pace, (step / 2000.0, step))
  }

  curve = Curve(specimen_of(pull))
  ends = survey_of(specimen_of(pull), 0.2, :usual).ends
  expect ends.size <= 120
  for point in curve.points {
    // The shortest plausible window rises by 60 MPa.
    expect ends.last_where(end => end.index <= point.index) is some(end)
      and end.stress.is_near(point.stress, 60.0)
  }
}

test "the suggestion avoids a reading that's slightly off" {
  pairs = List.filled_by(8, i => (F64(i) / 10.0, F64(i) * 100.0 + (if i == 2 { 3.0 } else { 0.0 })))
  expect survey_of(specimen_of(pairs), 0.2, :usual).suggestion() == window(3, 7)
}

test "one dissenter contests a verdict" {
  tally = Tally { passed: 999, failed: 0, undecided: 1 }
  expect tally.standing(:pass) == :contested and tally.standing(:failed) == :overruled
  expect Tally { passed: 0, failed: 0, undecided: 0 }.standing(:pass) == :unopposed
}

test "nonsense gives finite figures, and no yield over the peak" (more: List<(i8, i8)>) {
  pairs: List<(F64, F64)> = [(0.0, 0.0), (0.1, 1.0)]
  specimen = specimen_of(pairs + more.map(((x, y)) => (F64(x) / 10.0, F64(y))))
  chosen = survey_of(specimen, 0.2, :lenient).suggestion() else return
  figures = figures_of(specimen, chosen)
  if figures.yield_strength is some(strength) {
    expect strength.is_finite() and figures.peak is some(peak) and strength <= peak
  }
}

// The same pull, given as pairs of millimeters and pounds, recorded in lbf and in kip.
fn in_both_units(pull: [(F64, F64)]) -> List<Specimen> {
  [(ForceUnit.pound, 1.0), (ForceUnit.kip, 1000.0)].map(((force_unit, size)) => {
    readings = pull.map(((extension, pounds)) => Reading { force: pounds / size, extension })
    Specimen { ..specimen_of(pull), recording: Frozen.of(Recording { readings, force_unit }) }
  })
}

test "a step that loses just 10% of the peak isn't a break, in lbf or in kip" {
  for specimen in in_both_units(continued([(0.0, 0.0)], 10, (0.05, 210.0)) + [(0.9, 1890.0)]) {
    expect interpret(Curve(specimen), window(0, 10), 0.2) is :yields(_, _, _)
  }
}

type Pounds = Int where 1 <= it <= 999

test "a pull in even steps, which is full of ties, has one break and one map in any unit" (
  step: Pounds,
) {
  set_time_limit(120s)
  (count, pounds) = (each(10, 20, 40), F64(step))
  rise = List.filled_by(count + 1, at => (F64(at) * (0.01 + 0.0001 * F64(at)), F64(at) * pounds))
  both = in_both_units(continued(rise, 1, (0.5, -pounds * F64(count / 10))))
  expect Curve(both[0]).points.size == Curve(both[1]).points.size
  strictness = each(Strictness.all)
  maps =
    both.map(specimen => survey_of(specimen, 0.2, strictness).trials.map(trial => trial.window))
  expect maps[0] == maps[1]
}

test "a long pull in even steps has one knee and one sample in any unit" (step: Pounds, bend: u8) {
  rise = List.filled_by(each(201, 239), at => {
    (F64(at) * (0.001 + 1e-7 * F64(bend) * F64(at)), F64(at * step))
  })

  samples =
    in_both_units(rise).map(specimen => indexes(sample_ends(readings_to_knee(Curve(specimen)))))
  expect samples[0] == samples[1]
}
