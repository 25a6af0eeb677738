// Works the test out again for every plausible window, to see whether they agree on the verdict.
import ./curve { Curve, Point, top_stress }
import ./ductility { Ductility }
import ./figures { Figures }
import ./fit { Fit }
import ./interpretation { Offset, interpret, usual_offset }
import ./knee { find_first_rise, readings_to_knee }
import ./plausible { Standard, Strictness, is_plausible }
import ./sample { most_ends, sample_ends }
import ./specimen { FitWindow, Specimen }
import ./verdict { Specification, Verdict, judge }
import ./worked { Worked }

// A plausible window, which runs from `ends[column]` to `ends[row]` of its survey.
pub data Trial { column: Size, row: Size, window: FitWindow, figures: Figures, slope_variance: F64 }

// `ends` are the readings at which windows were begun and ended.
pub data Survey { standard: Standard, ends: List<Point>, is_sampled: Bool, trials: List<Trial> }

pub data Tally { passed: Int, failed: Int, undecided: Int, is_sampled: Bool = false }

// How a technician's verdict stands up to those of the plausible windows. A sample can show that
// they differ, but not that they all agree, or that there are none.
pub type Standing =
  | unopposed
  | survives
  | contested
  | overruled
  | sample_is_empty
  | sample_agrees
  | sample_disagrees

spec fn is_plausible_between(curve: Curve, standard: Standard, first: Int, last: Int) -> Bool {
  opaque

  is_plausible(curve.points.filter(point => first <= point.index <= last), standard)
}

spec fn is_earlier(column: Int, row: Int, other_column: Int, other_row: Int) -> Bool {
  row < other_row or (row == other_row and column < other_column)
}

// Whether the trials have every plausible window that comes before a cell of the map.
spec fn misses_none(
  trials: [Trial],
  curve: Curve,
  standard: Standard,
  ends: [Point],
  next: (Int, Int),
) -> Bool {
  every row in 0..ends.size {
    every column in 0..row {
      if is_earlier(column, row, next.0, next.1)
          and is_plausible_between(curve, standard, ends[column].index, ends[row].index) {
        any trial in trials { trial.column == column and trial.row == row }
      }
    }
  }
}

spec fn are_plausible(trials: [Trial], curve: Curve, standard: Standard, ends: [Point]) -> Bool {
  every trial in trials {
    trial.column < trial.row < ends.size
      and trial.window.first == ends[trial.column].index
      and trial.window.last == ends[trial.row].index
      and is_plausible_between(curve, standard, trial.window.first, trial.window.last)
  }
}

spec fn has_no_repeats(trials: [Trial]) -> Bool {
  every at, later in trials {
    every earlier in trials[..at] {
      is_earlier(earlier.column, earlier.row, later.column, later.row)
    }
  }
}

pub fn Survey.new(
  curve: Curve,
  ductility: Ductility,
  offset: Offset,
  strictness: Strictness,
) -> Survey {
  // The map promises just the figures that choosing the window would give.
  claim every trial in result.trials {
    identical(trial.figures, Figures(curve, ductility, interpret(curve, trial.window, offset)))
  }

  // Every plausible window between two of the ends is on the map, just once, and no other is.
  claim misses_none(result.trials, curve, result.standard, result.ends, (0, result.ends.size))
  claim are_plausible(result.trials, curve, result.standard, result.ends)
  claim has_no_repeats(result.trials)

  // The standard is the one that was asked for, and the map is a sample just if over 120 readings
  // come before the knee.
  spec to_knee = readings_to_knee(curve)
  claim result.standard.strictness == strictness
    and result.standard.knee_index == (to_knee.last()?.index else 0)
    and identical(result.standard.knee_stress, top_stress(to_knee))
  claim result.is_sampled == (to_knee.size > 120)
  claim if result.is_sampled {
    identical(result.ends, sample_ends(to_knee))
  } else {
    identical(result.ends[..], to_knee)
  }

  candidates = readings_to_knee(curve)
  standard = Standard(candidates, strictness)
  is_sampled = candidates.size > most_ends
  ends: List<Point> = if is_sampled { sample_ends(candidates) } else { candidates }
  Survey {
    standard,
    trials: try_windows(curve, ductility, offset, standard, ends),
    ends,
    is_sampled,
  }
}

fn try_windows(
  curve: Curve,
  ductility: Ductility,
  offset: Offset,
  standard: Standard,
  ends: [Point],
) -> List<Trial> {
  claim every trial in result {
    identical(trial.figures, Figures(curve, ductility, interpret(curve, trial.window, offset)))
  }

  claim misses_none(result, curve, standard, ends, (0, ends.size))
  claim are_plausible(result, curve, standard, ends) and has_no_repeats(result)

  var trials = List<Trial>()
  for row in 0..ends.size {
    for column in 0..row {
      invariant misses_none(trials, curve, standard, ends, (column, row))
      invariant are_plausible(trials, curve, standard, ends) and has_no_repeats(trials)
      invariant every trial in trials { is_earlier(trial.column, trial.row, column, row) }

      window = FitWindow { first: ends[column].index, last: ends[row].index }
      interpretation = interpret(curve, window, offset)
      fit = interpretation.fit() else continue
      if standard.objection(curve.within(window), fit) is not none { continue }
      figures = Figures(curve, ductility, interpretation)
      trials.push(Trial { column, row, window, figures, slope_variance: slope_variance(fit) })
    }
  }

  trials
}

// The variance of a slope, relative to its square. The floor on the scatter means that among
// perfect fits the longest is surest, and rounding errors have no say.
fn slope_variance(fit: Fit) -> F64 {
  max(1.0 / fit.straightness() - 1.0, 1e-12) / F64(fit.count - 2)
}

// The plausible window whose slope is surest, or else the first rise, or else all that comes before
// the knee. The limits play no part.
pub fn Survey.suggestion(self) -> FitWindow? {
  if @trials.min_by(trial => trial.slope_variance) is some(surest) { return surest.window }
  if find_first_rise(@ends) is some(first_rise) { return first_rise }
  if @ends.size < 2 { return none }
  FitWindow { first: @ends[0].index, last: @ends[@ends.size - 1].index }
}

pub fn Survey.tally(self, specification: Specification) -> Tally {
  claim result.passed == @trials.count(trial => judge(trial.figures, specification) == :pass)
  claim result.failed == @trials.count(trial => judge(trial.figures, specification) == :failed)
  claim result.undecided
    == @trials.count(trial => judge(trial.figures, specification) == :undecided)
  claim result.passed + result.failed + result.undecided == @trials.size
  claim result.is_sampled == @is_sampled

  var tally = Tally { passed: 0, failed: 0, undecided: 0, is_sampled: @is_sampled }
  for trial in @trials {
    match judge(trial.figures, specification) {
      :pass => tally.passed += 1
      :failed => tally.failed += 1
      :undecided => tally.undecided += 1
    }
  }

  tally
}

pub fn Tally.total(self) -> Int { @passed + @failed + @undecided }

pub fn Tally.count(self, verdict: Verdict) -> Int {
  match verdict {
    :pass => @passed
    :failed => @failed
    :undecided => @undecided
  }
}

pub fn Tally.standing(self, verdict: Verdict) -> Standing {
  if @total() == 0 {
    return if @is_sampled { :sample_is_empty } else { :unopposed }
  }

  if @count(verdict) == @total() {
    return if @is_sampled { :sample_agrees } else { :survives }
  }

  if @count(verdict) == 0 {
    return if @is_sampled { :sample_disagrees } else { :overruled }
  }

  :contested
}

// A verdict is called safe just if there are windows, all of them were asked, and none disagrees.
pub proof fn standings_are_unanimous(
  survey: Survey,
  specification: Specification,
  verdict: Verdict,
) {
  claim (survey.tally(specification).standing(verdict) == :survives)
    == (not survey.is_sampled
      and not survey.trials.is_empty()
      and every trial in survey.trials { judge(trial.figures, specification) == verdict })

  // And it's called overruled only if none agrees.
  claim if survey.tally(specification).standing(verdict) == :overruled {
    every trial in survey.trials { judge(trial.figures, specification) != verdict }
  }
}

// Nobody can prove the page wrong by choosing another plausible window, even one that begins or
// ends on an excluded reading.
pub proof fn no_window_belies_the_standing(
  curve: Curve,
  ductility: Ductility,
  offset: Offset,
  strictness: Strictness,
  specification: Specification,
  verdict: Verdict,
  other: FitWindow,
) {
  claim if Survey(curve, ductility, offset, strictness) returns survey
      and is_plausible_between(curve, survey.standard, other.first, other.last) {
    match survey.tally(specification).standing(verdict) {
      :survives =>
        judge(Figures(curve, ductility, interpret(curve, other, offset)), specification) == verdict
      :overruled =>
        judge(Figures(curve, ductility, interpret(curve, other, offset)), specification) != verdict
      :unopposed => false
      else => true
    }
  }

  if Survey(curve, ductility, offset, strictness) returns survey
      and not survey.is_sampled
      and is_plausible_between(curve, survey.standard, other.first, other.last) {
    standings_are_unanimous(survey, specification, verdict)

    // The map has a window with just the same readings that count.
    (column, row) = (curve.position(other.first), curve.position(other.last + 1) - 1)
    prove is_plausible(curve.within(other), survey.standard)
    prove column < row < survey.ends.size
    window = FitWindow { first: curve.points[column].index, last: curve.points[row].index }
    prove curve.position(window.first) == column and curve.position(window.last + 1) == row + 1
    prove identical(curve.within(window), curve.within(other))
    prove is_plausible_between(curve, survey.standard, window.first, window.last)
    prove any trial in survey.trials { trial.column == column and trial.row == row }
    prove identical(interpret(curve, window, offset), interpret(curve, other, offset))
  }
}

// Gives a new specimen its first window.
pub fn with_suggested_window(take specimen: Specimen) -> Specimen {
  claim identical(result.recording, specimen.recording)
  claim result.dimensions == specimen.dimensions and identical(result.excluded, specimen.excluded)

  worked = Worked(specimen, usual_offset)
  survey = Survey(worked.curve, worked.ductility, usual_offset, :usual)
  window = survey.suggestion() else specimen.window
  Specimen { ..specimen, window }
}
