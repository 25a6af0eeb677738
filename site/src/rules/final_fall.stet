// README.md's rule for the break, which curve.stet is proved to follow. It shares no number and no
// helper with that code, so that one slip can't change both. A `record` is the readings that
// aren't excluded, and a step is known by the position that it ends at.
import ./curve { Point }

pub spec fn is_first_peak(record: [Point], peak_at: Int) -> Bool {
  0 <= peak_at < record.size
    and every point in record { point.stress <= record[peak_at].stress }
    and every at in 0..peak_at { record[at].stress < record[peak_at].stress }
}

// The 1e-6 leaves a step that's just as big or as steep as the limit on the curve, however it
// rounds.
spec fn is_falling(record: [Point], peak_at: Int, step: Int) -> Bool {
  if not (0 <= peak_at < step < record.size) { return false }
  peak = record[peak_at].stress
  lost = record[step - 1].stress - record[step].stress
  advance = record[step].strain - record[step - 1].strain
  if lost > peak * 0.1 + 1e-6 { return true }
  record[record.size - 1].stress < peak / 2.0
    and if advance > 0.0 { lost > peak * 0.1 * advance / 0.001 + 1e-6 } else { lost > 0.0 }
}

// The step that takes the stress under half of that at `from` for good, or else the last step.
pub spec fn halved_for_good(record: [Point], from: Int) -> Int {
  require 0 <= from < record.size - 1
  claim from < result < record.size

  last_high = record.find_last_where(point => not (point.stress < record[from].stress / 2.0))
  min(max(last_high else from, from) + 1, record.size - 1)
}

// This follows the stress down by halves, until a falling step does the halving or no load is left.
pub spec fn step_in_final_fall(record: [Point], peak_at: Int, from: Int) -> Int? {
  decreases record.size - from

  if not (0 <= from < record.size - 1 and record[from].stress >= 0.0) { return none }
  step = halved_for_good(record, from)
  if is_falling(record, peak_at, step) { step } else { step_in_final_fall(record, peak_at, step) }
}

// Whether the first `intact` readings are those before the whole run that has that step in it.
pub spec fn is_cut_at_the_break(record: [Point], peak_at: Int, intact: Int) -> Bool {
  step = step_in_final_fall(record, peak_at, peak_at) else return intact == record.size
  intact <= step
    and not is_falling(record, peak_at, intact - 1)
    and every at in intact..=step { is_falling(record, peak_at, at) }
}

// Anybody would call this a break, whatever their rule.
pub spec fn ends_in_a_snap(record: [Point], peak: F64) -> Bool {
  peak >= 0.001
    and record.size >= 2
    and record[record.size - 2].stress >= peak / 2.0
    and record[record.size - 1].stress <= 0.0
}
