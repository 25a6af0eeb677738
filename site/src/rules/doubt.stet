// The rule for the break misses some falls, and those cut the offset line just as a yield does. A
// specimen that really yields after its peak goes on stretching, which is how they're told apart.
import ./curve { Curve }
import ./offset_yield { Crossing }

// How much further a curve has to stretch, to show that a yield after its peak wasn't a break.
pub const going_on_strain = 0.005

// Exactly that much is enough, however a conversion rounds it.
const strain_tie = 1e-12

// README.md's rule. It shares no number and no helper with the code, so that one slip can't change
// both.
pub spec fn is_in_doubt(curve: Curve, crossing: Crossing) -> Bool {
  after = crossing.after
  (curve.peak is some(peak) and after.index > peak.index and after.stress < peak.stress)
    and every point in curve.points {
      not (point.index > after.index and point.strain - after.strain >= 0.005 - 1e-12)
    }
}

pub fn is_down_from_peak(curve: Curve, crossing: Crossing) -> Bool {
  curve.peak is some(peak)
    and crossing.after.index > peak.index
    and crossing.after.stress < peak.stress
}

pub fn is_doubtful(curve: Curve, crossing: Crossing) -> Bool {
  claim result == is_in_doubt(curve, crossing)

  if not is_down_from_peak(curve, crossing) { return false }

  // The map asks this of every window, and the answer is usually at the curve's end.
  later = curve.points[curve.position(crossing.after.index + 1)..]
  later.last_where(point => point.strain - crossing.after.strain >= going_on_strain - strain_tie)
    is none
}
