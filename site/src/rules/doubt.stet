// The rule for the break misses some falls, and those cut the offset line just as a yield does. A
// specimen that really yields after its peak goes on stretching, which is how they're told apart.
import ./curve { Curve }
import ./offset_yield { Crossing }

// README.md's rule. It shares no number and no helper with the code, so that one slip can't change
// both.
pub spec fn is_in_doubt(curve: Curve, crossing: Crossing) -> Bool {
  after = crossing.after
  (curve.peak is some(peak) and after.index > peak.index and after.stress < peak.stress)
    and every point in curve.points {
      not (point.index > after.index and point.strain - after.strain >= 0.005 - 1e-12)
    }
}
