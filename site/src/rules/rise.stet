// Finds the first rise of a curve, which is where anybody would look for a straight stretch.
import ./curve { Curve, Point, are_bounded }
import ./fit { Fit }
import ./interpretation { interpret, usual_offset }
import ./specimen { FitWindow }

// The curve is probed in overlapping stretches, each about 15% of its height.
const probe_levels = 40
const levels_in_probe = 6
const least_probe_straightness = 0.99

// The readings up to the knee, which is where the usual offset from the steepest straight stretch
// meets the curve. If it never does, they go up to the peak. No choice of window affects this.
pub fn find_rise(curve: Curve) -> [Point] {
  peak = curve.peak else return curve.points
  to_peak = curve.points[..curve.position(peak.index + 1)]
  steepest = find_steepest(curve, to_peak) else return to_peak
  knee = interpret(curve, steepest, usual_offset).crossing() else return to_peak
  curve.points[..min(curve.position(knee.after.index), to_peak.size)]
}

fn find_steepest(curve: Curve, points: [Point]) -> FitWindow? {
  ends = spread_by_stress(points, probe_levels)
  reach = (ends.size / 4).clamp(2, levels_in_probe)
  var steepest: FitWindow? = none, stiffness = 0.0
  for at in reach..ends.size {
    window = FitWindow { first: ends[at - reach].index, last: ends[at].index }
    fit = Fit(curve.within(window)) catch _ { continue }
    if fit.straightness() >= least_probe_straightness and fit.stiffness > stiffness {
      (steepest, stiffness) = (window, fit.stiffness)
    }
  }

  steepest
}

// The first reading, and then the first to reach each of some evenly spaced levels of stress.
pub fn spread_by_stress(points: [Point], levels: Int) -> List<Point> {
  step = top_stress(points) / F64(levels)
  var spread = List<Point>(), reached = -1
  for point in points {
    level = (point.stress / step).floor().to_int_clamped(0, levels)
    if level > reached {
      spread.push(point)
      reached = level
    }
  }

  spread
}

pub fn top_stress(points: [Point]) -> F64 {
  claim if are_bounded(points) {
    result >= 0.0
      and (every point in points { point.stress <= result })
      and (result == 0.0 or any point in points { point.stress == result })
  }

  var top = 0.0
  for point in points { top = max(top, point.stress) }
  top
}
