// Finds the knee of a curve. Anybody would look for a straight stretch in the readings before it.
import ./curve { Curve, Point, top_stress }
import ./fit { Fit }
import ./interpretation { interpret, usual_offset }
import ./least_squares
import ./specimen { FitWindow }
import ./stress_levels { find_level, level_of }

// The curve is probed in overlapping stretches, each about 15% of its height.
const probe_levels = 40
const levels_in_probe = 6
const least_probe_straightness = 0.99

// The ruler's pivot is this much strain to the left of the first rise, so noise can't tilt it far.
const pivot_strain = 0.002

// The readings up to the knee, which is where the usual offset from the elastic stretch meets the
// curve. If it never does, they go up to the peak. No choice of window affects this.
pub fn readings_to_knee(curve: Curve) -> [Point] {
  claim result.size <= curve.points.size and identical(result, curve.points[..result.size])
  claim if curve.peak is some(peak) {
    to_peak = curve.points[..curve.position(peak.index + 1)]
    knee = if find_elastic(curve, to_peak) is some(elastic) {
      interpret(curve, elastic, 0.2).crossing()
    } else {
      none
    }

    every at, point in curve.points {
      (at < result.size)
        == (point.index <= peak.index
          and not (knee is some(found) and point.index >= found.after.index))
    }
  }

  peak = curve.peak else return curve.points
  to_peak = curve.points[..curve.position(peak.index + 1)]
  elastic = find_elastic(curve, to_peak) else return to_peak
  knee = interpret(curve, elastic, usual_offset).crossing() else return to_peak
  curve.points[..min(curve.position(knee.after.index), to_peak.size)]
}

// On a rough or short rise, the only straight stretches are in the hardening. So the first rise
// takes their place if it's steeper, however crooked it is.
fn find_elastic(curve: Curve, points: [Point]) -> FitWindow? {
  claim if find_steepest(curve, points) returns steepest and find_first_rise(points) returns first {
    (result == steepest or result == first)
      and slope_of(curve, result) >= slope_of(curve, steepest)
      and slope_of(curve, result) >= slope_of(curve, first)
  }

  straight = find_steepest(curve, points)
  first_rise = find_first_rise(points)
  if slope_of(curve, first_rise) > slope_of(curve, straight) { first_rise } else { straight }
}

// It's zero if there's no stretch, or no line through it.
fn slope_of(curve: Curve, stretch: FitWindow?) -> F64 {
  claim result == match stretch {
    some(chosen) if least_squares.has_rising_line(curve.within(chosen)) =>
      least_squares.slope(curve.within(chosen))
    else => 0.0
  }

  window = stretch else return 0.0
  (Fit(curve.within(window)) catch _ { return 0.0 }).stiffness
}

// The first rise runs from just under a tenth of the top stress, which is clear of most slack, to
// where a ruler that's swung down onto the curve first touches it.
pub fn find_first_rise(points: [Point]) -> FitWindow? {
  tenth = top_stress(points) / 10.0
  loaded = try points.find_where(point => find_level(point, tenth, 10) >= 1)
  start = max(loaded - 1, 0)
  foot = points[start]
  var touched: Size? = none, steepest = 0.0, furthest = foot.strain
  for point in points[start + 1..] {
    // A gauge that stops or jumps back would make the hardening look steep.
    if point.strain <= furthest { continue }
    furthest = point.strain
    slope = (point.stress - foot.stress) / (point.strain - foot.strain + pivot_strain)
    if slope > steepest { (touched, steepest) = (point.index, slope) }
  }

  FitWindow { first: foot.index, last: try touched }
}

// The slope of a stretch that's straight, and otherwise zero.
spec fn steepness(curve: Curve, first: Int, last: Int) -> F64 {
  opaque

  points = curve.points.filter(point => first <= point.index <= last)
  is_straight = least_squares.has_rising_line(points) and least_squares.r_squared(points) >= 0.99
  if is_straight { least_squares.slope(points) } else { 0.0 }
}

fn find_steepest(curve: Curve, points: [Point]) -> FitWindow? {
  spec marks = spread_by_stress(points, 40)
  spec width = (marks.size / 4).clamp(2, 6)
  spec found = if result is some(window) {
    steepness(curve, window.first, window.last)
  } else {
    0.0
  }

  claim every at in width..marks.size {
    steepness(curve, marks[at - width].index, marks[at].index) <= found
  }

  claim if result is some(window) {
    found > 0.0 and any at in width..marks.size {
      window.first == marks[at - width].index and window.last == marks[at].index
    }
  }

  ends = spread_by_stress(points, probe_levels)
  reach = (ends.size / 4).clamp(2, levels_in_probe)
  var steepest: FitWindow? = none, stiffness = 0.0
  for at in reach..ends.size {
    invariant every done in reach..min(at, ends.size) {
      steepness(curve, ends[done - reach].index, ends[done].index) <= stiffness
    }

    invariant match steepest {
      none => stiffness == 0.0
      some(best) => stiffness > 0.0
        and stiffness == steepness(curve, best.first, best.last)
        and any done in reach..ends.size {
          best.first == ends[done - reach].index and best.last == ends[done].index
        }
    }

    window = FitWindow { first: ends[at - reach].index, last: ends[at].index }
    fit = Fit(curve.within(window)) catch _ { continue }
    if fit.straightness() >= least_probe_straightness and fit.stiffness > stiffness {
      (steepest, stiffness) = (window, fit.stiffness)
    }
  }

  steepest
}

spec fn reaches_new_level(points: [Point], at: Int, step: F64, levels: Size) -> Bool {
  0 <= at < points.size and every earlier in 0..at {
    level_of(points[earlier], step, levels) < level_of(points[at], step, levels)
  }
}

// The first reading, and then the first to reach each of some evenly spaced levels of stress.
fn spread_by_stress(points: [Point], levels: Size) -> List<Point> {
  spec height = top_stress(points) / F64(levels)
  claim every at, point in points {
    if reaches_new_level(points, at, height, levels) {
      any kept in result { identical(kept, point) }
    }
  }

  claim every kept in result {
    any at, point in points {
      identical(kept, point) and reaches_new_level(points, at, height, levels)
    }
  }

  step = top_stress(points) / F64(levels)
  var spread = List<Point>(), reached = -1
  for at, point in points {
    invariant every done in 0..at { level_of(points[done], step, levels) <= reached }
    invariant reached == -1 or any done in 0..at { level_of(points[done], step, levels) == reached }

    level = find_level(point, step, levels)
    if level > reached {
      spread.push(point)
      reached = level
    }
  }

  spread
}
