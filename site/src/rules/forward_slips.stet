// Finds the steps in which the extension jumps forward further than the curve's slope explains.
import ./curve { Point, top_stress }
import ./faults { Fault }
import ./fit { Fit }

// A forward slip has to add this much strain. It's judged by a stretch on either side, which rises
// by this share of the highest stress.
const least_forward_slip = 0.0003
const stretch_share = 0.04

pub fn find_forward_slips(sound: [Point]) -> List<Fault> {
  height = top_stress(sound) * stretch_share
  var slips = List<Fault>()
  for at in 1..sound.size {
    if slips_forward(sound, at, height) {
      slips.push(Fault { kind: :forward_slip, index: sound[at].index })
    }
  }

  slips
}

// Many sound steps are long. A slip is one that the slope on both sides of it can't account for.
fn slips_forward(points: [Point], at: Size, height: F64) -> Bool {
  (before, point) = (points[at - 1], points[at])
  advance = point.strain - before.strain
  if advance <= least_forward_slip { return false }

  earlier = slope_from(points, at - 1, -1, height, advance) else return false
  later = slope_from(points, at, 1, height, advance) else return false

  // The two sides of a step on a plateau can be alike, but they're far gentler than the pull so
  // far.
  so_far = (before.stress - points[0].stress) / (before.strain - points[0].strain)
  slope = min(earlier, later)
  if slope < max(so_far, max(earlier, later)) / 2.0 { return false }

  unexplained = advance - max(point.stress - before.stress, 0.0) / slope
  unexplained > max(least_forward_slip, height / slope)
}

// The slope of the stretch of this `height` that goes on from a point, or back if `way` is -1.
// There's none if it's still short of that after `width` of strain, which keeps a long pull quick.
fn slope_from(points: [Point], from: Int, way: Int, height: F64, width: F64) -> F64? {
  var to = from
  while ((try points.get(to)).stress - points[from].stress) * F64(way) <= height {
    if (points[to].strain - points[from].strain).abs() >= width { return none }
    to += way
  }

  (Fit(points[min(from, to)..max(from, to) + 1]) catch _ { return none }).stiffness
}
