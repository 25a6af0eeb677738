// Finds where the offset line meets the curve.
import ./curve { Point }

// A line that leaves the strain axis at `foot`.
pub data Line { foot: F64, stiffness: F64 }

// The curve meets the line at `share` of the way from one reading to the next.
pub data Crossing { before: Point, after: Point, share: F64, strain: F64, stress: F64 }

pub fn Line.stress_at(self, strain: F64) -> F64 { @stiffness * (strain - @foot) }

pub fn Line.strain_at(self, stress: F64) -> F64 { @foot + stress / @stiffness }

// How far a reading is above the line, in megapascals.
pub fn Line.gap(self, point: Point) -> F64 { point.stress - @stress_at(point.strain) }

spec fn meets_at(points: [Point], line: Line, at: Int) -> Bool {
  1 <= at < points.size and line.gap(points[at - 1]) > 0.0 and line.gap(points[at]) <= 0.0
}

pub fn find_crossing(points: [Point], line: Line) -> Crossing? {
  // There's a yield exactly when the curve comes down onto the line, and it's the first such place.
  claim (result is none) == (every at in 1..points.size { not meets_at(points, line, at) })
  claim if result is some(found) {
    any at in 1..points.size {
      meets_at(points, line, at)
        and identical(found.before, points[at - 1])
        and identical(found.after, points[at])
        and every earlier in 1..at { not meets_at(points, line, earlier) }
    }
  }

  // The yield is never made up from beyond the readings on either side of it.
  claim if result is some(found) {
    not (found.stress > found.before.stress and found.stress > found.after.stress)
      and not (found.stress < found.before.stress and found.stress < found.after.stress)
  }

  for at in 1..points.size {
    if line.gap(points[at]) <= 0.0 and line.gap(points[at - 1]) > 0.0 {
      return interpolate(points[at - 1], points[at], line)
    }
  }

  none
}

fn interpolate(before: Point, after: Point, line: Line) -> Crossing {
  share = line.gap(before) / (line.gap(before) - line.gap(after))
  strain = between(before.strain, after.strain, share)
  Crossing { before, after, share, strain, stress: between(before.stress, after.stress, share) }
}

// Rounding can carry the sum a hair past either end.
fn between(from: F64, to: F64, share: F64) -> F64 {
  (low, high) = if from < to { (from, to) } else { (to, from) }
  value = from + share * (to - from)
  if value < low { low } else if value > high { high } else { value }
}
