// Finds where the offset line meets the curve.
import ./curve { Point, are_bounded }

// A line that leaves the strain axis at `foot`.
pub data Line { foot: F64, stiffness: F64 }

// The curve meets the line at `share` of the way from one reading to the next.
pub data Crossing { before: Point, after: Point, share: F64, strain: F64, stress: F64 }

pub fn Line.stress_at(self, strain: F64) -> F64 { @stiffness * (strain - @foot) }

pub fn Line.strain_at(self, stress: F64) -> F64 { @foot + stress / @stiffness }

// How far a reading is above the line, in megapascals.
pub fn Line.gap(self, point: Point) -> F64 { point.stress - @stress_at(point.strain) }

// The claims go by this, and not by `gap`, so that they'd notice a slip in that.
pub spec fn height_over(line: Line, point: Point) -> F64 {
  point.stress - line.stiffness * (point.strain - line.foot)
}

pub spec fn meets_at(points: [Point], line: Line, at: Int) -> Bool {
  1 <= at < points.size
    and height_over(line, points[at - 1]) > 0.0
    and height_over(line, points[at]) <= 0.0
}

pub spec fn stays_above(points: [Point], line: Line) -> Bool {
  every later in 0..points.size {
    every earlier in 0..later {
      if height_over(line, points[earlier]) > 0.0 { height_over(line, points[later]) > 0.0 }
    }
  }
}

pub spec fn is_interpolated(found: Crossing, line: Line) -> Bool {
  (over, under) = (height_over(line, found.before), height_over(line, found.after))
  identical(found.share, over / (over - under))
    and is_part_way(found.stress, found.before.stress, found.after.stress, found.share)
    and is_part_way(found.strain, found.before.strain, found.after.strain, found.share)
}

spec fn is_part_way(value: F64, from: F64, to: F64, share: F64) -> Bool {
  sum = from + share * (to - from)
  if from <= sum <= to or to <= sum <= from { return value == sum }
  if sum < from and sum < to { return value == min(from, to) }
  if sum > from and sum > to { value == max(from, to) } else { true }
}

pub fn find_crossing(points: [Point], line: Line) -> Crossing? {
  proved require are_bounded(points) and line.stiffness > 0.0 and line.stiffness.is_finite()

  // There's a yield exactly when the curve comes down onto the line, and it's the first such place.
  claim (result is none) == (every at in 1..points.size { not meets_at(points, line, at) })
  claim if result is some(found) {
    any at in 1..points.size {
      meets_at(points, line, at)
        and identical(found.before, points[at - 1])
        and identical(found.after, points[at])
        and every earlier in 1..at { not meets_at(points, line, earlier) }
    }
  }

  claim if result is some(found) { is_interpolated(found, line) }
  claim if result is none { stays_above(points, line) }

  // The yield is never made up from beyond the readings on either side of it.
  claim if result is some(found) {
    not (found.stress > found.before.stress and found.stress > found.after.stress)
      and not (found.stress < found.before.stress and found.stress < found.after.stress)
  }

  for at in 1..points.size {
    invariant stays_above(points[..min(at, points.size)], line)

    if line.gap(points[at]) <= 0.0 and line.gap(points[at - 1]) > 0.0 {
      return interpolate(points[at - 1], points[at], line)
    }
  }

  none
}

fn interpolate(before: Point, after: Point, line: Line) -> Crossing {
  share = line.gap(before) / (line.gap(before) - line.gap(after))
  strain = between(before.strain, after.strain, share)
  Crossing { before, after, share, strain, stress: between(before.stress, after.stress, share) }
}

// Rounding can carry the sum a hair past either end.
fn between(from: F64, to: F64, share: F64) -> F64 {
  (low, high) = if from < to { (from, to) } else { (to, from) }
  value = from + share * (to - from)
  if value < low { low } else if value > high { high } else { value }
}
