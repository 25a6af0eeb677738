// Where there are many readings up to the knee, picks those at which the map's windows begin and
// end.
import ./curve { Point, top_stress }
import ./stress_levels { find_level, level_of }

// The number of windows grows with the square of this, so any more readings are sampled.
pub const most_ends = 120

// A fall of up to this many levels is taken for noise.
const noise_levels = 6

// Each reading is an end, or is on the level of the last end before it, or up to six under that.
spec fn covers(ends: [Point], points: [Point], count: Int, step: F64, levels: Size) -> Bool {
  count <= points.size and every at in 0..count {
    any from in 0..=at { stands_for(ends, points, from, at, step, levels) }
  }
}

spec fn stands_for(
  ends: [Point],
  points: [Point],
  from: Int,
  to: Int,
  step: F64,
  levels: Size,
) -> Bool {
  0 <= from <= to < points.size
    and (any end in ends { identical(end, points[from]) })
    and every at in from..=to {
      0 <= level_of(points[from], step, levels) - level_of(points[at], step, levels) <= 6
    }
}

// A load that goes up and down crosses the levels more than once, so it gets fewer of them.
pub fn sample_ends(points: [Point]) -> List<Point> {
  claim result.size <= 120
  claim any used in 1..120 {
    identical(result, follow_load(points, used))
      and every more in used + 1..120 { follow_load(points, more).size > 120 }
  }

  for levels in reverse 1..most_ends {
    ends = follow_load(points, levels)
    if ends.size <= most_ends { return ends }
  }

  panic("one level has at most two ends")
}

// The first reading, and then each at which the load has moved to another level of stress.
fn follow_load(points: [Point], levels: Size) -> List<Point> {
  claim every end in result {
    any point in points { identical(end, point) }
  }

  claim covers(result, points, points.size, top_stress(points) / F64(levels), levels)

  step = top_stress(points) / F64(levels)
  var ends = List<Point>(), current = -1
  for at, point in points {
    invariant covers(ends, points, at, step, levels)
    invariant if at == 0 {
      current == -1
    } else {
      any from in 0..at {
        stands_for(ends, points, from, at - 1, step, levels)
          and current == level_of(points[from], step, levels)
      }
    }

    level = find_level(point, step, levels)
    if level > current or level < current - noise_levels {
      ends.push(point)
      current = level
    }
  }

  ends
}
