// Picks the readings of a long rise at which the map's windows begin and end.
import ./curve { Point }
import ./rise { find_level, level_of, top_stress }

// The number of windows grows with the square of this, so a longer rise is sampled.
pub const most_ends = 120

// A fall of up to this many levels is taken for noise.
const noise_levels = 6

// Each reading is an end, or is on the level of the last end before it, or up to six under that.
spec fn covers(ends: [Point], rise: [Point], count: Int, step: F64, levels: Size) -> Bool {
  count <= rise.size and every at in 0..count {
    any from in 0..=at { stands_for(ends, rise, from, at, step, levels) }
  }
}

spec fn stands_for(
  ends: [Point],
  rise: [Point],
  from: Int,
  to: Int,
  step: F64,
  levels: Size,
) -> Bool {
  0 <= from <= to < rise.size
    and (any end in ends { identical(end, rise[from]) })
    and every at in from..=to {
      0 <= level_of(rise[from], step, levels) - level_of(rise[at], step, levels) <= 6
    }
}

// A load that goes up and down crosses the levels more than once, so it gets fewer of them.
pub fn sample_ends(rise: [Point]) -> List<Point> {
  claim result.size <= 120
  claim any used in 1..120 {
    identical(result, follow_load(rise, used))
      and every more in used + 1..120 { follow_load(rise, more).size > 120 }
  }

  for levels in reverse 1..most_ends {
    ends = follow_load(rise, levels)
    if ends.size <= most_ends { return ends }
  }

  panic("one level has at most two ends")
}

// The first reading, and then each at which the load has moved to another level of stress.
fn follow_load(rise: [Point], levels: Size) -> List<Point> {
  claim every end in result {
    any point in rise { identical(end, point) }
  }

  claim covers(result, rise, rise.size, top_stress(rise) / F64(levels), levels)

  step = top_stress(rise) / F64(levels)
  var ends = List<Point>(), current = -1
  for at, point in rise {
    invariant covers(ends, rise, at, step, levels)
    invariant if at == 0 {
      current == -1
    } else {
      any from in 0..at {
        stands_for(ends, rise, from, at - 1, step, levels)
          and current == level_of(rise[from], step, levels)
      }
    }

    level = find_level(point, step, levels)
    if level > current or level < current - noise_levels {
      ends.push(point)
      current = level
    }
  }

  ends
}
