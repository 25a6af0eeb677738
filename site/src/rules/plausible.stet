// What makes a window one that another technician might reasonably have picked.
import json { Json }
import ./curve { Point, top_stress }
import ./fit { Fit }
import ./least_squares
import ./tie { tie }

pub const least_readings = 5

// The span is a share of the stress at the knee.
pub table Strictness | label: Str | least_span: F64 | least_straightness: F64 {
  lenient            | "Lenient"  | 0.15            | 0.98
  usual              | "Usual"    | 0.2             | 0.995
  strict             | "Strict"   | 0.3             | 0.999
}

pub Strictness is Json

pub type Objection = too_few_readings | past_the_knee | too_short | not_straight

pub data Standard { strictness: Strictness, knee_index: Size, knee_stress: F64 }

pub fn Standard.new(to_knee: [Point], strictness: Strictness) -> Standard {
  Standard {
    strictness,
    knee_index: to_knee.last()?.index else 0,
    knee_stress: top_stress(to_knee),
  }
}

// README.md's rule for a window's readings. Its numbers are written out again, so that a slip in
// the table above can't go unnoticed.
pub spec fn is_plausible(points: [Point], standard: Standard) -> Bool {
  (share, r_squared) = match standard.strictness {
    :lenient => (0.15, 0.98)
    :usual => (0.2, 0.995)
    :strict => (0.3, 0.999)
  }

  points.size >= 5
    and points[points.size - 1].index <= standard.knee_index
    and not (points[points.size - 1].stress - points[0].stress
      < share * standard.knee_stress - 1e-6)
    and least_squares.has_rising_line(points)
    and least_squares.r_squared(points) >= r_squared
}

// Takes a window's readings and their fit, and returns none if it's plausible.
pub fn Standard.objection(self, points: [Point], fit: Fit?) -> Objection? {
  spec is_their_fit = match fit {
    some(line) => least_squares.has_rising_line(points) and least_squares.is_fit_of(line, points)
    none => not least_squares.has_rising_line(points)
  }

  claim if is_their_fit { (result is none) == is_plausible(points, self) }

  if points.size < least_readings { return :too_few_readings }
  (first, last) = (points[0], points[points.size - 1])
  if last.index > @knee_index { return :past_the_knee }
  if last.stress - first.stress < @strictness.least_span * @knee_stress - tie { return :too_short }

  line = fit else return :not_straight
  if line.straightness() >= @strictness.least_straightness { none } else { :not_straight }
}
