// Turns readings into stress and strain, and finds the peak and the break.
import ./specimen { FitWindow, Specimen }

// A step that loses more than this share of the peak is a snap, and not necking.
const snap_share = 0.1

// A reading as stress in megapascals, and as strain before any correction for slack.
pub data Point { index: Size, strain: F64, stress: F64 }

// Each reading is in one of the three lists, and only those in `points` feed a result.
pub data Curve {
  points: List<Point>,
  after_break: List<Point>,
  excluded: List<Point>,
  peak: Point?,
}

pub fn point_at(specimen: Specimen, index: Size) -> Point {
  Point {
    index,
    strain: specimen.millimeters(index) / specimen.dimensions.gauge_length,
    stress: specimen.newtons(index) / specimen.dimensions.section.area(),
  }
}

pub fn Curve.new(specimen: Specimen) -> Curve {
  // No reading is lost, and an excluded one is never used.
  claim result.points.size + result.after_break.size + result.excluded.size
    == specimen.reading_count()
  claim every point in result.points { not specimen.excluded.has(point.index) }
  claim every point in result.excluded { specimen.excluded.has(point.index) }
  claim every point in result.after_break { not specimen.excluded.has(point.index) }

  // The peak is a reading that counts, and no reading that counts is higher.
  claim (result.peak is none) == result.points.is_empty()
  claim if result.peak is some(peak) {
    not specimen.excluded.has(peak.index)
      and every point in result.points + result.after_break { not (point.stress > peak.stress) }
  }

  var points = List<Point>(), excluded = List<Point>()
  for index in 0..specimen.reading_count() {
    point = point_at(specimen, index)
    if specimen.excluded.has(index) { excluded.push(point) } else { points.push(point) }
  }

  peak_at = find_peak(points) else return Curve { points, after_break: [], excluded, peak: none }
  intact = count_intact(points, peak_at)
  Curve { points: points[..intact], after_break: points[intact..], excluded, peak: points[peak_at] }
}

// Of several equal peaks, this finds the first.
fn find_peak(points: [Point]) -> Size? {
  claim (result is none) == points.is_empty()
  claim if result is some(at) {
    at < points.size and every point in points { not (point.stress > points[at].stress) }
  }

  if points.is_empty() { return none }
  var highest: Size = 0
  for at, point in points {
    if point.stress > points[highest].stress { highest = at }
  }

  highest
}

// A machine goes on recording as the force falls away at the break. That fall would cut any offset
// line and pass for a yield, so the curve ends where it begins.
fn count_intact(points: [Point], peak_at: Size) -> Size {
  require peak_at < points.size
  claim peak_at < result <= points.size

  peak = points[peak_at].stress

  // A dip that recovers isn't a break, so this looks back from the end for the last collapse.
  var fallen = points.size - 1
  while fallen > peak_at and points[fallen - 1].stress < peak / 2.0 { fallen -= 1 }

  var top = fallen
  while top > peak_at and points[top - 1].stress - points[top].stress > peak * snap_share {
    top -= 1
  }

  if top == fallen { points.size } else { top + 1 }
}

pub fn Curve.every_point(self) -> List<Point> { @points + @after_break + @excluded }

// The position in `points` of the first one at or after a reading.
pub fn Curve.position(self, index: Int) -> Size {
  @points.partition_point(point => point.index < index)
}

pub fn Curve.within(self, window: FitWindow) -> [Point] {
  @points[@position(window.first)..@position(window.last + 1)]
}

pub fn Curve.onward(self, window: FitWindow) -> [Point] { @points[@position(window.first)..] }
