// Turns readings into stress and strain, and finds the peak and the break.
import ./final_fall {
  ends_in_a_snap, halved_for_good, is_cut_at_the_break, is_first_peak, step_in_final_fall,
}
import ./specimen { FitWindow, Reading, Specimen }
import ./tie { tie }

// Losing more than this share of the peak, in one step or in this much strain, isn't necking.
pub const snap_share = 0.1
const snap_strain = 0.001

// A reading as stress in megapascals, and as strain before any correction for slack.
pub data Point { index: Size, strain: F64, stress: F64 }

// Each reading is in one of the three lists, and only those in `points` feed a result.
pub type Curve {
  pub readonly points: List<Point>,
  pub readonly after_break: List<Point>,
  pub readonly excluded: List<Point>,
  pub readonly peak: Point?,
}
  claim is_in_order(@points) and are_bounded(@points)
  claim match @peak {
    none => @points.is_empty()
    some(peak) => @points.any(point => identical(point, peak))
      and every point in @points { point.stress <= peak.stress }
  }

pub spec fn is_in_order(points: [Point]) -> Bool {
  every later in 0..points.size {
    every earlier in 0..later { points[earlier].index < points[later].index }
  }
}

// The factors are written out again here, so that a slip in the tables of units can't go unnoticed.
spec fn engineering_stress(specimen: Specimen, reading: Reading) -> F64 {
  newtons = match specimen.recording.force_unit {
    :newton => 1.0
    :kilonewton => 1000.0
    :kilogram_force => 9.80665
    :pound => 4.4482216152605
    :kip => 4448.2216152605
  }

  area = match specimen.dimensions.section {
    :round(diameter) => 3.141592653589793 * diameter * diameter / 4.0
    :flat(width, thickness) => width * thickness
  }

  reading.force * newtons / area
}

spec fn engineering_strain(specimen: Specimen, reading: Reading) -> F64 {
  millimeters = match specimen.recording.extension_unit {
    :millimeter => 1.0
    :micrometer => 0.001
    :inch => 25.4
  }

  reading.extension * millimeters / specimen.dimensions.gauge_length
}

spec fn is_its_reading(point: Point, specimen: Specimen) -> Bool {
  specimen.recording.readings.get(point.index) is some(reading)
    and identical(point.stress, engineering_stress(specimen, reading))
    and identical(point.strain, engineering_strain(specimen, reading))
}

pub fn point_at(specimen: Specimen, index: Size) -> Point {
  claim result.index == index and is_its_reading(result, specimen)
  claim result.stress.abs() <= 1e24 and result.strain.is_finite()

  Point {
    index,
    strain: specimen.millimeters(index) / specimen.dimensions.gauge_length,
    stress: specimen.newtons(index) / specimen.dimensions.section.area(),
  }
}

// No reading can give more than this, which keeps sums of stresses far from overflowing.
pub spec fn are_bounded(points: [Point]) -> Bool {
  every point in points { point.stress.abs() <= 1e24 and point.strain.is_finite() }
}

// The highest stress, or zero if none is higher.
pub fn top_stress(points: [Point]) -> F64 {
  claim if are_bounded(points) {
    result >= 0.0
      and (every point in points { point.stress <= result })
      and (result == 0.0 or any point in points { point.stress == result })
  }

  var top = 0.0
  for point in points { top = max(top, point.stress) }
  top
}

spec fn indexes_of(points: [Point]) -> [Int] { points.map(point => Int(point.index)) }

pub fn Curve.new(specimen: Specimen) -> Curve {
  spec record = result.points + result.after_break
  spec all = range_list(0, specimen.recording.readings.size)

  // Each reading appears just once and in order, and an excluded one is never used.
  claim indexes_of(record) == all.filter(index => not specimen.excluded.has(index))
  claim indexes_of(result.excluded) == all.filter(index => specimen.excluded.has(index))
  claim result.points.size + result.after_break.size + result.excluded.size
    == specimen.reading_count()
  claim every point in result.points { not specimen.excluded.has(point.index) }
  claim every point in result.excluded { specimen.excluded.has(point.index) }
  claim every point in result.after_break { not specimen.excluded.has(point.index) }

  // Each point has its own reading's stress and strain.
  claim every point in record + result.excluded { is_its_reading(point, specimen) }

  // The peak is a reading that counts, and no reading that counts is higher.
  claim if result.peak is some(peak) {
    not specimen.excluded.has(peak.index)
      and every point in result.points + result.after_break { not (point.stress > peak.stress) }
  }

  // The curve ends just where the final fall begins, and is whole if there's none.
  claim record.is_empty() or any peak_at in 0..record.size {
    is_first_peak(record, peak_at) and is_cut_at_the_break(record, peak_at, result.points.size)
  }

  // Whatever the rule, a load that the specimen went on to carry again wasn't where it broke.
  claim if result.points.last() is some(last) {
    every point in result.after_break { point.stress < last.stress }
  }

  // And a last step that snaps from half of the peak to nothing is never left on the curve.
  claim if result.peak is some(peak) and ends_in_a_snap(record, peak.stress) {
    not result.after_break.is_empty()
  }

  var points = List<Point>(), excluded = List<Point>()
  for index in 0..specimen.reading_count() {
    point = point_at(specimen, index)
    if specimen.excluded.has(index) { excluded.push(point) } else { points.push(point) }
  }

  peak_at = find_peak(points) else return Curve { points, after_break: [], excluded, peak: none }
  intact = count_intact(points, peak_at)
  Curve { points: points[..intact], after_break: points[intact..], excluded, peak: points[peak_at] }
}

// Of several equal peaks, this finds the first.
fn find_peak(points: [Point]) -> Size? {
  proved require are_bounded(points)
  claim (result is none) == points.is_empty()
  claim if result is some(at) {
    at < points.size and every point in points { not (point.stress > points[at].stress) }
  }

  claim if result is some(at) { is_first_peak(points, at) }

  if points.is_empty() { return none }
  var highest: Size = 0
  for at, point in points {
    if point.stress > points[highest].stress { highest = at }
  }

  highest
}

// A machine goes on recording as the force falls away at the break. That fall would cut any offset
// line and pass for a yield, so the curve ends where it begins.
fn count_intact(points: [Point], peak_at: Size) -> Size {
  require peak_at < points.size
  proved require are_bounded(points) and is_first_peak(points, peak_at)
  claim peak_at < result <= points.size
  claim is_cut_at_the_break(points, peak_at, result)
  claim every at in result..points.size { points[at].stress < points[result - 1].stress }
  claim if ends_in_a_snap(points, points[peak_at].stress) { result < points.size }

  peak = points[peak_at].stress
  ends_low = points[points.size - 1].stress < peak / 2.0

  // Necking can halve the force gently, and the break is then further on.
  var fallen = peak_at
  while fallen < points.size - 1 and points[fallen].stress >= 0.0 {
    invariant step_in_final_fall(points, peak_at, peak_at)
      == step_in_final_fall(points, peak_at, fallen)
    invariant fallen == peak_at or not ends_in_a_snap(points, peak)

    prove points[fallen].stress >= points[fallen].stress / 2.0
    fallen = find_halved(points, fallen)
    var top = fallen
    while top > peak_at and is_collapse(points[top - 1], points[top], peak, ends_low) {
      invariant top == fallen
        or every at in top + 1..points.size { points[at].stress < points[top].stress }

      top -= 1
    }

    if top < fallen { return top + 1 }
  }

  points.size
}

// Where the stress goes under half of that at `from` for good, or else the last point. A dip that
// recovers isn't a break, so this looks back from the end.
fn find_halved(points: [Point], from: Size) -> Size {
  require from < points.size - 1
  claim from < result < points.size
  claim result == halved_for_good(points, from)

  var at = points.size
  while at > from + 1 and points[at - 1].stress < points[from].stress / 2.0 { at -= 1 }
  min(at, points.size - 1)
}

// A fast logger cuts a break into small steps, which only their steepness gives away. Noise is as
// steep, so those count only if the record `ends_low`, at under half of its peak.
fn is_collapse(from: Point, to: Point, peak: F64, ends_low: Bool) -> Bool {
  claim if result and peak >= 0.0 { to.stress < from.stress }
  claim if 0.001 <= peak <= 1e24
      and peak / 2.0 <= from.stress <= peak
      and -1e24 <= to.stress <= 0.0 {
    result
  }

  (lost, advance) = (from.stress - to.stress, to.strain - from.strain)
  snap = peak * snap_share
  is_steep = if advance > 0.0 { lost > snap * advance / snap_strain + tie } else { lost > 0.0 }
  lost > snap + tie or (ends_low and is_steep)
}

pub fn Curve.every_point(self) -> List<Point> { @points + @after_break + @excluded }

// The position in `points` of the first one at or after a reading.
pub fn Curve.position(self, index: Int) -> Size {
  claim result <= @points.size
  claim every at, point in @points { (at < result) == (point.index < index) }

  @points.partition_point(point => point.index < index)
}

pub fn Curve.within(self, window: FitWindow) -> [Point] {
  claim identical(result, @points.filter(point => window.first <= point.index <= window.last))

  @points[@position(window.first)..@position(window.last + 1)]
}

pub fn Curve.onward(self, window: FitWindow) -> [Point] {
  claim identical(result, @points.filter(point => window.first <= point.index))

  @points[@position(window.first)..]
}
