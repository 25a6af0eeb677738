// The geometry of the chart. Places in a frame are percentages, from its top left corner.
import ../rules/curve { Curve, Point }
import ../rules/interpretation { usual_offset }
import ../rules/knee { readings_to_knee }
import ../rules/offset_yield { Line }
import ./span { Span }

pub data Frame { strain: Span, stress: Span }

// This has room for every reading, including those that are excluded.
pub fn Frame.whole(curve: Curve) -> Frame {
  all = curve.every_point()
  Frame {
    strain: Span.around(all.map(point => point.strain)).padded(0.03, 0.04),
    stress: stress_span(all),
  }
}

// This closes in on the readings up to the knee. It ignores the window, so it holds still during a
// drag.
pub fn Frame.knee(curve: Curve, offset: F64) -> Frame {
  to_knee = readings_to_knee(curve)
  last = to_knee.last() else return Frame.whole(curve)
  next = curve.points.get(to_knee.size) else last

  // It makes room for readings that were excluded from those, unless they're wildly far off.
  sane = Span.around(to_knee.map(point => point.strain)).padded(1.0, 1.0)
  early =
    curve.excluded.filter(point => point.index < next.index and sane.has(point.strain)) + to_knee
  near = Span.around(early.map(point => point.strain)).padded(0.04, 0.28)
  further = max(offset - usual_offset, 0.0) / 100.0 * 1.2
  strain = Span { ..near, high: max(near.high + further, near.low + offset / 100.0 * 1.5) }
  shown = curve.points.filter(point => strain.has(point.strain))
  Frame { strain, stress: stress_span(shown) }
}

fn stress_span(points: [Point]) -> Span {
  Span.around(points.map(point => point.stress) + [0.0]).padded(0.04, 0.12)
}

// Makes room for another curve, whose strains read `shift` higher. The frame always grows upward
// if it has to, and to the right only if it `may_widen`.
pub fn Frame.make_room(edit self, points: [Point], shift: F64, may_widen: Bool) {
  for point in points {
    strain = point.strain - shift
    if may_widen { @strain.high = max(@strain.high, strain) }
    if @strain.has(strain) { @stress.high = max(@stress.high, point.stress * 1.04) }
  }
}

// The frame for a curve whose strains all read higher by this much.
pub fn Frame.shifted(self, strain: F64) -> Frame {
  Frame { ..self, strain: Span { low: @strain.low + strain, high: @strain.high + strain } }
}

pub fn Frame.x(self, strain: F64) -> F64 { @strain.percent(strain) }

pub fn Frame.y(self, stress: F64) -> F64 { 100.0 - @stress.percent(stress) }

pub fn Frame.has(self, point: Point) -> Bool {
  @strain.has(point.strain) and @stress.has(point.stress)
}

// How far down a label has to go, to get from under this stress to under the limits in its way. A
// label and a limit's own take up to 22% of the height, on the smallest chart.
pub fn Frame.clearance(self, stress: F64, limits: [F64]) -> F64 {
  var drop = 0.0
  for below in limits.map(limit => @y(limit) - @y(stress)).sorted() {
    if drop < below < drop + 22.0 { drop = below }
  }

  drop
}

fn Frame.place(self, strain: F64, stress: F64) -> Text {
  "{@x(strain).to_fixed(2)} {@y(stress).to_fixed(2)}"
}

// Leaves out each reading that would be drawn on top of the one before it.
fn Frame.thinned(self, points: [Point]) -> List<Point> {
  var kept = List<Point>()
  for point in points {
    is_hidden = kept.last() is some(last)
      and @x(last.strain).is_near(@x(point.strain), 0.1)
      and @y(last.stress).is_near(@y(point.stress), 0.2)
    if not is_hidden { kept.push(point) }
  }

  kept
}

// An SVG path through the points.
pub fn Frame.trace(self, points: [Point]) -> Text {
  if points.is_empty() { return "" }
  "M" + @thinned(points).map(point => @place(point.strain, point.stress)).join("L")
}

// A stroke of no length at each point, which a round cap turns into a dot.
pub fn Frame.dots(self, points: [Point]) -> Text {
  shown = @thinned(points.filter(point => @has(point)))
  shown.map(point => "M{@place(point.strain, point.stress)}h0").join("")
}

// The same, except that a point outside the frame is drawn on its edge, so none is out of sight.
pub fn Frame.dots_kept_in_sight(self, points: [Point]) -> Text {
  @dots(points.map(point => Point {
    ..point,
    strain: point.strain.clamp(@strain.low, @strain.high),
    stress: point.stress.clamp(@stress.low, @stress.high),
  }))
}

// The part of a line that's in the frame and above zero stress.
pub fn Frame.line(self, line: Line) -> Text {
  low = max(0.0, line.stress_at(@strain.low))
  high = min(@stress.high, line.stress_at(@strain.high))
  if not (low < high) { return "" }
  "M{@place(line.strain_at(low), low)}L{@place(line.strain_at(high), high)}"
}

// The line from a reading down to zero stress, at this slope.
pub fn Frame.unloading(self, from: Point, stiffness: F64) -> Text {
  "M{@place(from.strain, from.stress)}L{@place(from.strain - from.stress / stiffness, 0.0)}"
}
