import ../rules/fixtures { ductile }
import ../rules/specimen { Specimen }

const frame = Frame {
  strain: Span { low: 0.0, high: 0.01 },
  stress: Span { low: 0.0, high: 500.0 },
}

test "a trace runs out of the frame, but dots and lines stop at it" {
  points = Curve(ductile()).points
  expect frame.trace(points[8..11]) == "M60.00 24.00L70.00 22.00L500.00 0.00"
  expect frame.dots(points[8..11]) == "M60.00 24.00h0M70.00 22.00h0"
  expect frame.dots_kept_in_sight(points[9..11]) == "M70.00 22.00h0M100.00 0.00h0"
  expect frame.line(Line { foot: 0.0025, stiffness: 100_000.0 }) == "M25.00 100.00L75.00 0.00"
  expect frame.line(Line { foot: -0.01, stiffness: 10_000.0 }) == "M0.00 80.00L100.00 60.00"
}

test "the whole frame has every reading, whichever are excluded" (excluded: List<u8>) {
  curve = Curve(Specimen { ..ductile(), excluded: Set.of(excluded.map(n => Int(n) % 13)) })
  expect (curve.points + curve.after_break + curve.excluded).all(
    point => Frame.whole(curve).has(point)
  )
}

test "a frame makes room for a stronger sister" {
  var small = Frame { ..frame, stress: Span { low: 0.0, high: 100.0 } }
  small.make_room(Curve(ductile()).points, 0.0, false)
  expect small.strain == frame.strain and 390.0 < small.stress.high < 420.0
  small.make_room(Curve(ductile()).points, 0.0, true)
  expect Curve(ductile()).points.all(point => small.has(point))
}

test "a label clears each limit that's in its way, and no other" {
  expect frame.clearance(400.0, []) == 0.0 and frame.clearance(400.0, [450.0, 250.0]) == 0.0
  expect frame.clearance(400.0, [250.0, 100.0, 350.0]).is_near(30.0, 1e-9)
}
