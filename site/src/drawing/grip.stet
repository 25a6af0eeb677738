// Turns a drag on the chart into a window.
import ../rules/curve { Point }
import ../rules/specimen { FitWindow }
import ./frame { Frame }

pub type Part = start | end | whole

// A frame as it's drawn, in pixels.
pub data Screen { frame: Frame, width: F64, height: F64 }

pub fn Screen.place(self, point: Point) -> (F64, F64) {
  (@frame.x(point.strain) / 100.0 * @width, @frame.y(point.stress) / 100.0 * @height)
}

pub fn Screen.distance(self, point: Point, x: F64, y: F64) -> F64 {
  (across, down) = @place(point)
  (across - x).hypot(down - y)
}

pub fn Screen.nearest(self, points: [Point], x: F64, y: F64) -> Point? {
  points.filter(point => @frame.has(point)).min_by(point => @distance(point, x, y))
}

// The reading that follows the pointer while this part is held.
pub fn Part.anchor(self, window: FitWindow) -> Size {
  match self {
    :start => window.first
    :end => window.last
    :whole => window.first + (window.last - window.first) / 2
  }
}

// Moves a part's anchor as near to the reading `to` as it can go, among `count` readings.
pub fn Part.move(self, window: FitWindow, to: Size, count: Size) -> FitWindow {
  require window.last < count
  claim result.last < count
  claim if self == :start { result.last == window.last }
  claim if self == :end { result.first == window.first }
  claim if self == :whole { result.last - result.first == window.last - window.first }

  match self {
    :start => FitWindow { ..window, first: min(to, window.last - 1) }
    :end => FitWindow { ..window, last: to.clamp(window.first + 1, count - 1) }
    :whole => {
      shift = (Int(to) - @anchor(window)).clamp(-window.first, count - 1 - window.last)
      FitWindow { first: window.first + shift, last: window.last + shift }
    }
  }
}

test "an end stops short of the other, and the whole window at the edges" {
  window = FitWindow { first: 2, last: 6 }
  expect Part.start.move(window, 9, 10) == FitWindow { first: 5, last: 6 }
  expect Part.end.move(window, 0, 10) == FitWindow { first: 2, last: 3 }
  expect Part.whole.move(window, 0, 10) == FitWindow { first: 0, last: 4 }
  expect Part.whole.move(window, 9, 10) == FitWindow { first: 5, last: 9 }
}
