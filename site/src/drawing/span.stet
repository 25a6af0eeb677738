// The values that an axis covers, and where its ticks go.
import ../words/display { plain }

pub data Span { low: F64, high: F64 }

pub data Tick { percent: F64, label: Text }

// The narrowest span that has the values in it. It always has some width.
pub fn Span.around(values: [F64]) -> Span {
  low = values.min() else 0.0
  high = values.max() else 1.0
  Span { low, high: max(high, low + max(low.abs() * 1e-4, 1e-9)) }
}

pub fn Span.width(self) -> F64 { @high - @low }

// Adds a share of the width at each end.
pub fn Span.padded(self, below: F64, above: F64) -> Span {
  Span { low: @low - @width() * below, high: @high + @width() * above }
}

pub fn Span.has(self, value: F64) -> Bool { @low <= value <= @high }

pub fn Span.percent(self, value: F64) -> F64 { (value - @low) / @width() * 100.0 }

// Round numbers on a ruler that reads 0 at `zero`, and whose unit has the size `unit`.
pub fn Span.ticks(self, unit: F64, zero: F64 = 0.0) -> List<Tick> {
  step = round_step(@width() / unit / 7.0)
  first = ((@low - zero) / unit / step).ceil()
  var ticks = List<Tick>()
  for count in 0..=7 {
    mark = (first + F64(count)) * step
    value = zero + mark * unit
    if value <= @high {
      ticks.push(Tick { percent: @percent(value), label: plain(mark) })
    }
  }

  ticks
}

fn round_step(least: F64) -> F64 {
  decade = F64(10).pow(least.log10().floor())
  decade * ([1.0, 2.0, 5.0].first_where(multiple => multiple * decade >= least) else 10.0)
}

test "ticks follow the ruler's zero and its unit" {
  ticks = Span { low: 0.0, high: 100.0 }.ticks(10.0, zero: 25.0)
  expect ticks.map(tick => tick.label) == ["−2", "0", "2", "4", "6"]
  expect ticks.map(tick => tick.percent.round()) == [5.0, 25.0, 45.0, 65.0, 85.0]
}

expect Span.around([3.0]).width() > 0.0
