// How numbers are shown. Only here is a figure converted, or rounded for display.
import json { Json }
import ../rules/criteria { Criterion, Limit, Limits }
import ../rules/ductility { Basis, Elongation }
import ../rules/figures { Figures }
import ../rules/tie { tie }
import ../rules/units
import ../rules/verdict { Requirement }

pub table System | label: Str {
  metric         | "SI"
  customary      | "US"
}

pub System is Json

// Each size is that of the unit shown, in the newtons, millimeters and megapascals of the rules.
// They keep a strain as a ratio, and an elongation or a reduction of area in percent.
pub table Quantity | metric: Str | metric_size: F64 | customary: Str | customary_size: F64 {
  force            | "N"         | 1.0              | "kip"          | 4448.2216152605
  length           | "mm"        | 1.0              | "in"           | 25.4
  area             | "mm²"       | 1.0              | "in²"          | 645.16
  stress           | "MPa"       | 1.0              | "ksi"          | units.ksi
  stiffness        | "GPa"       | 1000.0           | "Msi"          | 6894.757293168361
  strain           | "%"         | 0.01             | "%"            | 0.01
  percent          | "%"         | 1.0              | "%"            | 1.0
}

// A limit or a dimension that's typed in US units means the same as one in SI, going by the pound
// of 0.45359237 kg under standard gravity, and the inch of 25.4 mm.
pub proof fn the_units_are_true_to_size() {
  spec (si, us) = (Display { system: :metric }, Display { system: :customary })
  spec ksi = 1000.0 * 0.45359237 * 9.80665 / (25.4 * 25.4)

  claim si.amount(:length, 1.0) == 1.0 and us.amount(:length, 1.0) == 25.4
  claim si.amount(:percent, 1.0) == 1.0 and us.amount(:percent, 1.0) == 1.0
  claim si.amount(:stress, 1.0) == 1.0 and (us.amount(:stress, 1.0) - ksi).abs() <= 1e-14
  claim si.amount(:stiffness, 1.0) == 1000.0
    and (us.amount(:stiffness, 1.0) - 1000.0 * ksi).abs() <= 1e-11
}

const entry_digits = 7

pub type Digits = Int where 2 <= it <= 12

// `digits` is the number of significant figures.
pub data Display is Json { system: System = :metric, digits: Digits = 4 }

pub fn Display.unit(self, quantity: Quantity) -> Text {
  if @system == :metric { quantity.metric } else { quantity.customary }
}

pub fn Display.unit_size(self, quantity: Quantity) -> F64 {
  if @system == :metric { quantity.metric_size } else { quantity.customary_size }
}

// Turns a number that was typed in the units shown into the rules' units.
pub fn Display.amount(self, quantity: Quantity, typed: F64) -> F64 {
  // The rounding has no say in it.
  claim identical(result, typed * Display { system: @system }.unit_size(quantity))

  typed * @unit_size(quantity)
}

// The last bit of a conversion never settles a tie: a figure that's judged as found meets a limit
// that equals it in the units that the limit is typed in.
pub proof fn a_tie_passes_in_any_units(
  display: Display,
  quantity: Quantity,
  criterion: Criterion,
  figure: Limit,
  basis: Basis,
) {
  require quantity is :stress | :stiffness | :percent

  spec limit = display.amount(quantity, figure / display.unit_size(quantity))
  spec figures = Figures {
    stiffness: figure,
    yield_strength: figure,
    peak: figure,
    elongation: Elongation { percent: figure, basis },
    reduction: figure,
  }

  claim Requirement { criterion, limit, is_rounded: false }.check(figures) == :pass
}

pub fn Display.number(self, quantity: Quantity, value: F64) -> Text {
  significant(value / @unit_size(quantity), @digits)
}

pub fn Display.show(self, quantity: Quantity, value: F64) -> Text {
  @with_unit(quantity, @number(quantity, value))
}

pub fn Display.with_unit(self, quantity: Quantity, number: Str) -> Text {
  space = if quantity is :strain | :percent { "" } else { " " }
  "{number}{space}{@unit(quantity)}"
}

pub fn Display.show_yield(self, figures: Figures) -> Text {
  mark_if_doubtful(@show(:stress, figures.yield_strength else return "No yield"), figures)
}

pub fn mark_if_doubtful(strength: Str, figures: Figures) -> Text {
  if figures.is_yield_doubtful { "{strength} (doubtful)" } else { strength }
}

pub fn Display.show_elongation(self, elongation: Elongation) -> Text {
  mark_with_basis(@show(:percent, elongation.percent), elongation.basis)
}

pub fn mark_with_basis(elongation: Str, basis: Basis) -> Text {
  match basis {
    :at_the_break => elongation
    :lower_bound => "at least {elongation}"
    :measured => "{elongation} (measured)"
  }
}

// What a pin, a sister or the map's readout shows before its verdict.
pub fn Display.summarize(self, figures: Figures, limits: Limits) -> Text {
  if not limits.has(:least_elongation) { return @show_yield(figures) }
  elongation = figures.elongation.map(found => @show_elongation(found)) else "No elongation"
  "{@show_yield(figures)} · {elongation}"
}

pub fn Display.ratio(self, value: F64) -> Text { significant(value, @digits) }

// What somebody has typed, such as a limit, isn't affected by the rounding.
pub fn Display.entry(self, quantity: Quantity, value: F64) -> Text {
  plain(value / @unit_size(quantity))
}

pub fn Display.show_entry(self, quantity: Quantity, value: F64) -> Text {
  @with_unit(quantity, @entry(quantity, value))
}

// Shows a figure and its limit with enough digits to see which is greater, since "240 is under 240"
// would look like a mistake.
pub fn Display.compare(self, quantity: Quantity, figure: F64, limit: F64) -> (Text, Text) {
  if figure.is_near(limit, tie) {
    return (@show_entry(quantity, limit), @show_entry(quantity, limit))
  }

  var finer = self
  loop {
    bound = plain(limit / @unit_size(quantity), digits: max(finer.digits, entry_digits))
    apart = read_back(finer.number(quantity, figure)) - read_back(bound)
    if finer.digits == 12 or (apart != 0.0 and (apart < 0.0) == (figure < limit)) {
      return (finer.show(quantity, figure), @with_unit(quantity, bound))
    }

    finer.digits += 1
  }
}

pub fn read_back(number: Str) -> F64 {
  number.replace("−", "-").to_float() else panic("this module wrote the number")
}

pub fn significant(value: F64, digits: Int) -> Text {
  // Anything this small is what's left of a zero after rounding errors.
  if value.abs() < 1e-13 { return "0" }

  // Rounding comes first, since it can carry 9.996 up to 10.0, which has one place fewer.
  step = F64(10).powi(magnitude(value) + 1 - digits)
  rounded = (value.abs() / step).round() * step
  sign = if value < 0.0 { "−" } else { "" }
  "{sign}{rounded.to_fixed((digits - 1 - magnitude(rounded + step / 2.0)).clamp(0, 30))}"
}

fn magnitude(value: F64) -> Int { value.abs().log10().floor().to_int_clamped(-400, 400) }

// This leaves no zeros trailing after the point.
pub fn plain(value: F64, digits: Int = entry_digits) -> Text {
  var text = significant(value, digits)
  while text.has('.') and (text.ends_with("0") or text.ends_with(".")) {
    text.truncate(text.size - 1)
  }

  text
}

// A share is only called 0% or 100% if it's exactly that.
pub fn percent(part: Int, whole: Int) -> Text {
  if part == 0 { return "0%" }
  if part == whole { return "100%" }
  if part * 100 < whole { return "under 1%" }
  if part * 100 > whole * 99 { return "over 99%" }
  "{(part * 200 + whole) / (whole * 2)}%"
}
