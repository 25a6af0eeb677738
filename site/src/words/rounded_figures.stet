// How the verdict's working shows a figure that was rounded before it was judged.
import ../rules/rounding { RoundingStep }
import ./display { Display, Quantity, read_back }

// `found` and `limit` are in the units on show, and in the step's too if those differ.
pub data Rounded { found: Text, rounded: Text, step: Text, limit: Text }

pub fn Rounded.new(
  display: Display,
  quantity: Quantity,
  step: RoundingStep,
  figure: F64,
  limit: F64,
) -> Rounded {
  own = Display { ..display, system: if step == :tenth_of_ksi { :customary } else { :metric } }
  var found = as_found(own, quantity, step, figure)
  var bound = own.compare(quantity, step.round(figure), limit).1
  if display.unit(quantity) != own.unit(quantity) {
    found = "{display.show(quantity, figure)} = {found}"
    bound = "{display.show_entry(quantity, limit)} = {bound}"
  }

  Rounded {
    found,
    rounded: own.with_unit(quantity, in_steps(step, step.round(figure))),
    step: own.with_unit(quantity, in_steps(step, step.times(1.0))),
    limit: bound,
  }
}

// This has enough digits to follow the rounding, since "355.5, rounded to 355" would look like a
// mistake, and "355, rounded to 355" would hide it.
fn as_found(display: Display, quantity: Quantity, step: RoundingStep, figure: F64) -> Text {
  var finer = display
  loop {
    shown = finer.amount(quantity, read_back(finer.number(quantity, figure)))
    is_clear = step.round(shown) == step.round(figure) and shown.is_near(figure, step.times(0.1))
    if is_clear or finer.digits == 12 { return finer.show(quantity, figure) }
    finer.digits += 1
  }
}

// It has as many places as the step, whatever the display's rounding.
fn in_steps(step: RoundingStep, value: F64) -> Text {
  sign = if value < 0.0 { "−" } else { "" }
  "{sign}{(value.abs() / step.unit_size).to_fixed(if step.parts > 1.0 { 1 } else { 0 })}"
}
