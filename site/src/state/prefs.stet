// The units and the rounding, which are kept apart from the work that they display.
import storage
import ../words/display { Digits, Display, System }

live saved = storage.slot("display", Display {})
pub live display = @saved.value

pub fn set_system(system: System) { @saved.change(it => it.system = system) }

pub fn set_digits(digits: Digits) { @saved.change(it => it.digits = digits) }
