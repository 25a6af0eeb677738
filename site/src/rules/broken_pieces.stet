// The figures that come from measuring the broken pieces. No reading has a say in them.
import ./specimen { Dimensions, Pieces, Section }
import ./tie { tie }

// It's impossible for the pieces to be shorter than the gauge, or for the neck to have grown.
pub type Measurement = blank | impossible | gives(percent: F64)

// README.md's rule, for a change in percent. It shares no number and no helper with the code, so
// that one slip can't change both.
spec fn is_figure_for(found: Measurement, change: F64) -> Bool {
  match found {
    :blank => false
    :impossible => change < -1e-6
    :gives(percent) => not (change < -1e-6) and percent == if change > 1e-6 { change } else { 0.0 }
  }
}

pub fn measure_elongation(dimensions: Dimensions, pieces: Pieces) -> Measurement {
  claim match pieces.gauge_length {
    none => result is :blank
    some(final) =>
      is_figure_for(result, (final - dimensions.gauge_length) / dimensions.gauge_length * 100.0)
  }

  length = pieces.gauge_length else return :blank
  in_percent(length - dimensions.gauge_length, dimensions.gauge_length)
}

pub fn measure_reduction(dimensions: Dimensions, pieces: Pieces) -> Measurement {
  claim match (dimensions.section, pieces.diameter, pieces.width, pieces.thickness) {
    (:round(first), some(final), _, _) => {
      before = 3.141592653589793 * first * first / 4.0
      is_figure_for(result, (before - 3.141592653589793 * final * final / 4.0) / before * 100.0)
    }
    (:flat(width, thickness), _, some(final_width), some(final_thickness)) => {
      before = width * thickness
      is_figure_for(result, (before - final_width * final_thickness) / before * 100.0)
    }
    else => result is :blank
  }

  neck = find_neck(dimensions.section, pieces) else return :blank
  in_percent(dimensions.section.area() - neck.area(), dimensions.section.area())
}

// There's none until all of its measurements are in.
pub fn find_neck(section: Section, pieces: Pieces) -> Section? {
  match section {
    :round(_) => Section.round(try pieces.diameter)
    :flat(_, _) => Section.flat(try pieces.width, try pieces.thickness)
  }
}

// Equal sizes give 0%, however a conversion or a product rounded them.
fn in_percent(change: F64, original: F64) -> Measurement {
  percent = change / original * 100.0
  if percent < -tie { return :impossible }
  :gives(if percent > tie { percent } else { 0.0 })
}

pub fn Measurement.figure(self) -> F64? {
  if self is :gives(percent) { percent } else { none }
}
