// The working for the results that come from a single reading.
import ../rules/curve { Point, point_at }
import ../rules/specimen { Section, Specimen }
import ../rules/worked { Worked }
import ./display { Display }
import ./working { Sum, Working }

pub fn stress(worked: Worked, inspected: Size, display: Display) -> Working {
  point = point_at(worked.specimen, inspected)
  Working {
    headline: display.show(:stress, point.stress),
    caption: "at reading {point.index + 1}",
    story: "Each force is divided by the area that the specimen had before the pull.",
    sums: stress_sums(worked.specimen, point, display),
    readings: [point],
  }
}

pub fn strain(worked: Worked, inspected: Size, display: Display) -> Working {
  specimen = worked.specimen
  point = point_at(specimen, inspected)
  raw = specimen.recording.readings[point.index].extension.without_exponent()
  extension = display.show(:length, specimen.millimeters(point.index))
  gauge = display.show_entry(:length, specimen.dimensions.gauge_length)
  Working {
    headline: display.show(:strain, point.strain),
    caption: "at reading {point.index + 1}",
    story: "Each extension is divided by the gauge length. This strain still has the slack in it.",
    sums: [
      Sum(
        "Extension",
        "ΔL",
        "{raw} {specimen.recording.extension_unit.symbol}, as recorded",
        extension,
      ),
      Sum("Strain", "ε = ΔL ÷ L₀", "{extension} ÷ {gauge}", display.show(:strain, point.strain)),
    ],
    readings: [point],
  }
}

pub fn peak(worked: Worked, display: Display) -> Working {
  curve = worked.curve
  point = curve.peak else return Working {
    headline: "No peak",
    caption: "no readings",
    story: "Every reading is excluded.",
  }

  var story = "This comes from the highest force that isn't excluded, so no window can change it."
  if curve.points.last()?.index == point.index and curve.after_break.is_empty() {
    story += " The force was still rising at the last reading, so the specimen may be stronger."
  }

  Working {
    headline: display.show(:stress, point.stress),
    caption: "at reading {point.index + 1}",
    story,
    sums: stress_sums(worked.specimen, point, display),
    readings: [point],
  }
}

fn stress_sums(specimen: Specimen, point: Point, display: Display) -> List<Sum> {
  raw = specimen.recording.readings[point.index].force.without_exponent()
  force = display.show(:force, specimen.newtons(point.index))
  area = area_sum(specimen.dimensions.section, display)
  [
    Sum("Force", "F", "{raw} {specimen.recording.force_unit.symbol}, as recorded", force),
    area,
    Sum("Stress", "σ = F ÷ A", "{force} ÷ {area.answer}", display.show(:stress, point.stress)),
  ]
}

pub fn area_sum(section: Section, display: Display, name: Str = "Area", symbol: Str = "A") -> Sum {
  (formula, numbers) = match section {
    :round(diameter) => ("π × d² ÷ 4", "π × ({display.show_entry(:length, diameter)})² ÷ 4")
    :flat(width, thickness) =>
      ("w × t", "{display.show_entry(:length, width)} × {display.show_entry(:length, thickness)}")
  }

  Sum(name, "{symbol} = {formula}", numbers, display.show(:area, section.area()))
}
