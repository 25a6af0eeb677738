// The working for the reduction of area.
import ../rules/broken_pieces { find_neck }
import ../rules/specimen { Section }
import ../rules/worked { Worked }
import ./display { Display }
import ./reading_working { area_sum }
import ./working { Sum, Working }

pub fn reduction(worked: Worked, display: Display) -> Working {
  (dimensions, pieces) = (worked.specimen.dimensions, worked.specimen.pieces)
  neck = find_neck(dimensions.section, pieces) else return Working {
    headline: "No figure",
    caption: "measure the neck",
    story: "This needs all of the neck's measurements, and never comes from the curve. "
      + "Measure its {wanted(dimensions.section)} on the broken pieces.",
  }

  before = area_sum(dimensions.section, display)
  after = area_sum(neck, display, name: "Neck", symbol: "Aᵤ")
  percent = worked.figures.reduction else return Working {
    headline: "No figure",
    caption: "check the neck",
    story: "The neck's area is larger than the original, which no pull can cause. "
      + "Measure its {wanted(dimensions.section)} again, and check the dimensions.",
    sums: [before, after],
  }

  figure = display.show(:percent, percent)
  numbers = "({before.answer} − {after.answer}) ÷ {before.answer}"
  Working {
    headline: figure,
    caption: "at the neck",
    story: "This is the area lost at the neck, as a share of the original area. It comes from the "
      + "broken pieces, so no window or reading can change it.",
    sums: [before, after, Sum("Reduction", "(A − Aᵤ) ÷ A", numbers, figure)],
  }
}

fn wanted(section: Section) -> Text {
  if section is :round(_) { "final diameter" } else { "final width and final thickness" }
}
