import test_tabs { BrowserTab, css, open_tab }
import ../rules/fixtures { ductile }
import ./helpers { are_apart, count_dots, open_with, path_of, select }

with test_tabs

// For this specimen, the knee's frame has raw strains from −0.024% to 0.768%, and stresses from
// −15.6 to 436.8 MPa.
test "the lines are drawn from the slack, and from the offset beyond it" {
  tab = open_with(ductile())
  expect path_of(tab, ".traces .fit .core") == "M9.34 96.55L64.49 0.00"
  expect path_of(tab, ".traces .offset .core") == "M34.60 96.55L89.75 0.00"
  expect path_of(tab, ".traces .dots.lit") == "M78.79 12.56h0M91.41 10.34h0"
  expect count_dots(tab, ".fit") == 7
}

test "the strain ruler starts at the slack, and the raw rulers ignore the units" {
  tab = open_with(ductile())
  tab.click("US")
  expect tab.texts(css(".chart .axis-left .tick")) == ["0", "10", "20", "30", "40", "50", "60"]
  expect tab.texts(css(".chart .axis-right .tick")) == ["0", "1000", "2000", "3000", "4000"]
  expect place_of_zero(tab, ".axis-bottom").starts_with("--at: 9.34")
  expect place_of_zero(tab, ".axis-top").starts_with("--at: 3.03")
}

fn place_of_zero(tab: BrowserTab, axis: Str) -> Text {
  tab.attribute(css(".chart {axis} .tick:nth-child(2)"), "style") else panic("a tick has a place")
}

test "guides mark the limits, and the reading that's being worked" {
  tab = open_with(ductile(), limit: ("Yield at least", "380"))
  expect tab.attribute(css(".limit-line"), "style") == "top: 12.56%;"
  select(tab, :stress)
  expect tab.attribute(css(".guide.reading"), "style") == "top: 19.19%;"
  select(tab, :strain)
  expect tab.attribute(css(".guide.reading"), "style") == "left: 53.54%;"
  select(tab, :slack)
  expect tab.texts(css(".slack-band")) == ["← slack 0.05000%"]
}

test "a limit's label is rounded as other figures are, and has its unit" {
  tab = open_with(ductile(), limit: ("Yield at least", "240"))
  expect tab.texts(css(".limit-line")) == ["Yield at least 240.0 MPa"]
  tab.click("US")
  expect tab.texts(css(".limit-line")) == ["Yield at least 34.81 ksi"]
  tab.type("Rounding", "2")
  expect tab.texts(css(".limit-line")) == ["Yield at least 35 ksi"]
}

fn expect_limits_uncovered(tab: BrowserTab) {
  labels = tab.texts(css(".limit-line span"))
  expect not labels.is_empty()
  for label in labels {
    expect are_apart(tab, css(".marker.offset span"), css(".limit-line span", text: label))
  }
}

test "a yield that's just over its limits doesn't cover their labels, at any width or zoom" {
  set_time_limit(120s)
  tab = open_tab("/")
  tab.type("Test", "Stopped too soon")
  expect tab.is_visible("Yield at least 85.00 MPa") and tab.is_visible("Yield 92.39 MPa")
  for (width, height) in [(320, 570), (360, 800), (430, 930), (820, 1180), (1380, 800)] {
    tab.resize(width, height)
    for zoom in ["Whole pull", "Knee"] {
      tab.click(zoom)
      expect_limits_uncovered(tab)
    }
  }
}
