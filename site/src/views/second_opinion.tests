import test_tabs { css, open_tab }
import ../rules/fixtures { bowed, finely_logged, plateau_pull, specimen_of }
import ./helpers {
  are_apart, badge, bowed_map, click_there, download, enter, headline, open_pull, open_with,
  path_of, point_at_window, set_window, standing, votes, window_span,
}

with test_tabs

test "the map and the count show which windows pass" {
  tab = open_with(bowed(), limit: ("Yield at least", "567.5"))
  expect votes(tab) == ["Pass 2", "Fail 1"]
  expect tab.texts(css(".opinion > *")) == [
    "It depends on the line",
    "Your window gives a fail. Of the 3 plausible windows, 67% say otherwise.",
  ]
  expect path_of(tab, ".cells .is-failed") == "M0 2h.88v.88h-.88z"
  expect path_of(tab, ".cells .is-pass") == "M0 1h.88v.88h-.88zM1 1h.88v.88h-.88z"
  expect tab.texts(css(".map .axis-bottom .tick")) == ["0", "100", "200", "300"]
  expect tab.texts(css(".map .axis-left .tick")) == ["200", "300", "400", "480", "560"]
}

test "a verdict survives only if every window agrees" {
  tab = open_with(bowed(), limit: ("Yield at least", "566"))
  expect standing(tab) == "The pass survives"
  enter(tab, "Yield at least", "568.2")
  expect standing(tab) == "It depends on the line"
  enter(tab, "Yield at least", "569")
  expect standing(tab) == "The fail survives"
}

test "a sampled map doesn't speak for a plausible window between its samples" {
  tab = open_with(specimen_of(finely_logged()), limit: ("Yield at least", "246"))
  expect standing(tab) == "The sampled windows agree"
  set_window(tab, 109, 162)
  expect badge(tab) == "Plausible" and headline(tab, :verdict) == "Pass"
  expect standing(tab) == "No sampled window agrees"
  expect download(tab).contains("No sampled window agrees (usual standard)")
}

test "a stricter standard drops the bent windows" {
  tab = open_with(bowed(), limit: ("Yield at least", "567.5"))
  tab.click("Usual standard")
  tab.click("Strict")
  expect votes(tab) == ["Fail 1"]
  expect tab.texts(css(".plausibility li"))[1..3]
    == ["ends by the knee, at reading 7", "rises by at least 30% of the knee's 560.0 MPa"]
  tab.press("escape")
  tab.press_in("Last reading", "right")
  expect standing(tab) == "No plausible window agrees"
}

test "pointing at a cell previews it, and clicking takes it" {
  tab = open_with(bowed(), limit: ("Yield at least", "567.5"))
  expect point_at_window(tab, bowed_map, 2, 6) == "Readings 2–6 · 568.4 MPa · Pass"
  expect window_span(tab) == "1–5"
  click_there(tab)
  expect point_at_window(tab, bowed_map, 3, 4).contains("Under 5 readings")
  expect (window_span(tab), headline(tab, :verdict)) == ("2–6", "Pass")
  expect tab.attribute(css(".sight"), "style") == "left: 37.5%; top: 30%;"
  tab.reload()
  expect window_span(tab) == "2–6"
}

test "the histogram places each yield and the limit, and its extremes can be tried" {
  tab = open_with(bowed(), limit: ("Yield at least", "567.5"))

  // The yields are at 4.5%, 80.3% and 95.5% of a span that has a twentieth added at each end.
  expect path_of(tab, ".histogram .is-failed") == "M4 100V7h1.6V100z"
  expect path_of(tab, ".histogram .is-pass") == "M80 100V7h1.6V100zM94 100V7h1.6V100z"
  expect tab.attribute(css(".rule.limit"), "style") == "left: 48.97%;"
  tab.click("Highest 568.4 MPa")
  expect window_span(tab) == "2–6" and tab.attribute(css(".rule.own"), "style") == "left: 95.45%;"
  tab.click("Lowest 566.7 MPa")
  expect window_span(tab) == "1–5"
}

test "the histogram's limit is rounded as the chart's is, and has its unit" {
  tab = open_tab("/")
  expect tab.texts(css(".rule.limit")) == ["limit 240.0 MPa"]
  tab.click("US")
  expect tab.texts(css(".rule.limit")) == ["limit 34.81 ksi"]
  tab.type("Rounding", "2")
  expect tab.texts(css(".rule.limit")) == ["limit 35 ksi"]
}

test "two limits that are close keep their labels apart" {
  set_time_limit(120s)
  tab = open_tab("/")
  enter(tab, "Yield at most", "241.5")
  expect are_apart(
    tab,
    css(".rule span", text: "limit 240.0 MPa"),
    css(".rule span", text: "limit 241.5 MPa"),
  )
}

test "a curve with no straight part has no map, and doesn't claim to be safe" {
  tab = open_with(
    specimen_of([(0.0, 0.0), (0.1, 300.0), (0.2, 320.0), (0.3, 330.0), (0.9, 335.0)]),
    limit: ("Peak at least", "100"),
  )
  expect standing(tab) == "No window is plausible"
}

test "the map asks for a limit, and a window that's past the knee is off it" {
  set_time_limit(120s)
  tab = open_pull(plateau_pull(354.8))
  expect standing(tab) == "Enter a limit" and tab.texts(css(".map-key .yours")) == ["Your window"]
  tab.click("Whole pull")
  set_window(tab, 1, 15)
  expect window_span(tab) == "1–15" and badge(tab) == "Past the knee"
  expect tab.texts(css(".map-key .yours")) == ["Yours, off the map"]
}
