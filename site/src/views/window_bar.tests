import test_tabs { css }
import ../rules/fixtures { ductile, plateau_pull }
import ./helpers { headline, open_pull, open_with, set_window, tells, window_span }

with test_tabs

test "the keys move the window, and Suggest brings back a plausible one" {
  tab = open_with(ductile())
  expect tab.texts(css(".window-bar > span")) == ["Readings 2–8", "R² 1.00000", "Plausible"]
  tab.press_in("Last reading", "right")
  expect tab.texts(css(".window-bar > span")) == ["Readings 2–9", "R² 0.89842", "Not straight"]
  tab.reload()
  expect tab.value("Last reading") == "9"
  tab.click("Suggest")
  expect tab.value("Last reading") == "8" and tab.is_disabled("Suggest")
}

test "Escape abandons a drag of the slider, even if the pointer moves on" {
  tab = open_with(ductile())
  box = tab.bounding_box("Last reading")
  tab.point_at("Last reading", box.width * 0.4, box.height / 2.0)
  tab.pointer_down()
  expect window_span(tab) != "2–8"
  tab.press("escape")
  tab.point_at("Last reading", box.width * 0.6, box.height / 2.0)
  tab.pointer_up()
  expect window_span(tab) == "2–8" and tab.value("Last reading") == "8"
  tab.press_in("Last reading", "right")
  expect window_span(tab) == "2–9"
}

test "the window keeps two readings" {
  tab = open_with(ductile())
  for _ in 0..9 { tab.press_in("First reading", "right") }
  expect window_span(tab) == "7–8" and tab.value("First reading") == "7"
  expect tab.is_visible("Under 5 readings")
}

test "a window on the falling part has no line, and the page says why" {
  tab = open_with(ductile())
  tab.click("Whole pull")
  set_window(tab, 11, 12)
  expect (headline(tab, :stiffness), headline(tab, :offset_yield)) == ("No line", "No yield")
  expect tells(tab, "stress doesn't rise with strain")
}

test "a window with one reading that counts has no line, and leaves the strain uncorrected" {
  set_time_limit(120s)
  tab = open_pull(plateau_pull(354.8))
  title = css(".chart .axis-bottom .axis-title")
  set_window(tab, 1, 2)
  expect tab.texts(title) == ["Strain less slack, %"]
  tab.click("Exclude reading 2")
  expect (headline(tab, :stiffness), headline(tab, :offset_yield)) == ("No line", "No yield")
  expect tells(tab, "because the window has fewer than two readings that count")
  expect tab.texts(title) == ["Uncorrected strain, %"]
}
