import test_tabs { css }
import ../rules/fixtures { bowed, ductile, plateau_pull }
import ./helpers {
  add_sister, enter, headline, open_pull, open_with, outcomes, path_of, set_window, window_span,
}

with test_tabs

test "a pin keeps its line as the window moves, and is judged by the latest limits" {
  tab = open_with(bowed())
  (line, place) = (path_of(tab, ".traces .offset .core"), tab.attribute(css(".sight"), "style"))
  tab.click("Pin this one")
  expect tab.is_disabled("Pin this one")
  tab.click("Highest 568.4 MPa")
  expect path_of(tab, ".traces .pinned") == line and path_of(tab, ".traces .offset .core") != line
  expect tab.attribute(css(".cells .flag"), "style") == place
  tab.click("Pin this one")
  enter(tab, "Yield at least", "567.5")
  expect tab.texts(css(".pins .name")) == ["A 1–5", "B 2–6"]
  expect outcomes(tab, "pins") == ["566.7 MPa Fail", "568.4 MPa Pass"]
  tab.click("Unpin A")
  tab.reload()
  expect tab.texts(css(".pins .name")) == ["B 2–6"]
}

test "recalling a pin brings back its window and its exclusions" {
  tab = open_with(ductile())
  tab.click("Exclude reading 9")
  tab.click("Pin this one")
  tab.click("Restore all")
  tab.press_in("First reading", "right")
  expect outcomes(tab, "pins") == ["380.8 MPa No verdict"]
  tab.click(css(".pins .plain"))
  expect (window_span(tab), headline(tab, :offset_yield)) == ("2–8", "380.8 MPa")
}

test "a pin follows the latest dimensions and offset, and a sister the offset alone" {
  tab = open_with(ductile())
  add_sister(tab, ductile())
  tab.click("Pin this one")
  enter(tab, "Width", "10")
  enter(tab, "Yield offset", "0.1")
  expect outcomes(tab, "pins") == ["183.8 MPa No verdict"]
  expect outcomes(tab, "specimens") == ["367.6 MPa No verdict", "183.8 MPa No verdict"]
}

test "there's room for eight pins, and a letter that's freed is used again" {
  set_time_limit(120s)
  tab = open_pull(plateau_pull(354.8))
  for first in 1..=8 {
    set_window(tab, first, 11)
    tab.click("Pin this one")
  }

  set_window(tab, 9, 11)
  expect window_span(tab) == "9–11" and tab.is_disabled("Pin this one")
  tab.click("Unpin C")
  tab.click("Pin this one")
  expect tab.texts(css(".pins .name"))
    == ["A 1–11", "B 2–11", "D 4–11", "E 5–11", "F 6–11", "G 7–11", "H 8–11", "C 9–11"]
  expect outcomes(tab, "pins") == List.filled(8, Text("354.8 MPa No verdict"))
}
