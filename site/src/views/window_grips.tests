import test_tabs { BrowserTab, css }
import ../rules/fixtures { ductile }
import ./helpers { headline, open_with, path_of, window_span }

with test_tabs

// Where a reading is drawn, in pixels. Readings are counted from 1.
fn place_of(tab: BrowserTab, number: Int) -> (F64, F64) {
  dot = path_of(tab, ".traces .dots.curve")
    .replace("h0", "")
    .split('M')
    .map(part => Text(part))[number]
  percents = dot.words().map(word => word.to_float() else panic("that isn't a place"))
  box = tab.bounding_box(css(".grips"))
  (percents[0] / 100.0 * box.width, percents[1] / 100.0 * box.height)
}

fn point_to(tab: BrowserTab, number: Int) {
  (x, y) = place_of(tab, number)
  tab.point_at(css(".grips"), x, y)
}

fn drag(tab: BrowserTab, from: Int, to: Int) {
  point_to(tab, from)
  tab.pointer_down()
  point_to(tab, to)
}

test "the results follow a drag, which is one step to undo" {
  tab = open_with(ductile())
  drag(tab, 8, 10)
  point_to(tab, 9)

  // For readings 2 to 9, the products add up to 1.25125 and the squares to 0.00001771875.
  expect (window_span(tab), headline(tab, :stiffness)) == ("2–9", "70.62 GPa")
  tab.pointer_up()
  point_to(tab, 5)
  expect window_span(tab) == "2–9"
  tab.click("Undo")
  expect window_span(tab) == "2–8"
}

test "the box slides the whole window, and the result is saved" {
  tab = open_with(ductile())
  drag(tab, 5, 4)
  tab.pointer_up()
  tab.reload()
  expect window_span(tab) == "1–7"
}

test "Escape abandons a drag" {
  tab = open_with(ductile())
  drag(tab, 2, 4)
  expect window_span(tab) == "4–8"
  tab.press("escape")
  point_to(tab, 5)
  tab.pointer_up()
  expect window_span(tab) == "2–8"
}

test "an interrupted touch abandons a drag" {
  tab = open_with(ductile())
  (from, to) = (place_of(tab, 2), place_of(tab, 4))
  tab.finger_down(css(".grips"), from.0, from.1)
  tab.finger_move(css(".grips"), to.0, to.1)
  expect window_span(tab) == "4–8"
  tab.cancel_touch()
  expect window_span(tab) == "2–8"
}

test "a click on a reading opens its stress, even inside the window" {
  tab = open_with(ductile())
  drag(tab, 5, 5)
  tab.pointer_up()
  expect tab.texts(css(".answer")) == ["2000 N", "10.00 mm²", "200.0 MPa"]
  expect window_span(tab) == "2–8"
}
