import test_tabs { css, open_tab }

with test_tabs

test "the page opens on a borderline curve, whose peak is in the whole pull" {
  tab = open_tab("/")
  tab.type("Rounding", "3")
  expect tab.texts(css(".marker")) == ["Yield 240 MPa"]
  tab.click("Whole pull")
  expect tab.texts(css(".marker")) == ["Yield 240 MPa", "Peak 566 MPa"]
  tab.click("US")
  expect tab.texts(css(".marker")) == ["Yield 34.8 ksi", "Peak 82.1 ksi"]
}
