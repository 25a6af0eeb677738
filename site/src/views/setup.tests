import test_tabs { css, open_tab }

with test_tabs

test "halving the diameter quadruples the stresses, for that specimen alone" {
  tab = open_tab("/")
  tab.type("Rounding", "3")
  tab.type("Diameter", "5")
  tab.press("enter")
  expect tab.texts(css(".marker.offset")) == ["Yield 959 MPa"]
  tab.click(css(".specimens button", text: "Bar 2"))
  expect tab.value("Diameter") == "10"
}

test "a length that no specimen has is refused" {
  tab = open_tab("/")
  tab.type("Diameter", each("0", "-3", ""))
  tab.press("enter")
  expect tab.has_text(css(".toast"), "“Diameter” needs a length")
  expect tab.value("Diameter") == "10"
}

test "a half-entered length is read in the units that it was typed in" {
  tab = open_tab("/")
  tab.click("US")
  tab.type("Gauge length", "2")
  tab.click("SI")
  expect tab.value("Gauge length") == "50.8"
}
