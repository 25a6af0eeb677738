import test_tabs { css }
import ../rules/curve { Curve }
import ../rules/fixtures { bowed, ductile, specimen_of }
import ./helpers { add_sister, headline, open_specimen, open_with, outcomes, path_of, window_span }

with test_tabs

test "sisters share their limits, and each keeps its own window" {
  tab = open_with(ductile(), limit: ("Yield at least", "400"))
  add_sister(tab, bowed())
  tab.click("Highest 568.4 MPa")
  open_specimen(tab, "Specimen 1")
  expect outcomes(tab, "specimens") == ["383.3 MPa Fail", "568.4 MPa Pass"]
  expect (window_span(tab), headline(tab, :verdict)) == ("2–8", "Fail")
}

test "a sister that differs only in its slack lies exactly on the curve" {
  tab = open_with(ductile())
  looser = Curve(ductile()).points.map(point => (point.strain * 100.0 + 0.25, point.stress))
  add_sister(tab, specimen_of(looser))
  expect path_of(tab, ".traces .sister-0 .core") == path_of(tab, ".traces .curve .core")
  tab.click("Overlay Specimen 1")
  expect tab.count(css(".traces .sister-0")) == 0
}
