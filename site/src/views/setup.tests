import test_tabs { css, open_tab }
import ../rules/fixtures { brittle, ductile }
import ./helpers { card, enter, headline, open_specimen, open_with, retype, select, sums }

with test_tabs

test "halving the diameter quadruples the stresses, for that specimen alone" {
  tab = open_tab("/")
  tab.type("Rounding", "3")
  enter(tab, "Diameter", "5")
  expect tab.texts(css(".marker.offset")) == ["Yield 959 MPa"]
  open_specimen(tab, "Bar 2")
  expect tab.value("Diameter") == "10"
}

test "a length that no specimen has is refused" {
  tab = open_tab("/")
  enter(tab, "Diameter", each("0", "-3", ""))
  expect tab.has_text(css(".toast"), "“Diameter” needs a length")
  expect tab.value("Diameter") == "10"
}

test "a half-entered length is read in the units that it was typed in" {
  tab = open_tab("/")
  tab.click("US")
  tab.type("Gauge length", "2")
  tab.click("SI")
  expect tab.value("Gauge length") == "50.8"
}

test "the verdict follows the limits, and its working names each one" {
  tab = open_with(ductile())
  expect headline(tab, :verdict) == "No verdict"
  enter(tab, "Yield at least", "380")
  enter(tab, "Stiffness at least", "101")
  select(tab, :verdict)
  expect card(tab, :verdict) == ["Fail", "on stiffness"]
  expect sums(tab) == ["380 MPa", "found 383.3 MPa", "Met", "101 GPa", "found 100.0 GPa", "Not met"]
  expect tab.texts(css(".answer.is-failed")) == ["Not met"]
  enter(tab, "Stiffness at least", "")
  expect headline(tab, :verdict) == "Pass"
}

test "a limit on a yield that doesn't exist gives no verdict" {
  tab = open_with(brittle(), limit: ("Peak at least", "250"))
  expect headline(tab, :verdict) == "Pass"
  enter(tab, "Yield at least", "1")
  expect card(tab, :verdict) == ["No verdict", "no offset yield"]
}

test "no units or rounding change a verdict that hangs by a hair" {
  set_time_limit(120s)
  (limit, verdict) = each(("383.33332", "Pass"), ("383.33334", "Fail"))
  tab = open_with(ductile(), limit: ("Yield at least", limit))
  tab.click("Pin this one")
  saved = tab.stored(:local, "bench")
  for system in ["US", "SI"] {
    tab.click(system)
    for digits in 2..=6 {
      tab.type("Rounding", "{digits}")
      tab.press_in("Yield at least", "enter")
      tab.press_in("Width", "enter")
      expect headline(tab, :verdict) == verdict
      expect tab.texts(css(".outcome b, .votes li")) == [verdict, verdict, "{verdict} 6"]
    }
  }

  expect saved is not none and tab.stored(:local, "bench") == saved
}

test "an exact tie in US units passes" {
  tab = open_tab("/")
  tab.click("US")
  tab.click("Paste readings")
  retype(tab, "lbf in\n0 0\n1000 0.001\n2000 0.002\n3000 0.003\n6300 0.1")
  tab.click("Work it out")
  tab.click("Flat")
  enter(tab, "Width", "0.3")
  enter(tab, "Thickness", "0.3")
  enter(tab, "Peak at least", "70")
  expect (headline(tab, :peak), headline(tab, :verdict)) == ("70.00 ksi", "Pass")
}

test "the offset can be changed, within reason" {
  tab = open_with(ductile())
  enter(tab, "Yield offset", "0.1")
  expect headline(tab, :offset_yield) == "367.6 MPa"
  enter(tab, "Yield offset", "0")
  enter(tab, "Yield at most", "-5")
  expect (tab.value("Yield offset"), tab.value("Yield at most")) == ("0.1", "")
  expect tab.count(css(".toast")) == 2
}
