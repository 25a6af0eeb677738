// What the page makes of a pull whose elastic rise is too rough or too short to be plausible.
import test_tabs { css }
import ../rules/fixtures { coarse_rise, even_rise, hardened, jittery_rise, specimen_of }
import ./helpers {
  badge, enter, headline, open_and_paste, open_with, set_window, standing, votes, window_span,
}

with test_tabs

test "the hardening after a rough or short rise isn't plausible, and passes nothing" {
  set_time_limit(120s)
  (rise, strength) =
    each((coarse_rise(), "250.6 MPa"), (jittery_rise(), "250.5 MPa"), (even_rise(4), "250.5 MPa"))
  tab = open_with(specimen_of(hardened(rise)), limit: ("Yield at least", "300"))
  expect headline(tab, :verdict) == "Fail" and standing(tab) == "No window is plausible"
  set_window(tab, 1, rise.size)
  expect (headline(tab, :offset_yield), headline(tab, :elongation)) == (strength, "37.75%")
}

test "an even rise fails in every window, even if it has only six readings" {
  set_time_limit(120s)
  (count, failed) = each((6, "Fail 3"), (49, "Fail 780"))
  tab = open_with(specimen_of(hardened(even_rise(count))), limit: ("Yield at least", "300"))
  expect headline(tab, :verdict) == "Fail"
    and standing(tab) == "The fail survives"
    and votes(tab) == [failed]
  expect headline(tab, :offset_yield) == "250.5 MPa"
}

test "a pull with no straight stretch doesn't open on a line up to its peak" {
  pull = coarse_rise() + [
    (0.3, 250.0), (1.0, 300.0), (3.0, 340.0), (6.0, 360.0), (12.0, 370.0), (18.0, 350.0),
    (19.0, 0.0),
  ]
  tab = open_with(specimen_of(pull), limit: ("Yield at least", "300"))
  expect headline(tab, :verdict) == "Fail" and standing(tab) == "No window is plausible"
  set_window(tab, 1, 49)
  expect headline(tab, :offset_yield) == "252.0 MPa"
}

test "a long rise from a coarse gauge is plausible only by the lenient standard, and fails" {
  set_time_limit(120s)
  rise = List.filled_by(241, at => (F64((at + 10) / 20) / 100.0, F64(at)))
  tab = open_and_paste(specimen_of(hardened(rise)))
  enter(tab, "Yield at least", "300")
  expect window_span(tab) == "25–233" and badge(tab) == "Not straight"
  expect headline(tab, :offset_yield) == "250.6 MPa" and headline(tab, :verdict) == "Fail"
  expect standing(tab) == "No sampled window is plausible"
  tab.click("Usual standard")
  tab.click("Lenient")
  expect window_span(tab) == "25–233" and badge(tab) == "Plausible"
  expect tab.texts(css(".plausibility li"))[1] == "ends by the knee, at reading 242"
  expect standing(tab) == "The sampled windows agree" and votes(tab) == ["Fail 1,193"]
}
