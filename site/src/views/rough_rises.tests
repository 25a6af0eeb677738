// What the page makes of a pull whose elastic rise is too rough or too short to be plausible.
import test_tabs { BrowserTab }
import ../rules/fixtures { coarse_rise, even_rise, hardened, jittery_rise, specimen_of }
import ./helpers { headline, open_with, standing, votes }

with test_tabs

fn fit_up_to(tab: BrowserTab, last: Int) {
  tab.type("First reading", "1")
  tab.type("Last reading", "{last}")
}

test "the hardening after a rough or short rise isn't plausible, and passes nothing" {
  set_time_limit(120s)
  (rise, strength) =
    each((coarse_rise(), "250.6 MPa"), (jittery_rise(), "250.5 MPa"), (even_rise(4), "250.5 MPa"))
  tab = open_with(specimen_of(hardened(rise)), limit: ("Yield at least", "300"))
  expect headline(tab, :verdict) == "Fail" and standing(tab) == "No window is plausible"
  fit_up_to(tab, rise.size)
  expect (headline(tab, :offset_yield), headline(tab, :elongation)) == (strength, "37.75%")
}

test "an even rise fails in every window, even if it has only six readings" {
  set_time_limit(120s)
  (count, failed) = each((6, "Fail 3"), (49, "Fail 780"))
  tab = open_with(specimen_of(hardened(even_rise(count))), limit: ("Yield at least", "300"))
  expect headline(tab, :verdict) == "Fail"
    and standing(tab) == "The fail survives"
    and votes(tab) == [failed]
  expect headline(tab, :offset_yield) == "250.5 MPa"
}

test "a pull with no straight stretch doesn't open on a line up to its peak" {
  pull = coarse_rise() + [
    (0.3, 250.0), (1.0, 300.0), (3.0, 340.0), (6.0, 360.0), (12.0, 370.0), (18.0, 350.0),
    (19.0, 0.0),
  ]
  tab = open_with(specimen_of(pull), limit: ("Yield at least", "300"))
  expect headline(tab, :verdict) == "Fail" and standing(tab) == "No window is plausible"
  fit_up_to(tab, 49)
  expect headline(tab, :offset_yield) == "252.0 MPa"
}
