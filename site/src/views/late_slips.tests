// What the page makes of a gauge that jumps back late in the pull.
import test_tabs { BrowserTab, css }
import ../rules/fixtures { plateau_pull, slipped }
import ./helpers { enter, figures, judged_elongation, open_pull }

with test_tabs

// It has an elongation of 19.8%.
fn the_pull() -> List<(F64, F64)> { plateau_pull(354.8) }

fn points_out(tab: BrowserTab, reading: Int) -> Bool {
  tab.texts(css(".fault")) == [
    "At reading {reading} the extension jumps backward under load, so the gauge may have slipped. Show it",
  ]
}

test "a jump back in necking or at the last reading leaves no elongation, until it's measured" {
  set_time_limit(120s)
  (pull, reading) =
    each((slipped(the_pull(), 15, -10.0), 16), (the_pull()[..17] + [(0.0, 420.0), (0.0, 0.0)], 18))
  tab = open_pull(pull, limit: ("Elongation at least", "19"))
  expect points_out(tab, reading)
  expect judged_elongation(tab) == ["No figure", "the gauge slips", "No verdict"]
  expect figures(tab)[..3] == ["200.0 GPa", "354.8 MPa", "500.0 MPa"]
  enter(tab, "Final gauge length", "120")
  expect judged_elongation(tab) == ["20.00%", "measured", "Pass"]
}

test "one wild extension near the break leaves no elongation, until it's excluded" {
  set_time_limit(120s)
  tab = open_pull(
    the_pull()[..16] + [(50.0, 440.0)] + the_pull()[16..],
    limit: ("Elongation at least", "22"),
  )
  expect points_out(tab, 18)
  expect judged_elongation(tab) == ["No figure", "the gauge slips", "No verdict"]
  tab.click("Show it")
  expect tab.has_text(css(".step.step-strain"), "at reading 18")
  tab.click("Exclude reading 17")
  expect tab.count(css(".fault")) == 0
  expect judged_elongation(tab) == ["19.80%", "at reading 18", "Fail"]
}

test "a gauge that drops off after the break, or springs back in an unloading, hasn't slipped" {
  set_time_limit(120s)
  unloading: List<(F64, F64)> = [
    (4.98, 420.0), (4.96, 380.0), (4.94, 340.0), (4.96, 380.0), (4.98, 420.0), (5.01, 460.0),
  ]
  (pull, last) = each(
    (the_pull()[..17] + [(0.0, 0.0)], 17),
    (the_pull()[..14] + unloading + the_pull()[14..], 23),
  )
  tab = open_pull(pull, limit: ("Elongation at least", "22"))
  expect tab.count(css(".fault")) == 0
  expect judged_elongation(tab) == ["19.80%", "at reading {last}", "Fail"]
}
