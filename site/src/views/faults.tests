// How the page points out a spike, a dropout or a slip, and what each does to the figures.
import test_tabs { BrowserTab, css }
import ../rules/curve { Curve }
import ../rules/fixtures { bowed, plateau_pull, slipped, sound_pull, specimen_of }
import ./helpers {
  count_dots, download, enter, figures, headline, judged_elongation, open_pull, open_with, select,
  set_window, tells, window_span,
}

with test_tabs

test "a sound pull gets no warning" {
  tab = open_pull(sound_pull(), limit: ("Yield at least", "395"))
  expect figures(tab) == ["200.0 GPa", "413.6 MPa", "450.0 MPa", "Pass"]
  expect tab.count(css(".fault")) == 0
}

test "a glitch that decides the verdict is pointed out, until it's excluded" {
  var pairs = Curve(bowed()).points.map(point => (point.strain * 100.0, point.stress))
  pairs.insert(8, (2.0, 900.0))

  // Without a second reading after it, the spike would look just like a break.
  pairs.push((6.0, 640.0))
  tab = open_with(specimen_of(pairs), limit: ("Peak at least", "700"))
  expect headline(tab, :verdict) == "Pass"
    and tab.has_text(css(".fault"), "At reading 9 the force leaps")
  tab.click("Show it")
  tab.click(css(".arithmetic button"))
  expect headline(tab, :verdict) == "Fail" and tab.count(css(".fault")) == 0
}

test "a spike is pointed out, even if it's over twice the peak or lasts for two readings" {
  (stress, length) = each((1000.0, 1), (600.0, 2))
  spike = List.filled(length, (5.1, stress))
  tab = open_pull(
    sound_pull() + spike + [(5.2, 450.0), (6.0, 445.0)],
    limit: ("Yield at least", "395"),
  )
  enter(tab, "Peak at least", "500")
  expect headline(tab, :verdict) == "Pass"
  expect tab.texts(css(".fault"))
    == ["At reading 26 the force leaps and comes straight back, so it may be a glitch. Show it"]
}

test "a forward slip is pointed out on the page and in the download, and changes no figure" {
  (jump, strength, verdict) = each((0.25, "256.0 MPa", "Fail"), (0.1, "410.2 MPa", "Pass"))
  tab = open_pull(slipped(sound_pull(), 13, jump), limit: ("Yield at least", "395"))
  expect figures(tab) == ["200.0 GPa", strength, "450.0 MPa", verdict]
  warning = "At reading 14 the extension jumps forward under load, so the gauge may have slipped."
  expect tab.texts(css(".fault")) == ["{warning} Show it"]
  expect tab.is_visible("25 readings, 0 excluded") and count_dots(tab, ".excluded") == 0
  tab.click("Show it")
  expect tab.texts(css(".sums dt")) == ["Extension", "Strain"]
  expect tab.has_text(css(".step.step-strain"), "at reading 14")
  expect download(tab).lines().last() == warning
}

// It has an elongation of 19.8%.
fn the_pull() -> List<(F64, F64)> { plateau_pull(354.8) }

fn points_out(tab: BrowserTab, reading: Int) -> Bool {
  tab.texts(css(".fault")) == [
    "At reading {reading} the extension jumps backward under load, so the gauge may have slipped. Show it",
  ]
}

test "a jump back in necking or at the last reading leaves no elongation, until it's measured" {
  set_time_limit(120s)
  (pull, reading) =
    each((slipped(the_pull(), 15, -10.0), 16), (the_pull()[..17] + [(0.0, 420.0), (0.0, 0.0)], 18))
  tab = open_pull(pull, limit: ("Elongation at least", "19"))
  expect points_out(tab, reading)
  expect judged_elongation(tab) == ["No figure", "the gauge slips", "No verdict"]
  expect figures(tab)[..3] == ["200.0 GPa", "354.8 MPa", "500.0 MPa"]
  enter(tab, "Final gauge length", "120")
  expect judged_elongation(tab) == ["20.00%", "measured", "Pass"]
}

test "one wild extension near the break leaves no elongation, until it's excluded" {
  set_time_limit(120s)
  tab = open_pull(
    the_pull()[..16] + [(50.0, 440.0)] + the_pull()[16..],
    limit: ("Elongation at least", "22"),
  )
  expect points_out(tab, 18)
  expect judged_elongation(tab) == ["No figure", "the gauge slips", "No verdict"]
  tab.click("Show it")
  expect tab.has_text(css(".step.step-strain"), "at reading 18")
  tab.click("Exclude reading 17")
  expect tab.count(css(".fault")) == 0
  expect judged_elongation(tab) == ["19.80%", "at reading 18", "Fail"]
}

test "a gauge that drops off after the break, or springs back in an unloading, hasn't slipped" {
  set_time_limit(120s)
  unloading: List<(F64, F64)> = [
    (4.98, 420.0), (4.96, 380.0), (4.94, 340.0), (4.96, 380.0), (4.98, 420.0), (5.01, 460.0),
  ]
  (pull, last) = each(
    (the_pull()[..17] + [(0.0, 0.0)], 17),
    (the_pull()[..14] + unloading + the_pull()[14..], 23),
  )
  tab = open_pull(pull, limit: ("Elongation at least", "22"))
  expect tab.count(css(".fault")) == 0
  expect judged_elongation(tab) == ["19.80%", "at reading {last}", "Fail"]
}

test "the warning names the first fault and counts the rest, but the elongation blames the slip" {
  set_time_limit(120s)
  var pull = slipped(the_pull(), 15, -10.0)
  pull[5].1 = 0.0
  tab = open_pull(pull, limit: ("Elongation at least", "19"))
  set_window(tab, 1, 5)
  warning = "At reading 6 the force drops and comes straight back, so the signal may have cut out. "
    + "It's the first of 2 odd readings."
  expect window_span(tab) == "1–5" and tab.texts(css(".fault")) == ["{warning} Show it"]
  expect download(tab).ends_with("\n{warning}\n")
  select(tab, :elongation)
  expect tells(tab, "the gauge may have slipped at reading 16,")
  expect judged_elongation(tab) == ["No figure", "the gauge slips", "No verdict"]
  tab.click("Exclude reading 6")
  expect points_out(tab, 16)
}
