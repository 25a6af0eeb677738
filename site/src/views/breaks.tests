// What the page makes of the ways in which a pull can end.
import test_tabs { css }
import ../rules/fixtures { continued, ductile, paused_break, slow_break, straight_rise }
import ./helpers {
  add_sister, card, download, enter, figures, headline, open_pull, outcomes, select, standing, sums,
  tells, votes,
}

with test_tabs

test "a brittle break has no yield, however fast it was logged" {
  pull = each(slow_break(), continued(straight_rise(), 100, (0.0, -10.0)))
  tab = open_pull(pull, limit: ("Yield at least", "395"))
  expect figures(tab) == ["200.0 GPa", "No yield", "1000 MPa", "No verdict"]
  expect tells(tab, "The specimen broke or was unloaded after reading 11,")
  expect standing(tab) == "No window settles it"
}

test "a yield that comes before a slow break still counts" {
  necked =
    straight_rise() + [(0.52, 900.0), (1.0, 900.0), (5.0, 950.0), (8.0, 900.0), (10.0, 820.0)]
  tab = open_pull(continued(necked, 10, (0.001, -80.0)), limit: ("Yield at least", "395"))
  expect figures(tab) == ["200.0 GPa", "900.0 MPa", "1000 MPa", "Pass"]
  expect tab.texts(css(".use"))[15..] == [""] + List.filled(10, Text("After the break"))
}

test "a yield on a fall that one repeated force hides comes with a caution" {
  paused = continued(straight_rise(), 45, (0.0, -10.0)) + [(0.5, 550.0)]
  tab = open_pull(continued(paused, 55, (0.0, -10.0)), limit: ("Yield at least", "395"))
  expect figures(tab) == ["200.0 GPa", "600.0 MPa", "1000 MPa", "No verdict"]
  caution = "The force is already down from its peak at reading 11. If the specimen was breaking "
    + "or being unloaded, this isn't a yield, so exclude the readings of that fall."
  expect tells(tab, caution)
  expect download(tab).contains(caution)
}

test "a brittle bar doesn't pass because one force was logged twice as it broke" {
  tab = open_pull(paused_break(), limit: ("Yield at least", "395"))
  expect figures(tab) == ["200.0 GPa", "600.0 MPa", "1000 MPa", "No verdict"]
  expect tab.texts(css(".use"))[13..] == ["", "After the break", "After the break"]
  expect standing(tab) == "No window settles it" and votes(tab) == ["No verdict 28"]
}

test "a doubtful yield keeps its working, says why, and is marked wherever it's shown" {
  tab = open_pull(paused_break(), limit: ("Yield at least", "395"))
  why =
    "The curve doesn't go on for another 0.5% of strain after reading 13, so this yield is doubtful"
  expect card(tab, :offset_yield) == ["600.0 MPa", "doubtful"]
  expect tells(tab, why) and tab.texts(css(".answer")).last() == "600.0 MPa"
  expect tab.texts(css(".marker.offset")) == ["Yield 600.0 MPa (doubtful)"]
  expect tab.texts(css(".extremes b")) == ["600.0 MPa (doubtful)", "600.0 MPa (doubtful)"]
  select(tab, :verdict)
  expect card(tab, :verdict) == ["No verdict", "doubtful offset yield"]
  expect sums(tab) == ["395 MPa", "found 600.0 MPa (doubtful)", "Can't tell"]
  report = download(tab)
  expect report.contains("Offset yield: 600.0 MPa (doubtful)") and report.contains(why)
  expect report.contains("Verdict: No verdict")
  tab.resize(360, 800)
  expect tab.is_visible("doubtful")
}

test "a doubtful yield decides nothing on a pin or a sister, but other limits still do" {
  set_time_limit(120s)
  tab = open_pull(paused_break(), limit: ("Yield at least", "395"))
  tab.click("Pin this one")
  expect outcomes(tab, "pins") == ["600.0 MPa (doubtful) No verdict"]
  for (field, limit, verdict) in [
    ("Yield at least", "700", "No verdict"),
    ("Peak at least", "1001", "Fail"),
    ("Peak at least", "900", "No verdict"),
    ("Yield at least", "", "Pass"),
    ("Yield at most", "500", "No verdict"),
  ] {
    enter(tab, field, limit)
    expect headline(tab, :verdict) == verdict and votes(tab) == ["{verdict} 28"]
    expect outcomes(tab, "pins") == ["600.0 MPa (doubtful) {verdict}"]
  }

  add_sister(tab, ductile())
  enter(tab, "Peak at least", "")
  expect outcomes(tab, "specimens") == ["600.0 MPa (doubtful) No verdict", "383.3 MPa Pass"]
}

test "a yield after the peak counts while the curve goes on, and a pin goes by its own exclusions" {
  tab = open_pull(
    straight_rise() + [(0.52, 900.0), (0.7, 900.0), (1.2, 900.0)],
    limit: ("Yield at least", "395"),
  )
  expect figures(tab) == ["200.0 GPa", "900.0 MPa", "1000 MPa", "Pass"]
  expect tells(tab, "Reading 12 is above it and reading 13 isn't")
  expect tells(tab, "already down from its peak")
  expect not tab.screen().contains("doubtful")
  tab.click("Pin this one")
  tab.click("Exclude reading 14")
  expect figures(tab) == ["200.0 GPa", "900.0 MPa", "1000 MPa", "No verdict"]
  expect tab.texts(css(".outcome")) == ["900.0 MPa (doubtful) No verdict", "900.0 MPa Pass"]
}

test "a slight fall at the last reading isn't a break" {
  tab = open_pull(straight_rise() + [(0.5, 999.0)], limit: ("Yield at least", "395"))
  expect figures(tab) == ["200.0 GPa", "No yield", "1000 MPa", "No verdict"]
  expect tells(tab, "The readings stop at reading 12,")
}
