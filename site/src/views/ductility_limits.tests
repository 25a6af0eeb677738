// Verdicts on elongation and reduction of area.
import test_tabs { css }
import ../rules/fixtures { kinked, necked_pull, paused_break, slipped, specimen_of, stalled }
import ./helpers {
  add_sister, card, click_there, count_dots, enter, figures, headline, judged_elongation,
  kinked_map, open_pull, open_specimen, outcomes, point_at_window, select, standing, sums, votes,
}

with test_tabs

test "20% meets a limit of 20 and not 20.01, in every window, with any slack and in either units" {
  set_time_limit(120s)
  tab = open_pull(slipped(necked_pull(), 0, each(0.0, 0.05)))
  expect figures(tab) == ["200.0 GPa", "413.6 MPa", "500.0 MPa", "No verdict"]
  for system in ["SI", "US"] {
    tab.click(system)
    for (limit, verdict) in [("20", "Pass"), ("20.01", "Fail")] {
      enter(tab, "Elongation at least", limit)
      expect judged_elongation(tab) == ["20.00%", "at reading 17", verdict]
        and votes(tab) == ["{verdict} 28"]
    }
  }
}

test "a bar that snaps while it's straight has 0%, and fails" {
  tab = open_pull(necked_pull()[..11] + [(0.5, 0.0)], limit: ("Elongation at least", "20"))
  expect judged_elongation(tab) == ["0%", "at reading 11", "Fail"]
  expect card(tab, :verdict) == ["Fail", "on elongation"]
}

test "a stopped gauge gives no verdict, but two readings alike aren't a stopped gauge" {
  set_time_limit(120s)
  (from, figure, mark, verdict) = each(
    (12, "0.3500%", "at least", "No verdict"),
    (14, "11.75%", "at least", "No verdict"),
    (16, "20.00%", "at reading 17", "Fail"),
  )
  tab = open_pull(stalled(necked_pull(), from), limit: ("Elongation at least", "21"))
  expect judged_elongation(tab) == [figure, mark, verdict] and votes(tab) == ["{verdict} 28"]
}

test "a slip gives no verdict, until the pieces are measured" {
  tab = open_pull(slipped(necked_pull(), 6, 0.1), limit: ("Elongation at least", "20"))
  expect tab.has_text(css(".fault"), "At reading 7 the extension jumps forward")
  expect card(tab, :verdict) == ["No verdict", "no elongation"]
  enter(tab, "Final gauge length", "121")
  expect judged_elongation(tab) == ["21.00%", "measured", "Pass"]
  select(tab, :verdict)
  expect sums(tab) == ["20%", "found 21.00% (measured)", "Met"]
  expect count_dots(tab, ".lit") == 0
}

test "a spike gives no verdict, until it's excluded" {
  var pull = necked_pull()
  pull[13].1 = 560.0
  tab = open_pull(pull, limit: ("Elongation at least", "20"))
  expect judged_elongation(tab) == ["No figure", "the force spikes", "No verdict"]
  tab.click("Exclude reading 14")
  expect judged_elongation(tab) == ["20.00%", "at reading 17", "Pass"]
}

test "the verdict's working marks a lower bound, and shows which side of its limit it's on" {
  tab = open_pull(stalled(necked_pull(), 14), limit: ("Elongation at least", "12"))
  tab.type("Rounding", "2")
  select(tab, :verdict)
  expect card(tab, :verdict) == ["No verdict", "unsettled elongation"]
  expect sums(tab) == ["12%", "found at least 11.8%", "Can't tell"]
  enter(tab, "Elongation at least", "11.75")
  expect sums(tab) == ["11.75%", "found at least 11.75%", "Met"]
}

test "the reduction is held against its limit once the whole neck is measured" {
  set_time_limit(120s)
  tab = open_pull(necked_pull())
  enter(tab, "Reduction at least", "40")
  enter(tab, "Final width", "4")
  expect card(tab, :verdict) == ["No verdict", "no reduction of area"]
  for (thickness, figure, verdict) in [
    ("1.5", "40.00%", "Pass"), ("1.51", "39.60%", "Fail"), ("2.1", "16.00%", "Fail"),
  ] {
    enter(tab, "Final thickness", thickness)
    expect (headline(tab, :reduction), headline(tab, :verdict)) == (figure, verdict)
    expect votes(tab) == ["{verdict} 28"]
  }

  enter(tab, "Final width", "5")
  expect (headline(tab, :reduction), headline(tab, :verdict)) == ("No figure", "No verdict")
}

test "a doubtful yield doesn't make a missing reduction doubtful" {
  tab = open_pull(paused_break(), limit: ("Yield at least", "395"))
  enter(tab, "Reduction at least", "40")
  expect card(tab, :verdict) == ["No verdict", "no reduction of area"]
}

test "each limit on ductility has its own range, and isn't drawn as a stress" {
  set_time_limit(120s)
  (label, most) = each(("Elongation at least", 1000), ("Reduction at least", 100))
  tab = open_pull(necked_pull())
  enter(tab, label, "{most}")
  for refused in ["0", "0.009", "{most + 1}"] {
    enter(tab, label, refused)
    expect tab.value(label) == "{most}"
  }

  expect tab.screen().contains("“{label}” needs a figure from 0.01% to {most}%")
  enter(tab, label, "0.01")
  enter(tab, "Yield at least", "400")
  expect tab.value(label) == "0.01"
    and tab.texts(css(".limit-line")) == ["Yield at least 400.0 MPa"]
}

test "a lower bound passes or decides nothing, while a pin that has the break still fails" {
  set_time_limit(120s)
  tab = open_pull(necked_pull(), limit: ("Elongation at least", "21"))
  tab.click("Pin this one")
  tab.click("Exclude reading 18")
  expect judged_elongation(tab) == ["20.00%", "at least", "No verdict"]
  expect outcomes(tab, "specimens") == ["413.6 MPa · at least 20.00% No verdict"]
  expect outcomes(tab, "pins") == ["413.6 MPa · 20.00% Fail"]
  enter(tab, "Peak at least", "501")
  expect card(tab, :verdict) == ["Fail", "on peak strength"]
  enter(tab, "Peak at least", "")
  enter(tab, "Elongation at least", "20")
  expect judged_elongation(tab) == ["20.00%", "at least", "Pass"]
  enter(tab, "Elongation at least", "")
  expect tab.texts(css(".outcome")) == ["413.6 MPa No verdict", "413.6 MPa No verdict"]
}

test "a pin that keeps a spike has no elongation, and each sister goes by her own curve" {
  set_time_limit(120s)
  var pull = necked_pull()
  pull[13].1 = 560.0
  tab = open_pull(stalled(necked_pull(), 14), limit: ("Elongation at least", "20"))
  add_sister(tab, specimen_of(pull))
  tab.click("Pin this one")
  tab.click("Exclude reading 14")
  expect outcomes(tab, "pins") == ["413.6 MPa · No elongation No verdict"]
  expect outcomes(tab, "specimens")
    == ["413.6 MPa · at least 11.75% No verdict", "413.6 MPa · 20.00% Pass"]
}

test "a final gauge length decides for its own specimen's pins and windows, and not for a sister" {
  set_time_limit(120s)
  tab = open_pull(necked_pull(), limit: ("Elongation at least", "19"))
  add_sister(tab, specimen_of(necked_pull()))
  open_specimen(tab, "Specimen 1")
  tab.click("Pin this one")
  enter(tab, "Final gauge length", "118")
  expect judged_elongation(tab) == ["18.00%", "measured", "Fail"] and votes(tab) == ["Fail 28"]
  expect outcomes(tab, "pins") == ["413.6 MPa · 18.00% (measured) Fail"]
  for name in ["Specimen 2", "Specimen 1"] {
    open_specimen(tab, name)
    expect outcomes(tab, "specimens")
      == ["413.6 MPa · 18.00% (measured) Fail", "413.6 MPa · 20.00% Pass"]
  }

  enter(tab, "Final gauge length", "100")
  expect judged_elongation(tab) == ["0%", "measured", "Fail"]
  enter(tab, "Final gauge length", "99")
  expect judged_elongation(tab) == ["No figure", "check the lengths", "No verdict"]
  expect tab.value("Final gauge length") == "99"
  enter(tab, "Final gauge length", "")
  expect judged_elongation(tab) == ["20.00%", "at reading 17", "Pass"]
}

test "an elongation can depend on the line, until the pieces are measured" {
  set_time_limit(120s)
  tab = open_pull(kinked, limit: ("Elongation at least", "2.95"))
  expect point_at_window(tab, kinked_map, 1, 5) == "Readings 1–5 · 601.7 MPa · 3.000% · Pass"
  click_there(tab)
  expect judged_elongation(tab) == ["3.000%", "at reading 11", "Pass"]
  expect point_at_window(tab, kinked_map, 5, 9) == "Readings 5–9 · 603.4 MPa · 2.890% · Fail"
  click_there(tab)
  expect judged_elongation(tab) == ["2.890%", "at reading 11", "Fail"]
    and votes(tab) == ["Pass 1", "Fail 1"]
  expect standing(tab) == "It depends on the line"
  enter(tab, "Final gauge length", "103")
  expect judged_elongation(tab) == ["3.000%", "measured", "Pass"]
  expect point_at_window(tab, kinked_map, 1, 5)
    == "Readings 1–5 · 601.7 MPa · 3.000% (measured) · Pass"
  click_there(tab)
  expect standing(tab) == "The pass survives"
}

test "the map is dim near a limit on the curve's elongation, and ignores a measured figure" {
  set_time_limit(120s)
  tab = open_pull(kinked, limit: ("Elongation at least", "2.999"))
  expect tab.count(css(".cells .is-pass.shade-0, .cells .is-failed.shade-3")) == 2
  for (label, text) in [
    ("Final gauge length", "102.999"), ("Final width", "4"), ("Final thickness", "1.5"),
    ("Reduction at least", "40"), ("Stiffness at least", "99"),
  ] {
    enter(tab, label, text)
  }

  expect tab.count(css(".cells .is-pass.shade-0, .cells .is-pass.shade-3")) == 2
}
