// Verdicts on elongation and reduction of area.
import test_tabs { BrowserTab, css }
import ../rules/fixtures { necked_pull, paused_break, slipped, stalled }
import ./helpers { card, count_dots, enter, figures, headline, open_judged, open_pull, select }

with test_tabs

fn open_limited(pull: [(F64, F64)], least: Str) -> BrowserTab {
  tab = open_pull(pull)
  enter(tab, "Elongation at least", least)
  tab
}

// The elongation, its caption and the verdict.
fn judged(tab: BrowserTab) -> List<Text> { card(tab, :elongation) + [headline(tab, :verdict)] }

fn votes(tab: BrowserTab) -> List<Text> { tab.texts(css(".votes li")) }

test "20% meets a limit of 20 and not 20.01, in every window, with any slack and in either units" {
  set_time_limit(120s)
  tab = open_pull(slipped(necked_pull(), 0, each(0.0, 0.05)))
  expect figures(tab) == ["200.0 GPa", "413.6 MPa", "500.0 MPa", "No verdict"]
  for system in ["SI", "US"] {
    tab.click(system)
    for (limit, verdict) in [("20", "Pass"), ("20.01", "Fail")] {
      enter(tab, "Elongation at least", limit)
      expect judged(tab) == ["20.00%", "at reading 17", verdict] and votes(tab) == ["{verdict} 28"]
    }
  }
}

test "a bar that snaps while it's straight has 0%, and fails" {
  tab = open_limited(necked_pull()[..11] + [(0.5, 0.0)], "20")
  expect judged(tab) == ["0%", "at reading 11", "Fail"]
  expect card(tab, :verdict) == ["Fail", "on elongation"]
}

test "a stopped gauge gives no verdict, but two readings alike aren't a stopped gauge" {
  set_time_limit(120s)
  (from, figure, mark, verdict) = each(
    (12, "0.3500%", "at least", "No verdict"),
    (14, "11.75%", "at least", "No verdict"),
    (16, "20.00%", "at reading 17", "Fail"),
  )
  tab = open_limited(stalled(necked_pull(), from), "21")
  expect judged(tab) == [figure, mark, verdict] and votes(tab) == ["{verdict} 28"]
}

test "a slip gives no verdict, until the pieces are measured" {
  tab = open_limited(slipped(necked_pull(), 6, 0.1), "20")
  expect tab.has_text(css(".fault"), "At reading 7 the extension jumps forward")
  expect card(tab, :verdict) == ["No verdict", "no elongation"]
  enter(tab, "Final gauge length", "121")
  expect judged(tab) == ["21.00%", "measured", "Pass"]
  select(tab, :verdict)
  expect tab.texts(css(".sums dd")) == ["20%", "found 21.00% (measured)", "Met"]
  expect count_dots(tab, ".lit") == 0
}

test "a spike gives no verdict, until it's excluded" {
  var pull = necked_pull()
  pull[13].1 = 560.0
  tab = open_limited(pull, "20")
  expect judged(tab) == ["No figure", "the force spikes", "No verdict"]
  tab.click("Exclude reading 14")
  expect judged(tab) == ["20.00%", "at reading 17", "Pass"]
}

test "the verdict's working marks a lower bound, and shows which side of its limit it's on" {
  tab = open_limited(stalled(necked_pull(), 14), "12")
  tab.type("Rounding", "2")
  select(tab, :verdict)
  expect card(tab, :verdict) == ["No verdict", "unsettled elongation"]
  expect tab.texts(css(".sums dd")) == ["12%", "found at least 11.8%", "Can't tell"]
  enter(tab, "Elongation at least", "11.75")
  expect tab.texts(css(".sums dd")) == ["11.75%", "found at least 11.75%", "Met"]
}

test "the reduction is held against its limit once the whole neck is measured" {
  set_time_limit(120s)
  tab = open_pull(necked_pull())
  enter(tab, "Reduction at least", "40")
  enter(tab, "Final width", "4")
  expect card(tab, :verdict) == ["No verdict", "no reduction of area"]
  for (thickness, figure, verdict) in [
    ("1.5", "40.00%", "Pass"), ("1.51", "39.60%", "Fail"), ("2.1", "16.00%", "Fail"),
  ] {
    enter(tab, "Final thickness", thickness)
    expect (headline(tab, :reduction), headline(tab, :verdict)) == (figure, verdict)
    expect votes(tab) == ["{verdict} 28"]
  }

  enter(tab, "Final width", "5")
  expect (headline(tab, :reduction), headline(tab, :verdict)) == ("No figure", "No verdict")
}

test "a doubtful yield doesn't make a missing reduction doubtful" {
  tab = open_judged(paused_break())
  enter(tab, "Reduction at least", "40")
  expect card(tab, :verdict) == ["No verdict", "no reduction of area"]
}

test "each limit on ductility has its own range, and isn't drawn as a stress" {
  set_time_limit(120s)
  (label, most) = each(("Elongation at least", 1000), ("Reduction at least", 100))
  tab = open_pull(necked_pull())
  enter(tab, label, "{most}")
  for refused in ["0", "0.009", "{most + 1}"] {
    enter(tab, label, refused)
    expect tab.value(label) == "{most}"
  }

  expect tab.screen().contains("“{label}” needs a figure from 0.01% to {most}%")
  enter(tab, label, "0.01")
  enter(tab, "Yield at least", "400")
  expect tab.value(label) == "0.01"
    and tab.texts(css(".limit-line")) == ["Yield at least 400.0 MPa"]
}
