// Verdicts while "Round before judging" is ticked.
import test_tabs { BrowserTab, css, open_tab }
import ../rules/fixtures { kinked, paused_break, plateau_pull, specimen_of }
import ../words/working { Step }
import ./helpers {
  add_sister, as_text, card, click_there, download, enter, figures, headline, kinked_map, open_pull,
  open_specimen, open_with, outcomes, paste, point_at_window, select, standing, sums, tells, votes,
}

with test_tabs

const box = "Round before judging"

// The verdict with the box clear, and then with it ticked.
fn either_way(tab: BrowserTab) -> (Text, Text) {
  expect not tab.is_checked(box)
  clear = headline(tab, :verdict)
  tab.click(box)
  (clear, headline(tab, :verdict))
}

test "354.8 MPa meets 355 once it's rounded, in every window, until that's undone" {
  set_time_limit(120s)
  tab = open_pull(plateau_pull(354.8), limit: ("Yield at least", "355"))
  select(tab, :verdict)
  expect card(tab, :verdict) == ["Fail", "on offset yield"] and votes(tab) == ["Fail 28"]
  expect tab.is_visible("Rounded for display only")
  tab.click(box)
  expect card(tab, :verdict) == ["Pass", "every limit is met", "rounded"]
  expect figures(tab) == ["200.0 GPa", "354.8 MPa", "500.0 MPa", "Pass"]
    and votes(tab) == ["Pass 28"]
  found = "found 354.8 MPa, rounded to 355 MPa in steps of 1 MPa"
  expect sums(tab) == ["355 MPa", found, "Met"]
  expect tells(tab, "Rounded figures were judged")
  expect not tab.is_visible("Rounded for display only")
  tab.press("ctrl+z")
  expect not tab.is_checked(box) and tab.value("Yield at least") == "355"
  expect card(tab, :verdict) == ["Fail", "on offset yield"] and votes(tab) == ["Fail 28"]
  tab.click("Redo")
  text = download(tab)
  expect text.contains("\nOffset yield: 354.8 MPa (") and text.contains("\nVerdict: Pass (")
  expect text.contains("Rounded figures were judged")
  expect text.contains("\n  Yield at least: 355 MPa | {found} | Met\n")
  expect text.contains("\nThe pass survives (")
}

test "rounding can fail a yield" {
  set_time_limit(120s)
  tab = open_pull(plateau_pull(354.8), limit: ("Yield at most", "354.9"))
  expect either_way(tab) == ("Pass", "Fail")
}

test "a peak is rounded too" {
  set_time_limit(120s)
  var pull = plateau_pull(354.8)
  pull[14].1 = 509.9
  tab = open_pull(pull, limit: ("Peak at least", "510"))
  expect either_way(tab) == ("Fail", "Pass") and headline(tab, :peak) == "509.9 MPa"
}

test "stiffness isn't rounded" {
  set_time_limit(120s)
  tab = open_pull(plateau_pull(354.8), limit: ("Stiffness at least", "200"))
  select(tab, :verdict)
  enter(tab, "Gauge length", "99.9")
  expect either_way(tab) == ("Fail", "Fail")
  expect sums(tab) == ["200 GPa", "found 199.8 GPa, not rounded", "Not met"]
}

test "against a limit in ksi, 59.99 ksi is judged as 60.0" {
  set_time_limit(120s)
  tab = open_tab("/")
  tab.click("US")
  paste(tab, as_text(specimen_of(plateau_pull(413.6))))
  for (label, inches) in [
    ("Width", "0.19685"), ("Thickness", "0.07874"), ("Gauge length", "3.937"),
  ] {
    tab.type(css("dialog [aria-label='{label}']"), inches)
  }

  tab.click("Work it out")
  enter(tab, "Yield at least", "60")
  expect either_way(tab) == ("Fail", "Pass") and headline(tab, :offset_yield) == "59.99 ksi"
  select(tab, :verdict)
  expect sums(tab) == ["60 ksi", "found 59.99 ksi, rounded to 60.0 ksi in steps of 0.1 ksi", "Met"]
}

// In the other unit's steps, 413.4 MPa would be 413, and 354.4 MPa would be 51.4 ksi, or 354.39
// MPa.
test "the step goes by the limit, whichever units are on show when the box is ticked or later" {
  set_time_limit(120s)
  (plateau, entered_in, limit, verdict, rounded) =
    each((413.4, "US", "60", "Pass", "60.0 ksi"), (354.4, "SI", "354.2", "Fail", "354 MPa"))
  tab = open_pull(plateau_pull(plateau))
  tab.click(entered_in)
  enter(tab, "Yield at least", limit)
  tab.click(each("SI", "US"))
  tab.click(box)
  tab.reload()
  select(tab, :verdict)
  saved = tab.stored(:local, "bench")
  for (system, digits) in [("US", "2"), ("SI", "6")] {
    tab.click(system)
    tab.type("Rounding", digits)
    tab.press_in("Yield at least", "enter")
    expect headline(tab, :verdict) == verdict and votes(tab) == ["{verdict} 28"]
    expect sums(tab)[1].contains("rounded to {rounded} ")
  }

  expect tab.stored(:local, "bench") == saved
}

test "a lower bound is rounded, and stays a lower bound" {
  set_time_limit(120s)
  tab = open_pull(plateau_pull(354.8), limit: ("Elongation at least", "20"))
  select(tab, :verdict)
  tab.click(box)
  expect sums(tab) == ["20%", "found 19.80%, rounded to 20.0% in steps of 0.5%", "Met"]
  tab.click("Exclude reading 18")
  select(tab, :verdict)
  found = "found at least 19.80%, rounded to at least 20.0% in steps of 0.5%"
  expect card(tab, :elongation) == ["19.80%", "at least"] and sums(tab) == ["20%", found, "Met"]
  expect headline(tab, :verdict) == "Pass"
  enter(tab, "Elongation at least", "20.5")
  expect card(tab, :verdict) == ["No verdict", "unsettled elongation", "rounded"]
  expect sums(tab) == ["20.5%", found, "Can't tell"]
}

test "a doubtful yield stays doubtful" {
  set_time_limit(120s)
  tab = open_pull(paused_break(), limit: ("Yield at least", "395"))
  expect either_way(tab) == ("No verdict", "No verdict")
  select(tab, :verdict)
  expect card(tab, :verdict) == ["No verdict", "doubtful offset yield", "rounded"]
  expect sums(tab)[1]
    == "found 600.0 MPa (doubtful), rounded to 600 MPa (doubtful) in steps of 1 MPa"
}

test "an elongation that's halfway goes to the even number of steps" {
  set_time_limit(120s)
  tab = open_pull(plateau_pull(354.8), limit: ("Elongation at least", "20"))
  select(tab, :verdict)
  tab.click(box)
  for (limit, length, found, rounded, verdict) in [
    ("20", "119.75", "19.75%", "20.0%", "Pass"),
    ("20", "119.74", "19.74%", "19.5%", "Fail"),
    ("20.5", "120.25", "20.25%", "20.0%", "Fail"),
    ("20.5", "120.26", "20.26%", "20.5%", "Pass"),
  ] {
    enter(tab, "Elongation at least", limit)
    enter(tab, "Final gauge length", length)
    expect sums(tab)[1]
      == "found {found} (measured), rounded to {rounded} (measured) in steps of 0.5%"
    expect (headline(tab, :elongation), headline(tab, :verdict)) == (found, verdict)
  }
}

test "so does a reduction of area" {
  set_time_limit(120s)
  tab = open_pull(plateau_pull(354.8), limit: ("Reduction at least", "40"))
  select(tab, :verdict)
  tab.click(box)
  enter(tab, "Final width", "4")
  expect sums(tab) == ["40%", "found none", "Can't tell"]
  for (thickness, found) in [("1.5125", "39.50%"), ("1.4875", "40.50%")] {
    enter(tab, "Final thickness", thickness)
    expect sums(tab) == ["40%", "found {found}, rounded to 40% in steps of 1%", "Met"]
  }
}

test "the verdict's mark stays in sight at any width" {
  set_time_limit(120s)
  tab = open_tab("/")
  tab.click(box)
  for width in [320, 360, 800, 1000, 1260, 1380] {
    tab.resize(width, 800)
    expect tab.is_visible("rounded") and not tab.overflows_horizontally(css("html"))
  }
}

test "the map's cells, readout and extremes are judged as the open window is" {
  set_time_limit(120s)
  tab = open_with(specimen_of(kinked), limit: ("Elongation at least", "3"))
  expect standing(tab) == "It depends on the line"
  expect tab.count(css(".cells .is-failed, .histogram .is-failed, .extremes .is-failed")) == 3
  tab.click(box)
  expect standing(tab) == "The pass survives" and votes(tab) == ["Pass 2"]
  expect tab.count(css(".second-opinion .is-failed")) == 0

  // Both are now right on the limit, so both are dim.
  expect tab.count(css(".cells path")) == 1 and tab.count(css(".cells .is-pass.shade-0")) == 1
  select(tab, :verdict)
  expect point_at_window(tab, kinked_map, 1, 5) == "Readings 1–5 · 601.7 MPa · 3.000% · Pass"
  click_there(tab)
  expect sums(tab) == ["3%", "found 3.000%, rounded to 3.0% in steps of 0.5%", "Met"]
  expect point_at_window(tab, kinked_map, 5, 9) == "Readings 5–9 · 603.4 MPa · 2.890% · Pass"
  click_there(tab)
  expect sums(tab) == ["3%", "found 2.890%, rounded to 3.0% in steps of 0.5%", "Met"]
}

test "pins and sisters share the box, and it outlasts a reload" {
  set_time_limit(120s)
  tab = open_pull(plateau_pull(354.8), limit: ("Yield at least", "355"))
  select(tab, :verdict)
  tab.click("Pin this one")
  add_sister(tab, specimen_of(plateau_pull(354.8)))
  add_sister(tab, specimen_of(plateau_pull(354.4)))
  open_specimen(tab, "Specimen 1")
  expect tab.texts(css(".outcome b")) == ["Fail", "Fail", "Fail", "Fail"]
  tab.click(box)
  for _ in 0..2 {
    expect outcomes(tab, "specimens") == ["354.8 MPa Pass", "354.8 MPa Pass", "354.4 MPa Fail"]
    expect outcomes(tab, "pins") == ["354.8 MPa Pass"]
    tab.reload()
  }

  open_specimen(tab, "Specimen 3")
  select(tab, :verdict)
  expect tab.is_checked(box)
  expect sums(tab)
    == ["355 MPa", "found 354.4 MPa, rounded to 354 MPa in steps of 1 MPa", "Not met"]
}

test "the box stays clear in every other test, and in a new one" {
  set_time_limit(120s)
  tab = open_tab("/")
  tab.click(box)
  paste(tab, as_text(specimen_of(plateau_pull(354.8))))
  tab.click("Work it out")
  expect not tab.is_checked(box)
  tab.reload()
  for name in ["Slipping gauge", "Stopped too soon", "Specimen 1", "Borderline stainless"] {
    tab.type("Test", name)
    expect tab.is_checked(box) == (name == "Borderline stainless")
    expect tab.is_visible("rounded") == tab.is_checked(box)
  }
}

// What's shown of the readings, the figures and the windows, apart from their verdicts.
fn worked_out(tab: BrowserTab) -> List<Text> {
  windows = votes(tab).sum(vote => vote.cut_last(' ').1?.to_int() else panic("a vote has a count"))
  Step.all.filter(step => step != :verdict).flat_map(step => card(tab, step))
    + tab.texts(css(".readings td, .sums dd, .window-bar .badge, .extremes b, .marker"))
    + ["{windows} plausible windows"]
}

test "ticking the box changes no reading, figure or plausibility, and saves nothing else" {
  set_time_limit(120s)
  tab = open_tab("/")
  enter(tab, "Elongation at least", "52")
  (shown, saved) = (worked_out(tab), tab.stored(:local, "bench") else "")
  expect either_way(tab) == ("Fail", "Pass") and worked_out(tab) == shown
  expect (tab.stored(:local, "bench") else "").replace(`"is_rounded":true`, `"is_rounded":false`)
    == saved
}
