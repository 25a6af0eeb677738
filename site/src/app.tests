import test_tabs { css, open_tab }
import ./rules/fixtures { bowed, brittle, ductile, specimen_of }
import ./rules/specimen { Specimen }
import ./views/helpers {
  add_sister, card, download, enter, figures, headline, open_and_paste, open_dialog, open_specimen,
  open_with, saved_bench, select, standing, votes, window_span,
}
import ./words/working { Step }

with test_tabs

test "README.md's example runs as it's shown there" {
  set_time_limit(120s)
  tab = open_dialog("""
    Force (N),Extension (mm)
    0,0
    300,0.015
    600,0.03
    900,0.045
    1200,0.06
    1500,0.075
    1800,0.09
    2100,0.105
    2400,0.12
    2700,0.135
    3000,0.15
    3548,0.3
    3548,0.6
    4600,5
    5000,12
    4600,18
    4200,20.01
    0,23
    """)
  tab.click("Work it out")
  enter(tab, "Yield at least", "350")
  expect window_span(tab) == "1–11" and headline(tab, :elongation) == "19.80%"
  expect figures(tab) == ["200.0 GPa", "354.8 MPa", "500.0 MPa", "Pass"]
  expect standing(tab) == "The pass survives" and votes(tab) == ["Pass 28"]
  enter(tab, "Yield at least", "355")
  expect headline(tab, :verdict) == "Fail"
  tab.click("Round before judging")
  expect headline(tab, :verdict) == "Pass"
}

test "the page opens on a borderline curve, whose peak is in the whole pull" {
  tab = open_tab("/")
  tab.type("Rounding", "3")
  expect tab.texts(css(".marker")) == ["Yield 240 MPa"]
  tab.click("Whole pull")
  expect tab.texts(css(".marker")) == ["Yield 240 MPa", "Peak 566 MPa"]
  tab.click("US")
  expect tab.texts(css(".marker")) == ["Yield 34.8 ksi", "Peak 82.1 ksi"]
}

test "a removal can be undone and redone" {
  tab = open_and_paste(ductile())
  tab.click("Remove Specimen 1")
  expect not tab.has_text(css("[aria-label=Test]"), "Specimen 1")
  tab.press("ctrl+z")
  expect tab.has_text(css("[aria-label=Test]"), "Specimen 1")
  expect tab.texts(css(".marker.offset")) == ["Yield 383.3 MPa"]
  tab.click("Redo")
  expect not tab.has_text(css("[aria-label=Test]"), "Specimen 1") and tab.is_disabled("Redo")
}

test "a limit can be undone, and redone from the keyboard" {
  set_time_limit(120s)
  tab = open_tab("/")
  enter(tab, "Yield at least", "230")
  expect headline(tab, :verdict) == "Pass"
  tab.click("Undo")
  expect tab.value("Yield at least") == "240" and headline(tab, :verdict) == "Fail"
  tab.press("ctrl+shift+z")
  expect tab.value("Yield at least") == "230" and headline(tab, :verdict) == "Pass"
  expect votes(tab) == ["Pass 572"]
}

test "removing a sister leaves the others" {
  tab = open_tab("/")
  add_sister(tab, ductile())
  tab.click("Remove Specimen 1")
  expect tab.texts(css(".specimens .name")) == ["Bar 1", "Bar 2", "Bar 3"]
  expect not tab.is_visible("Remove Bar 3")
}

test "removing a sister from between two others, and undoing that, alters nothing that's saved" {
  tab = open_with(ductile())
  add_sister(tab, brittle())
  add_sister(tab, bowed())
  open_specimen(tab, "Specimen 2")
  before = saved_bench(tab).batch().specimens
  expect before.map(specimen => specimen.recording)
    == [ductile().recording, brittle().recording, bowed().recording]
  tab.click("Remove Specimen 2")
  expect saved_bench(tab).batch().specimens == [before[0], before[2]]
  tab.click("Undo")
  expect saved_bench(tab).batch().specimens == before
}

test "whichever control she drags, nothing is saved after Escape" {
  set_time_limit(120s)
  control = css(
    each(".cells", ".window-box", "[aria-label='First reading']", "[aria-label='Last reading']")
  )
  tab = open_with(ductile())
  saved = tab.stored(:local, "bench")
  box = tab.bounding_box(control)
  tab.point_at(control, box.width * 0.5, box.height * 0.5)
  tab.pointer_down()
  tab.point_at(control, box.width * 0.65, box.height * 0.3)
  expect window_span(tab) != "2–8"
  tab.press("escape")
  tab.point_at(control, box.width * 0.55, box.height * 0.3)
  tab.pointer_up()
  expect window_span(tab) == "2–8" and tab.stored(:local, "bench") == saved
}

test "the download has the choices, the working and the second opinion" {
  tab = open_with(ductile())
  tab.click("Exclude reading 9")
  enter(tab, "Yield at least", "381")
  lines = download(tab).lines().map(line => Text(line))
  expect lines[..4] == ["Specimen 1", "Readings: 13", "Excluded: 9", "Window: 2–8 (Plausible)"]
  expect lines.has("Offset yield: 380.8 MPa (at 0.2% offset)")
  expect lines.has("  Yield at least: 381 MPa | found 380.8 MPa | Not met")
  expect lines.has("The fail survives (usual standard)")
}

test "the download says that a specimen is invented" {
  expect download(open_tab("/"))
    .starts_with("Bar 1 (invented)\nReadings: 223\nExcluded: none\nWindow: 9–40 (Plausible)\n")
}

test "the page fits a phone, a tablet and a laptop" {
  tab = open_tab("/")
  for width in [360, 820, 1280] {
    tab.resize(width, 800)
    expect not tab.overflows_horizontally(css("html"))
  }
}

test "no result in the top row is cut off, and a lower bound keeps its mark, at any width" {
  set_time_limit(120s)
  tab = open_tab("/")
  tab.type("Test", "Stopped too soon")
  for width in [360, 800, 1000, 1260, 1380] {
    tab.resize(width, 800)
    expect tab.is_visible("at least")
    for step in Step.all {
      for part in [".step-name", "strong"] {
        expect not tab.overflows_horizontally(css(".step.step-{step.name} {part}"))
      }
    }
  }
}

// Half of it is a straight rise at 100 GPa, and the rest is a plateau at 400 MPa.
fn longest_pull() -> Specimen {
  specimen_of(List.filled_by(20_000, at => (F64(at) / 25_000.0, min(F64(at) / 25.0, 400.0))))
}

test "the longest pull that's allowed can be worked on and saved" {
  set_time_limit(120s)
  tab = open_and_paste(longest_pull())
  expect headline(tab, :offset_yield) == "400.0 MPa"
  expect card(tab, :elongation) == ["0.4000%", "at least"]
  enter(tab, "Yield at least", "399")
  expect tab.has_text(
    css(".opinion"),
    "So does every plausible window sampled from this long pull.",
  )
  enter(tab, "Width", "10")
  expect headline(tab, :stiffness) == "50.00 GPa"
  enter(tab, "Elongation at least", "0.5")
  enter(tab, "Yield at least", "200")
  expect headline(tab, :verdict) == "No verdict"
  tab.click("Round before judging")
  expect headline(tab, :verdict) == "Pass"
    and tab.has_text(css(".opinion"), "sampled windows agree")
  tab.reload()
  expect headline(tab, :offset_yield) == "200.0 MPa"
  select(tab, :stiffness)
  tab.point_at(css(".cells"), 30.0, 30.0)
  tab.pointer_down()
  expect headline(tab, :stiffness) == "50.00 GPa"
  tab.point_at(css(".cells"), 60.0, 50.0)
  expect headline(tab, :stiffness) == "50.00 GPa"
}

test "readings that aren't a pull get no yield, at every step and zoom" {
  (across, up) = each((0.0, 0.0), (0.0, 10.0), (0.1, 0.0), (-0.1, -10.0), (-0.1, 10.0))
  tab = open_with(
    specimen_of(List.filled_by(8, at => (F64(at) * across, F64(at) * up))),
    limit: ("Yield at least", "1"),
  )
  for step in Step.all { select(tab, step) }
  tab.click("Whole pull")
  expect (headline(tab, :offset_yield), headline(tab, :verdict)) == ("No yield", "No verdict")
}

test "random use doesn't break the page, or alter a reading" {
  set_time_limit(120s)
  tab = open_with(ductile())
  tab.run_random_steps(120)
  expect saved_bench(tab).batches[0].specimens[0].recording == ductile().recording
}
