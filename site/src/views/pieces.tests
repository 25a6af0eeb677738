// Entering the measurements of the broken pieces.
import test_tabs { BrowserTab, css }
import ../rules/fixtures { ductile }
import ./helpers { add_sister, enter, figures, open_specimen, open_with }

with test_tabs

const labels: List<Text> = ["Final gauge length", "Final width", "Final thickness"]

fn entries(tab: BrowserTab) -> List<Text> { labels.map(label => tab.value(label)) }

fn open_measured() -> BrowserTab {
  tab = open_with(ductile())
  for at, length in ["127", "4", "1.5"] { enter(tab, labels[at], length) }
  tab
}

test "the pieces' measurements are saved, cleared and undone, and change no strength" {
  tab = open_measured()
  tab.reload()
  expect entries(tab) == ["127", "4", "1.5"]
  expect figures(tab) == ["100.0 GPa", "383.3 MPa", "500.0 MPa", "No verdict"]
  enter(tab, "Final width", "")
  expect entries(tab) == ["127", "", "1.5"] and tab.count(css(".toast")) == 0
  tab.click("Undo")
  expect entries(tab) == ["127", "4", "1.5"]
}

test "they take and refuse what other lengths do" {
  set_time_limit(120s)
  tab = open_measured()
  for at, refused in ["0", "-3", "100001"] {
    enter(tab, labels[at], refused)
    expect tab.screen().contains("“{labels[at]}” needs a length from 1 µm to 100 m")
    enter(tab, labels[at], "abc")
  }

  tab.click("US")
  expect tab.value("Final gauge length") == "5"
  enter(tab, "Final width", "0.1")
  tab.click("SI")
  expect entries(tab) == ["127", "2.54", "1.5"]
}

test "the paste dialog doesn't ask for them, and a sister starts with none" {
  set_time_limit(120s)
  tab = open_measured()
  tab.click("Paste readings")
  expect tab.count(css("[aria-label^=Final]")) == 3
  expect tab.count(css("dialog [aria-label^=Final]")) == 0
  tab.click("Cancel")
  add_sister(tab, ductile())
  expect entries(tab) == ["", "", ""]
  enter(tab, "Final width", "3")
  open_specimen(tab, "Specimen 1")
  expect entries(tab) == ["127", "4", "1.5"]
}

test "switching the section clears just the neck, and one undo brings both back" {
  set_time_limit(120s)
  tab = open_measured()
  enter(tab, "Width", "6")
  tab.click("Round")
  expect (tab.value("Final gauge length"), tab.value("Final diameter")) == ("127", "")
  tab.click("Undo")
  expect tab.value("Thickness") == "2" and entries(tab) == ["127", "4", "1.5"]
  tab.click("Round")
  enter(tab, "Final diameter", "3")
  tab.click("Flat")
  expect entries(tab) == ["127", "", ""]
  tab.click("Round")
  expect tab.value("Final diameter") == ""
}
