import test_tabs { css, open_tab }
import ../rules/fixtures { ductile, plateau_pull }
import ./helpers { as_text, open_and_paste, open_dialog, preview }

with test_tabs

test "pasted readings become a test of their own" {
  tab = open_and_paste(ductile())
  expect tab.texts(css(".specimens .name")) == ["Specimen 1"]
  expect tab.texts(css(".marker.offset")) == ["Yield 383.3 MPa"]
}

test "a sister joins the open test" {
  tab = open_dialog(as_text(ductile()))
  tab.type("Name", " Bar 4 ")
  tab.click("Add as a sister of Bar 1")
  tab.click("Work it out")
  expect tab.texts(css(".specimens .name")) == ["Bar 1", "Bar 2", "Bar 3", "Bar 4"]
  expect tab.value("Width") == "5"
}

test "a Latin-1 file keeps its micrometers" {
  tab = open_tab("/")
  tab.click("Paste readings")
  micro: [u8] = [0xb5]
  tab.add_file("pull.txt", "text/plain", concat(["kN\t", micro, "m\n", as_text(ductile())]))
  tab.drop_files(css(".paste-text"), ["pull.txt"])
  expect tab.value("Extension unit") == "micrometer"
  expect tab.has_text(css("dialog .note"), "Found 13 readings, under 1 line of headings.")
}

test "a file may have a byte order mark, bare carriage returns, and its extension first" {
  set_time_limit(120s)
  lines = plateau_pull(354.8).map(((percent, stress)) => "{percent},{(stress / 100.0).round_to(3)}")
  tab = open_dialog("")
  tab.add_file("pull.csv", "text/csv", "\u{feff}Extension/mm,Load/kN\r{lines.join("\r")}")
  tab.drop_files(css(".paste-text"), ["pull.csv"])
  expect tab.has_text(css("dialog .note"), "Found 18 readings, under 1 line of headings.")
  expect (tab.value("Force column"), tab.value("Force unit")) == ("1", "kilonewton")
  expect (tab.value("Extension column"), tab.value("Extension unit")) == ("0", "millimeter")
  expect preview(tab) == "Peak 500.0 MPa"
}
