import test_tabs { css }
import ../rules/fixtures { bowed, ductile }
import ./helpers { add_sister, count_dots, headline, open_specimen, open_with, select }

with test_tabs

test "the readings behind the yield are lit, with their raw numbers in any units" {
  tab = open_with(ductile())
  expect tab.texts(css(".is-lit td"))[1..8]
    == ["9", "3800", "0.60", "380.0", "0.6000", "0.5500", "Beside the yield"]
  tab.click("US")
  tab.type("Rounding", "2")
  expect tab.texts(css(".is-lit td"))[1..5] == ["9", "3800", "0.60", "55"]
  tab.click("Behind this result")
  expect tab.texts(css(".use")) == ["Beside the yield", "Beside the yield"]
  select(tab, :peak)
  expect tab.texts(css(".use")) == ["Peak"]
}

test "an excluded reading stays in the table and on the chart, and can be restored" {
  tab = open_with(ductile())
  tab.click("Exclude reading 9")
  tab.reload()
  expect headline(tab, :offset_yield) == "380.8 MPa"
  expect tab.texts(css(".is-excluded td"))[1..4] == ["9", "3800", "0.60"]
  expect count_dots(tab, ".excluded") == 1
  tab.click("Restore reading 9")
  expect headline(tab, :offset_yield) == "383.3 MPa" and count_dots(tab, ".excluded") == 0
}

test "excluding everything leaves no results, and loses nothing" {
  tab = open_with(ductile())
  before = tab.stored(:local, "bench")
  tab.click(css(".readings thead input"))
  tab.click("Exclude ticked")
  expect (headline(tab, :peak), headline(tab, :offset_yield)) == ("No peak", "No yield")
  expect count_dots(tab, ".excluded") == 13 and tab.is_disabled("Exclude ticked")
  tab.click("Restore all")
  expect tab.stored(:local, "bench") == before
}

test "a removed specimen's ticks don't pass to the one that takes its place" {
  tab = open_with(ductile())
  add_sister(tab, bowed())
  open_specimen(tab, "Specimen 1")
  tab.click("Select 3")
  tab.click("Pin this one")
  expect tab.is_checked("Select 3")
  tab.click("Remove Specimen 1")
  expect not tab.is_checked("Select 3") and tab.is_disabled("Exclude ticked")
}

test "however another specimen comes to be open, it has no ticks" {
  tab = open_with(ductile())
  add_sister(tab, bowed())
  open_specimen(tab, "Specimen 1")
  for way in ["Remove Specimen 1", "Undo", "Undo", "Redo", "Redo"] {
    tab.click("Select 3")
    tab.click(way)
    expect tab.is_disabled("Exclude ticked")
  }
}

test "a figure in the table opens its own arithmetic" {
  tab = open_with(ductile())
  tab.click(css(".readings .link", text: "0.6500"))
  expect tab.texts(css(".numbers")).last() == "0.7000% − 0.05000%"
  tab.click(css(".readings .link", text: "470.0"))
  expect tab.texts(css(".numbers")).last() == "4700 N ÷ 10.00 mm²"
  tab.click(css(".arithmetic button"))
  expect tab.texts(css(".is-excluded td"))[1] == "12"
}
