// The reduction of area, as the page shows it.
import test_tabs { BrowserTab, css }
import ../rules/fixtures { necked_pull }
import ./helpers { card, count_dots, download, enter, open_pull, select, tells }

with test_tabs

fn enter_neck(tab: BrowserTab, width: Str, thickness: Str) {
  enter(tab, "Final width", width)
  enter(tab, "Final thickness", thickness)
}

test "a flat specimen's reduction needs both of the neck's measurements" {
  tab = open_pull(necked_pull())
  select(tab, :reduction)
  expect card(tab, :reduction) == ["No figure", "measure the neck"]
  enter(tab, "Final width", "4")
  expect card(tab, :reduction) == ["No figure", "measure the neck"]
  expect tells(tab, "Measure its final width and final thickness")
  enter(tab, "Final thickness", "1.5")
  expect card(tab, :reduction) == ["40.00%", "at the neck"] and count_dots(tab, ".lit") == 0
  expect tab.texts(css(".numbers"))
    == ["5 mm × 2 mm", "4 mm × 1.5 mm", "(10.00 mm² − 6.000 mm²) ÷ 10.00 mm²"]
  expect download(tab).contains("\nReduction of area: 40.00% (at the neck)\n")
}

test "a neck that's larger than the original is kept, and gives no figure" {
  tab = open_pull(necked_pull())
  enter_neck(tab, "5", "2.1")
  select(tab, :reduction)
  expect card(tab, :reduction) == ["No figure", "check the neck"]
  expect tab.value("Final thickness") == "2.1"
  expect tells(tab, "larger than the original")
  enter(tab, "Final thickness", "2")
  expect card(tab, :reduction) == ["0%", "at the neck"]
}

test "a round specimen's reduction comes from its final diameter" {
  tab = open_pull(necked_pull())
  tab.click("Round")
  select(tab, :reduction)
  expect tells(tab, "Measure its final diameter")
  enter(tab, "Diameter", "10")
  enter(tab, "Final diameter", "6")
  expect tab.texts(css(".answer")) == ["78.54 mm²", "28.27 mm²", "64.00%"]
}
