// The elongation and its working, as the page shows them.
import test_tabs { BrowserTab, css }
import ../rules/fixtures { necked_pull, slipped, stalled }
import ./helpers { card, download, enter, open_pull, path_of, select, tells }

with test_tabs

const advice = "To settle it, measure the final gauge length"

fn open_working(pull: [(F64, F64)]) -> BrowserTab {
  tab = open_pull(pull)
  select(tab, :elongation)
  tab
}

// The whole pull's frame has strains from −0.69% to 23.92%, and stresses from −20 to 560 MPa.
test "selecting the elongation lights the last reading, with a line down at the fitted slope" {
  tab = open_working(necked_pull())
  expect card(tab, :elongation) == ["20.00%", "at reading 17"] and not tells(tab, advice)
  expect tab.texts(css(".numbers, .answer")) == ["20.21% − 0% − 420.0 MPa ÷ 200.0 GPa", "20.00%"]
  expect path_of(tab, ".traces .dots.lit") == "M84.92 24.14h0"
  expect path_of(tab, ".unloading .core") == "M84.92 24.14L84.07 96.55"
  select(tab, :peak)
  expect tab.count(css(".unloading")) == 0
}

test "a lower bound is marked and explained, on the page and in the download" {
  set_time_limit(120s)
  (pull, figure, reason) = each(
    (stalled(necked_pull(), 14), "11.75%", "the gauge had stopped"),
    (necked_pull()[..16] + [(20.21, 420.0)], "20.00%", "the curve has no break"),
  )
  tab = open_working(pull)
  expect card(tab, :elongation) == [figure, "at least"]
  expect tab.texts(css(".answer")) == ["at least {figure}"]
  expect tells(tab, reason) and tells(tab, advice)
  expect download(tab).contains("\nElongation: {figure} (at least)\n")
}

test "a slip leaves no figure and no line, until the pieces give a figure" {
  tab = open_working(slipped(necked_pull(), 6, 0.1))
  expect card(tab, :elongation) == ["No figure", "the gauge slips"]
  expect tells(tab, "slipped at reading 7") and tells(tab, advice)
  expect tab.count(css(".unloading")) == 0
  enter(tab, "Final gauge length", "121")
  expect tab.texts(css(".answer")) == ["21.00%"]
  expect tells(tab, "slipped at reading 7") and not tells(tab, advice)
}

test "there's no figure without a fitted line" {
  tab = open_working(stalled(necked_pull(), 0))
  expect card(tab, :elongation) == ["No figure", "move the window"]
  expect tells(tab, "the extension doesn't change inside the window") and tells(tab, advice)
}

test "the working shows both figures, and says when the pieces are too short" {
  tab = open_working(necked_pull())
  enter(tab, "Final gauge length", "118")
  expect card(tab, :elongation) == ["18.00%", "measured"]
  expect tab.texts(css(".sums dt, .answer")) == ["From the curve", "20.00%", "Measured", "18.00%"]
  expect tab.texts(css(".numbers"))[1] == "(118 mm − 100 mm) ÷ 100 mm"
  expect download(tab).contains("\nElongation: 18.00% (measured)\n")
  enter(tab, "Final gauge length", "99")
  expect card(tab, :elongation) == ["No figure", "check the lengths"]
  expect tells(tab, "shorter than the gauge length") and tells(tab, "Measure both lengths again")
}
