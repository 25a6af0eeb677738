import test_tabs { css }
import ../rules/fixtures { brittle, ductile, specimen_of }
import ./helpers { count_dots, headline, open_with, select, tells }

with test_tabs

test "stress and strain are worked for the reading at the top of the window" {
  tab = open_with(ductile())
  select(tab, :stress)
  expect tab.texts(css(".numbers")) == ["3500 N, as recorded", "5 mm × 2 mm", "3500 N ÷ 10.00 mm²"]
  expect tab.texts(css(".answer")) == ["3500 N", "10.00 mm²", "350.0 MPa"]
  select(tab, :strain)
  expect tab.texts(css(".numbers")) == ["0.4 mm, as recorded", "0.4000 mm ÷ 100 mm"]
  expect headline(tab, :strain) == "0.4000%" and count_dots(tab, ".lit") == 1
}

test "a round section's area is worked from its diameter" {
  tab = open_with(ductile())
  tab.click("Round")
  select(tab, :peak)
  expect tab.texts(css(".numbers"))[1] == "π × (5 mm)² ÷ 4"
  expect tab.texts(css(".answer")) == ["5000 N", "19.63 mm²", "254.6 MPa"]
}

test "the slack and the stiffness are worked from the window's readings" {
  tab = open_with(ductile())
  select(tab, :slack)
  expect tab.texts(css(".numbers"))[1..]
    == ["0.2500% − 200.0 MPa ÷ 100.0 GPa", "0.4000% − 0.05000%"]
  expect tab.texts(css(".answer")) == ["0.2500%, 200.0 MPa", "0.05000%", "0.3500%"]
  select(tab, :stiffness)
  expect tab.texts(css(".answer"))[1..] == ["0.7000 MPa", "0.000007000", "100.0 GPa"]
  expect count_dots(tab, ".lit") == 7
}

test "the yield is worked from the two readings on either side of the line" {
  tab = open_with(ductile())
  expect tab.texts(css(".sums dt")) == ["Line's foot", "Gap at 9", "Gap at 10", "Yield"]
  expect tab.texts(css(".numbers")) == [
    "0.05000% + 0.2%",
    "380.0 MPa − 100.0 GPa × (0.6000% − 0.2500%)",
    "390.0 MPa − 100.0 GPa × (0.7000% − 0.2500%)",
    "380.0 + (390.0 − 380.0) × 0.3333",
  ]
  expect tab.texts(css(".answer")) == ["0.2500%", "30.00 MPa", "−60.00 MPa", "383.3 MPa"]
  expect count_dots(tab, ".lit") == 2
}

test "selecting the peak zooms out to light its reading" {
  tab = open_with(ductile())
  select(tab, :peak)
  expect tab.texts(css(".answer")) == ["5000 N", "10.00 mm²", "500.0 MPa"]
  expect tab.attribute("Whole pull", "aria-pressed") == "true" and count_dots(tab, ".lit") == 1
}

test "a brittle specimen gets no yield, and is told why" {
  tab = open_with(brittle())
  expect headline(tab, :offset_yield) == "No yield" and tab.count(css(".marker.offset")) == 0
  expect tells(tab, "never meets the curve. The specimen broke or was unloaded after reading 7")
}

test "a pull that was stopped gets no yield, and a warning about its peak" {
  tab = open_with(specimen_of([
    (0.0, 0.0), (0.1, 100.0), (0.2, 200.0), (0.3, 300.0), (0.4, 400.0), (0.6, 450.0),
  ]))
  expect tells(tab, "stop at reading 6, with a permanent strain of 0.1500%")
  select(tab, :peak)
  expect tells(tab, "still rising")
}
