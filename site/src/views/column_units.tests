// Which unit the paste dialog gives each column, and when it asks for one.
import test_tabs { BrowserTab, css }
import ../rules/fixtures { specimen_of, straight_rise }
import ./helpers { as_text, headline, is_held_back, open_dialog, preview, retype, select }

with test_tabs

const two_columns = "0,0\n100,0.05\n200,0.1\n300,0.15\n400,0.2\n500,0.25"
const three_columns = "0,0,0\n1,100,0.05\n2,200,0.1\n3,300,0.15\n4,400,0.2\n5,500,0.25"

test "a heading's kgf is converted, and stays in the table" {
  tab = open_dialog("Load (kgf),Extension (mm)\n{two_columns}")
  tab.click("Work it out")
  expect headline(tab, :peak) == "490.3 MPa"
  tab.reload()
  select(tab, :peak)
  expect tab.is_visible("Raw force, kgf")
  expect tab.texts(css(".is-lit td"))[1..5] == ["6", "500", "0.25", "490.3"]
}

test "units that stand three lines above the readings are used" {
  tab = open_dialog("Load (kN),Extension (in)\nCh1,Ch2\n-----,-----\n{two_columns}")
  expect (tab.value("Force unit"), tab.value("Extension unit")) == ("kilonewton", "inch")
  tab.click("Work it out")
  expect (headline(tab, :stiffness), headline(tab, :peak)) == ("787.4 GPa", "50000 MPa")
}

test "units that can't be matched to a column hold the sheet back, by their line" {
  tab = open_dialog("Load (kN) Extension (in)\nCh1,Ch2\n{two_columns}")
  expect is_held_back(tab, "“Load (kN) Extension (in) Ch1”")
  tab.type("Force unit", "kilonewton")
  tab.type("Extension unit", "inch")
  expect preview(tab) == "Peak 50000 MPa"
}

test "a unit that the page doesn't know holds the sheet back, until she picks one" {
  (unit, peak) = each(("newton", "50.00 MPa"), ("kilogram_force", "490.3 MPa"))
  tab = open_dialog("Force (daN),Extension (mm)\n{two_columns}")
  expect is_held_back(tab, "“Force (daN)”") and tab.value("Force unit") == ""
  tab.type("Force unit", unit)
  expect preview(tab) == "Peak {peak}"
  tab.click("Work it out")
  expect headline(tab, :peak) == peak
}

test "neither seconds nor percent are taken for millimeters" {
  tab = open_dialog("Time (s),Load (N),Strain (%)\n{three_columns}")
  expect is_held_back(tab, "“Time (s)”")
  tab.type("Extension column", "2")
  expect is_held_back(tab, "“Strain (%)”")
  tab.type("Extension unit", "millimeter")
  tab.click("Work it out")
  expect headline(tab, :stiffness) == "20.00 GPa"
}

test "whichever column she picks, from whichever other, the unit is that column's own" {
  set_time_limit(120s)
  tab = open_dialog(
    "Load (kN),Ext (µm),Cell [lbf],Stroke [in],Time (s)\n" + "1,2,3,4,5\n".repeat(5)
  )
  units = [("kilonewton", ""), ("", "micrometer"), ("pound", ""), ("", "inch"), ("", "")]

  // This goes from each column to each other.
  for column in [1, 2, 3, 4, 0, 2, 4, 1, 3, 0, 3, 1, 4, 2, 0, 4, 3, 2, 1, 0] {
    tab.type("Force column", "{column}")
    tab.type("Extension column", "{column}")
    expect tab.value("Force unit") == units[column].0
    expect tab.value("Extension unit") == units[column].1
  }
}

test "another column ends the hold, but one with no unit doesn't keep the one that she picked" {
  tab = open_dialog("Force (daN),Extension (mm),Cell A in N,Cell B\n" + "1,2,300,4\n".repeat(5))
  tab.type("Force column", "2")
  expect preview(tab) == "Peak 30.00 MPa"
  tab.type("Force unit", "kilonewton")
  tab.type("Force column", "3")
  expect is_held_back(tab, "“Cell B”")
  tab.type("Force unit", "kilonewton")
  expect preview(tab) == "Peak 400.0 MPa"
  tab.type("Force column", "0")
  expect is_held_back(tab, "“Force (daN)”")
}

test "a column that names its unit without brackets doesn't keep the last one's" {
  tab = open_dialog("Load,Stroke,Extensometer\nkN,mm,µm\n{three_columns}")
  expect tab.value("Extension unit") == "micrometer"
  tab.type("Extension column", "1")
  expect tab.value("Extension unit") == "millimeter"
}

test "each unknown unit has to be picked, and a pick lasts until the headings change" {
  set_time_limit(120s)
  tab = open_dialog("Force (daN),Extension (cm)\n{two_columns}")
  tab.type("Force unit", "newton")
  expect is_held_back(tab, "“Extension (cm)”")
  tab.type("Extension unit", "millimeter")
  retype(tab, "Force (daN),Extension (cm)\n{two_columns}\n600,0.3")
  expect preview(tab) == "Peak 60.00 MPa"
  retype(tab, "Force (MN),Extension (mm)\n{two_columns}")
  expect is_held_back(tab, "“Force (MN)”")
}

fn the_rise() -> Text { as_text(specimen_of(straight_rise())).replace("\t", ",") }

fn units_showing(tab: BrowserTab) -> (Text, Text) {
  (tab.value("Force unit"), tab.value("Extension unit"))
}

test "a unit that a heading doesn't give, or contradicts, is asked for" {
  set_time_limit(120s)
  (headings, named, units) = each(
    ("Load daN,Extension mm", "Load daN", ("", "millimeter")),
    ("Force in N,Extension in cm", "Extension in cm", ("newton", "")),
    ("Load,Extension", "Load", ("", "")),
    ("Load cell (kN),Instron\nLoad,Extension\nN,mm", "Load cell (kN) Load N", ("", "millimeter")),
  )
  tab = open_dialog("{headings}\n{the_rise()}")
  expect units_showing(tab) == units and is_held_back(tab, "“{named}”")
  if units.0 == "" { tab.type("Force unit", "newton") }
  if units.1 == "" { tab.type("Extension unit", "millimeter") }
  tab.click("Work it out")
  expect headline(tab, :peak) == "1000 MPa"
}

test "bare numbers ask for no unit, and a title or a column of times above them asks for both" {
  set_time_limit(120s)
  tab = open_dialog("\n{the_rise()}")
  expect preview(tab) == "Peak 1000 MPa"
  retype(tab, "Bar 7\n{the_rise()}")
  expect units_showing(tab) == ("", "") and is_held_back(tab, "No heading gives a unit of force")
  tab.type("Force unit", "newton")
  tab.type("Extension unit", "millimeter")
  expect preview(tab) == "Peak 1000 MPa"
  retype(tab, "Time,Load,Position\n{three_columns}")
  expect units_showing(tab) == ("", "") and is_held_back(tab, "“Load”")
  retype(tab, "Load,Extension\nN,mm\n{the_rise()}")
  expect preview(tab) == "Peak 1000 MPa"
}

test "bare numbers keep the unit that she picked, on a change of column" {
  tab = open_dialog("\n{three_columns}")
  tab.type("Force unit", "kilonewton")
  tab.type("Force column", "2")
  expect units_showing(tab) == ("kilonewton", "millimeter")
}
