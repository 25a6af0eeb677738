// The sheets that the paste dialog refuses, and some like them that it takes.
import test_tabs { BrowserTab, css }
import ../rules/fixtures { ductile, negated, plateau_pull, specimen_of }
import ./helpers { as_text, figures, headline, is_held_back, open_dialog, paste, preview, retype }

with test_tabs

// The pull has 18 readings, and a peak of 500 MPa.
fn timed_sheet(time: fn(Int) -> Text) -> Text {
  pull = plateau_pull(354.8)
  lines = List.filled_by(pull.size, at => "{time(at)},{(pull[at].1 * 10.0).round()},{pull[at].0}")
  "Time (s),Force (N),Extension (mm)\n{lines.join("\n")}"
}

fn takes(tab: BrowserTab, text: Str, count: Int) -> Bool {
  retype(tab, text)
  not tab.is_disabled("Work it out")
    and preview(tab) == "Peak 500.0 MPa"
    and tab.has_text(css("dialog .note"), "Found {count} readings")
}

test "too few readings are refused, and so are too many" {
  set_time_limit(120s)
  tab = open_dialog(as_text(specimen_of(plateau_pull(354.8)[..4])))
  expect is_held_back(tab, "This needs at least 5 lines, each with a force and an extension.")
  tab.click("Cancel")
  paste(tab, "1,2\n".repeat(20_001))
  expect is_held_back(tab, "This page takes up to 20,000 readings for a specimen.")
}

test "a bad line is named, and mending it keeps the units that were chosen" {
  set_time_limit(120s)
  tab = open_dialog(as_text(ductile()))
  tab.type("Force unit", "kilonewton")
  retype(tab, "{as_text(ductile())}\n12O\t9")
  expect is_held_back(tab, "Line 14 doesn't read")
  retype(tab, as_text(ductile()))
  expect preview(tab) == "Peak 500000 MPa"
}

test "a comma that could mean two things is named" {
  tab = open_dialog("0\t0\n500\t5\n1,000\t10\n1,500\t15\n2,000\t20")
  expect is_held_back(tab, "whether “1,000” is 1000 or 1.000.")
}

test "one column can't be both force and extension" {
  tab = open_dialog(as_text(ductile()))
  tab.type("Force column", "1")
  expect is_held_back(tab, "different columns")
  tab.click("Cancel")
  expect tab.value("Diameter") == "10"
}

test "a summary among the readings is refused by its number" {
  set_time_limit(120s)
  (tab, sheet) = (open_dialog("0,0"), timed_sheet(at => "{at}"))
  expect takes(tab, sheet, 18)
  for summary in ["Maximum,5000,23", "Total,46996,80.135", ",46996,80.135"] {
    retype(tab, "{sheet}\n{summary}")
    expect is_held_back(tab, "Line 20 doesn't read like the others: “{summary}”")
  }

  retype(tab, sheet.replace("(mm)\n", "(mm)\nRange,10000,25\n"))
  expect is_held_back(tab, "Line 2 doesn't read")
}

test "a column of clock times or specimen names is taken" {
  set_time_limit(120s)
  (tab, clocked) = (open_dialog("0,0"), timed_sheet(at => "12:00:{at.zero_pad(2)}"))
  expect takes(tab, clocked, 18)
  retype(tab, "{clocked}\nMaximum,5000,23")
  expect is_held_back(tab, "Line 20 doesn't read")
  expect takes(tab, timed_sheet(_ => "Bar A"), 18)
}

// The pull with four decimals after a comma, and this mark between thousands.
fn german_sheet(thousands: Str, separator: Str) -> Text {
  lines = plateau_pull(354.8).map(((percent, stress)) => {
    force = (stress * 10.0).round().to_int_clamped(0, 5000).with_commas().replace(",", thousands)
    "{force}{separator}{percent.to_fixed(4).replace(".", ",")}"
  })

  "Force (N){separator}Extension (mm)\n{lines.join("\n")}"
}

test "points between thousands are refused beside decimal commas" {
  set_time_limit(120s)
  (tab, separator) = (open_dialog("0,0"), each(";", "\t"))
  expect takes(tab, german_sheet("", separator), 18)
  retype(tab, german_sheet(".", separator))
  expect is_held_back(tab, "Line 6 doesn't read like the others: “1.200")
}

test "a pull with negative signs is refused, even if it ends on a positive force" {
  set_time_limit(120s)
  (tab, pull) = (open_dialog("0,0"), negated(plateau_pull(354.8)))
  for last in [(-23.0, 0.0), (-23.0, 0.2)] {
    retype(tab, as_text(specimen_of(pull[..17] + [last])))
    expect is_held_back(tab, "takes tension as positive")
  }
}

test "a missing unit is asked for before negative signs are refused" {
  set_time_limit(120s)
  pull = plateau_pull(354.8).map(((percent, stress)) => (percent, -stress))
  tab = open_dialog("Load daN,Extension mm\n{as_text(specimen_of(pull)).replace("\t", ",")}")
  expect is_held_back(tab, "can't take a unit of force from the heading “Load daN”")
  tab.type("Force unit", "newton")
  expect is_held_back(tab, "this page takes tension as positive")
}

test "negative readings after the break are taken" {
  set_time_limit(120s)
  tab = open_dialog("0,0")
  expect takes(tab, as_text(specimen_of(plateau_pull(354.8) + List.filled(30, (23.0, -0.5)))), 48)
  tab.click("Work it out")
  expect figures(tab)[..3] == ["200.0 GPa", "354.8 MPa", "500.0 MPa"]
  expect headline(tab, :elongation) == "19.80%"
}
