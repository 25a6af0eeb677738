import test_tabs { BrowserTab, css, open_blank_tab, open_tab, wait }
import ../rules/fixtures { specimen_of, straight_rise }
import ./helpers { as_text, click_there, headline, open_dialog, paste, saved_bench }

with test_tabs

fn the_rise() -> Text { as_text(specimen_of(straight_rise())) }

fn field(label: Str) -> Text { css("dialog [aria-label='{label}']") }

// She presses where the button is, whether or not it's disabled.
fn press_work_it_out(tab: BrowserTab) {
  (button, footer) = (tab.bounding_box("Work it out"), tab.bounding_box(css("dialog footer")))
  tab.point_at(css("dialog footer"), button.x - footer.x + 10.0, button.y - footer.y + 10.0)
  click_there(tab)
}

test "a refused thickness adds no specimen, until it's mended" {
  tab = open_dialog(the_rise())
  tab.type(field("Thickness"), "2,5")
  press_work_it_out(tab)
  expect tab.stored(:local, "bench") is none
  expect tab.has_text(css("dialog .danger"), "“Thickness” needs a length")
  tab.type(field("Thickness"), "2.5")
  press_work_it_out(tab)
  expect headline(tab, :peak) == "800.0 MPa"
}

fn added_dimensions(tab: BrowserTab) -> Dimensions {
  press_work_it_out(tab)
  saved_bench(tab).batch().specimen().dimensions
}

test "whichever dimension is refused, and however she leaves it, only what she mends it to is added" {
  set_time_limit(240s)
  (section, label, mended) = each(
    ("Round", "Diameter", Dimensions { section: :round(7.5), gauge_length: 100.0 }),
    ("Flat", "Width", Dimensions { section: :flat(7.5, 2.0), gauge_length: 100.0 }),
    ("Flat", "Thickness", Dimensions { section: :flat(5.0, 7.5), gauge_length: 100.0 }),
    ("Flat", "Gauge length", Dimensions { section: :flat(5.0, 2.0), gauge_length: 7.5 }),
  )
  tab = open_dialog(the_rise())
  tab.click(css("dialog button", text: section))
  for typed in ["0", "", "2,5", "3 mm", "-3", "100001"] {
    tab.type(field(label), typed)
    expect tab.is_disabled("Work it out")
    tab.press("enter")
    press_work_it_out(tab)
    tab.click(css("dialog [type=checkbox]"))
    expect tab.value(field(label)) == typed and tab.count(css(".preview")) == 0
    expect tab.texts(css("dialog .danger")) == ["“{label}” needs a length from 1 µm to 100 m."]
    expect tab.stored(:local, "bench") is none
  }

  tab.type(field(label), "7.5")
  expect tab.count(css(".preview")) == 1 and added_dimensions(tab) == mended
}

test "each refused field is named, but a round section needs no thickness" {
  tab = open_dialog(the_rise())
  tab.type(field("Thickness"), "0")
  tab.type(field("Gauge length"), "")
  expect tab.count(css("dialog .danger")) == 2
  tab.type(field("Gauge length"), "80")
  expect tab.is_disabled("Work it out")
  tab.click(css("dialog button", text: "Round"))
  expect tab.count(css("dialog .danger")) == 0
  expect added_dimensions(tab) == Dimensions { section: :round(5.0), gauge_length: 80.0 }
}

test "a decimal comma is still a length where her language has one" {
  tab = open_blank_tab()
  tab.set_language("de")
  tab.visit("/")
  paste(tab, the_rise())
  tab.type(field("Thickness"), "2,5")
  expect added_dimensions(tab).section == :flat(5.0, 2.5)
}

test "showing a length in other units doesn't change it, even if another tab switches them" {
  set_time_limit(120s)
  tab = open_tab("/")
  tab.click("US")
  tab.click("Paste readings")
  tab.paste("Force and extension", the_rise())
  tab.type(field("Gauge length"), "2")
  expect tab.value(field("Diameter")) == "0.3937008"
  if each(false, true) {
    open_tab("/").click("SI")
    wait(1s)
    expect tab.value(field("Gauge length")) == "50.8"
  }

  expect added_dimensions(tab) == Dimensions { section: :round(10.0), gauge_length: 50.8 }
}
