import test_tabs { BrowserTab, css, open_tab }
import ../rules/fixtures { specimen_of, straight_rise }
import ./helpers { headline, paste }

with test_tabs

fn open_dialog() -> BrowserTab {
  tab = open_tab("/")
  paste(tab, specimen_of(straight_rise()))
  tab
}

fn field(label: Str) -> Text { css("dialog [aria-label='{label}']") }

// She presses where the button is, whether or not it's disabled.
fn press_work_it_out(tab: BrowserTab) {
  tab.point_at(css("dialog .primary"), 10.0, 10.0)
  tab.pointer_down()
  tab.pointer_up()
}

test "a refused thickness adds no specimen, until it's mended" {
  tab = open_dialog()
  tab.type(field("Thickness"), "2,5")
  press_work_it_out(tab)
  expect tab.stored(:local, "bench") is none
  expect tab.has_text(css("dialog .danger"), "“Thickness” needs a length")
  tab.type(field("Thickness"), "2.5")
  press_work_it_out(tab)
  expect headline(tab, :peak) == "800.0 MPa"
}
