// Steps that the page tests share.
import test_tabs { BrowserTab, css, open_tab }
import ../rules/specimen { Specimen }

pub fn as_text(specimen: Specimen) -> Text {
  specimen.recording.readings.map(reading => "{reading.force}\t{reading.extension}").join("\n")
}

// Fills in the dialog with one of the fixtures, whose figures are worked out by hand.
pub fn paste(tab: BrowserTab, specimen: Specimen) {
  tab.click("Paste readings")
  tab.type("Force and extension", as_text(specimen))
  tab.click(css("dialog button", text: "Flat"))
  tab.type(css("dialog [aria-label=Width]"), "5")
  tab.type(css("dialog [aria-label=Thickness]"), "2")
  tab.type(css("dialog [aria-label='Gauge length']"), "100")
}

pub fn open_with(specimen: Specimen) -> BrowserTab {
  tab = open_tab("/")
  paste(tab, specimen)
  tab.click("Work it out")
  tab
}

pub fn enter(tab: BrowserTab, field: Str, text: Str) {
  tab.type(field, text)
  tab.press("enter")
}
