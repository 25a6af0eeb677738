// Steps that the page tests share.
import json
import test_tabs { BrowserTab, css, open_blank_tab, open_tab }
import ../rules/bench { Batch, Bench }
import ../rules/fixtures { specimen_of, window }
import ../rules/specimen { Specimen }
import ../rules/survey { with_suggested_window }
import ../words/working { Step }

// Opens the page with just this specimen saved, which is quicker than pasting it. A `limit` is a
// field's label, and what to enter there.
pub fn open_with(specimen: Specimen, limit: (Str, Str)? = none) -> BrowserTab {
  open_alone(with_suggested_window(specimen), limit)
}

// The same, with readings 1 to 11 as the window in place of the suggested one.
pub fn open_pull(pull: [(F64, F64)], limit: (Str, Str)? = none) -> BrowserTab {
  open_alone(Specimen { ..specimen_of(pull), window: window(0, 10) }, limit)
}

fn open_alone(specimen: Specimen, limit: (Str, Str)?) -> BrowserTab {
  named = Specimen { ..specimen, name: "Specimen 1" }
  tab = open_saved(json.encode(Bench([Batch { name: named.name, specimens: [named] }])))
  if limit is some((label, text)) { enter(tab, label, text) }
  tab
}

pub fn open_saved(bench: Str) -> BrowserTab {
  tab = open_blank_tab()
  tab.store(:local, "bench", bench)
  tab.visit("/")
  tab
}

// Opens a fresh page, and leaves this text in its paste dialog.
pub fn open_dialog(text: Str) -> BrowserTab {
  tab = open_tab("/")
  paste(tab, text)
  tab
}

pub fn open_and_paste(specimen: Specimen) -> BrowserTab {
  tab = open_dialog(as_text(specimen))
  tab.click("Work it out")
  tab
}

pub fn as_text(specimen: Specimen) -> Text {
  specimen.recording.readings.map(reading => "{reading.force}\t{reading.extension}").join("\n")
}

// Fills in the dialog with this text, and with the fixtures' dimensions.
pub fn paste(tab: BrowserTab, text: Str) {
  tab.click("Paste readings")
  tab.paste("Force and extension", text)
  tab.click(css("dialog button", text: "Flat"))
  tab.type(css("dialog [aria-label=Width]"), "5")
  tab.type(css("dialog [aria-label=Thickness]"), "2")
  tab.type(css("dialog [aria-label='Gauge length']"), "100")
}

pub fn add_sister(tab: BrowserTab, specimen: Specimen) {
  paste(tab, as_text(specimen))
  tab.click(css("dialog [type=checkbox]"))
  tab.click("Work it out")
}

pub fn enter(tab: BrowserTab, field: Str, text: Str) {
  tab.type(field, text)
  tab.press("enter")
}

pub fn select(tab: BrowserTab, step: Step) { tab.click(css(".step.step-{step.name}")) }

pub fn headline(tab: BrowserTab, step: Step) -> Text {
  tab.texts(css(".step.step-{step.name} strong"))[0]
}

// A result's headline and its caption.
pub fn card(tab: BrowserTab, step: Step) -> List<Text> {
  tab.texts(css(".step.step-{step.name} > *"))[1..]
}

pub fn figures(tab: BrowserTab) -> List<Text> {
  [Step.stiffness, :offset_yield, :peak, :verdict].map(step => headline(tab, step))
}

pub fn votes(tab: BrowserTab) -> List<Text> { tab.texts(css(".votes li")) }

pub fn outcomes(tab: BrowserTab, list: Str) -> List<Text> { tab.texts(css(".{list} .outcome")) }

// The kinked pull's map has a column for each of readings 1 to 7, and a row for each of 9 down
// to 3.
pub fn try_kinked_window(tab: BrowserTab, first: F64, last: F64) -> Text {
  box = tab.bounding_box(css(".cells"))
  tab.point_at(css(".cells"), (first - 0.5) / 7.0 * box.width, (9.5 - last) / 7.0 * box.height)
  readout = tab.texts(css(".readout"))[0]
  tab.pointer_down()
  tab.pointer_up()
  readout
}

pub fn are_apart(tab: BrowserTab, one: Str, other: Str) -> Bool {
  (a, b) = (tab.bounding_box(one), tab.bounding_box(other))
  a.x + a.width <= b.x or b.x + b.width <= a.x or a.y + a.height <= b.y or b.y + b.height <= a.y
}

pub fn path_of(tab: BrowserTab, selector: Str) -> Text {
  tab.attribute(css(selector), "d") else panic("that isn't a path")
}

pub fn count_dots(tab: BrowserTab, class: Str) -> Int {
  path_of(tab, ".traces .dots{class}").bytes.count(byte => byte == 'M')
}

pub fn window_span(tab: BrowserTab) -> Text {
  tab.texts(css(".window-span"))[0].replace("Readings ", "")
}
