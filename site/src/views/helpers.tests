// Steps that the page tests share.
import json
import test_tabs { BrowserTab, css, open_blank_tab, open_tab }
import ../rules/bench { Batch, Bench }
import ../rules/fixtures { specimen_of, window }
import ../rules/specimen { Specimen }
import ../rules/survey { with_suggested_window }
import ../words/working { Step }

// Opens the page with just this specimen saved, which is quicker than pasting it. A `limit` is a
// field's label, and what to enter there.
pub fn open_with(specimen: Specimen, limit: (Str, Str)? = none) -> BrowserTab {
  open_alone(with_suggested_window(specimen), limit)
}

// The same, with readings 1 to 11 as the window in place of the suggested one.
pub fn open_pull(pull: [(F64, F64)], limit: (Str, Str)? = none) -> BrowserTab {
  open_alone(Specimen { ..specimen_of(pull), window: window(0, 10) }, limit)
}

fn open_alone(specimen: Specimen, limit: (Str, Str)?) -> BrowserTab {
  named = Specimen { ..specimen, name: "Specimen 1" }
  tab = open_saved(json.encode(Bench([Batch { name: named.name, specimens: [named] }])))
  if limit is some((label, text)) { enter(tab, label, text) }
  tab
}

pub fn open_saved(bench: Str) -> BrowserTab {
  tab = open_blank_tab()
  tab.store(:local, "bench", bench)
  tab.visit("/")
  tab
}

// Opens a fresh page, and leaves this text in its paste dialog.
pub fn open_dialog(text: Str) -> BrowserTab {
  tab = open_tab("/")
  paste(tab, text)
  tab
}

pub fn open_and_paste(specimen: Specimen) -> BrowserTab {
  tab = open_dialog(as_text(specimen))
  tab.click("Work it out")
  tab
}

pub fn as_text(specimen: Specimen) -> Text {
  specimen.recording.readings.map(reading => "{reading.force}\t{reading.extension}").join("\n")
}

// Fills in the dialog with this text, and with the fixtures' dimensions.
pub fn paste(tab: BrowserTab, text: Str) {
  tab.click("Paste readings")
  tab.paste("Force and extension", text)
  tab.click(css("dialog button", text: "Flat"))
  tab.type(css("dialog [aria-label=Width]"), "5")
  tab.type(css("dialog [aria-label=Thickness]"), "2")
  tab.type(css("dialog [aria-label='Gauge length']"), "100")
}

pub fn retype(tab: BrowserTab, text: Str) { tab.type("Force and extension", text) }

// Whether the dialog adds nothing, shows no preview, and has these words in its reason.
pub fn is_held_back(tab: BrowserTab, reason: Str) -> Bool {
  tab.is_disabled("Work it out")
    and tab.count(css(".preview")) == 0
    and tab.has_text(css("dialog .danger"), reason)
}

pub fn preview(tab: BrowserTab) -> Text { only_text(tab, ".preview figcaption") }

pub fn add_sister(tab: BrowserTab, specimen: Specimen) {
  paste(tab, as_text(specimen))
  tab.click(css("dialog [type=checkbox]"))
  tab.click("Work it out")
}

pub fn open_specimen(tab: BrowserTab, name: Str) { tab.click(css(".specimens .name", text: name)) }

pub fn enter(tab: BrowserTab, field: Str, text: Str) {
  tab.type(field, text)
  tab.press("enter")
}

pub fn select(tab: BrowserTab, step: Step) { tab.click(css(".step.step-{step.name}")) }

pub fn download(tab: BrowserTab) -> Text {
  tab.click("Download the working")
  (tab.downloads().last() else panic("nothing was downloaded")).text()
}

pub fn saved_bench(tab: BrowserTab) -> Bench {
  json.decode<Bench>(tab.stored(:local, "bench") else "")
}

fn only_text(tab: BrowserTab, selector: Str) -> Text {
  [text] = tab.texts(css(selector)) else panic("the page hasn't just one {selector}")
  text
}

pub fn headline(tab: BrowserTab, step: Step) -> Text {
  only_text(tab, ".step.step-{step.name} strong")
}

// What a result has under its name: its headline, its caption and any mark.
pub fn card(tab: BrowserTab, step: Step) -> List<Text> {
  texts = tab.texts(css(".step.step-{step.name} > *"))
  expect texts[0] == step.label
  texts[1..]
}

pub fn figures(tab: BrowserTab) -> List<Text> {
  [Step.stiffness, :offset_yield, :peak, :verdict].map(step => headline(tab, step))
}

// The elongation, its caption and the verdict.
pub fn judged_elongation(tab: BrowserTab) -> List<Text> {
  card(tab, :elongation) + [headline(tab, :verdict)]
}

// Whether the selected result's working says this.
pub fn tells(tab: BrowserTab, words: Str) -> Bool { tab.has_text(css(".story"), words) }

pub fn sums(tab: BrowserTab) -> List<Text> { tab.texts(css(".sums dd")) }

// The title over the map, which says how the verdict stands up.
pub fn standing(tab: BrowserTab) -> Text { only_text(tab, ".opinion strong") }

pub fn votes(tab: BrowserTab) -> List<Text> { tab.texts(css(".votes li")) }

pub fn outcomes(tab: BrowserTab, list: Str) -> List<Text> { tab.texts(css(".{list} .outcome")) }

pub fn window_span(tab: BrowserTab) -> Text {
  only_text(tab, ".window-span").replace("Readings ", "")
}

// Sets the window by its slider. Readings are counted from 1.
pub fn set_window(tab: BrowserTab, first: Int, last: Int) {
  tab.type("Last reading", "{last}")
  tab.type("First reading", "{first}")
}

// What the window's bar says of how plausible it is.
pub fn badge(tab: BrowserTab) -> Text { only_text(tab, ".window-bar .badge") }

// The first and last readings that a fixture's map has a column for, and a row for.
pub data MapLayout { columns: (Int, Int), rows: (Int, Int) }

pub const bowed_map = MapLayout { columns: (1, 4), rows: (3, 7) }
pub const kinked_map = MapLayout { columns: (1, 7), rows: (3, 9) }

// Points at a window's cell, and gives the map's readout.
pub fn point_at_window(tab: BrowserTab, map: MapLayout, first: Int, last: Int) -> Text {
  box = tab.bounding_box(css(".cells"))
  (across, up) = (share_along(map.columns, first), share_along(map.rows, last))
  tab.point_at(css(".cells"), across * box.width, (1.0 - up) * box.height)
  only_text(tab, ".readout")
}

fn share_along(side: (Int, Int), reading: Int) -> F64 {
  (F64(reading - side.0) + 0.5) / F64(side.1 - side.0 + 1)
}

pub fn click_there(tab: BrowserTab) {
  tab.pointer_down()
  tab.pointer_up()
}

pub fn are_apart(tab: BrowserTab, one: Str, other: Str) -> Bool {
  (a, b) = (tab.bounding_box(one), tab.bounding_box(other))
  a.x + a.width <= b.x or b.x + b.width <= a.x or a.y + a.height <= b.y or b.y + b.height <= a.y
}

pub fn path_of(tab: BrowserTab, selector: Str) -> Text {
  tab.attribute(css(selector), "d") else panic("that isn't a path")
}

pub fn count_dots(tab: BrowserTab, class: Str) -> Int {
  path_of(tab, ".traces .dots{class}").bytes.count(byte => byte == 'M')
}
