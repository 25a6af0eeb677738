// Saving the work, and opening what earlier releases saved. Leave their samples as they are.
import test_tabs { css, open_tab, wait }
import ../rules/fixtures { ductile, negated, plateau_pull, straight_rise }
import ./helpers {
  count_dots, enter, figures, headline, open_and_paste, open_pull, open_saved, open_with, outcomes,
  select, sums, votes,
}

with test_tabs

test "work and display settings outlast a reload" {
  tab = open_and_paste(ductile())
  enter(tab, "Width", "10")
  tab.type("Rounding", "5")
  tab.reload()
  expect tab.texts(css(".marker.offset")) == ["Yield 191.67 MPa"]
}

test "a second tab's change shows in the first, which can't undo it" {
  tab = open_tab("/")
  enter(tab, "Diameter", "9")
  other = open_tab("/")
  enter(other, "Gauge length", "80")
  wait(1s)
  expect (tab.value("Diameter"), tab.value("Gauge length")) == ("9", "80")
  expect tab.is_disabled("Undo")
}

test "work goes on when the browser has no room to save it" {
  tab = open_with(ductile())
  tab.set_storage_full(true)
  enter(tab, "Width", "10")
  enter(tab, "Yield at least", "190")
  expect (headline(tab, :offset_yield), headline(tab, :verdict)) == ("191.7 MPa", "Pass")
  expect tab.screen().contains("save")
}

test "damaged saved work is reported" {
  tab = open_tab("/")
  tab.store(:local, "bench", `{"batches":[],"chosen":0}`)
  tab.reload()
  expect tab.has_text(css(".alert"), "couldn't be read") and tab.value("Diameter") == "10"
}

test "saved work whose pin ends beyond the readings is reported" {
  tab = open_pull(straight_rise(), limit: ("Yield at least", "395"))
  tab.click("Pin this one")
  pin = `"letter":"a","window":{"first":0,"last":`
  damaged = (tab.stored(:local, "bench") else "").replace("{pin}10", "{pin}99")
  tab.store(:local, "bench", damaged, is_heard: false)
  tab.reload()
  expect tab.has_text(css(".alert"), "couldn't be read") and tab.value("Diameter") == "10"
}

// This is just what the first release of the page saved.
const first_release_bench = `{"batches":[{"name":"Specimen 1","note":"","specimens":[{`
  + `"name":"Specimen 1","recording":{"readings":[{"force":0,"extension":0},`
  + `{"force":2000,"extension":0.1},{"force":4000,"extension":0.2},{"force":6000,"extension":0.3},`
  + `{"force":8000,"extension":0.4},{"force":10000,"extension":0.5},{"force":9200,"extension":0.5},`
  + `{"force":8400,"extension":0.5},{"force":7600,"extension":0.5},{"force":6800,"extension":0.5},`
  + `{"force":5900,"extension":0.5},{"force":5100,"extension":0.5},{"force":4300,"extension":0.5}],`
  + `"force_unit":"newton","extension_unit":"millimeter"},`
  + `"dimensions":{"section":{"flat":[5,2]},"gauge_length":100},"window":{"first":0,"last":5},`
  + `"excluded":[1],"pins":[{"letter":"a","window":{"first":0,"last":5},"excluded":[1]}],`
  + `"is_overlaid":true,"is_invented":false}],"chosen":0,"limits":[["least_yield",395]],`
  + `"offset":0.2,"strictness":"usual"}],"chosen":0}`

test "work that's already saved opens, and its unloading gives no yield as a pin or a sister" {
  tab = open_saved(first_release_bench)
  expect figures(tab) == ["200.0 GPa", "No yield", "1000 MPa", "No verdict"]
  expect outcomes(tab, "pins") == ["No yield No verdict"]
  expect outcomes(tab, "specimens") == ["No yield No verdict"]
  expect count_dots(tab, ".after-break") == 7
  cells = tab.texts(css(".readings td")).filter(cell => not cell.is_blank())
  expect cells[cells.size - 8..cells.size - 1]
    == ["13", "4300", "0.5", "430.0", "0.5000", "0.5000", "After the break"]
}

// This is just what the page saved before it knew of ductility.
const bench_before_ductility = `{"batches":[{"name":"Specimen 1","note":"","specimens":[{`
  + `"name":"Specimen 1","recording":{"readings":[{"force":0,"extension":0},`
  + `{"force":400,"extension":0.02},{"force":800,"extension":0.04},`
  + `{"force":1200,"extension":0.06},{"force":1600,"extension":0.08},`
  + `{"force":2000,"extension":0.1},{"force":2400,"extension":0.12},`
  + `{"force":2800,"extension":0.14},{"force":3200,"extension":0.16},`
  + `{"force":3600,"extension":0.18},{"force":4000,"extension":0.2},`
  + `{"force":4100,"extension":0.3},{"force":4200,"extension":0.6},{"force":4600,"extension":5},`
  + `{"force":5000,"extension":12},{"force":4600,"extension":18},{"force":4200,"extension":20.21},`
  + `{"force":0,"extension":23}],"force_unit":"newton","extension_unit":"millimeter"},`
  + `"dimensions":{"section":{"flat":[5,2]},"gauge_length":100},"window":{"first":0,"last":10},`
  + `"excluded":[14],"pins":[{"letter":"a","window":{"first":0,"last":10},"excluded":[]}],`
  + `"is_overlaid":true,"is_invented":false}],"chosen":0,"limits":[["least_yield",395],`
  + `["least_peak",480],["most_yield",450],["least_stiffness",190000]],`
  + `"offset":0.2,"strictness":"usual"}],"chosen":0}`

test "earlier work opens as it was with nothing measured, and the new entries outlast a reload" {
  set_time_limit(120s)
  entries = [
    ("Final gauge length", "118"), ("Final width", "4"), ("Final thickness", "1.5"),
    ("Elongation at least", "17.5"), ("Reduction at least", "40"),
  ]
  tab = open_saved(bench_before_ductility)
  expect figures(tab) == ["200.0 GPa", "413.6 MPa", "460.0 MPa", "Fail"]
    and votes(tab) == ["Fail 28"]
  expect outcomes(tab, "pins") == ["413.6 MPa Pass"]
  for (label, text) in entries {
    expect tab.value(label) == ""
    enter(tab, label, text)
  }

  tab.reload()
  for (label, text) in entries { expect tab.value(label) == text }
  expect outcomes(tab, "pins") == ["413.6 MPa · 18.00% (measured) Pass"]
}

// This is just what the page saved before it could round. The yield's limit was entered as 60 ksi.
const bench_before_rounding = `{"batches":[{"name":"Specimen 1","note":"","specimens":[{`
  + `"name":"Specimen 1","recording":{"readings":[{"force":0,"extension":0},`
  + `{"force":300,"extension":0.015},{"force":600,"extension":0.03},`
  + `{"force":900,"extension":0.045},{"force":1200,"extension":0.06},`
  + `{"force":1500,"extension":0.075},{"force":1800,"extension":0.09},`
  + `{"force":2100,"extension":0.105},{"force":2400,"extension":0.12},`
  + `{"force":2700,"extension":0.135},{"force":3000,"extension":0.15},`
  + `{"force":4136,"extension":0.3},{"force":4136,"extension":0.6},{"force":4600,"extension":5},`
  + `{"force":5000,"extension":12},{"force":4600,"extension":18},{"force":4200,"extension":20.01},`
  + `{"force":0,"extension":23}],"force_unit":"newton","extension_unit":"millimeter"},`
  + `"dimensions":{"section":{"flat":[5,2]},"gauge_length":100},"pieces":{"gauge_length":119.8},`
  + `"window":{"first":0,"last":10},"excluded":[],`
  + `"pins":[{"letter":"a","window":{"first":0,"last":10},"excluded":[]}],`
  + `"is_overlaid":true,"is_invented":false}],"chosen":0,`
  + `"limits":[["least_yield",413.6854375901016],["least_elongation",20]],`
  + `"offset":0.2,"strictness":"usual"}],"chosen":0}`

test "earlier work opens as it was with the box clear, and its limit in ksi is known for one" {
  set_time_limit(120s)
  tab = open_saved(bench_before_rounding)
  expect figures(tab) == ["200.0 GPa", "413.6 MPa", "500.0 MPa", "Fail"]
    and votes(tab) == ["Fail 28"]
  expect outcomes(tab, "pins") == ["413.6 MPa · 19.80% (measured) Fail"]
  expect not tab.is_checked("Round before judging")
  tab.click("Round before judging")
  expect headline(tab, :verdict) == "Pass"
  select(tab, :verdict)
  expect sums(tab)[..2] == [
    "413.6854 MPa = 60 ksi",
    "found 413.6 MPa = 59.99 ksi, rounded to 60.0 ksi in steps of 0.1 ksi",
  ]
}

test "a saved specimen still opens, though its sheet would be refused" {
  tab = open_pull(negated(plateau_pull(354.8)))
  expect tab.is_visible("18 readings, 0 excluded")
}
