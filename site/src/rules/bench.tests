import json
import ./fixtures { brittle, ductile, window }

fn two_batches() -> Bench {
  Bench([
    Batch { name: "One", specimens: [ductile()] },
    Batch { name: "Two", specimens: [brittle(), ductile()] },
  ])
}

test "an edit reaches only the open batch" {
  var bench = two_batches()
  bench.apply(:open_batch(1))
  bench.apply(:set_limit(:least_yield, 300.0))
  bench.apply(:round_before_judging(true))
  bench.apply(:change_specimen(1, :set_window(window(2, 5))))
  expect bench.batches[0] == two_batches().batches[0]
  expect bench.batch().limits.get(:least_yield) == 300.0
    and bench.batch().specification().is_rounded
  expect bench.batch().specimens.map(specimen => specimen.window) == [window(0, 1), window(2, 5)]
}

test "restoring what was excluded leaves no trace" (indexes: List<Int>) {
  var bench = two_batches()
  bench.apply(:change_specimen(0, :exclude(indexes)))
  bench.apply(:change_specimen(0, :restore(indexes)))
  expect bench == two_batches()
}

test "a bench reads back as it was saved" {
  var bench = two_batches()
  bench.apply(:set_limit(:least_peak, 1.0 / 3.0))
  bench.apply(:round_before_judging(true))
  bench.apply(:change_specimen(0, :exclude([4])))
  expect json.try_decode<Bench>(json.encode(bench)) == bench
}

test "whichever number is damaged, saved work is refused or else each pin can be recalled" {
  var bench = two_batches()
  bench.apply(:open_batch(1))
  for at in 0..2 {
    for change in [Change.pin, :set_window(window(2, 8)), :exclude([4]), :pin] {
      bench.apply(:change_specimen(at, change))
    }
  }

  saved = json.encode(bench)
  places = List.filled_by(saved.size, at => at)
  at = each(places.filter(at => saved[at].is_digit()))
  damaged = "{saved[..at]}{each("-1", "0", "9", "13", "99")}{saved[at + 1..]}"
  opened = json.try_decode<Bench>(damaged) else return
  for specimen in opened.batches.flat_map(batch => batch.specimens) {
    for pin in specimen.pins {
      var recalled = copy specimen
      recalled.apply(:recall(pin.letter))
      expect recalled.matches(pin)
    }
  }
}

test "saved work with a reduction limit of over 100% is refused" {
  var bench = two_batches()
  bench.apply(:set_limit(:least_reduction, 100.0))
  saved = json.encode(bench)
  expect json.try_decode<Bench>(saved) == bench
  expect json.try_decode<Bench>(saved.replace(`reduction",100`, `reduction",101`)) is none
}
