import json
import ./fixtures { brittle, ductile, window }

fn two_batches() -> Bench {
  Bench([
    Batch { name: "One", specimens: [ductile()] },
    Batch { name: "Two", specimens: [brittle(), ductile()] },
  ])
}

test "an edit reaches only the open batch" {
  var bench = two_batches()
  bench.apply(:open_batch(1))
  bench.apply(:set_limit(:least_yield, 300.0))
  bench.apply(:change_specimen(1, :set_window(window(2, 5))))
  expect bench.batches[0] == two_batches().batches[0]
  expect bench.batch().limits.get(:least_yield) == 300.0
  expect bench.batch().specimens.map(specimen => specimen.window) == [window(0, 1), window(2, 5)]
}

test "restoring what was excluded leaves no trace" (indexes: List<Int>) {
  var bench = two_batches()
  bench.apply(:change_specimen(0, :exclude(indexes)))
  bench.apply(:change_specimen(0, :restore(indexes)))
  expect bench == two_batches()
}

test "a bench reads back as it was saved" {
  var bench = two_batches()
  bench.apply(:set_limit(:least_peak, 1.0 / 3.0))
  bench.apply(:change_specimen(0, :exclude([4])))
  expect json.try_decode<Bench>(json.encode(bench)) == bench
}
