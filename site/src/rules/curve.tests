import ./fixtures {
  brittle, continued, ductile, indexes, slow_break, specimen_of, straight_rise, window,
}
import ./specimen { Dimensions, Reading, Recording }

test "kips and inches become megapascals and strain" {
  readings: List<Reading> = [
    Reading { force: 0.0, extension: 0.0 },
    Reading { force: 10.0, extension: 0.01 },
  ]
  specimen = Specimen {
    name: "US",
    recording: Frozen.of(Recording { readings, force_unit: :kip, extension_unit: :inch }),
    dimensions: Dimensions { section: :flat(25.4, 2.54), gauge_length: 50.8 },
  }

  expect point_at(specimen, 1).stress.is_near(689.4757, 1e-4)
  expect point_at(specimen, 1).strain.is_near(0.005, 1e-12)
}

test "necking is part of the curve, and the fall at the break isn't" {
  curve = Curve(ductile())
  expect curve.peak?.stress == 500.0
  expect indexes(curve.after_break) == [12]
}

test "a fall that takes several readings is all after the break" {
  expect indexes(Curve(brittle()).after_break) == [7, 8]
}

test "a steep fall is a break, however small its steps" {
  expect indexes(Curve(slow_break()).after_break) == List.filled_by(12, at => 11 + Int(at))
}

test "a fall with no advance in strain is a break" {
  curve = Curve(specimen_of(continued(straight_rise(), 100, (0.0, -10.0))))
  expect indexes(curve.after_break) == List.filled_by(100, at => 11 + Int(at))
}

test "a drop to a yield plateau isn't a break" {
  curve = Curve(specimen_of([(0.0, 0.0), (0.2, 400.0), (0.3, 340.0), (1.0, 340.0)]))
  expect curve.after_break.is_empty()
}

test "a dip that recovers isn't a break" {
  curve = Curve(specimen_of([(0.0, 0.0), (0.2, 400.0), (0.3, 0.0), (0.4, 390.0), (1.0, 380.0)]))
  expect curve.after_break.is_empty()
}

test "an excluded reading is kept, but is neither the peak nor in a window" {
  curve = Curve(Specimen { ..ductile(), excluded: Set.of([3, 10]) })
  expect indexes(curve.excluded) == [3, 10]
  expect curve.peak?.stress == 470.0
  expect indexes(curve.within(window(2, 5))) == [2, 4, 5]
}

test "with every reading excluded there's no peak" {
  curve = Curve(Specimen { ..specimen_of([(0.0, 0.0), (1.0, 1.0)]), excluded: Set.of([0, 1]) })
  expect curve.peak is none and curve.within(window(0, 1)).is_empty()
}
