import ./specimen { Millimeters }

const strip = Dimensions { section: :flat(5.0, 2.0), gauge_length: 100.0 }

fn stretched_to(length: Millimeters) -> Measurement {
  measure_elongation(strip, Pieces { gauge_length: length })
}

fn is_about(found: Measurement, percent: F64) -> Bool {
  found is :gives(figure) and figure.is_near(percent, 1e-9)
}

test "lengths are equal within a millionth of a percentage point, and no further" {
  expect stretched_to(each(100.0, 99.9999991, 100.0000009)) == :gives(0.0)
  expect stretched_to(99.9999989) == :impossible
  expect is_about(stretched_to(100.0000011), 0.0000011)
}

test "a neck is judged by its area, and not by either side" {
  expect is_about(measure_reduction(strip, Pieces { width: 6.0, thickness: 1.0 }), 40.0)
  expect measure_reduction(strip, Pieces { width: 4.9, thickness: 2.1 }) == :impossible
}

test "equal areas give 0%, though their products round differently" {
  (first, final) = each(((0.1, 3.0), (0.3, 1.0)), ((0.3, 1.0), (0.1, 3.0)))
  foil = Dimensions { ..strip, section: :flat(first.0, first.1) }
  expect measure_reduction(foil, Pieces { width: final.0, thickness: final.1 }) == :gives(0.0)
}

test "a neck needs all of its own section's measurements" {
  partial = each(Pieces { width: 4.0 }, Pieces { thickness: 1.0 }, Pieces { diameter: 1.0 })
  expect measure_reduction(strip, partial) == :blank
}
