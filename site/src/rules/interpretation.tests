import ./fixtures { brittle, ductile, specimen_of, window }
import ./specimen { Specimen }

test "the slack, the stiffness and the yield match the working by hand" {
  :yields(fit, _, crossing) = interpret(Curve(ductile()), window(1, 7), 0.2) else panic("no yield")
  expect fit.stiffness.is_near(100_000.0, 1e-6)
  expect fit.slack().is_near(0.0005, 1e-12)
  expect (crossing.before.index, crossing.after.index) == (8, 9)
  expect crossing.stress.is_near(383.333333, 1e-5)
}

test "a scattered fit matches the working by hand" {
  // About the means of 1.5 and 30, the products add up to 80 and the squares to 5 and 1400.
  fit = Fit(Curve(specimen_of([(0.0, 10.0), (1.0, 20.0), (2.0, 30.0), (3.0, 60.0)])).points)
  expect fit.stiffness.is_near(1600.0, 1e-9)
  expect fit.straightness().is_near(6400.0 / 7000.0, 1e-12)
  expect fit.slack().is_near(-0.00375, 1e-12)
}

test "a smaller offset gives an earlier yield" {
  // The line is 100 MPa under reading 7, and 70 MPa over reading 8.
  crossing = interpret(Curve(ductile()), window(1, 7), 0.1).crossing() else panic("no yield")
  expect crossing.stress.is_near(350.0 + 30.0 * 100.0 / 170.0, 1e-9)
}

test "the yield passes over an excluded reading" {
  curve = Curve(Specimen { ..ductile(), excluded: Set.of([8]) })
  crossing = interpret(curve, window(1, 7), 0.2).crossing() else panic("no yield")
  expect crossing.stress.is_near(350.0 + 40.0 * 200.0 / 260.0, 1e-9)
}

test "the fall at a brittle break doesn't pass for a yield" {
  expect interpret(Curve(brittle()), window(0, 6), 0.2) is :never_meets(_, _)
}

test "a window that can't be fitted says why" {
  specimen = specimen_of([(0.1, 1.0), (0.1, 2.0), (0.1, 9.0), (0.2, 9.0), (0.3, 8.5), (0.4, 9.5)])
  expect interpret(Curve(specimen), window(0, 2), 0.2) is :unfitted(:strain_is_constant)
  expect interpret(Curve(specimen), window(2, 3), 0.2) is :unfitted(:not_rising)
  expect interpret(Curve(specimen), window(3, 4), 0.2) is :unfitted(:not_rising)
  thinned = Curve(Specimen { ..specimen, excluded: Set.of([4]) })
  expect interpret(thinned, window(4, 5), 0.2) is :unfitted(:too_few_readings)
}

test "any amount of slack leaves the yield where it was" (hundredths: i8) {
  slack = F64(hundredths) / 100.0
  pairs = Curve(ductile()).points.map(point => (point.strain * 100.0 + slack, point.stress))
  crossing =
    interpret(Curve(specimen_of(pairs)), window(1, 7), 0.2).crossing() else panic("no yield")
  expect crossing.stress.is_near(383.333333, 1e-5)
}
