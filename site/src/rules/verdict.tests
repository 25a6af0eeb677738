import ./criteria { Limit }
import ./ductility { Basis, Elongation }
import ./fixtures { ductile, figures_of, necked_pull, specimen_of, stalled, straight_rise, window }
import ./specimen { Pieces, Reading, Recording, Specimen }
import ./units { ForceUnit, LengthUnit, ksi }

const steel = Figures { stiffness: 200_000.0, yield_strength: 350.0, peak: 500.0 }

fn judged(figures: Figures, limits: [(Criterion, Limit)]) -> Verdict {
  judge(figures, Specification { limits: Map.of(limits, limit => limit) })
}

fn judged_rounded(figures: Figures, limits: [(Criterion, Limit)]) -> Verdict {
  judge(figures, Specification { limits: Map.of(limits, limit => limit), is_rounded: true })
}

test "each limit is held against its own figure, and a tie passes" {
  expect judged(steel, [(:least_yield, 350.0), (:most_yield, 350.0)]) == :pass
  expect judged(steel, [(:least_peak, 500.0), (:least_stiffness, 200_000.0)]) == :pass
  expect judged(steel, [(:least_yield, 350.001)]) == :failed
  expect judged(steel, [(:most_yield, 349.999)]) == :failed
  expect judged(steel, [(:least_peak, 500.001)]) == :failed
  expect judged(steel, [(:least_stiffness, 200_001.0)]) == :failed
}

test "a missing yield only matters if there's a limit on it" {
  brittle = Figures { ..steel, yield_strength: none }
  expect judged(brittle, [(:least_peak, 400.0)]) == :pass
  expect judged(brittle, [(:least_peak, 400.0), (:most_yield, 900.0)]) == :undecided
  expect judged(brittle, [(:least_peak, 600.0), (:least_yield, 100.0)]) == :failed
}

test "there's no verdict without a limit" { expect judged(steel, []) == :undecided }

test "a pull gets the same hairline verdicts, whatever units it was recorded in" {
  (force_unit, extension_unit) = (each(ForceUnit.all), each(LengthUnit.all))
  readings = ductile().recording.readings.map(reading => Reading {
    force: reading.force / force_unit.newtons,
    extension: reading.extension / extension_unit.millimeters,
  })

  recording = Frozen.of(Recording { readings, force_unit, extension_unit })
  figures = figures_of(Specimen { ..ductile(), recording }, window(1, 7))
  strength = 1150.0 / 3.0
  expect judged(figures, [(:least_yield, strength), (:most_yield, strength)]) == :pass
  expect judged(figures, [(:least_peak, 500.0), (:least_stiffness, 100_000.0)]) == :pass
  expect judged(figures, [(:least_yield, strength + 2e-6)]) == :failed
  expect judged(figures, [(:most_yield, strength - 2e-6)]) == :failed
  expect judged(figures, [(:least_peak, 500.000002)]) == :failed
  expect judged(figures, [(:least_stiffness, 100_000.000002)]) == :failed
}

test "a break decides nothing, however its force pauses or bounces and its gauge trembles" (
  fall: List<(i8, u8)>,
) {
  logged = fall.map(((tremor, left)) => (0.5 + F64(tremor) / 1000.0, F64(left) * 3.9))
  specimen = specimen_of(straight_rise() + logged)
  figures = figures_of(specimen, each(window(0, 10), window(3, 7)), offset: each(0.05, 0.2))
  expect judged(figures, [(each(Criterion.least_yield, :most_yield), 395.0)]) == :undecided
}

fn after_the_rise(rest: [(F64, F64)]) -> Figures {
  figures_of(specimen_of(straight_rise() + rest), window(0, 10))
}

test "a curve that stops just short hasn't gone on, however far its gauge flies at the break" {
  short: List<(F64, F64)> = [(0.52, 900.0), (0.7, 900.0), (1.19, 900.0)]
  figures = after_the_rise(each(short, short + [(3.0, 0.0)]))
  expect figures.yield_strength == 900.0 and figures.is_yield_doubtful
  expect judged(figures, [(:least_yield, 395.0)]) == :undecided
}

test "a curve that goes on and comes back has still gone on" {
  figures = after_the_rise([(0.52, 900.0), (0.7, 900.0), (1.2, 900.0), (0.8, 900.0)])
  expect judged(figures, [(:least_yield, 395.0)]) == :pass
}

test "a yield isn't doubtful while the force is still rising" {
  figures = after_the_rise([(0.6, 1010.0), (0.8, 1020.0)])
  expect figures.yield_strength?.round() == 1015.0 and not figures.is_yield_doubtful
  expect judged(figures, [(:least_yield, 395.0)]) == :pass
}

test "exactly 0.5% more strain is enough, from any strain and in any recorded unit" (later: u8) {
  (extension_unit, gauge, gauge_in_unit) =
    each((LengthUnit.millimeter, 100.0, 100.0), (:micrometer, 100.0, 100_000.0), (:inch, 50.8, 2.0))
  further = each(49, 50)

  // These are hundredths of a percent, and newtons.
  pull = List.filled_by(11, at => (5 * Int(at), 1000.0 * F64(at)))
    + [52, 70 + Int(later), 70 + Int(later) + further].map(strain => (strain, 9000.0))
  readings = pull.map(((strain, force)) => Reading {
    force,
    extension: F64(strain) * gauge_in_unit / 10_000.0,
  })

  var specimen = Specimen {
    ..ductile(),
    recording: Frozen.of(Recording { readings, extension_unit }),
  }

  specimen.dimensions.gauge_length = gauge
  figures = figures_of(specimen, window(0, 10))
  expect judged(figures, [(:least_yield, 395.0)]) == if further == 50 { :pass } else { :undecided }
}

test "a millionth of a point is allowed, and a lower bound that's any shorter is missing" {
  (basis, short) =
    each((Basis.at_the_break, Verdict.failed), (:measured, :failed), (:lower_bound, :undecided))
  figures = Figures { ..steel, elongation: Elongation { percent: 20.0, basis }, reduction: 40.0 }
  expect judged(figures, [(:least_elongation, 20.0000009), (:least_reduction, 40.0000009)]) == :pass
  expect judged(figures, [(:least_elongation, 20.0000011)]) == short
  expect judged(figures, [(:least_reduction, 40.0000011)]) == :failed
}

test "a bar that would pass never fails because its gauge or its logging stopped early" {
  at = each(10..16)
  pull = each(stalled(necked_pull(), at), necked_pull()[..at + 1] + [])
  figures = figures_of(specimen_of(pull), each(window(0, 10), window(3, 7), window(6, 12)))
  expect judged(figures, [(:least_elongation, 19.0)]) == :undecided
}

test "whatever the pieces measure, the stiffness, the yield and the peak stay" (pieces: Pieces) {
  var specimen = specimen_of(necked_pull())
  before = figures_of(specimen, window(0, 10))
  specimen.apply(:measure_pieces(pieces))
  after = figures_of(specimen, window(0, 10))
  expect after == Figures { ..before, elongation: after.elongation, reduction: after.reduction }
}

test "each figure has its own step, which can pass it or fail it, and no limit is rounded" {
  figures = Figures {
    stiffness: 199_999.8,
    yield_strength: 354.8,
    peak: 510.4,
    elongation: Elongation { percent: 19.3, basis: :at_the_break },
    reduction: 39.6,
  }

  (criterion, limit, as_found, as_rounded) = each(
    (Criterion.least_yield, 355.0, Verdict.failed, Verdict.pass),
    (:least_yield, 355.1, :failed, :failed),
    (:most_yield, 354.9, :pass, :failed),
    (:most_yield, 355.0, :pass, :pass),
    (:least_peak, 510.0, :pass, :pass),
    (:least_peak, 510.1, :pass, :failed),
    (:least_stiffness, 200_000.0, :failed, :failed),
    (:least_stiffness, 199_999.8, :pass, :pass),
    (:least_elongation, 19.5, :failed, :pass),
    (:least_elongation, 19.6, :failed, :failed),
    (:least_reduction, 40.0, :failed, :pass),
    (:least_reduction, 40.1, :failed, :failed),
  )
  expect judged(figures, [(criterion, limit)]) == as_found
  expect judged_rounded(figures, [(criterion, limit)]) == as_rounded
}

// 413.4 MPa is 59.96 ksi, and 510.1 MPa is 73.98 ksi.
test "a strength is rounded in the unit of each limit" {
  figures = Figures { ..steel, yield_strength: 413.4, peak: 510.1 }
  expect judged_rounded(figures, [(:least_yield, 60.0 * ksi), (:most_yield, 413.0)]) == :pass
  expect judged_rounded(figures, [(:least_peak, 74.0 * ksi)]) == :pass
  expect judged_rounded(figures, [(:least_yield, 413.3)]) == :failed
  expect judged_rounded(figures, [(:most_yield, 59.99 * ksi)]) == :failed
}

test "a rounded lower bound still fails nothing, and a doubtful yield still decides nothing" {
  (percent, limit, verdict) =
    each((19.8, 20.0, Verdict.pass), (19.8, 20.5, :undecided), (20.2, 20.1, :undecided))
  elongation = Elongation { percent, basis: :lower_bound }
  expect judged_rounded(Figures { ..steel, elongation }, [(:least_elongation, limit)]) == verdict
  doubtful = Figures { ..steel, is_yield_doubtful: true }
  expect judged_rounded(doubtful, [(:least_yield, each(350.0, 351.0))]) == :undecided
}
