// Specimens whose numbers are round enough to work out by hand.
import ./curve { Point }
import ./figures { Figures }
import ./interpretation { Offset }
import ./plausible { Strictness }
import ./specimen { Dimensions, FitWindow, Reading, Recording, Specimen }
import ./survey { Survey }
import ./worked { Worked }

// It has 10 mm² and a 100 mm gauge, and is given as pairs of percent strain and megapascals.
pub fn specimen_of(pairs: [(F64, F64)]) -> Specimen {
  readings = pairs.map(((percent, stress)) => Reading { force: stress * 10.0, extension: percent })
  Specimen {
    name: "By hand",
    recording: Frozen.of(Recording { readings }),
    dimensions: Dimensions { section: :flat(5.0, 2.0), gauge_length: 100.0 },
  }
}

// After 0.05% of slack, readings 1 to 7 rise at 100 GPa. The 0.2% offset line is 30 MPa under
// reading 8 and 60 MPa over reading 9, so the yield is a third of the way between: 383⅓ MPa.
pub fn ductile() -> Specimen {
  specimen_of([
    (0.0, 0.0), (0.1, 50.0), (0.15, 100.0), (0.2, 150.0), (0.25, 200.0), (0.3, 250.0),
    (0.35, 300.0), (0.4, 350.0), (0.6, 380.0), (0.7, 390.0), (5.0, 500.0), (9.0, 470.0), (9.1, 0.0),
  ])
}

// It snaps at 300 MPa while it's still straight.
pub fn brittle() -> Specimen {
  specimen_of([
    (0.0, 0.0), (0.05, 50.0), (0.1, 100.0), (0.15, 150.0), (0.2, 200.0), (0.25, 250.0),
    (0.3, 300.0), (0.4, 200.0), (0.9, 0.0),
  ])
}

// Carries a pull on in equal steps, each of so much percent strain and so many megapascals.
pub fn continued(pull: [(F64, F64)], steps: Size, step: (F64, F64)) -> List<(F64, F64)> {
  (percent, stress) = pull[pull.size - 1]
  pull
    + List.filled_by(steps, at => (percent + F64(at + 1) * step.0, stress + F64(at + 1) * step.1))
}

// Eleven readings that rise at 200 GPa to 1000 MPa.
pub fn straight_rise() -> List<(F64, F64)> { continued([(0.0, 0.0)], 10, (0.05, 100.0)) }

// It breaks while it's still straight, and loses only 8% of its peak at each reading.
pub fn slow_break() -> List<(F64, F64)> { continued(straight_rise(), 12, (0.001, -80.0)) }

// It breaks while it's still straight, and 550 MPa is logged twice on the way down.
pub fn paused_break() -> List<(F64, F64)> {
  straight_rise() + [800.0, 550.0, 550.0, 300.0, 0.0].map(stress => (0.5, stress))
}

// It rises at 200 GPa to 400 MPa, and yields at 413.6 MPa.
pub fn sound_pull() -> List<(F64, F64)> {
  continued([(0.0, 0.0)], 20, (0.01, 20.0))
    + [(0.3, 410.0), (0.6, 420.0), (2.0, 440.0), (5.0, 450.0)]
}

// Its 18 readings rise at 200 GPa, yield at 413.6 MPa and peak at 500 MPa. It breaks after reading
// 17, with a permanent strain of 20%.
pub fn necked_pull() -> List<(F64, F64)> {
  List.filled_by(11, at => (F64(at) / 50.0, F64(at) * 40.0)) + [
    (0.3, 410.0), (0.6, 420.0), (5.0, 460.0), (12.0, 500.0), (18.0, 460.0), (20.21, 420.0),
    (23.0, 0.0),
  ]
}

// Its 18 readings rise at 200 GPa, yield on a plateau at this stress and peak at 500 MPa. It breaks
// after reading 17, with a permanent strain of 19.8%.
pub fn plateau_pull(plateau: F64) -> List<(F64, F64)> {
  List.filled_by(11, at => (F64(at) * 15.0 / 1000.0, F64(at) * 30.0)) + [
    (0.3, plateau),
    (0.6, plateau),
    (5.0, 460.0),
    (12.0, 500.0),
    (18.0, 460.0),
    (20.01, 420.0),
    (23.0, 0.0),
  ]
}

// It rises at 200 GPa to 240 MPa, in this many readings.
pub fn even_rise(count: Size) -> List<(F64, F64)> {
  List.filled_by(count, at => (F64(at) * 0.12 / F64(count - 1), F64(at) * 240.0 / F64(count - 1)))
}

// The even rise of 49 readings, from a gauge that reads to 0.01 mm.
pub fn coarse_rise() -> List<(F64, F64)> {
  List.filled_by(49, at => (F64((at + 2) / 4) / 100.0, F64(at) * 5.0))
}

// The same rise, from a gauge that reads 0.003 mm under and over by turns.
pub fn jittery_rise() -> List<(F64, F64)> {
  List.filled_by(
    49,
    at => (F64(at) / 400.0 + (if at % 2 == 0 { -0.003 } else { 0.003 }), F64(at) * 5.0),
  )
}

// After one of those rises, it yields at about 250 MPa, and hardens smoothly to over twice that.
pub fn hardened(rise: [(F64, F64)]) -> List<(F64, F64)> {
  hardening = List.filled_by(35, at => {
    percent = F64(at + 1)
    (percent, 250.0 + 15.0 * percent - 0.2 * percent * percent)
  })

  rise + [(0.3, 250.0)] + hardening + [(38.0, 500.0), (39.0, 0.0)]
}

// It rises at 200 GPa to reading 5, and then at 100 GPa to reading 9.
pub const kinked: List<(F64, F64)> = [
  (0.0, 0.0), (0.05, 100.0), (0.1, 200.0), (0.15, 300.0), (0.2, 400.0), (0.25, 450.0),
  (0.3, 500.0), (0.35, 550.0), (0.4, 600.0), (1.0, 610.0), (3.31, 620.0), (4.0, 0.0),
]

// The gauge reads `jump` percent more, from the index `from` on.
pub fn slipped(pull: [(F64, F64)], from: Int, jump: F64) -> List<(F64, F64)> {
  pull[..from] + pull[from..].map(((percent, stress)) => (percent + jump, stress))
}

// The gauge stays as it was at the index `from`.
pub fn stalled(pull: [(F64, F64)], from: Int) -> List<(F64, F64)> {
  pull[..from] + pull[from..].map(((_, stress)) => (pull[from].0, stress))
}

pub fn negated(pull: [(F64, F64)]) -> List<(F64, F64)> {
  pull.map(((percent, stress)) => (-percent, -stress))
}

// Its plausible windows are 0 to 4, 0 to 5 and 1 to 5. Python's statistics module puts their
// yields at 566.67, 568.09 and 568.37 MPa.
pub fn bowed() -> Specimen {
  specimen_of([
    (0.0, 0.0), (0.1, 100.0), (0.2, 200.0), (0.3, 300.0), (0.4, 400.0), (0.5, 480.0),
    (0.7, 560.0), (0.9, 580.0), (5.0, 650.0),
  ])
}

// It bends gradually, and has 266 readings before its knee, so its map is sampled.
pub fn finely_logged() -> List<(F64, F64)> {
  List.filled_by(301, at => {
    stress = F64(at) * 0.9
    (stress / 1950.0 + 0.2 * (stress / 239.0).pow(5.5), stress)
  })
}

pub fn window(first: Size, last: Size) -> FitWindow { FitWindow { first, last } }

pub fn indexes(points: [Point]) -> List<Int> { points.map(point => Int(point.index)) }

pub fn worked_in(specimen: Specimen, fitted: FitWindow, offset: Offset = 0.2) -> Worked {
  Worked(specimen, offset).in_window(fitted)
}

pub fn figures_of(specimen: Specimen, fitted: FitWindow, offset: Offset = 0.2) -> Figures {
  worked_in(specimen, fitted, offset: offset).figures
}

pub fn survey_of(specimen: Specimen, offset: Offset, strictness: Strictness) -> Survey {
  worked = Worked(specimen, offset)
  Survey(worked.curve, worked.ductility, offset, strictness)
}
