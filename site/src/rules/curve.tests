import ./fixtures {
  brittle, continued, ductile, indexes, slow_break, specimen_of, straight_rise, window,
}
import ./interpretation { Offset, interpret }
import ./specimen { Dimensions, Recording }

fn count_after_break(steps: Size, step: (F64, F64)) -> Int {
  Curve(specimen_of(continued(straight_rise(), steps, step))).after_break.size
}

test "kips and inches become megapascals and strain" {
  readings: List<Reading> = [
    Reading { force: 0.0, extension: 0.0 },
    Reading { force: 10.0, extension: 0.01 },
  ]
  specimen = Specimen {
    name: "US",
    recording: Frozen.of(Recording { readings, force_unit: :kip, extension_unit: :inch }),
    dimensions: Dimensions { section: :flat(25.4, 2.54), gauge_length: 50.8 },
  }

  expect point_at(specimen, 1).stress.is_near(689.4757, 1e-4)
  expect point_at(specimen, 1).strain.is_near(0.005, 1e-12)
}

test "necking is part of the curve, and the fall at the break isn't" {
  curve = Curve(ductile())
  expect curve.peak?.stress == 500.0
  expect indexes(curve.after_break) == [12]
}

test "a fall that takes several readings is all after the break" {
  expect indexes(Curve(brittle()).after_break) == [7, 8]
}

test "a steep fall is a break, however small its steps" {
  expect indexes(Curve(specimen_of(slow_break())).after_break)
    == List.filled_by(12, at => 11 + Int(at))
}

test "a fall with no advance in strain is a break" {
  curve = Curve(specimen_of(continued(straight_rise(), 100, (0.0, -10.0))))
  expect indexes(curve.after_break) == List.filled_by(100, at => 11 + Int(at))
}

test "a drop to a yield plateau isn't a break" {
  curve = Curve(specimen_of([(0.0, 0.0), (0.2, 400.0), (0.3, 340.0), (1.0, 340.0)]))
  expect curve.after_break.is_empty()
}

test "a dip that recovers isn't a break" {
  curve = Curve(specimen_of([(0.0, 0.0), (0.2, 400.0), (0.3, 0.0), (0.4, 390.0), (1.0, 380.0)]))
  expect curve.after_break.is_empty()
}

test "a dip that recovers at the very last reading isn't a break" {
  expect Curve(specimen_of(straight_rise() + [(0.5, 100.0), (0.5, 990.0)])).after_break.is_empty()
}

test "a snap is found after necking to under half of the peak" {
  necked = continued(straight_rise(), 7, (0.5, -90.0))
  expect indexes(Curve(specimen_of(necked + [(4.0, 0.0), (4.1, 0.0)])).after_break) == [18, 19]
}

test "small steps have to lose over 10% of the peak per 0.1% of strain" {
  expect count_after_break(19, (0.0499, -50.0)) == 19
  expect count_after_break(19, (0.05, -50.0)) == 0
}

test "small steps have to end under half of the peak, and large ones needn't" {
  expect count_after_break(51, (0.0, -10.0)) == 51
  expect count_after_break(50, (0.0, -10.0)) == 0
  expect count_after_break(2, (0.5, -110.0)) == 2
}

test "the final fall may mix small and large steps, but doesn't reach back past a pause" {
  fall: List<(F64, F64)> = [(0.5, 950.0), (0.5, 950.0), (0.5, 900.0), (1.5, 520.0), (1.51, 480.0)]
  expect indexes(Curve(specimen_of(straight_rise() + fall)).after_break) == [13, 14, 15]
}

test "an excluded reading is kept, but is neither the peak nor in a window" {
  curve = Curve(Specimen { ..ductile(), excluded: Set.of([3, 10]) })
  expect indexes(curve.excluded) == [3, 10]
  expect curve.peak?.stress == 470.0
  expect indexes(curve.within(window(2, 5))) == [2, 4, 5]
}

test "with every reading excluded there's no peak" {
  curve = Curve(Specimen { ..specimen_of([(0.0, 0.0), (1.0, 1.0)]), excluded: Set.of([0, 1]) })
  expect curve.peak is none and curve.within(window(0, 1)).is_empty()
}

type Steps = Int where 1 <= it <= 150

type Episode = dip | necking | long_necking
type Episodes = List<Episode> where it.size <= 4

// What a specimen goes through between its peak and its break. Each part takes `pace` readings.
data Life { has_plateau: Bool, episodes: Episodes, pace: Steps }

// What the gauge does as the force falls away.
type Recoil = springs_back | holds | opens

// The percent of strain that's gained for each megapascal lost.
table give(recoil: Recoil) -> F64 {
  :springs_back => -0.0005
  :holds        => 0.0
  :opens        => 0.00099
}

fn lived_through(life: Life) -> List<(F64, F64)> {
  var pull = straight_rise()
  share = 1.0 / F64(life.pace)
  if life.has_plateau {
    pull = continued(pull, life.pace, (0.0, -400.0 * share))
    pull = continued(pull, life.pace, (share, 0.0))
  }

  for episode in life.episodes {
    (percent, stress) = pull[pull.size - 1]
    gentle = (0.1 * share, -0.09 * stress * share)
    pull = match episode {
      :dip => continued(pull, life.pace, (0.0, -0.9 * stress * share)) + [(percent, stress)]
      :necking => continued(pull, life.pace, gentle)
      :long_necking => continued(pull, life.pace * 7, gentle)
    }
  }

  pull
}

// The force falls to nothing, and the machine may go on logging.
fn broken(pull: [(F64, F64)], steps: Steps, recoil: Recoil, idle: u8) -> Specimen {
  lost = pull[pull.size - 1].1 / F64(steps)
  specimen_of(continued(continued(pull, steps, (give(recoil) * lost, -lost)), idle, (0.01, 0.0)))
}

test "a specimen that breaks while it's straight has no yield, in any window" (
  steps: Steps,
  recoil: Recoil,
  idle: u8,
  offset: Offset,
) {
  specimen = broken(straight_rise(), steps, recoil, idle)
  curve = Curve(specimen)
  for last in 1..specimen.reading_count() {
    for first in 0..min(last, 13) {
      expect interpret(curve, window(first, last), offset).crossing() is none
    }
  }
}

test "the curve ends where the specimen broke, whatever came before" (
  life: Life,
  steps: Steps,
  recoil: Recoil,
  idle: u8,
) {
  pull = lived_through(life)
  specimen = broken(pull, steps, recoil, idle)
  curve = Curve(specimen)
  expect curve.points.size == pull.size
  expect curve.every_point()
    == List.filled_by(specimen.reading_count(), at => point_at(specimen, at))
}

test "a specimen that didn't break keeps its whole curve" (life: Life) {
  expect Curve(specimen_of(lived_through(life))).after_break.is_empty()
}
