import random
import ../samples/machine { Metal, State, harden, load, record, with_slack }
import ../words/judgment { describe_faults }
import ./fixtures {
  brittle, continued, ductile, figures_of, plateau_pull, slipped, slow_break, sound_pull,
  specimen_of, straight_rise, window,
}
import ./specimen { Dimensions, Specimen }

fn faults_of(pull: [(F64, F64)]) -> List<Fault> { find_faults(Curve(specimen_of(pull))) }

test "a forward slip is found wherever the rise goes on for a step on each side" {
  pull = each(sound_pull(), straight_rise())
  at = each(2..min(pull.size - 1, 20))
  expect faults_of(slipped(pull, at, each(0.031, 0.25, 3.0)))
    == [Fault { kind: :forward_slip, index: at }]
  expect faults_of(slipped(pull, at, 0.029)).is_empty()
}

test "a second slip is found beyond the first" {
  expect faults_of(slipped(slipped(sound_pull(), 6, 0.25), 13, 0.25)).map(fault => Int(fault.index))
    == [6, 13]
}

test "a backward slip has to be over five of the rise's ordinary steps" {
  // The steps are 0.01%, and the reading would have gained one of them.
  pull = continued([(0.0, 0.0)], 40, (0.01, 20.0))
  expect faults_of(slipped(pull, 20, -0.061)) == [Fault { kind: :backward_slip, index: 20 }]
  expect faults_of(slipped(pull, 20, -0.059)).is_empty()
}

test "on a finely logged rise, a backward slip has to be over 2% of its strain" {
  pull = continued([(0.0, 0.0)], 1000, (0.001, 1.0))
  expect faults_of(slipped(pull, 500, -0.021)) == [Fault { kind: :backward_slip, index: 500 }]
  expect faults_of(slipped(pull, 500, -0.020)).is_empty()
}

test "on a jittery rise, a backward slip has to be over five of its steps back" {
  // The steps are 0.002%, but every fifth reading is 0.01% too high, and so goes back by 0.008%.
  pull = List.filled_by(
    201,
    at => (F64(at) * 0.002 + (if at % 5 == 2 { 0.01 } else { 0.0 }), F64(at) * 4.0),
  )
  expect faults_of(slipped(pull, 100, -0.043)) == [Fault { kind: :backward_slip, index: 100 }]
  expect faults_of(slipped(pull, 100, -0.041)).is_empty()
}

test "two slips on a short rise don't pass for jitter" {
  pull = slipped(slipped(straight_rise(), 4, -0.5), 7, -0.5)
  expect faults_of(pull).map(fault => Int(fault.index)) == [4, 7]
}

test "losing a share of the load allows for that share of five rises" {
  // The step advances by 6% and loses 8% of the load. Five rises are 1.5%, and five steps 0.075%.
  pull = plateau_pull(354.8)
  expect faults_of(slipped(pull, 15, -6.196)) == [Fault { kind: :backward_slip, index: 15 }]
  expect faults_of(slipped(pull, 15, -6.194)).is_empty()
}

test "the first step of the final fall is a slip only if it loses up to 10% of the peak" {
  necked = plateau_pull(354.8)[..17]
  expect faults_of(necked + [(10.0, 370.0), (0.0, 0.0)])
    == [Fault { kind: :backward_slip, index: 17 }]
  expect faults_of(necked + [(10.0, 369.0), (0.0, 0.0)]).is_empty()
}

test "a gauge that recoils all through a finely logged break hasn't slipped" {
  expect faults_of(continued(plateau_pull(354.8)[..17], 14, (-1.0, -30.0))).is_empty()
}

test "a coarse gauge that flickers by one count hasn't slipped" {
  var stairs = List.filled_by(200, at => (F64(at / 20) * 0.02, F64(at) * 2.0))
  stairs[101].0 -= 0.02
  expect faults_of(stairs).is_empty()
}

test "a dropout or a spike has to stand out by over 10% of the highest stress" {
  (kind, over, under) = each((Kind.dropout, 899.0, 901.0), (Kind.spike, 1112.0, 1110.0))
  var pull = continued(straight_rise(), 6, (0.5, 0.0))
  pull[13].1 = over
  expect faults_of(pull) == [Fault { kind, index: 13 }]
  pull[13].1 = under
  expect faults_of(pull).is_empty()
}

test "a coarsely logged peak or break isn't a long spike" {
  by_hand = specimen_of([
    (0.0, 0.0), (0.2, 350.0), (1.0, 350.0), (5.0, 450.0), (10.0, 500.0), (15.0, 470.0),
    (20.0, 380.0),
  ])
  expect find_faults(Curve(each(by_hand, brittle(), ductile(), specimen_of(slow_break()))))
    .is_empty()
}

test "a plateau isn't a slip, even if it's as steep on both sides of a step" {
  plateau: List<(F64, F64)> = [(0.9, 1060.0), (2.5, 1060.0), (2.9, 1120.0), (9.0, 1200.0)]
  expect faults_of(straight_rise() + plateau).is_empty()
}

test "slack that's taken up at once under a small preload isn't a slip" {
  preload: List<(F64, F64)> = [(0.0, 0.0), (0.005, 10.0), (0.5, 10.0)]
  expect faults_of(continued(preload, 20, (0.01, 20.0))).is_empty()
}

test "a gauge that reads in coarse steps doesn't slip" {
  stairs = List.filled_by(200, at => (F64(at / 20) * 0.02, F64(at) * 2.0))
  expect faults_of(stairs).is_empty()
}

table Alloy | stiffness: F64 | proof: F64 | sharpness: F64 {
  steel     | 207_000.0      | 420.0      | 50.0
  stainless | 195_000.0      | 240.0      | 5.5
  aluminum  | 69_000.0       | 238.0      | 16.0
  titanium  | 114_000.0      | 868.0      | 28.0
}

type Steps = Int where 120 <= it <= 600
type Stride = Int where 1 <= it <= 60
type PlateauSteps = Int where 0 <= it <= 30

// A place on the straight rise, in percent of the proof stress.
type Height = Int where 25 <= it <= 55

// In thousandths of the gauge length.
type Jump = Int where 1 <= it <= 20

data Pull { alloy: Alloy, steps: Steps, plateau: PlateauSteps, slack: u8, seed: Int }

fn Pull.states(self) -> List<State> {
  metal = Metal { stiffness: @alloy.stiffness, proof: @alloy.proof, sharpness: @alloy.sharpness }
  rise = load(metal, metal.proof, @steps)
  plateau = List.filled_by(@plateau, at => State {
    strain: rise[@steps].strain + 0.02 * F64(at + 1) / F64(@plateau),
    stress: metal.proof * (1.0 + 0.02 * F64(at).sin()),
  })

  whole = harden(rise + plateau, State { strain: 0.2, stress: metal.proof * 1.4 })
  with_slack(whole, F64(@slack) * 1e-5, metal.proof * 0.1)
}

// The machine adds noise to every reading.
fn Pull.specimen(self, states: [State]) -> Specimen {
  dimensions = Dimensions { section: :round(10.0), gauge_length: 50.0 }
  recording = Frozen.of(record(states, dimensions, @seed))
  Specimen { name: "Drawn", recording, dimensions }
}

fn Pull.faults(self, states: [State]) -> List<Fault> { find_faults(Curve(@specimen(states))) }

test "a gauge that jumps either way on the rise gets one warning, with its reading and direction" (
  pull: Pull,
  height: Height,
  jump: Jump,
) {
  (direction, sign) = each(("forward", 1.0), ("backward", -1.0))
  at = pull.steps * height / 100
  var states = pull.states()
  for edit state in states[at..] { state.strain += sign * F64(jump) / 1000.0 }
  expect describe_faults(pull.faults(states))
    == "At reading {at + 1} the extension jumps {direction} under load, so the gauge may have slipped."
}

type Length = Int where 1 <= it <= 10

// A place in the whole pull, in percent of its readings.
type Place = Int where 25 <= it <= 90

test "a force that leaps or drops and comes back gets one warning, whatever its size" (
  pull: Pull,
  place: Place,
  length: Length,
  excess: u8,
) {
  (kind, share) = each((Kind.dropout, 0.0), (Kind.spike, 1.7 + F64(excess) / 10.0))
  var states = pull.states()
  at = states.size * place / 100
  for edit state in states[at..at + length] { state.stress = pull.alloy.proof * share }
  expect pull.faults(states) == [Fault { kind, index: at }]
}

test "a tall spike doesn't make a plateau look like a slip" {
  pull = Pull { alloy: :aluminum, steps: 120, plateau: 1, slack: 12, seed: 0 }
  var states = pull.states()
  states[142].stress = pull.alloy.proof * 6.1
  expect pull.faults(states) == [Fault { kind: :spike, index: 142 }]
}

test "a sound pull has no slip, however its rate of logging changes" (
  pull: Pull,
  rates: List<(Stride, Stride)>,
) {
  states = pull.states()
  var logged = List<State>(), at = 0
  for (stride, count) in rates {
    for _ in 0..count {
      if at + stride >= states.size { break }
      logged.push(states[at])
      at += stride
    }
  }

  // A peak that's logged coarsely enough is one high reading, just as a spike is.
  expect pull.faults(logged + states[at..]).all(fault => fault.kind == :spike)
}

// A place from the yield to the last reading before the break, in percent of the way.
type LatePlace = Int where 0 <= it <= 100

fn Pull.late(self, place: LatePlace) -> Int {
  @steps + 1 + (@states().size - 4 - @steps) * place / 100
}

type Mishap = slips_back | drops_off | reads_wild_just_before

// How far the extension goes back between two readings, in percent of the gauge length.
type LongJump = Int where 2 <= it <= 50

test "a gauge that jumps back anywhere before the break is pointed out, and gives no elongation" (
  pull: Pull,
  place: LatePlace,
  mishap: Mishap,
  jump: LongJump,
) {
  set_time_limit(120s)
  at = pull.late(place)
  var states = pull.states()
  length = F64(jump) / 100.0 + (states[at].strain - states[at - 1].strain)
  match mishap {
    :slips_back => for edit state in states[at..] { state.strain -= length }
    :drops_off => for edit state in states[at..] { state.strain = -length }
    :reads_wild_just_before => states[at - 1].strain += length
  }

  expect pull.faults(states).has(Fault { kind: :backward_slip, index: at })
  specimen = pull.specimen(states)
  expect figures_of(specimen, window(0, pull.steps / 2)).elongation is none
}

// The share of the load that comes off, in percent, and the readings that it takes.
type Relief = Int where 1 <= it <= 100

test "springing back as the load comes off is no slip" (
  pull: Pull,
  place: LatePlace,
  relief: Relief,
  count: Stride,
  is_reloaded: Bool,
) {
  set_time_limit(120s)
  (states, at) = (pull.states(), pull.late(place))
  top = states[at]

  // A bar that has stretched is longer and thinner, so it springs back further.
  stiffness = pull.alloy.stiffness / (1.0 + top.strain).powi(2)
  unloading = List.filled_by(count, step => {
    lost = top.stress * F64(relief) / 100.0 * F64(step + 1) / F64(count)
    State { strain: top.strain - lost / stiffness, stress: top.stress - lost }
  })

  var logged = states[..at + 1] + unloading
  if is_reloaded { logged.extend(unloading.reversed() + states[at..]) }
  expect pull.faults(logged).all(fault => fault.kind != :backward_slip)
}

test "nothing that the gauge does once the specimen has snapped is a slip" (
  pull: Pull,
  percents: List<i8>,
) {
  states = pull.states()
  idle = percents.map(percent => State { strain: F64(percent) / 100.0, stress: 0.0 })
  expect pull.faults(states[..states.size - 2] + idle).is_empty()
}

// In millionths of the gauge length. Over 50 mm, the most is 3 µm of noise, or steps of 0.01 mm.
type Noise = Int where 1 <= it <= 60
type Resolution = Int where 1 <= it <= 200

fn Pull.slips_back(self, noise: Noise, resolution: Resolution) -> Bool {
  var rng = random.new(@seed), states = @states()
  for edit state in states {
    millionths = state.strain * 1e6 + F64(noise) * rng.normal()
    state.strain = (millionths / F64(resolution)).round() * F64(resolution) / 1e6
  }

  faults = faults_of(states.map(state => (state.strain * 100.0, state.stress)))
  faults.any(fault => fault.kind == :backward_slip)
}

test "a noisy or coarse gauge doesn't slip back" (
  pull: Pull,
  noise: Noise,
  resolution: Resolution,
) {
  set_time_limit(120s)
  expect not pull.slips_back(noise, resolution)
}

test "nor does one whose noise is about as large as its steps" {
  pull = Pull { alloy: :steel, steps: 120, plateau: 0, slack: 0, seed: -2168436943669 }
  expect not pull.slips_back(34, 1)
}
