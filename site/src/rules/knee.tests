import random
import ../samples/machine { Metal, State, load, with_slack }
import ./fixtures {
  brittle, coarse_rise, ductile, even_rise, figures_of, hardened, slipped, specimen_of, stalled,
  survey_of, window,
}
import ./plausible { Strictness }
import ./specimen { Specimen }
import ./survey { with_suggested_window }

test "the readings go up to the knee, or to the peak if there's no knee" {
  expect readings_to_knee(Curve(ductile())).size == 9
  expect readings_to_knee(Curve(brittle())).size == 7
}

fn first_rise_of(pull: [(F64, F64)]) -> FitWindow? {
  find_first_rise(Curve(specimen_of(pull)).points)
}

// The peak is 530 MPa, and the even rise's reading 12 is the first to reach a tenth of it.
test "the first rise runs from just under a tenth of the peak to where the ruler touches" {
  expect first_rise_of(hardened(even_rise(49))) == window(10, 48)
  expect first_rise_of(hardened(even_rise(2))) == window(0, 1)
}

test "travel with no load comes before the first rise, and the opening window" {
  pull = [(0.0, 0.0), (5.0, 0.0)] + slipped(hardened(coarse_rise()), 0, 10.0)
  expect first_rise_of(pull) == window(12, 48)
  expect with_suggested_window(specimen_of(pull)).window == window(6, 48)
}

test "a gauge that stops or drops off after the yield doesn't lengthen the first rise" {
  pull = hardened(coarse_rise())
  expect first_rise_of(each(stalled(pull, 49), slipped(stalled(pull, 60), 61, -11.0)))
    == window(10, 46)
}

test "there's no first rise if the gauge never moves, or the force never rises" {
  expect first_rise_of(stalled(even_rise(9), 0)) is none
  expect first_rise_of([(0.0, 0.0), (1.0, 0.0), (2.0, -5.0)]) is none
}

// In gigapascals and megapascals.
type Stiffness = Int where 60 <= it <= 210
type Strength = Int where 150 <= it <= 700

// The peak, in percent of the yield.
type Gain = Int where 125 <= it <= 300

type RiseSteps = Int where 2 <= it <= 60
type HardeningSteps = Int where 5 <= it <= 60

// In millionths of the gauge length. A gauge that reads to 0.01 mm over 50 mm is out by up to 100.
type Error = Int where 1 <= it <= 100
type Gauge = exact | rounds(Error) | jitters(Error) | wanders(Error, seed: Int)

type Bend = sharp | onto_a_plateau | gradual

data Pull {
  stiffness: Stiffness,
  strength: Strength,
  gain: Gain,
  bend: Bend,
  rise_steps: RiseSteps,
  hardening_steps: HardeningSteps,
  gauge: Gauge,
  slack: u8,
}

// The states up to the yield, and along any plateau.
fn Pull.rise(self) -> List<State> {
  (stiffness, proof) = (F64(@stiffness) * 1000.0, F64(@strength))
  if @bend == :gradual {
    return load(Metal { stiffness, proof, sharpness: 10.0 }, proof, @rise_steps)
  }

  straight = List.filled_by(@rise_steps + 1, at => {
    stress = proof * F64(at) / F64(@rise_steps)
    State { strain: stress / stiffness, stress }
  })

  straight + List.filled_by(if @bend == :sharp { 0 } else { 5 }, at => State {
    strain: proof / stiffness + 0.003 * F64(at + 1),
    stress: proof,
  })
}

// It hardens along a parabola, over 25% of strain.
fn Pull.specimen(self) -> Specimen {
  rise = @rise()
  start = rise[rise.size - 1]
  hardening = List.filled_by(@hardening_steps, at => {
    share = F64(at + 1) / F64(@hardening_steps)
    gained = F64(@gain - 100) / 100.0 * (1.0 - (1.0 - share).powi(2))
    State { strain: start.strain + 0.25 * share, stress: start.stress * (1.0 + gained) }
  })

  states = with_slack(rise + hardening, F64(@slack) * 2e-6, start.stress * 0.1)
  specimen_of(List.filled_by(states.size, at => {
    (@gauge.read(states[at].strain * 1e6, at) / 1e4, states[at].stress)
  }))
}

fn Gauge.read(self, millionths: F64, at: Int) -> F64 {
  match self {
    :exact => millionths
    :rounds(error) => (millionths / F64(2 * error)).round() * F64(2 * error)
    :jitters(error) => millionths + F64(if at % 2 == 0 { -error } else { error })
    :wanders(error, seed) => {
      var rng = random.new(seed +% at)
      millionths + F64(error) * (rng.float() * 2.0 - 1.0)
    }
  }
}

test "however rough or short the rise, no window that the page offers reaches the hardening" (
  pull: Pull,
  strictness: Strictness,
) {
  set_time_limit(120s)
  specimen = with_suggested_window(pull.specimen())
  survey = survey_of(specimen, 0.2, strictness)
  hardens_at = pull.rise().size
  expect survey.standard.knee_index < hardens_at and specimen.window.last < hardens_at
  expect survey.trials.all(trial => trial.window.last < hardens_at)
  expect figures_of(specimen, specimen.window).yield_strength is some(found)
    and found.is_near(F64(pull.strength), F64(pull.strength) * 0.1)
}
