// A pretend testing machine, which invents the same readings every time.
import random
import ../rules/specimen { Dimensions, Reading, Recording }

// A moment in a pull, with its stress in megapascals.
pub data State { strain: F64, stress: F64 }

// The higher the `sharpness`, the more suddenly the curve bends at its proof stress.
pub data Metal { stiffness: F64, proof: F64, sharpness: F64 }

// Loads in even steps up to `top`, along a Ramberg–Osgood curve.
pub fn load(metal: Metal, top: F64, steps: Int) -> List<State> {
  List.filled_by(steps + 1, step => {
    stress = top * F64(step) / F64(steps)
    plastic = 0.002 * (stress / metal.proof).pow(metal.sharpness)
    State { strain: stress / metal.stiffness + plastic, stress }
  })
}

// Carries a pull on to its peak, and then through necking to the break.
pub fn harden(take pull: List<State>, peak: State) -> List<State> {
  start = pull[pull.size - 1]
  for step in 1..=90 {
    share = (F64(step + 2) / 92.0).powi(2)
    gained = 1.0 - (1.0 - share.pow(0.8)).powi(2)
    pull.push(State {
      strain: start.strain + (peak.strain - start.strain) * share,
      stress: start.stress + (peak.stress - start.stress) * gained,
    })
  }

  for step in 1..=20 {
    share = F64(step) / 20.0
    pull.push(State {
      strain: peak.strain * (1.0 + 0.3 * share),
      stress: peak.stress * (1.0 - 0.2 * share.powi(3)),
    })
  }

  snap(pull)
}

// The force falls away, and the recoil throws the gauge open.
pub fn snap(take pull: List<State>) -> List<State> {
  last = pull[pull.size - 1]
  pull.push(State { strain: last.strain + 0.0012, stress: last.stress * 0.4 })
  pull.push(State { strain: last.strain + 0.002, stress: 0.0 })
  pull
}

// Adds the stretch of grips that are bedding in, which is mostly over by the stress `seated`.
pub fn with_slack(pull: [State], slack: F64, seated: F64) -> List<State> {
  pull.map(state => State {
    ..state,
    strain: state.strain + slack * (1.0 - (-3.0 * state.stress / seated).exp()),
  })
}

// Reads a pull off slightly noisy instruments, to a newton and a hundredth of a micrometer.
pub fn record(pull: [State], dimensions: Dimensions, seed: Int) -> Recording {
  var rng = random.new(seed), readings = List<Reading>()
  for state in pull {
    newtons = (state.stress + 0.12 * rng.normal()) * dimensions.section.area()
    extension = (state.strain + 1.5e-6 * rng.normal()) * dimensions.gauge_length
    readings.push(Reading {
      force: (newtons / 1000.0).round_to(3),
      extension: extension.round_to(5),
    })
  }

  Recording { readings, force_unit: :kilonewton }
}
