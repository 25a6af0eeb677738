// The invented tests that the page opens with. Each is awkward in its own way.
import ../rules/bench { Batch, Bench }
import ../rules/criteria { Limit, Limits }
import ../rules/specimen { Dimensions, FitWindow, Specimen }
import ./machine { Metal, State, harden, load, record, snap, with_slack }

const bar = Dimensions { section: :round(10.0), gauge_length: 50.0 }
const strip = Dimensions { section: :flat(12.5, 3.0), gauge_length: 50.0 }

pub fn invented_bench() -> Bench {
  Bench([borderline(), slipping_gauge(), loose_grips(), dropout(), brittle(), stopped_early()])
}

// Each comes with a window, since surveying them all for suggestions would slow the page's start.
fn invent(name: Str, dimensions: Dimensions, pull: [State], fitted: (Size, Size)) -> Specimen {
  recording = Frozen.of(record(pull, dimensions, name.bytes.sum(byte => Int(byte))))
  window = FitWindow { first: fitted.0, last: fitted.1 }
  Specimen { name, recording, dimensions, window, is_invented: true }
}

fn at_least(yield_strength: Limit, peak: Limit) -> Limits {
  var limits: Limits = Map()
  limits[:least_yield] = yield_strength
  limits[:least_peak] = peak
  limits
}

fn stainless(name: Str, proof: F64, peak: F64, slack: F64) -> Specimen {
  rise = load(Metal { stiffness: 195_000.0, proof, sharpness: 5.5 }, proof * 1.12, 110)
  invent(
    name,
    bar,
    with_slack(harden(rise, State { strain: 0.4, stress: peak }), slack, 16.0),
    (8, 39),
  )
}

fn borderline() -> Batch {
  Batch {
    name: "Borderline stainless",
    note: "Stainless steel bends so gradually that no two people end the straight part in the same place.",
    specimens: [
      stainless("Bar 1", 239.0, 566.0, 0.00025),
      stainless("Bar 2", 251.0, 581.0, 0.0001),
      stainless("Bar 3", 229.0, 553.0, 0.0003),
    ],
    limits: at_least(240.0, 515.0),
  }
}

fn slipping_gauge() -> Batch {
  rise = load(Metal { stiffness: 69_000.0, proof: 238.0, sharpness: 16.0 }, 252.0, 90)
  pull = harden(rise, State { strain: 0.1, stress: 296.0 })
  var slipped = copy pull
  for edit state in slipped[40..] { state.strain = state.strain * 0.8 - 0.0001 }
  Batch {
    name: "Slipping gauge",
    note: "On Strip 1 of this aluminum, the gauge jumps back at reading 41 and then creeps. Both sides of the jump look straight. Strip 2 was pulled properly.",
    specimens: [
      invent("Strip 1", strip, slipped, (5, 34)),
      invent("Strip 2", strip, pull, (5, 55)),
    ],
    limits: at_least(245.0, 260.0),
  }
}

fn loose_grips() -> Batch {
  var pull = load(Metal { stiffness: 207_000.0, proof: 420.0, sharpness: 50.0 }, 392.0, 70)
  for step in 1..=30 {
    ripple = 2.0 * (F64(step) * 0.9).sin()
    pull.push(State { strain: 0.002 + 0.0004 * F64(step), stress: 368.0 + ripple })
  }

  whole = with_slack(harden(pull, State { strain: 0.17, stress: 522.0 }), 0.0014, 90.0)
  Batch {
    name: "Loose grips",
    note: "The grips take a long time to bite on this mild steel. It yields on a plateau, so the line hardly matters.",
    specimens: [invent("Rod 1", bar, whole, (28, 64))],
    limits: at_least(355.0, 470.0),
  }
}

fn dropout() -> Batch {
  rise = load(Metal { stiffness: 114_000.0, proof: 868.0, sharpness: 28.0 }, 900.0, 100)
  var pull = harden(rise, State { strain: 0.09, stress: 962.0 })
  pull[88].stress *= 0.55
  Batch {
    name: "Load cell dropout",
    note: "The force signal drops out at reading 89 of this titanium, and the dip passes for a yield. Exclude it, and see what follows.",
    specimens: [invent("Pin stock", bar, pull, (10, 65))],
    limits: at_least(828.0, 895.0),
  }
}

fn brittle() -> Batch {
  rise = load(Metal { stiffness: 210_000.0, proof: 1750.0, sharpness: 9.0 }, 1480.0, 80)
  Batch {
    name: "Brittle break",
    note: "This hardened tool steel snaps before it has stretched 0.2% for good.",
    specimens: [invent("Blank 1", strip, with_slack(snap(rise), 0.0002, 120.0), (8, 50))],
    limits: at_least(1300.0, 1400.0),
  }
}

fn stopped_early() -> Batch {
  pull = load(Metal { stiffness: 117_000.0, proof: 92.0, sharpness: 4.5 }, 93.2, 80)
  Batch {
    name: "Stopped too soon",
    note: "Somebody stopped this copper just as it yielded. Some offset lines catch the end of the curve, and others miss it.",
    specimens: [invent("Busbar", strip, pull, (3, 25))],
    limits: at_least(85.0, 90.0),
  }
}
