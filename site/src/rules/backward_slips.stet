// Finds the steps in which the extension jumps back further than a sound gauge's would. The
// yardsticks come from the readings up to the knee.
import ./curve { Curve, Point, snap_share, top_stress }
import ./faults { Fault }
import ./knee { readings_to_knee }
import ./tie { tie }

// Noise is this many ordinary steps, or this share of the strain up to the knee.
const steps_in_noise = 5.0
const noise_share = 0.02

// Going back is ordinary too if more than one step in this many does it. But this many steps back
// may be slips themselves, however few steps there are.
const steps_for_each_jitter = 10
const most_slips_to_knee = 2

// A bar that has hardened springs back further than it stretched up to the knee, but not by this
// many times.
const springback_factor = 5.0

// Near zero, noise alone can take away most of the load, and would then excuse any jump. So a load
// counts as at least this share of the highest sound one, which no spike has inflated.
const least_load_share = 0.1

// How far a sound gauge's strain can go back in one step: by `noise`, and by `springback` more if
// all of the load comes off.
data Allowance { noise: F64, springback: F64, least_load: F64 }

pub fn find_backward_slips(curve: Curve, sound: [Point]) -> List<Fault> {
  allowance = measure_allowance(readings_to_knee(curve), sound) else return []
  var slips = List<Fault>()
  for at in 1..sound.size {
    if allowance.is_exceeded(sound[at - 1], sound[at]) { slips.push(slip_at(sound[at])) }
  }

  if fall_begins_with_slip(curve, allowance) { slips.push(slip_at(curve.after_break[0])) }
  slips
}

fn slip_at(point: Point) -> Fault { Fault { kind: :backward_slip, index: point.index } }

// A jump back under load can pass for the start of the final fall, so the curve ends just before
// it. But if the next step is another, the gauge is recoiling from a break.
fn fall_begins_with_slip(curve: Curve, allowance: Allowance) -> Bool {
  (some(last), some(first)) = (curve.points.last(), curve.after_break.first()) else return false

  // A step that loses more than this is a snap, just as it is for the rule for the break.
  snap = top_stress(curve.points) * snap_share
  allowance.is_exceeded_under_load(last, first, snap)
    and not (curve.after_break.get(1) is some(second)
      and allowance.is_exceeded_under_load(first, second, snap))
}

// There's none without a step to measure it by.
fn measure_allowance(to_knee: [Point], sound: [Point]) -> Allowance? {
  if to_knee.size < 2 { return none }
  whole = (to_knee[to_knee.size - 1].strain - to_knee[0].strain).abs()
  Allowance {
    noise: max(ordinary_step(to_knee) * steps_in_noise, whole * noise_share),
    springback: whole * springback_factor,
    least_load: top_stress(sound) * least_load_share,
  }
}

// The median step in strain, or how far a jittery gauge keeps going back if that's more.
fn ordinary_step(points: [Point]) -> F64 {
  // A coarse gauge stands still at most readings, which says nothing of how far it can flicker.
  steps = List
    .filled_by(points.size - 1, at => points[at + 1].strain - points[at].strain)
    .filter(step => step != 0.0)
  if steps.is_empty() { return 0.0 }

  median = steps.map(step => step.abs()).sorted()[steps.size / 2]
  passed_over = max(steps.size / steps_for_each_jitter, most_slips_to_knee)
  step_back = steps.sorted().get(passed_over) else return median
  max(median, -step_back)
}

fn Allowance.is_exceeded(self, before: Point, after: Point) -> Bool {
  lost = before.stress - after.stress
  sprung = if lost > 0.0 { @springback * lost / max(before.stress, @least_load) } else { 0.0 }
  after.strain < before.strain - @noise - sprung
}

fn Allowance.is_exceeded_under_load(self, before: Point, after: Point, snap: F64) -> Bool {
  before.stress - after.stress <= snap + tie and @is_exceeded(before, after)
}
