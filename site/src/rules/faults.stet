// Spots readings that look like trouble with the instruments. Every window can agree on a verdict
// that comes from one of these, so the page points them out. It never excludes them by itself.
import ./curve { Curve, Point }
import ./rise { find_rise, top_stress }

pub type Kind = slip | dropout | spike

pub data Fault { kind: Kind, index: Size }

// A lone jump in force has to be this share of the highest stress.
const least_jump = 0.1

// A slip has to be this many of the rise's ordinary steps, and this share of its whole strain.
const least_slip_steps = 5.0
const least_slip_share = 0.02

pub fn find_faults(curve: Curve) -> List<Fault> {
  points = curve.points
  jump = top_stress(points) * least_jump
  slip = least_slip(find_rise(curve))
  var faults = List<Fault>()
  for at in 1..points.size - 1 {
    (before, point, after) = (points[at - 1], points[at], points[at + 1])
    kind: Kind = if point.stress < min(before.stress, after.stress) - jump {
      :dropout
    } else if point.stress > max(before.stress, after.stress) + jump {
      :spike
    } else if point.strain < before.strain - slip and point.stress > before.stress - jump / 10.0 {
      :slip
    } else {
      continue
    }

    faults.push(Fault { kind, index: point.index })
  }

  faults
}

fn least_slip(rise: [Point]) -> F64 {
  if rise.size < 2 { return F64.infinity() }
  steps =
    List.filled_by(rise.size - 1, at => (rise[at + 1].strain - rise[at].strain).abs()).sorted()
  whole = (rise[rise.size - 1].strain - rise[0].strain).abs()
  max(steps[steps.size / 2] * least_slip_steps, whole * least_slip_share)
}
