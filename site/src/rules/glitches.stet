// Finds the spikes and dropouts, in which the force leaps or drops and comes straight back.
import ./curve { Curve, Point, top_stress }
import ./faults { Fault, Kind }

// A glitch has to stand clear by this share of the peak, and may last this many readings.
const clearance_share = 0.1
const longest_glitch = 10

// A spike or a dropout, and how many readings it lasts.
data Glitch { kind: Kind, length: Size }

// Gives the curve's glitches, and its sound readings, which are those that are in none.
pub fn separate_glitches(curve: Curve) -> (List<Fault>, List<Point>) {
  // A tall spike passes for a break, so this has to look beyond the curve's end.
  record = curve.points + curve.after_break

  // The peak may be a spike itself, but that isn't known yet.
  clearance = top_stress(record) * clearance_share
  var glitches = List<Fault>(), sound = List<Point>(), at: Size = 0
  while at < curve.points.size {
    found = steady_glitch(record, at, clearance) else lone_glitch(curve.points, at, clearance)
    if found is some(glitch) {
      glitches.push(Fault { kind: glitch.kind, index: record[at].index })
      at += glitch.length
    } else {
      sound.push(record[at])
      at += 1
    }
  }

  (glitches, sound)
}

fn lone_glitch(points: [Point], at: Size, clearance: F64) -> Glitch? {
  stands_out(try points.get(at - 1), [points[at]], try points.get(at + 1), clearance)
}

// A coarsely logged peak or break stands out too, but hasn't a steady load on both sides of it.
fn steady_glitch(record: [Point], at: Size, clearance: F64) -> Glitch? {
  before = try record.get(at - 1)
  ahead = record[at..min(at + longest_glitch + 1, record.size)]
  length = try ahead.find_where(point => point.stress.is_near(before.stress, clearance))
  outer = [try record.get(at - 2), try record.get(at + length + 1)]
  if length == 0 or not outer.all(point => point.stress.is_near(before.stress, clearance)) {
    return none
  }

  stands_out(before, ahead[..length], ahead[length], clearance)
}

fn stands_out(before: Point, run: [Point], after: Point, clearance: F64) -> Glitch? {
  kind: Kind = if run.all(point => point.stress < min(before.stress, after.stress) - clearance) {
    :dropout
  } else if run.all(point => point.stress > max(before.stress, after.stress) + clearance) {
    :spike
  } else {
    return none
  }

  Glitch { kind, length: run.size }
}
