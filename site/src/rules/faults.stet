// Spots readings that look like trouble with the instruments. Every window can agree on a verdict
// that comes from one of these, so the page points them out. It never excludes them by itself.
import ./curve { Curve, Point, top_stress }
import ./fit { Fit }
import ./knee { readings_to_knee }
import ./tie { tie }

pub type Kind = backward_slip | forward_slip | dropout | spike

pub data Fault { kind: Kind, index: Size }

// A spike or a dropout, and how many readings it lasts.
data Glitch { kind: Kind, length: Size }

// How far a sound gauge's strain can go back: by `noise` in any step, and by `spring` more if all
// of the load comes off. A load under `least_load` counts as that much.
data Play { noise: F64, spring: F64, least_load: F64 }

// A glitch in force has to be this share of the highest stress, and may last this many readings.
const least_jump = 0.1
const longest_glitch = 10

// A backward slip has to be this many of the rise's ordinary steps, and this share of its whole
// strain.
const least_slip_steps = 5.0
const least_slip_share = 0.02

// A bar that has hardened springs back further than it rose, but not by this many times.
const rises_in_spring = 5.0

// A forward slip has to add this much strain. It's judged by a stretch on either side, which rises
// by this share of the highest stress.
const least_forward_slip = 0.0003
const stretch_share = 0.04

pub fn find_faults(curve: Curve) -> List<Fault> {
  // A tall spike passes for a break, so this has to look beyond the curve's end.
  record = curve.points + curve.after_break
  jump = top_stress(record) * least_jump
  var faults = List<Fault>(), sound = List<Point>(), at: Size = 0
  while at < curve.points.size {
    if (steady_glitch(record, at, jump) else lone_glitch(curve.points, at, jump)) is some(glitch) {
      faults.push(Fault { kind: glitch.kind, index: record[at].index })
      at += glitch.length
    } else {
      sound.push(record[at])
      at += 1
    }
  }

  play = Play(readings_to_knee(curve), top_stress(sound) * least_jump)
  faults.extend(find_slips(sound, play))

  // A jump back under load can pass for the start of the final fall, so the curve ends just before
  // it. But if the next step is another, the gauge is recoiling from a break.
  end = curve.points.size
  if play.jumps_under_load(record, end, jump) and not play.jumps_under_load(record, end + 1, jump) {
    faults.push(Fault { kind: :backward_slip, index: record[end].index })
  }

  faults.sorted_by(fault => fault.index)
}

fn lone_glitch(points: [Point], at: Size, jump: F64) -> Glitch? {
  stands_out(try points.get(at - 1), [points[at]], try points.get(at + 1), jump)
}

// A coarsely logged peak or break stands out too, but hasn't a steady load on both sides of it.
fn steady_glitch(record: [Point], at: Size, jump: F64) -> Glitch? {
  before = try record.get(at - 1)
  ahead = record[at..min(at + longest_glitch + 1, record.size)]
  length = try ahead.find_where(point => point.stress.is_near(before.stress, jump))
  outer = [try record.get(at - 2), try record.get(at + length + 1)]
  if length == 0 or not outer.all(point => point.stress.is_near(before.stress, jump)) {
    return none
  }

  stands_out(before, ahead[..length], ahead[length], jump)
}

fn stands_out(before: Point, run: [Point], after: Point, jump: F64) -> Glitch? {
  kind: Kind = if run.all(point => point.stress < min(before.stress, after.stress) - jump) {
    :dropout
  } else if run.all(point => point.stress > max(before.stress, after.stress) + jump) {
    :spike
  } else {
    return none
  }

  Glitch { kind, length: run.size }
}

// The points have no glitch among them, since a spike would stretch every yardstick here.
fn find_slips(points: [Point], play: Play) -> List<Fault> {
  height = top_stress(points) * stretch_share
  var slips = List<Fault>()
  for at in 1..points.size {
    (before, point) = (points[at - 1], points[at])
    if play.jumps_back(before, point) {
      slips.push(Fault { kind: :backward_slip, index: point.index })
    } else if slips_forward(points, at, height) {
      slips.push(Fault { kind: :forward_slip, index: point.index })
    }
  }

  slips
}

fn Play.new(rise: [Point], least_load: F64) -> Play {
  if rise.size < 2 {
    return Play { noise: F64.infinity(), spring: 0.0, least_load }
  }

  // A coarse gauge stands still at most readings, which says nothing of how far it can flicker.
  steps = List
    .filled_by(rise.size - 1, at => rise[at + 1].strain - rise[at].strain)
    .filter(step => step != 0.0)
  if steps.is_empty() { return Play { noise: 0.0, spring: 0.0, least_load } }

  // On a noisy gauge, going back is ordinary too. One or two steps back may be slips themselves.
  jitter = -(steps.sorted().get(max(steps.size / 10, 2)) else 0.0)
  ordinary = max(steps.map(step => step.abs()).sorted()[steps.size / 2], jitter)
  whole = (rise[rise.size - 1].strain - rise[0].strain).abs()
  Play {
    noise: max(ordinary * least_slip_steps, whole * least_slip_share),
    spring: whole * rises_in_spring,
    least_load,
  }
}

fn Play.jumps_back(self, before: Point, point: Point) -> Bool {
  lost = before.stress - point.stress
  sprung = if lost > 0.0 { @spring * lost / max(before.stress, @least_load) } else { 0.0 }
  point.strain < before.strain - @noise - sprung
}

// Whether the step to this reading jumps back, and loses no more than `jump` of its stress.
fn Play.jumps_under_load(self, record: [Point], at: Int, jump: F64) -> Bool {
  (some(before), some(point)) = (record.get(at - 1), record.get(at)) else return false
  before.stress - point.stress <= jump + tie and @jumps_back(before, point)
}

// Many sound steps are long. A slip is one that the slope on both sides of it can't account for.
fn slips_forward(points: [Point], at: Size, height: F64) -> Bool {
  (before, point) = (points[at - 1], points[at])
  advance = point.strain - before.strain
  if advance <= least_forward_slip { return false }

  earlier = slope_from(points, at - 1, -1, height, advance) else return false
  later = slope_from(points, at, 1, height, advance) else return false

  // The two sides of a step on a plateau can be alike, but they're far gentler than the pull so
  // far.
  so_far = (before.stress - points[0].stress) / (before.strain - points[0].strain)
  slope = min(earlier, later)
  if slope < max(so_far, max(earlier, later)) / 2.0 { return false }

  unexplained = advance - max(point.stress - before.stress, 0.0) / slope
  unexplained > max(least_forward_slip, height / slope)
}

// The slope of the stretch of this `height` that goes on from a point, or back if `way` is -1.
// There's none if it's still short of that after `width` of strain, which keeps a long pull quick.
fn slope_from(points: [Point], from: Int, way: Int, height: F64, width: F64) -> F64? {
  var to = from
  while ((try points.get(to)).stress - points[from].stress) * F64(way) <= height {
    if (points[to].strain - points[from].strain).abs() >= width { return none }
    to += way
  }

  (Fit(points[min(from, to)..max(from, to) + 1]) catch _ { return none }).stiffness
}
