// How far the end of a curve can be trusted to show how much the specimen stretched.
import ./curve { Curve, Point }
import ./faults { Fault }

// A curve is disturbed by its first slip or spike.
pub type Ending = broke | unbroken | gauge_stopped | disturbed(Fault)

// README.md's rule. A curve's readings all have one gauge length, so the same extension is the same
// strain.
spec fn ends_among_three_alike(curve: Curve) -> Bool {
  record = curve.points + curve.after_break
  any first in 0..record.size - 2 {
    first <= curve.points.size - 1 <= first + 2
      and record[first].strain == record[first + 1].strain
      and record[first + 1].strain == record[first + 2].strain
  }
}

pub fn find_ending(curve: Curve, faults: [Fault]) -> Ending {
  spec is_sound = every fault in faults { fault.kind is :dropout }

  claim match result {
    :disturbed(fault) => faults.has(fault) and fault.kind is not :dropout
    :unbroken => is_sound and curve.after_break.is_empty()
    :gauge_stopped => is_sound and ends_among_three_alike(curve)
    :broke => is_sound and not curve.after_break.is_empty() and not ends_among_three_alike(curve)
  }

  trouble = faults.first_where(fault => fault.kind is :backward_slip | :forward_slip | :spike)
  if trouble is some(fault) { return :disturbed(fault) }
  if curve.after_break.is_empty() { return :unbroken }
  if has_gauge_stopped(curve) { :gauge_stopped } else { :broke }
}

fn has_gauge_stopped(curve: Curve) -> Bool {
  (record, last) = (curve.points + curve.after_break, curve.points.size - 1)
  is_still(record, last - 1) or is_still(record, last) or is_still(record, last + 1)
}

// Whether the readings on both sides of this one have its extension.
fn is_still(record: [Point], at: Int) -> Bool {
  0 < at < record.size - 1
    and record[at - 1].strain == record[at].strain
    and record[at].strain == record[at + 1].strain
}
