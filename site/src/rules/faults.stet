// Spots readings that look like trouble with the instruments. Every window can agree on a verdict
// that comes from one of these, so the page points them out. It never excludes them by itself.
import ./backward_slips { find_backward_slips }
import ./curve { Curve }
import ./forward_slips { find_forward_slips }
import ./glitches { separate_glitches }

pub type Kind = backward_slip | forward_slip | dropout | spike

pub data Fault { kind: Kind, index: Size }

pub fn find_faults(curve: Curve) -> List<Fault> {
  // Slips are looked for among the sound readings, since a spike would stretch their yardsticks.
  (glitches, sound) = separate_glitches(curve)
  slips = find_backward_slips(curve, sound) + find_forward_slips(sound)
  (glitches + slips).sorted_by(fault => fault.index)
}
