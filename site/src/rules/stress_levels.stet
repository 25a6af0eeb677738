// Evenly spaced levels of stress, by which both the knee's probes and the map's sample are spread.
import ./curve { Point }

// The claims go by this, and not by `find_level`, so that they'd notice a slip in that.
pub spec fn level_of(point: Point, step: F64, levels: Size) -> Int {
  (point.stress / step + 1e-9).floor().to_int_clamped(0, levels)
}

// A reading that's exactly on a level has reached it, however its unit's conversion rounded.
pub fn find_level(point: Point, step: F64, levels: Size) -> Int {
  (point.stress / step + 1e-9).floor().to_int_clamped(0, levels)
}
