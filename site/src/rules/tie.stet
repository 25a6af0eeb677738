// Two figures count as equal within one pascal, or within a millionth of a percentage point.
// Without this, an exact tie would be settled by the last bit of a conversion, and so by the units
// that a limit or a reading happened to be given in.
pub const tie = 1e-6
