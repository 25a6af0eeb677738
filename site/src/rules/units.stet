// The units that readings can arrive in. The rules work in newtons, millimeters and megapascals.
import json { Json }

pub table ForceUnit | symbol: Str | newtons: F64 {
  newton            | "N"         | 1.0
  kilonewton        | "kN"        | 1000.0
  kilogram_force    | "kgf"       | 9.80665
  pound             | "lbf"       | 4.4482216152605
  kip               | "kip"       | 4448.2216152605
}

pub table LengthUnit | symbol: Str | millimeters: F64 {
  millimeter         | "mm"        | 1.0
  micrometer         | "µm"        | 0.001
  inch               | "in"        | 25.4
}

// In megapascals.
pub const ksi = 6.894757293168361

pub ForceUnit is Json
pub LengthUnit is Json
