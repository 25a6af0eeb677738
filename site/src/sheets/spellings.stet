// The spellings of units that the claims go by. They're written out again here, so that a slip in
// vocabulary.stet can't go unnoticed. Nothing here runs.
import ../rules/units { ForceUnit, LengthUnit }
import ./brackets { held_at, opens_at }

pub spec fn spells_force(word: [u8], unit: ForceUnit) -> Bool {
  match unit {
    :newton => word == "n"
    :kilonewton => word == "kn"
    :kilogram_force => word == "kgf"
    :pound => word == "lbf" or word == "lb" or word == "lbs"
    :kip => word == "kip" or word == "kips"
  }
}

pub spec fn spells_length(word: [u8], unit: LengthUnit) -> Bool {
  match unit {
    :millimeter => word == "mm"
    :micrometer => word == "um" or word == "µm" or word == "μm" or word == "microns"
    :inch => word == "in" or word == "inch" or word == "inches"
  }
}

pub spec fn gives_known_unit(text: [u8]) -> Bool {
  any at in 0..text.size {
    opens_at(text, at)
      and ((any unit: ForceUnit { spells_force(held_at(text, at), unit) })
        or any unit: LengthUnit { spells_length(held_at(text, at), unit) })
  }
}
