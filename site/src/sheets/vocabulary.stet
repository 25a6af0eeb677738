// The words that a heading may use, and how it's split into them.
import ../rules/units { ForceUnit, LengthUnit }

pub type Meaning = force | extension | travel | other

pub table meaning(word: Str) -> Meaning {
  "force" or "load" or "kraft" or "kn" or "kgf" or "lbf" or "kip" => :force
  "extension" or "extensometer" or "ext" or "elongation" => :extension
  "displacement" or "travel" or "stroke" or "mm" => :travel
  else => :other
}

pub table force_unit(word: Str) -> ForceUnit? {
  "n"                    => :newton
  "kn"                   => :kilonewton
  "kgf"                  => :kilogram_force
  "lbf" or "lb" or "lbs" => :pound
  "kip" or "kips"        => :kip
  else                   => none
}

pub table length_unit(word: Str) -> LengthUnit? {
  "mm"                              => :millimeter
  "um" or "µm" or "μm" or "microns" => :micrometer
  "in" or "inch" or "inches"        => :inch
  else                              => none
}

// The page takes no unit from the words below, but they can contradict one that it would take.
pub fn is_other_force(word: Str) -> Bool {
  word is "dan" | "cn" | "mn" | "gf" | "kg" | "kp" | "tf" | "ton" | "tons" | "tonne" | "tonnes"
}

pub fn is_other_length(word: Str) -> Bool {
  word is "cm" | "m" | "nm" | "mil" | "mils" | "thou" | "ft" | "%"
}

// It's the top of a ratio such as mm/min, which is neither a force nor a length.
pub fn is_ratio(word: Str) -> Bool {
  top = word.strip_suffix("/") else return false
  force_unit(top) is not none or length_unit(top) is not none
}

// The symbol for a unit whose name is written out.
pub fn symbol_for(word: Str) -> Text? {
  match (word.strip_suffix("s") else word).replace("metre", "meter") {
    "newton" => "n"
    "decanewton" => "dan"
    "kilonewton" => "kn"
    "pound" => "lbf"
    "meter" => "m"
    "centimeter" => "cm"
    "millimeter" => "mm"
    "micrometer" | "micron" => "um"
    else => none
  }
}

// Splits a heading to see what it's about. A slash only parts words here, so "Load/N" has "load".
pub fn topic_words(heading: Str) -> List<Text> {
  // The "in" of "Extension in millimeters" isn't inches.
  split_words(heading.lower_ascii().replace(" in ", " "), ["/", "_"])
}

// Splits a heading to take a unit from it, where a wrong word would scale every reading. So a slash
// stays on the word before it, to tell the N of "N/mm²" from that of "Load/N". The "in" of "in cm"
// or "Extension_in_cm" isn't inches either, and the unit of "Load:N" is a word of its own.
pub fn unit_words(heading: Str) -> List<Text> {
  spaced = " {heading.lower_ascii().replace("_", " ").trim()}".replace(" in ", " ")
  split_words(spaced.replace(" /", "/").replace("/", "/ "), [":"])
}

// Words are parted by spaces, brackets, commas and stops, and by these other marks.
fn split_words(take text: Text, other_marks: [Str]) -> List<Text> {
  for mark in ["(", ")", "[", "]", ",", "."] { text = text.replace(mark, " ") }
  for mark in other_marks { text = text.replace(mark, " ") }
  text.words().map(word => Text(word))
}
