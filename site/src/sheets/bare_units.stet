// Reads a heading word by word, for units that needn't be in brackets.

// A slash stays on the word before it, so that the N of "N/mm²" can be told from that of "Load/N".
pub fn bare_words(heading: Str) -> List<Text> {
  // The "in" of "in cm" or "Extension_in_cm" isn't inches.
  var spaced = " {heading.lower_ascii().replace("_", " ").trim()}".replace(" in ", " ")
  spaced = spaced.replace(" /", "/").replace("/", "/ ")
  for mark in ["(", ")", "[", "]", ",", ".", ":"] { spaced = spaced.replace(mark, " ") }
  spaced.words().map(word => Text(word))
}

// The page takes no unit from the words below, but they can contradict one that it would take.
pub fn is_other_force(word: Str) -> Bool {
  word is "dan" | "cn" | "mn" | "gf" | "kg" | "kp" | "tf" | "ton" | "tons" | "tonne" | "tonnes"
}

pub fn is_other_length(word: Str) -> Bool {
  word is "cm" | "m" | "nm" | "mil" | "mils" | "thou" | "ft" | "%"
}

pub fn symbol_for(word: Str) -> Text? {
  match (word.strip_suffix("s") else word).replace("metre", "meter") {
    "newton" => "n"
    "decanewton" => "dan"
    "kilonewton" => "kn"
    "pound" => "lbf"
    "meter" => "m"
    "centimeter" => "cm"
    "millimeter" => "mm"
    "micrometer" | "micron" => "um"
    else => none
  }
}
