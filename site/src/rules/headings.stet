// Guesses from a sheet's headings what its columns are. The technician can correct each guess.
import ./sheet { Columns }
import ./units { ForceUnit, LengthUnit }

type Meaning = force | extension | travel | other

table meaning(word: Str) -> Meaning {
  "force" or "load" or "kraft" or "kn" or "lbf" or "kip" => :force
  "extension" or "extensometer" or "ext" or "elongation" => :extension
  "displacement" or "travel" or "stroke" or "mm" => :travel
  else => :other
}

table force_unit(word: Str) -> ForceUnit? {
  "n"                    => :newton
  "kn"                   => :kilonewton
  "lbf" or "lb" or "lbs" => :pound
  "kip" or "kips"        => :kip
  else                   => none
}

table length_unit(word: Str) -> LengthUnit? {
  "mm"                              => :millimeter
  "um" or "µm" or "μm" or "microns" => :micrometer
  "in" or "inch" or "inches"        => :inch
  else                              => none
}

pub fn guess_columns(headings: [Text]) -> Columns {
  require headings.size >= 2

  named = headings.map(words_of)

  // A gauge on the specimen is better than the crosshead's travel, if the sheet has both.
  stretch = find(named, :extension) else find(named, :travel)
  force: Size = find(named, :force) else (if stretch == 0 { 1 } else { 0 })
  extension: Size = stretch else (if force == 0 { 1 } else { 0 })

  // The unit comes last, as in "Extension in mm".
  Columns {
    force,
    force_unit: named[force].filter_map(word => force_unit(word)).last() else :newton,
    extension,
    extension_unit: named[extension].filter_map(word => length_unit(word)).last() else :millimeter,
  }
}

fn find(named: [List<Text>], wanted: Meaning) -> Size? {
  named.find_where(words => words.any(word => meaning(word) == wanted))
}

fn words_of(heading: Str) -> List<Text> {
  var spaced = heading.lower_ascii()
  for mark in ["(", ")", "[", "]", "/", "_", ",", "."] { spaced = spaced.replace(mark, " ") }
  spaced.words().map(word => Text(word))
}
