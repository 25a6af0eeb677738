// Guesses from a sheet's headings what its columns are. The technician can correct each guess.
import ./units { ForceUnit, LengthUnit }

// There's a name for each column, which is blank if the text has none. `unsplit` is what stands
// just above the readings, if that doesn't split into a cell for each column.
pub data Headings { names: List<Text>, unsplit: Text = "" }

// A unit is none while the technician has still to pick it.
pub data Columns {
  force: Size,
  force_unit: ForceUnit?,
  extension: Size,
  extension_unit: LengthUnit?,
}

type Meaning = force | extension | travel | other

table meaning(word: Str) -> Meaning {
  "force" or "load" or "kraft" or "kn" or "kgf" or "lbf" or "kip" => :force
  "extension" or "extensometer" or "ext" or "elongation" => :extension
  "displacement" or "travel" or "stroke" or "mm" => :travel
  else => :other
}

table force_unit(word: Str) -> ForceUnit? {
  "n"                    => :newton
  "kn"                   => :kilonewton
  "kgf"                  => :kilogram_force
  "lbf" or "lb" or "lbs" => :pound
  "kip" or "kips"        => :kip
  else                   => none
}

table length_unit(word: Str) -> LengthUnit? {
  "mm"                              => :millimeter
  "um" or "µm" or "μm" or "microns" => :micrometer
  "in" or "inch" or "inches"        => :inch
  else                              => none
}

pub fn guess_columns(headings: Headings) -> Columns {
  require headings.names.size >= 2

  named = headings.names.map(words_of)

  // A gauge on the specimen is better than the crosshead's travel, if the sheet has both.
  stretch = find(named, :extension) else find(named, :travel)
  force: Size = find(named, :force) else (if stretch == 0 { 1 } else { 0 })
  extension: Size = stretch else (if force == 0 { 1 } else { 0 })

  var columns = Columns { force, force_unit: none, extension, extension_unit: none }
  columns.choose_force(force, headings)
  columns.choose_extension(extension, headings)
  columns
}

pub fn Columns.choose_force(edit self, column: Size, headings: Headings) {
  @force = column
  @force_unit = unit_under(headings.over(column), word => force_unit(word), @force_unit, :newton)
}

pub fn Columns.choose_extension(edit self, column: Size, headings: Headings) {
  @extension = column
  @extension_unit =
    unit_under(headings.over(column), word => length_unit(word), @extension_unit, :millimeter)
}

// The text that a column's unit is read from. Headings that couldn't be split still give units,
// but a title such as "Bar 7 (annealed)" doesn't.
pub fn Headings.over(self, column: Size) -> Text {
  brackets = in_brackets(@unsplit).size
  meanings = words_of(@unsplit).map(word => meaning(word))
  names_both = meanings.has(:force) and (meanings.has(:extension) or meanings.has(:travel))
  if brackets == 0 or (brackets == 1 and not names_both) { return @names[column] }
  "{@names[column]} {@unsplit}".trim()
}

// Brackets have the last word, so if they hold anything but one known unit, there's none.
fn unit_under<Unit: Equal + Copy + Owned>(
  heading: Str,
  known: fn(Str) -> Unit?,
  current: Unit?,
  usual: Unit,
) -> Unit? {
  given = in_brackets(heading).map(text => known(text))
  if given.is_empty() {
    // The unit comes last, as in "Extension in mm".
    return current else words_of(heading).filter_map(word => known(word)).last() else usual
  }

  if given.all(unit => unit == given[0]) { given[0] } else { none }
}

// What each bracket holds, even if it's left open, without the stop of an abbreviation like "in.".
fn in_brackets(heading: Str) -> List<Text> {
  rounded = heading.lower_ascii().replace("[", "(").replace("]", ")")
  rounded.split('(').list()[1..].map(rest => {
    inside = rest.cut(')').0.trim()
    Text(inside.strip_suffix(".") else inside)
  })
}

fn find(named: [List<Text>], wanted: Meaning) -> Size? {
  named.find_where(words => words.any(word => meaning(word) == wanted))
}

fn words_of(heading: Str) -> List<Text> {
  var spaced = heading.lower_ascii()
  for mark in ["(", ")", "[", "]", "/", "_", ",", "."] { spaced = spaced.replace(mark, " ") }
  spaced.words().map(word => Text(word))
}
