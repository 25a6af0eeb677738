// Guesses from a sheet's headings what its columns are. The technician can correct each guess.
import ../rules/units { ForceUnit, LengthUnit }
import ./bare_units { bare_words, is_other_force, is_other_length, symbol_for }
import ./brackets { has_brackets, has_opening, held_at, in_brackets, opens_at }

// A line that stands above the readings, and isn't blank.
pub data Line { text: Text, cells: List<Text> }

pub data Headings {
  // For each column, the cells that head it, from the top down.
  cells: List<List<Text>>,
  // Headings just above the readings that don't split into columns, and so count for them all.
  unsplit: Text = "",
  // Other lines that seem to give units, but not column by column.
  strays: List<Text> = [],
  // Whether anything at all stands above the readings, even a title.
  has_text: Bool,
}

// A unit is none while the technician has still to pick it.
pub data Columns {
  force: Size,
  force_unit: ForceUnit?,
  extension: Size,
  extension_unit: LengthUnit?,
}

type Meaning = force | extension | travel | other

table meaning(word: Str) -> Meaning {
  "force" or "load" or "kraft" or "kn" or "kgf" or "lbf" or "kip" => :force
  "extension" or "extensometer" or "ext" or "elongation" => :extension
  "displacement" or "travel" or "stroke" or "mm" => :travel
  else => :other
}

table force_unit(word: Str) -> ForceUnit? {
  "n"                    => :newton
  "kn"                   => :kilonewton
  "kgf"                  => :kilogram_force
  "lbf" or "lb" or "lbs" => :pound
  "kip" or "kips"        => :kip
  else                   => none
}

table length_unit(word: Str) -> LengthUnit? {
  "mm"                              => :millimeter
  "um" or "µm" or "μm" or "microns" => :micrometer
  "in" or "inch" or "inches"        => :inch
  else                              => none
}

// A `fallback` line's brackets count for a column that has none in the last two lines.
type Role = headings | fallback | stray | title

fn role_of(lines: [Line], at: Size, width: Size) -> Role {
  (text, splits) = (lines[at].text[..], lines[at].cells.size == width)
  if splits and at >= lines.size - 2 { return :headings }
  if splits and not has_value(text) {
    return if reads_as_headings(text) or is_bare_headings(lines[at]) {
      :headings
    } else {
      :fallback
    }
  }

  is_setting = has_value(text) and not reads_as_headings(text)
  if hints_at_units(text) and not is_setting { :stray } else { :title }
}

pub fn Headings.new(lines: [Line], width: Size) -> Headings {
  claim result.cells.size == width and result.has_text == (lines.size > 0)

  // A column is headed only by cells that stand over it.
  claim every column, cells in result.cells {
    every cell in cells {
      any line in lines { line.cells.size == width and line.cells[column] == cell }
    }
  }

  // Brackets over a column count at any height. Higher than the last two lines, they're passed over
  // only in a setting, or as a lone pair over a column that has its own.
  claim every at, line in lines {
    every column, cell in line.cells {
      if line.cells.size == width and has_opening(cell) and not result.cells[column].has(cell) {
        at < lines.size - 2
          and (has_value(line.text)
            or (result.has_brackets_over(column) and not reads_as_headings(line.text)))
      }
    }
  }

  // A known unit on a line that doesn't split stops the page from guessing, unless it's in a
  // setting.
  claim every line in lines {
    if line.cells.size != width and gives_known_unit(line.text) and not has_value(line.text) {
      result.strays.size > 0
    }
  }

  claim if result.strays.size > 0 {
    any line in lines { has_opening(line.text) }
  }

  roles = List.filled_by(lines.size, at => role_of(lines, at, width))
  var cells = List<List<Text>>(), strays = List<Text>()
  for column in 0..width { cells.push(cells_over(lines, roles, column)) }
  for at, line in lines {
    if roles[at] == :stray { strays.push(line.text) }
  }

  Headings { cells, unsplit: find_unsplit(lines, width), strays, has_text: not lines.is_empty() }
}

fn cells_over(lines: [Line], roles: [Role], column: Size) -> List<Text> {
  proved require roles.size == lines.size
  claim every cell in result {
    any at, line in lines {
      roles[at] is :headings | :fallback and line.cells.get(column) == cell
    }
  }

  claim every at, line in lines {
    if line.cells.get(column) is some(cell) and not result.has(cell) {
      roles[at] != :headings
        and if roles[at] == :fallback and has_opening(cell) {
          any own in result { has_opening(own) }
        }
    }
  }

  var has_own = false, cells = List<Text>()
  for at in max(lines.size - 2, 0)..lines.size {
    invariant if has_own {
      any own, line in lines {
        roles[own] == :headings and line.cells.get(column) is some(cell) and has_opening(cell)
      }
    }

    if roles[at] == :headings and has_brackets(lines[at].cells[column]) { has_own = true }
  }

  for at, line in lines {
    invariant every done in 0..at {
      if lines[done].cells.get(column) is some(cell) and not cells.has(cell) {
        roles[done] != :headings and (roles[done] != :fallback or has_own or not has_opening(cell))
      }
    }

    is_needed = roles[at] == :fallback and not has_own and has_brackets(line.cells[column])
    if roles[at] == :headings or is_needed { cells.push(line.cells[column]) }
  }

  cells
}

fn find_unsplit(lines: [Line], width: Size) -> Text {
  var unsplit = List<Text>()
  for line in lines[max(lines.size - 2, 0)..] {
    if line.cells.size != width {
      unsplit.push(line.text)
    } else if line.text.bytes.any(byte => byte is 'a'..='z' | 'A'..='Z') {
      // What's above the names may be a title, but what's above a ruled line may be the headings.
      unsplit.clear()
    }
  }

  joined = unsplit.join(" ")
  if reads_as_headings(joined) { joined } else { "" }
}

// A title such as "Bar 7 (annealed)" doesn't.
fn reads_as_headings(text: Str) -> Bool {
  brackets = in_brackets(text).size
  brackets > 1 or (brackets == 1 and names_both(text))
}

// It has no brackets, but one cell for a force and another for a length, as "Load,Travel" and
// "N,mm" do.
fn is_bare_headings(line: Line) -> Bool {
  kinds = line.cells.map(cell => {
    words = words_of(cell)
    (
      words.any(word => meaning(word) == :force or force_unit(word) is not none),
      words.any(word => meaning(word) is :extension | :travel or length_unit(word) is not none),
    )
  })

  not has_brackets(line.text) and kinds.has((true, false)) and kinds.has((false, true))
}

// It has a known unit in brackets, or brackets where a unit would go, as in "Load (daN)".
fn hints_at_units(text: Str) -> Bool {
  claim if gives_known_unit(text) { result }
  claim if result { has_opening(text) }

  open = text.bytes.find_where(byte => byte is '(' | '[') else return false
  before = words_of(text[..open]).last() else return true
  meaning(before) != :other
    or names_both(text)
    or in_brackets(text).any(word => force_unit(word) is not none or length_unit(word) is not none)
}

// It gives a number, as a setting such as "Width (mm): 12.5" does.
fn has_value(text: Str) -> Bool {
  var parted = text.replace(`"`, "")
  for mark in ["=", ",", ";", "\t", ")", "]"] { parted = parted.replace(mark, ":") }
  parted.split(':').any(part => part.trim().cut(' ').0.to_float() is not none)
}

fn names_both(text: Str) -> Bool {
  meanings = words_of(text).map(word => meaning(word))
  meanings.has(:force) and (meanings.has(:extension) or meanings.has(:travel))
}

// A column's name is blank if the text has none.
pub fn Headings.names(self) -> List<Text> { @cells.map(cells => cells.join(" ")) }

// The spellings are written out again, so that a slip in the tables can't go unnoticed.
spec fn spells_force(word: [u8], unit: ForceUnit) -> Bool {
  match unit {
    :newton => word == "n"
    :kilonewton => word == "kn"
    :kilogram_force => word == "kgf"
    :pound => word == "lbf" or word == "lb" or word == "lbs"
    :kip => word == "kip" or word == "kips"
  }
}

spec fn spells_length(word: [u8], unit: LengthUnit) -> Bool {
  match unit {
    :millimeter => word == "mm"
    :micrometer => word == "um" or word == "µm" or word == "μm" or word == "microns"
    :inch => word == "in" or word == "inch" or word == "inches"
  }
}

spec fn gives_known_unit(text: [u8]) -> Bool {
  any at in 0..text.size {
    opens_at(text, at)
      and ((any unit: ForceUnit { spells_force(held_at(text, at), unit) })
        or any unit: LengthUnit { spells_length(held_at(text, at), unit) })
  }
}

pub spec fn Headings.has_brackets_over(self, column: Int) -> Bool {
  0 <= column < @cells.size
    and (has_opening(@unsplit) or any cell in @cells[column] { has_opening(cell) })
}

// All of a column's brackets have to spell the unit. If it has none, one of its words has to, and
// no stray line may put that in doubt.
spec fn Headings.gives(self, column: Size, spells: fn([u8]) -> Bool) -> Bool {
  require column < @cells.size

  if not @has_brackets_over(column) {
    return @strays.is_empty() and any word in @words(column) { spells(word) }
  }

  every text in @cells[column] + [@unsplit] {
    every at in 0..text.size {
      if opens_at(text, at) { spells(held_at(text, at)) }
    }
  }
}

// Under any text, a column has a unit just if its heading gives that one and names no other.
spec fn Columns.heeds_force_heading(self, headings: Headings) -> Bool {
  if not headings.has_text { return @force_unit is not none }
  @force < headings.cells.size and every unit: ForceUnit {
    (@force_unit == some(unit))
      == (headings.gives(@force, word => spells_force(word, unit))
        and every word in headings.mentions(@force) {
          not (is_other_force(word) or is_ratio(word))
            and every other: ForceUnit { other == unit or not spells_force(word, other) }
        })
  }
}

spec fn Columns.heeds_extension_heading(self, headings: Headings) -> Bool {
  if not headings.has_text { return @extension_unit is not none }
  @extension < headings.cells.size and every unit: LengthUnit {
    (@extension_unit == some(unit))
      == (headings.gives(@extension, word => spells_length(word, unit))
        and every word in headings.mentions(@extension) {
          not (is_other_length(word) or is_ratio(word))
            and every other: LengthUnit { other == unit or not spells_length(word, other) }
        })
  }
}

pub fn guess_columns(headings: Headings) -> Columns {
  require headings.cells.size >= 2
  claim result.heeds_force_heading(headings) and result.heeds_extension_heading(headings)
  claim if not headings.has_text {
    result.force_unit == some(:newton) and result.extension_unit == some(:millimeter)
  }

  named = headings.names().map(words_of)

  // A gauge on the specimen is better than the crosshead's travel, if the sheet has both.
  stretch = find(named, :extension) else find(named, :travel)
  force: Size = find(named, :force) else (if stretch == 0 { 1 } else { 0 })
  extension: Size = stretch else (if force == 0 { 1 } else { 0 })

  var columns = Columns { force, force_unit: none, extension, extension_unit: none }
  columns.choose_force(force, headings)
  columns.choose_extension(extension, headings)
  columns
}

pub fn Columns.choose_force(edit self, column: Size, headings: Headings) {
  require column < headings.cells.size
  claim @force == column and @heeds_force_heading(headings)
  claim @extension == old @extension and @extension_unit == old @extension_unit

  @force = column
  @force_unit = if headings.has_text {
    unit_under(headings, column, word => force_unit(word), is_other_force)
  } else {
    @force_unit else :newton
  }
}

pub fn Columns.choose_extension(edit self, column: Size, headings: Headings) {
  require column < headings.cells.size
  claim @extension == column and @heeds_extension_heading(headings)
  claim @force == old @force and @force_unit == old @force_unit

  @extension = column
  @extension_unit = if headings.has_text {
    unit_under(headings, column, word => length_unit(word), is_other_length)
  } else {
    @extension_unit else :millimeter
  }
}

// All the text that bears on a column's unit.
pub fn Headings.over(self, column: Size) -> Text {
  strays = if @bracketed(column).is_empty() { @strays.join(" ") } else { "" }
  "{strays} {@cells[column].join(" ")} {@unsplit}".trim()
}

fn Headings.bracketed(self, column: Size) -> List<Text> {
  require column < @cells.size
  spec texts = @cells[column] + [@unsplit]
  claim result.is_empty() == not @has_brackets_over(column)
  claim every text in texts {
    every at in 0..text.size {
      if opens_at(text, at) {
        any word in result { word.bytes == held_at(text, at) }
      }
    }
  }

  claim every word in result {
    any text in texts {
      any at in 0..text.size { opens_at(text, at) and word.bytes == held_at(text, at) }
    }
  }

  (@cells[column] + [@unsplit]).flat_map(text => in_brackets(text))
}

fn Headings.words(self, column: Size) -> List<Text> {
  (@cells[column] + [@unsplit]).flat_map(text => bare_words(text))
}

// A column's words, and the symbols that any of them stand for.
fn Headings.mentions(self, column: Size) -> List<Text> {
  words = @words(column)
  words + words.filter_map(word => symbol_for(word))
}

// It's the top of a ratio such as mm/min, which is neither a force nor a length.
fn is_ratio(word: Str) -> Bool {
  top = word.strip_suffix("/") else return false
  force_unit(top) is not none or length_unit(top) is not none
}

fn unit_under<Unit: Equal + Copy + Owned>(
  headings: Headings,
  column: Size,
  known: fn(Str) -> Unit?,
  is_other: fn(Str) -> Bool,
) -> Unit? {
  var given = headings.bracketed(column)
  if given.is_empty() and headings.strays.is_empty() {
    given.push(try headings.words(column).first_where(word => known(word) is not none))
  }

  unit = try known(try given.first())
  is_contradicted = given.any(text => known(text) != some(unit))
    or headings.mentions(column).any(
      word => is_other(word) or is_ratio(word) or (known(word) is some(other) and other != unit)
    )
  if is_contradicted { none } else { unit }
}

fn find(named: [List<Text>], wanted: Meaning) -> Size? {
  named.find_where(words => words.any(word => meaning(word) == wanted))
}

fn words_of(heading: Str) -> List<Text> {
  // The "in" of "Extension in millimeters" isn't inches.
  var spaced = heading.lower_ascii().replace(" in ", " ")
  for mark in ["(", ")", "[", "]", "/", "_", ",", "."] { spaced = spaced.replace(mark, " ") }
  spaced.words().map(word => Text(word))
}
