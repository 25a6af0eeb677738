// Guesses which columns are the force and the extension. The technician can correct each guess.
import ../rules/units { ForceUnit, LengthUnit }
import ./heading_units { heading_gives, mentions_over, unit_under }
import ./headings { Headings }
import ./spellings { spells_force, spells_length }
import ./vocabulary {
  Meaning, force_unit, is_other_force, is_other_length, is_ratio, length_unit, meaning, topic_words,
}

// A unit is none while the technician has still to pick it.
pub data Columns {
  force: Size,
  force_unit: ForceUnit?,
  extension: Size,
  extension_unit: LengthUnit?,
}

// Under any text, a column has a unit just if its heading gives that one and names no other.
spec fn Columns.heeds_force_heading(self, headings: Headings) -> Bool {
  if not headings.has_text { return @force_unit is not none }
  @force < headings.cells.size and every unit: ForceUnit {
    (@force_unit == some(unit))
      == (heading_gives(headings, @force, word => spells_force(word, unit))
        and every word in mentions_over(headings, @force) {
          not (is_other_force(word) or is_ratio(word))
            and every other: ForceUnit { other == unit or not spells_force(word, other) }
        })
  }
}

spec fn Columns.heeds_extension_heading(self, headings: Headings) -> Bool {
  if not headings.has_text { return @extension_unit is not none }
  @extension < headings.cells.size and every unit: LengthUnit {
    (@extension_unit == some(unit))
      == (heading_gives(headings, @extension, word => spells_length(word, unit))
        and every word in mentions_over(headings, @extension) {
          not (is_other_length(word) or is_ratio(word))
            and every other: LengthUnit { other == unit or not spells_length(word, other) }
        })
  }
}

pub fn guess_columns(headings: Headings) -> Columns {
  require headings.cells.size >= 2
  claim result.heeds_force_heading(headings) and result.heeds_extension_heading(headings)
  claim if not headings.has_text {
    result.force_unit == some(:newton) and result.extension_unit == some(:millimeter)
  }

  named = headings.names().map(topic_words)

  // A gauge on the specimen is better than the crosshead's travel, if the sheet has both.
  stretch = find_column(named, :extension) else find_column(named, :travel)
  force: Size = find_column(named, :force) else (if stretch == 0 { 1 } else { 0 })
  extension: Size = stretch else (if force == 0 { 1 } else { 0 })

  var columns = Columns { force, force_unit: none, extension, extension_unit: none }
  columns.choose_force(force, headings)
  columns.choose_extension(extension, headings)
  columns
}

fn find_column(named: [List<Text>], wanted: Meaning) -> Size? {
  named.find_where(words => words.any(word => meaning(word) == wanted))
}

pub fn Columns.choose_force(edit self, column: Size, headings: Headings) {
  require column < headings.cells.size
  claim @force == column and @heeds_force_heading(headings)
  claim @extension == old @extension and @extension_unit == old @extension_unit

  @force = column
  @force_unit = if headings.has_text {
    unit_under(headings, column, word => force_unit(word), is_other_force)
  } else {
    @force_unit else :newton
  }
}

pub fn Columns.choose_extension(edit self, column: Size, headings: Headings) {
  require column < headings.cells.size
  claim @extension == column and @heeds_extension_heading(headings)
  claim @force == old @force and @force_unit == old @force_unit

  @extension = column
  @extension_unit = if headings.has_text {
    unit_under(headings, column, word => length_unit(word), is_other_length)
  } else {
    @extension_unit else :millimeter
  }
}
