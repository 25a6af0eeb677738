// Sorts the lines above the readings into headings, and titles, settings and remarks.
import ./brackets { has_brackets, has_opening, in_brackets }
import ./spellings { gives_known_unit }
import ./vocabulary { force_unit, length_unit, meaning, topic_words }

// A line that stands above the readings, and isn't blank.
pub data Line { text: Text, cells: List<Text> }

// A `fallback` line's brackets count for a column that has none in the last two lines. A `stray`
// seems to give units, but not column by column. A `title` is any line that has no say.
pub type Role = headings | fallback | stray | title

pub fn role_of(lines: [Line], at: Size, width: Size) -> Role {
  (text, splits) = (lines[at].text[..], lines[at].cells.size == width)
  if splits and at >= lines.size - 2 { return :headings }
  if splits and not has_value(text) {
    return if reads_as_headings(text) or is_bare_headings(lines[at]) {
      :headings
    } else {
      :fallback
    }
  }

  is_setting = has_value(text) and not reads_as_headings(text)
  if hints_at_units(text) and not is_setting { :stray } else { :title }
}

// A title such as "Bar 7 (annealed)" doesn't.
pub fn reads_as_headings(text: Str) -> Bool {
  brackets = in_brackets(text).size
  brackets > 1 or (brackets == 1 and names_both(text))
}

// It has no brackets, but one cell for a force and another for a length, as "Load,Travel" and
// "N,mm" do.
fn is_bare_headings(line: Line) -> Bool {
  kinds = line.cells.map(cell => {
    words = topic_words(cell)
    (
      words.any(word => meaning(word) == :force or force_unit(word) is not none),
      words.any(word => meaning(word) is :extension | :travel or length_unit(word) is not none),
    )
  })

  not has_brackets(line.text) and kinds.has((true, false)) and kinds.has((false, true))
}

// It has a known unit in brackets, or brackets where a unit would go, as in "Load (daN)".
fn hints_at_units(text: Str) -> Bool {
  claim if gives_known_unit(text) { result }
  claim if result { has_opening(text) }

  open = text.bytes.find_where(byte => byte is '(' | '[') else return false
  before = topic_words(text[..open]).last() else return true
  meaning(before) != :other
    or names_both(text)
    or in_brackets(text).any(word => force_unit(word) is not none or length_unit(word) is not none)
}

// It gives a number, as a setting such as "Width (mm): 12.5" does.
pub fn has_value(text: Str) -> Bool {
  var parted = text.replace(`"`, "")
  for mark in ["=", ",", ";", "\t", ")", "]"] { parted = parted.replace(mark, ":") }
  parted.split(':').any(part => part.trim().cut(' ').0.to_float() is not none)
}

fn names_both(text: Str) -> Bool {
  meanings = topic_words(text).map(word => meaning(word))
  meanings.has(:force) and (meanings.has(:extension) or meanings.has(:travel))
}
