// Settles the unit that a column's heading gives, if it gives one and contradicts it nowhere.
import ./brackets { held_at, opens_at }
import ./headings { Headings }
import ./vocabulary { is_ratio, symbol_for, unit_words }

// All of a column's brackets have to spell the unit. If it has none, one of its words has to, and
// no stray line may put that in doubt.
pub spec fn heading_gives(headings: Headings, column: Size, spells: fn([u8]) -> Bool) -> Bool {
  require column < headings.cells.size

  if not headings.has_brackets_over(column) {
    return headings.strays.is_empty() and any word in words_over(headings, column) { spells(word) }
  }

  every text in headings.cells[column] + [headings.unsplit] {
    every at in 0..text.size {
      if opens_at(text, at) { spells(held_at(text, at)) }
    }
  }
}

// `known` gives the unit that a word spells, and `is_other` spots one that the page doesn't take.
pub fn unit_under<Unit: Equal + Copy + Owned>(
  headings: Headings,
  column: Size,
  known: fn(Str) -> Unit?,
  is_other: fn(Str) -> Bool,
) -> Unit? {
  var given = headings.bracketed(column)
  if given.is_empty() and headings.strays.is_empty() {
    given.push(try words_over(headings, column).first_where(word => known(word) is not none))
  }

  unit = try known(try given.first())
  is_contradicted = given.any(text => known(text) != some(unit))
    or mentions_over(headings, column).any(
      word => is_other(word) or is_ratio(word) or (known(word) is some(other) and other != unit)
    )
  if is_contradicted { none } else { unit }
}

fn words_over(headings: Headings, column: Size) -> List<Text> {
  (headings.cells[column] + [headings.unsplit]).flat_map(text => unit_words(text))
}

// A column's words, and the symbols that any of them stand for.
pub fn mentions_over(headings: Headings, column: Size) -> List<Text> {
  words = words_over(headings, column)
  words + words.filter_map(word => symbol_for(word))
}
