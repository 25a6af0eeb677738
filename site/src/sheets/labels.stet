// Tells readings from summaries and settings, by whether a line begins with a word.
import ./numbers { looks_like_number, with_plain_minus }
import ./separators { Separator }
import ./sheet { Row }

pub fn is_label(cell: Str) -> Bool { cell.is_empty() or begins_with_word(cell) }

// A line such as "Total,46996,80.135" has a reading's numbers, and only its label gives it away.
// Where most rows have a label, they're the specimen's name or the like.
pub fn find_summary(rows: [Row]) -> read Row? {
  if rows.count(row => row.is_labeled) * 2 > rows.size { return none }
  rows.first_where(row => row.is_labeled)
}

// The first of any damaged readings that end these lines, which would otherwise pass for headings.
pub fn find_damaged(lines: [Str], separator: Separator) -> Size? {
  var first: Size? = none
  for at, line in reverse lines {
    cells = separator.cells(line)
    if cells.is_empty() { continue }
    if is_setting_name(cells[0]) or not cells.any(cell => looks_like_number(cell)) { break }
    first = at
  }

  first
}

// A setting such as "Diameter,10" begins with one of these, but a damaged reading doesn't.
fn is_setting_name(cell: Str) -> Bool {
  begins_with_word(cell) and cell.lower_ascii() is not "nan" | "n/a" | "#n/a"
}

// It has a letter before any digit. All that's beyond ASCII counts as letters, but for a minus
// sign.
fn begins_with_word(cell: Str) -> Bool {
  start = with_plain_minus(cell)
    .lower_ascii().bytes
    .first_where(byte => byte is '0'..='9' | 'a'..='z' | 128..=255)
  start is some(byte) and not byte.is_digit()
}
