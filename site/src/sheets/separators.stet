// Evens out the ends of pasted lines, and splits a line into cells.
import csv
import ./numbers { looks_like_number }

pub type Separator = tab | semicolon | spaces | comma

// Leaves out any byte order mark, and ends each line with a line feed alone.
pub fn with_plain_line_ends(text: Str) -> Text {
  text.replace("\u{feff}", "").replace("\r\n", "\n").replace("\r", "\n")
}

// This goes by lines from the middle, which are clear of any heading or footer.
pub fn guess_separator(lines: [Str]) -> Separator {
  filled = lines.filter(line => not line.is_blank())
  middle = filled[filled.size / 2..min(filled.size / 2 + 20, filled.size)]
  Separator.all.min_by(separator => middle.count(line => not separator.is_reading(line)))
    else panic("there are four")
}

pub fn Separator.is_reading(self, line: Str) -> Bool {
  @cells(line).count(cell => looks_like_number(cell)) >= 2
}

pub fn Separator.cells(self, line: Str) -> List<Text> {
  var cells = match self {
    :tab => split_quoted(line, '\t')
    :semicolon => split_quoted(line, ';')
    :comma => split_quoted(line, ',')
    // A heading such as "Force (kN)" stays in one piece.
    :spaces => line.replace(" (", "(").replace(" [", "[").words().map(word => Text(word))
  }

  while cells.last() == "" { _ = cells.pop() }
  cells
}

// A line with a stray quote is one cell, which won't read as a row.
fn split_quoted(line: Str, separator: csv.Separator) -> List<Text> {
  rows = csv.rows(line, separator) catch _ { return [line] }
  rows.flat_map(row => row.map(cell => Text(cell.trim())))
}
