// Reads pasted text as columns of numbers. A line that can't be read is refused, and never
// skipped or guessed at, since either would alter the readings.
import ../rules/specimen { Measured, Reading, Recording }
import ./columns { Columns }
import ./headings { Headings }
import ./labels { find_damaged, find_summary, is_label }
import ./line_roles { Line }
import ./numbers { DecimalMark, find_ambiguous_comma, guess_decimal_mark }
import ./separators { Separator, guess_separator, with_plain_line_ends }

pub const least_rows = 5

// A browser gives a page about 5 MB to save in, which is room for several pulls of this length.
pub const most_rows = 20_000

pub type Problem =
  | too_few_rows
  | too_many_rows
  | unreadable(line_number: Int, text: Text)
  | ambiguous_comma(number: Text)
  | same_column
  | negative_force
  | no_force_unit(heading: Text)
  | no_extension_unit(heading: Text)

// A row `is_labeled` if it begins with a word or an empty cell.
pub data Row { line_number: Int, text: Text, cells: List<Measured?>, is_labeled: Bool }

pub data Sheet { headings: Headings, lines_above: Int, rows: List<Row> }

pub fn Sheet.new(text: Str) -> Sheet fails Problem {
  read_lines(with_plain_line_ends(text).lines())
}

fn read_lines(lines: [Str]) -> Sheet fails Problem {
  // Every line above the first reading is looked at for headings, and no line below it is skipped.
  claim if succeeds {
    parting = guess_separator(lines)
    lines.find_where(line => parting.is_reading(line)) is some(first)
      and identical(
        result.headings,
        Headings(split_filled(lines[..first], parting), parting.cells(lines[first]).size),
      )
      and identical(
        result.rows,
        read_rows(lines, first, parting, guess_decimal_mark(lines, parting)),
      )
  }

  // A sheet that's taken has a label on most of its rows, or on none.
  claim if succeeds {
    labeled = result.rows.count(row => row.is_labeled)
    labeled == 0 or labeled > result.rows.size - labeled
  }

  separator = guess_separator(lines)
  mark = guess_decimal_mark(lines, separator)
  start = lines.find_where(line => separator.is_reading(line)) else fail Problem.too_few_rows
  rows = read_rows(lines, start, separator, mark)
  if rows.size < least_rows { fail Problem.too_few_rows }
  if find_summary(rows) is some(row) { fail Problem.unreadable(row.line_number, row.text) }
  if rows.size > most_rows { fail Problem.too_many_rows }
  if find_damaged(lines[..start], separator) is some(at) {
    fail Problem.unreadable(at + 1, lines[at])
  }

  if find_ambiguous_comma(lines[start..], separator, mark) is some(number) {
    fail Problem.ambiguous_comma(number)
  }

  above = split_filled(lines[..start], separator)
  width = separator.cells(lines[start]).size
  Sheet { headings: Headings(above, width), lines_above: above.size, rows }
}

fn split_filled(lines: [Str], separator: Separator) -> List<Line> {
  claim every text in lines {
    text.is_blank()
      or any line in result { line.text == text and line.cells == separator.cells(text) }
  }

  lines.filter(line => not line.is_blank()).map(text => Line { text, cells: separator.cells(text) })
}

// Each row has to have as many cells as the first.
fn read_rows(lines: [Str], start: Size, separator: Separator, mark: DecimalMark) -> List<Row>
    fails Problem {
  claim if succeeds {
    every at in start..lines.size {
      if separator.cells(lines[at]) returns cells and not cells.is_empty() {
        any row in result { row.line_number == at + 1 }
      }
    }
  }

  claim if succeeds {
    every at in 1..result.size { result[at - 1].line_number < result[at].line_number }
  }

  width = separator.cells(lines[start]).size
  var rows = List<Row>()
  for at in start..lines.size {
    cells = separator.cells(lines[at])
    if cells.is_empty() { continue }
    if cells.size != width { fail Problem.unreadable(at + 1, lines[at]) }
    rows.push(Row {
      line_number: at + 1,
      text: lines[at],
      cells: cells.map(cell => mark.read(cell)),
      is_labeled: is_label(cells[0]),
    })
  }

  rows
}

pub fn Sheet.recording(self, columns: Columns) -> Recording fails Problem {
  // Every row becomes a reading, in order, with just the numbers that it had.
  claim if succeeds {
    result.readings.size == @rows.size and every at in 0..@rows.size {
      @rows[at].number(columns.force) == some(result.readings[at].force)
        and @rows[at].number(columns.extension) == some(result.readings[at].extension)
    }
  }

  // No unit is made up for a column that has none.
  claim if succeeds {
    columns.force_unit == some(result.force_unit)
      and columns.extension_unit == some(result.extension_unit)
  }

  // What's taken is a pull: on the whole, its force is tension.
  claim if succeeds {
    not (result.readings.sum(reading => F64(reading.force)) < 0.0)
  }

  // And a pull that has both units and all of its numbers is taken.
  claim succeeds
    == (columns.force != columns.extension
      and columns.force_unit is not none
      and columns.extension_unit is not none
      and (every row in @rows {
        row.number(columns.force) is not none and row.number(columns.extension) is not none
      })
      and not (@rows.sum(row => F64(row.number(columns.force) else 0.0)) < 0.0))

  if columns.force == columns.extension { fail Problem.same_column }
  force_unit = columns.force_unit else fail Problem.no_force_unit(@headings.over(columns.force))
  extension_unit =
    columns.extension_unit else fail Problem.no_extension_unit(@headings.over(columns.extension))
  var readings = List<Reading>()
  for row in @rows {
    (some(force), some(extension)) = (row.number(columns.force), row.number(columns.extension))
      else fail Problem.unreadable(row.line_number, row.text)
    readings.push(Reading { force, extension })
  }

  if readings.sum(reading => F64(reading.force)) < 0.0 { fail Problem.negative_force }
  Recording { readings, force_unit, extension_unit }
}

fn Row.number(self, column: Size) -> Measured? {
  claim if column < @cells.size { result == @cells[column] } else { result is none }

  try @cells.get(column)
}
