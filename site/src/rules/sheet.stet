// Reads pasted text as columns of numbers. A line that can't be read is refused, and never
// skipped or guessed at, since either would alter the readings.
import csv
import ./headings { Columns, Headings, Line }
import ./specimen { Measured, Reading, Recording }

pub const least_rows = 5

// A browser gives a page about 5 MB to save in, which is room for several pulls of this length.
pub const most_rows = 20_000

pub type Problem =
  | too_few_rows
  | too_many_rows
  | unreadable(line_number: Int, text: Text)
  | doubtful_comma(number: Text)
  | same_column
  | negative_force
  | no_force_unit(heading: Text)
  | no_extension_unit(heading: Text)

// A row `is_labeled` if it begins with a word or an empty cell.
pub data Row { line_number: Int, text: Text, cells: List<Measured?>, is_labeled: Bool }

pub data Sheet { headings: Headings, lines_above: Int, rows: List<Row> }

type Separator = tab | semicolon | spaces | comma

// `has_points` says that the decimal mark is a point, so a comma can only group thousands.
// Otherwise it's a comma, and no number has a point.
data Dialect { separator: Separator, has_points: Bool }

pub fn Sheet.new(text: Str) -> Sheet fails Problem {
  read_lines(text.replace("\u{feff}", "").replace("\r\n", "\n").replace("\r", "\n").lines())
}

fn read_lines(lines: [Str]) -> Sheet fails Problem {
  // Every line above the first reading is looked at for headings, and no line below it is skipped.
  claim if succeeds {
    spoken = guess_dialect(lines)
    lines.find_where(line => spoken.is_reading(line)) is some(first)
      and identical(
        result.headings,
        Headings(spoken.split_filled(lines[..first]), spoken.cells(lines[first]).size),
      )
      and identical(result.rows, spoken.rows(lines, first, spoken.cells(lines[first]).size))
  }

  // A sheet that's taken has a label on most of its rows, or on none.
  claim if succeeds {
    labeled = result.rows.count(row => row.is_labeled)
    labeled == 0 or labeled > result.rows.size - labeled
  }

  dialect = guess_dialect(lines)
  start = lines.find_where(line => dialect.is_reading(line)) else fail Problem.too_few_rows
  width = dialect.cells(lines[start]).size
  rows = dialect.rows(lines, start, width)
  if rows.size < least_rows { fail Problem.too_few_rows }
  if find_summary(rows) is some(row) { fail Problem.unreadable(row.line_number, row.text) }
  if rows.size > most_rows { fail Problem.too_many_rows }
  if dialect.find_damaged(lines[..start]) is some(at) { fail Problem.unreadable(at + 1, lines[at]) }
  if dialect.find_doubtful(lines[start..]) is some(number) { fail Problem.doubtful_comma(number) }
  above = dialect.split_filled(lines[..start])
  Sheet { headings: Headings(above, width), lines_above: above.size, rows }
}

fn Dialect.rows(self, lines: [Str], start: Size, width: Size) -> List<Row> fails Problem {
  claim if succeeds {
    every at in start..lines.size {
      if @cells(lines[at]) returns cells and not cells.is_empty() {
        any row in result { row.line_number == at + 1 }
      }
    }
  }

  claim if succeeds {
    every at in 1..result.size { result[at - 1].line_number < result[at].line_number }
  }

  var rows = List<Row>()
  for at in start..lines.size {
    cells = @cells(lines[at])
    if cells.is_empty() { continue }
    if cells.size != width { fail Problem.unreadable(at + 1, lines[at]) }
    rows.push(Row {
      line_number: at + 1,
      text: lines[at],
      cells: cells.map(cell => @number(cell)),
      is_labeled: cells[0].is_empty() or begins_with_word(cells[0]),
    })
  }

  rows
}

// A line such as "Total,46996,80.135" has a reading's numbers, and only its label gives it away.
// Where most rows have a label, they're the specimen's name or the like.
fn find_summary(rows: [Row]) -> read Row? {
  if rows.count(row => row.is_labeled) * 2 > rows.size { return none }
  rows.first_where(row => row.is_labeled)
}

pub fn Sheet.recording(self, columns: Columns) -> Recording fails Problem {
  // Every row becomes a reading, in order, with just the numbers that it had.
  claim if succeeds {
    result.readings.size == @rows.size and every at in 0..@rows.size {
      @rows[at].number(columns.force) == some(result.readings[at].force)
        and @rows[at].number(columns.extension) == some(result.readings[at].extension)
    }
  }

  // No unit is made up for a column that has none.
  claim if succeeds {
    columns.force_unit == some(result.force_unit)
      and columns.extension_unit == some(result.extension_unit)
  }

  // What's taken is a pull: on the whole, its force is tension.
  claim if succeeds {
    not (result.readings.sum(reading => F64(reading.force)) < 0.0)
  }

  // And a pull that has both units and all of its numbers is taken.
  claim succeeds
    == (columns.force != columns.extension
      and columns.force_unit is not none
      and columns.extension_unit is not none
      and (every row in @rows {
        row.number(columns.force) is not none and row.number(columns.extension) is not none
      })
      and not (@rows.sum(row => F64(row.number(columns.force) else 0.0)) < 0.0))

  if columns.force == columns.extension { fail Problem.same_column }
  force_unit = columns.force_unit else fail Problem.no_force_unit(@headings.over(columns.force))
  extension_unit =
    columns.extension_unit else fail Problem.no_extension_unit(@headings.over(columns.extension))
  var readings = List<Reading>()
  for row in @rows {
    (some(force), some(extension)) = (row.number(columns.force), row.number(columns.extension))
      else fail Problem.unreadable(row.line_number, row.text)
    readings.push(Reading { force, extension })
  }

  if readings.sum(reading => F64(reading.force)) < 0.0 { fail Problem.negative_force }
  Recording { readings, force_unit, extension_unit }
}

fn Row.number(self, column: Size) -> Measured? {
  claim if column < @cells.size { result == @cells[column] } else { result is none }

  try @cells.get(column)
}

// This goes by lines from the middle, which are clear of any heading or footer.
fn guess_dialect(lines: [Str]) -> Dialect {
  filled = lines.filter(line => not line.is_blank())
  middle = filled[filled.size / 2..min(filled.size / 2 + 20, filled.size)]
  separator = Separator.all.min_by(separator => {
    middle.count(line => not Dialect { separator, has_points: true }.is_reading(line))
  }) else panic("there are four")

  pointed = Dialect { separator, has_points: true }
  has_points = filled.any(line => {
    if not line.has('.') { return false }
    numbers = pointed.cells(line).filter(cell => pointed.number(cell) is not none)
    numbers.size >= 2 and numbers.any(number => number.has('.'))
  })

  Dialect { separator, has_points }
}

fn Dialect.is_reading(self, line: Str) -> Bool {
  @cells(line).count(cell => looks_like_number(cell)) >= 2
}

// Either decimal mark will do. So a reading that has the wrong one is refused by its line, and
// isn't dropped as a heading.
fn looks_like_number(cell: Str) -> Bool {
  read_number(cell, true) is not none
    or (cell.has(',') and read_number(cell.replace(".", ""), false) is not none)
}

// The first of any damaged readings that end these lines, which would otherwise pass for headings.
fn Dialect.find_damaged(self, lines: [Str]) -> Size? {
  var first: Size? = none
  for at, line in reverse lines {
    cells = @cells(line)
    if cells.is_empty() { continue }
    if is_setting_name(cells[0]) or not cells.any(cell => looks_like_number(cell)) { break }
    first = at
  }

  first
}

// A setting such as "Diameter,10" begins with one of these, but a damaged reading doesn't.
fn is_setting_name(cell: Str) -> Bool {
  begins_with_word(cell) and cell.lower_ascii() is not "nan" | "n/a" | "#n/a"
}

// It has a letter before any digit. All that's beyond ASCII counts as letters, but for a minus
// sign.
fn begins_with_word(cell: Str) -> Bool {
  start = cell.replace("−", "-")
    .lower_ascii().bytes
    .first_where(byte => byte is '0'..='9' | 'a'..='z' | 128..=255)
  start is some(byte) and not byte.is_digit()
}

fn Dialect.cells(self, line: Str) -> List<Text> {
  var cells = match @separator {
    :tab => split_quoted(line, '\t')
    :semicolon => split_quoted(line, ';')
    :comma => split_quoted(line, ',')
    // A heading such as "Force (kN)" stays in one piece.
    :spaces => line.replace(" (", "(").replace(" [", "[").words().map(word => Text(word))
  }

  while cells.last() == "" { _ = cells.pop() }
  cells
}

// A line with a stray quote is one cell, which won't read as a row.
fn split_quoted(line: Str, separator: csv.Separator) -> List<Text> {
  rows = csv.rows(line, separator) catch _ { return [line] }
  rows.flat_map(row => row.map(cell => Text(cell.trim())))
}

fn Dialect.number(self, cell: Str) -> Measured? { read_number(cell, @has_points) }

fn read_number(cell: Str, has_points: Bool) -> Measured? {
  if cell.starts_with(",") or cell.ends_with(",") { return none }
  if has_points and cell.has(',') and not is_grouped_in_thousands(cell) { return none }
  if not has_points and cell.has('.') { return none }
  spelled = cell.replace("−", "-").replace(",", if has_points { "" } else { "." })
  Measured.of(try spelled.to_float())
}

// A number such as "1,500", if no other shows whether that's one and a half. Semicolons go with
// decimal commas.
fn Dialect.find_doubtful(self, lines: [Str]) -> Text? {
  if @has_points or @separator == :semicolon { return none }
  numbers =
    lines.flat_map(line => @cells(line).filter(cell => cell.has(',') and @number(cell) is not none))
  if numbers.all(number => is_grouped_in_thousands(number.replace("−", "-"))) {
    numbers.first()
  } else {
    none
  }
}

fn is_grouped_in_thousands(cell: Str) -> Bool {
  (whole, fraction) = cell.cut('.')
  groups = (whole.strip_prefix("-") else whole).split(',').list()
  not (fraction else "").has(',')
    and groups[0].parse_digits(10) is some(1..=999)
    and groups[1..].all(group => group.size == 3)
}

fn Dialect.split_filled(self, lines: [Str]) -> List<Line> {
  claim every text in lines {
    text.is_blank() or any line in result { line.text == text and line.cells == @cells(text) }
  }

  lines.filter(line => not line.is_blank()).map(text => Line { text, cells: @cells(text) })
}
