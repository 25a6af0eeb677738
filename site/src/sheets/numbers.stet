// All of the rules for how a sheet writes its numbers.
import ../rules/specimen { Measured }
import ./separators { Separator }

// Where it's a point, a comma can only group thousands. Where it's a comma, no number has a point.
pub type DecimalMark = point | comma

// It's a point if any reading has one. A setting such as "Version;1.2" has too few numbers to
// count.
pub fn guess_decimal_mark(lines: [Str], separator: Separator) -> DecimalMark {
  has_points = lines.any(line => {
    if not line.has('.') { return false }
    numbers = separator.cells(line).filter(cell => DecimalMark.point.read(cell) is not none)
    numbers.size >= 2 and numbers.any(number => number.has('.'))
  })

  if has_points { :point } else { :comma }
}

pub fn DecimalMark.read(self, cell: Str) -> Measured? {
  if cell.starts_with(",") or cell.ends_with(",") { return none }
  spelled = match self {
    :point if not cell.has(',') or is_grouped_in_thousands(cell) => cell.replace(",", "")
    :comma if not cell.has('.') => cell.replace(",", ".")
    else => return none
  }

  Measured.of(try with_plain_minus(spelled).to_float())
}

// Either decimal mark will do. So a reading that has the wrong one is refused by its line, and
// isn't dropped as a heading.
pub fn looks_like_number(cell: Str) -> Bool {
  DecimalMark.point.read(cell) is not none
    or (cell.has(',') and DecimalMark.comma.read(cell.replace(".", "")) is not none)
}

// A number such as "1,500", if no other shows whether that's one and a half. Semicolons go with
// decimal commas.
pub fn find_ambiguous_comma(lines: [Str], separator: Separator, mark: DecimalMark) -> Text? {
  if mark == :point or separator == :semicolon { return none }
  numbers = lines.flat_map(line => {
    separator.cells(line).filter(cell => cell.has(',') and mark.read(cell) is not none)
  })

  is_ambiguous = numbers.all(number => is_grouped_in_thousands(with_plain_minus(number)))
  if is_ambiguous { numbers.first() } else { none }
}

// A typeset minus sign means the same as a hyphen.
pub fn with_plain_minus(cell: Str) -> Text { cell.replace("−", "-") }

// The only sign that this allows for is a hyphen.
fn is_grouped_in_thousands(cell: Str) -> Bool {
  (whole, fraction) = cell.cut('.')
  groups = (whole.strip_prefix("-") else whole).split(',').list()
  not (fraction else "").has(',')
    and groups[0].parse_digits(10) is some(1..=999)
    and groups[1..].all(group => group.size == 3)
}
