import ./sheet { Sheet }

// The ways in which a cell can give a unit, which stands where the star is.
table Wording | text: Str {
  silent      | "Channel"
  alone       | "*"
  spaced      | "Channel *"
  leading     | "* channel 2"
  slashed     | "Channel / *"
  after_comma | "Channel, *."
  after_in    | "Channel in *"
  only_in     | "in *"
  underscored | "Channel_in_*"
  round       | "Channel (*)"
  square      | "Channel in [*]"
}

// The page knows just the first three of each.
const forces: List<Text> = ["N", "kN", "lbf", "daN", "kg", "N/mm2"]
const lengths: List<Text> = ["mm", "µm", "in.", "cm", "%", "mm/min"]

type Choice = Int where 0 <= it < 6
data Cell { wording: Wording, unit: Choice }
data Heading { upper: Cell, lower: Cell }

// The unit that both cells agree on, if the page knows it.
fn Heading.meant(self, symbols: [Text]) -> Text? {
  given = [@upper, @lower].filter(cell => cell.wording != :silent).map(cell => cell.unit)
  first = try given.first()
  if first < 3 and given.all(unit => unit == first) {
    symbols[first].replace(".", "")
  } else {
    none
  }
}

fn line_of(force: Cell, length: Cell) -> Text {
  "{force.wording.text.replace("*", forces[force.unit])}\t{length.wording.text.replace("*", lengths[length.unit])}"
}

fn headings_of(text: Str) -> Headings { Sheet("{text}\n{"1\t2\n".repeat(5)}").headings }

fn units_of(columns: Columns) -> (Text?, Text?) {
  (
    columns.force_unit.map(unit => Text(unit.symbol)),
    columns.extension_unit.map(unit => Text(unit.symbol)),
  )
}

test "a column has just the unit that its heading agrees on, whatever was showing" (
  force: Heading,
  length: Heading,
  showing: (ForceUnit?, LengthUnit?),
) {
  headings =
    headings_of("{line_of(force.upper, length.upper)}\n{line_of(force.lower, length.lower)}")
  meant = (force.meant(forces), length.meant(lengths))
  expect units_of(guess_columns(headings)) == meant

  var columns = Columns { force: 1, force_unit: showing.0, extension: 0, extension_unit: showing.1 }
  columns.choose_force(0, headings)
  columns.choose_extension(1, headings)
  expect units_of(columns) == meant
}
