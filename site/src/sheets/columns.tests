import ./helpers { first_of, read }
import ./sheet { Sheet }

// The ways in which a cell can give a unit, which stands where the star is.
table Wording | text: Str {
  silent      | "Channel"
  alone       | "*"
  spaced      | "Channel *"
  leading     | "* channel 2"
  slashed     | "Channel / *"
  after_comma | "Channel, *."
  after_in    | "Channel in *"
  only_in     | "in *"
  underscored | "Channel_in_*"
  round       | "Channel (*)"
  square      | "Channel in [*]"
}

// The page knows just the first three of each.
const forces: List<Text> = ["N", "kN", "lbf", "daN", "kg", "N/mm2"]
const lengths: List<Text> = ["mm", "µm", "in.", "cm", "%", "mm/min"]

type Choice = Int where 0 <= it < 6
data Cell { wording: Wording, unit: Choice }
data Heading { upper: Cell, lower: Cell }

// The unit that both cells agree on, if the page knows it.
fn Heading.meant(self, choices: [Text]) -> Text? {
  given = [@upper, @lower].filter(cell => cell.wording != :silent).map(cell => cell.unit)
  first = try given.first()
  if first < 3 and given.all(unit => unit == first) {
    choices[first].replace(".", "")
  } else {
    none
  }
}

fn line_of(force: Cell, length: Cell) -> Text {
  "{force.wording.text.replace("*", forces[force.unit])}\t{length.wording.text.replace("*", lengths[length.unit])}"
}

fn headings_of(text: Str) -> Headings { Sheet("{text}\n{"1\t2\n".repeat(5)}").headings }

fn units_of(columns: Columns) -> (Text?, Text?) {
  (
    columns.force_unit.map(unit => Text(unit.symbol)),
    columns.extension_unit.map(unit => Text(unit.symbol)),
  )
}

test "a column has just the unit that its heading agrees on, whatever was showing" (
  force: Heading,
  length: Heading,
  showing: (ForceUnit?, LengthUnit?),
) {
  headings =
    headings_of("{line_of(force.upper, length.upper)}\n{line_of(force.lower, length.lower)}")
  meant = (force.meant(forces), length.meant(lengths))
  expect units_of(guess_columns(headings)) == meant

  var columns = Columns { force: 1, force_unit: showing.0, extension: 0, extension_unit: showing.1 }
  columns.choose_force(0, headings)
  columns.choose_extension(1, headings)
  expect units_of(columns) == meant
}

test "headings choose the columns and the units" {
  expect first_of("Time,Stroke,Extension,Load", "12:00:01,3,2,1") == (1.0, 2.0)
  expect first_of("Extension (mm) Force (N)", "2 1") == (1.0, 2.0)
  two_lines = read("Specimen 7\n\nLoad;Extension\n(lbf);(in)\n{"1;2\n".repeat(5)}")
  expect two_lines.force_unit == :pound and two_lines.extension_unit == :inch
  worded = read("Force in kN\tExtension in µm\n{"1\t2\n".repeat(5)}")
  expect worded.force_unit == :kilonewton and worded.extension_unit == :micrometer
}

const force_symbols: List<Text> = ["N", "kN", "kgf", "lbf", "kip"]
const length_symbols: List<Text> = ["mm", "µm", "in"]
const symbols = force_symbols + length_symbols + ["daN", "%", "N/mm", "10 N", "in m", "mm x 0.01"]

fn units_read(headings: Str, separator: Str) -> (Text, Text)? {
  sheet = Sheet("{headings}\n{"1{separator}2\n".repeat(5)}") catch _ { return none }
  recording = sheet.recording(guess_columns(sheet.headings)) catch _ { return none }
  (recording.force_unit.symbol, recording.extension_unit.symbol)
}

// A unit is "?" if she's asked for it.
fn units_guessed(headings: Str) -> (Text, Text) {
  guess = guess_columns(Sheet("{headings}\n{"1,2\n".repeat(5)}").headings)
  (guess.force_unit?.symbol else "?", guess.extension_unit?.symbol else "?")
}

test "a sheet is read in just the units that it has in brackets, or else refused" {
  (force, length, separator) = (each(symbols), each(symbols), each(",", "\t"))
  headings = each(
    "Load ({force})|Extension ({length})",
    "Travel [{length}]|Force[{force}]",
    "Load in ( {force} )|Extension in ( {length} )",
    "Load|Extension\n({force})|[{length}]",
  )
  found = units_read(headings.replace("|", separator), separator)
  if force_symbols.has(force) and length_symbols.has(length) {
    expect found == (force, length)
  } else {
    expect found is none
  }
}

test "headings that are hard to split into columns don't get other units either" {
  (force, length, separator) = (each(symbols), each(symbols), each(" ", "\t"))
  headings = each(
    "Load ({force}) Extension ({length})",
    "Axial load ({force}) Gauge 1 [{length}]\n----{separator}----",
    "Load{separator}Extension\n({force}) ({length})",
    "Load ({force}){separator}Extension ({length}){separator}Remarks",
  )
  if units_read(headings, separator) is some(found) { expect found == (force, length) }
}

test "units aren't lost above a line of channels and a ruled line" {
  expect units_read("Load (kN),Extension (in)\nCh1,Ch2\n-----,-----", ",") == ("kN", "in")
  expect first_of("Extension (in),Load (kN)\nCh1,Ch2\n-----,-----", "2,1") == (1.0, 2.0)
}

// What else a machine may write above its readings. A bar stands for the separator.
table Clutter | text: Str {
  channels    | "Ch1|Ch2"
  ruled       | "-----|-----"
  long_ruled  | "==========="
  blank       | ""
  title       | "Run started"
  operator    | "Operator|Ann"
}

type Clutters = List<Clutter> where it.size <= 5

fn amid(above: Clutters, headings: Str, below: Clutters, separator: Str) -> Text {
  lines = above.map(line => Text(line.text)) + [Text(headings)] + below.map(line => Text(line.text))
  lines.join("\n").replace("|", separator)
}

test "a column's brackets count, however far above the readings they are" (
  above: Clutters,
  below: Clutters,
) {
  set_time_limit(120s)
  (force, length, separator) = (each("kN", "daN"), each("in", "%"), each(",", "\t"))
  headings = each(
    "Load ({force})|Extension ({length})",
    "F [{force}]|dL [{length}]",
    "Load|Extension\n({force})|({length})",
  )
  found = units_read(amid(above, headings, below, separator), separator)
  if (force, length) == ("kN", "in") {
    expect found == (force, length)
  } else {
    expect found is none
  }
}

test "a unit without brackets counts, however it's worded and whatever was showing" (
  above: Clutters,
  below: Clutters,
  named: (ForceUnit, LengthUnit),
  showing: (ForceUnit?, LengthUnit?),
) {
  (force, length) = (named.0.symbol, named.1.symbol)
  wording = each(
    "Extension in {length}|Force in {force}",
    "Extension {length} in gauge|Load/{force}",
    "Elongation in gauge|Load\n{length}|{force}",
  )
  headings = Sheet("{amid(above, wording, below, ",")}\n{"1,2\n".repeat(5)}").headings
  var columns = Columns {
    ..guess_columns(headings),
    force_unit: showing.0,
    extension_unit: showing.1,
  }

  columns.choose_force(columns.force, headings)
  columns.choose_extension(columns.extension, headings)
  expect columns == Columns { force: 1, force_unit: named.0, extension: 0, extension_unit: named.1 }
}

test "units that can't be matched to their columns are asked for, wherever they are" (
  above: Clutters,
  below: Clutters,
) {
  headings = each(
    "Load (kN) Extension (in)",
    "Load cell (daN) Extension gauge (cm)",
    "Load (kN)|Extension (in)|Remarks",
    "F1 [kip] L1 [in]",
    "Load (daN)\nExtension (cm)",
    "Load|Extension\n(kN)|",
    "Load|Extension\n(daN)|",
  )
  expect units_read(amid(above, headings, below, ","), ",") is none
}

test "just one column may have brackets higher up" {
  expect units_guessed("Load (kN),Extension\nCh1,Ch2\n--,--") == ("kN", "?")
  expect units_guessed("Load,dL (cm)\nCh1,Ch2\n--,--") == ("?", "?")
  expect units_guessed("Load,dL (cm)\nCh1,Ch2\nN,mm") == ("N", "?")
}

test "headings higher up that disagree give no unit" {
  expect units_read("Load (kN),Extension (in)\nCh1,Ch2\n(N),(mm)", ",") is none
}

test "settings and titles higher up aren't taken for headings" {
  note = each("Capacity (kN),50", "Gauge length (in): 2.0", "Bar 7 (annealed)", "Load test (bar 7)")
  expect units_guessed("{note}\nLoad,Extension\n--,--") == ("?", "?")
  expect units_read("{note}\nExtension,Load\num,lbf", ",") == ("lbf", "µm")
}

test "remarks higher up don't hold back columns that have their own brackets" {
  note =
    each("Material,Steel (annealed)", "Load cell (50 kN),Instron", "Width (mm) 5, gauge (in) 2")
  expect units_read("{note}\nExtension,Load\n(um),(lbf)", ",") == ("lbf", "µm")
}

test "a known unit may be spelled loosely, and needs no brackets" {
  expect units_read("LOAD (LBS.),Extension [in.]", ",") == ("lbf", "in")
  expect units_read("um,kgf", ",") == ("kgf", "µm")
}

test "an extension in millimeters isn't in inches" {
  expect units_guessed("Force in N,Extension in millimeters") == ("N", "?")
}

test "names and units without brackets aren't lost above a line of channels and a ruled line" {
  expect first_of("Extension,Load\nCh1,Ch2\n--,--", "2,1") == (1.0, 2.0)
  expect units_read("Load,Extension\nkN,in\nCh1,Ch2\n--,--", ",") == ("kN", "in")
}

test "brackets that are empty, left open or at odds give no unit" {
  heading = each("Load ()", "Load (daN", "Load (kN) [N]", "Load (x10) (kN)", "Load (10 [kN])")
  expect units_read("{heading},Extension (mm)", ",") is none
}

test "brackets give no unit if a word names another" {
  (force, length) = (each(symbols), each(symbols))
  expect units_guessed("Load in lbf ( {force} ),Extension in inches ( {length} )")
    == (if force == "lbf" { "lbf" } else { "?" }, if length == "in" { "in" } else { "?" })
}

test "a unit that's written out gives none, but can contradict one" {
  expect units_guessed("Force in kilonewtons,Extension in millimetres") == ("?", "?")
  expect units_guessed("Force in kilonewtons (kN),Extension in millimetres (mm)") == ("kN", "mm")
  expect units_guessed("Cell (kN),Gauge (mm)\nForce in newtons,Extension in centimeters")
    == ("?", "?")
}

test "a stray line still holds back columns that give their units without brackets" {
  expect units_guessed("Load (kN) Extension (in)\nLoad,Extension\nkN,in") == ("?", "?")
}

test "only a sheet of bare numbers gets the usual units" {
  headings = each("Load daN,Extension", "Bar 7 (annealed)", "Bar (A) of heat (7)\nLoad,Extension")
  expect units_guessed(headings) == ("?", "?") and units_read(" \n", ",") == ("N", "mm")
}

expect first_of("Time (s),Load,Extension", "3,1,2") == (1.0, 2.0)
expect units_read("Axial load (daN) Extension", " ") is none
