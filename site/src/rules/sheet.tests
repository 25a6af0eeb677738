import ./headings { guess_columns }
import ./units { ForceUnit, LengthUnit }

// She picks N or mm wherever she's asked for a unit.
fn read(text: Str) -> Recording {
  sheet = Sheet(text)
  guess = guess_columns(sheet.headings)
  sheet.recording(Columns {
    ..guess,
    force_unit: guess.force_unit else :newton,
    extension_unit: guess.extension_unit else :millimeter,
  })
}

fn first_of(heading: Str, line: Str) -> (F64, F64) {
  reading = read("{heading}\n{"{line}\r\n".repeat(5)}").readings[0]
  (reading.force, reading.extension)
}

test "the usual separators and decimal marks are read" {
  line = each(
    "1234.5\t0.25",
    "1234.5,0.25",
    "1234.5, 0.25",
    " 1234.5   0.25 ",
    "1234,5;0,25",
    "1234,5 0,25",
    "1,234.5\t0.25",
    `"1,234.5","0.25"`,
    `"1234,5","0,25"`,
    "1.2345E+03\t2.5e-1\t",
  )
  expect first_of("", line) == (1234.5, 0.25)
}

expect first_of("", "100,2") == (100.0, 2.0) and first_of("", "100, 2") == (100.0, 2.0)

test "1,000 N isn't read as 1 N, when nothing shows what the comma is" {
  expect read("N\tµm\n0\t0\n500\t5\n1,000\t10\n1,500\t15\n2,000\t20") fails Problem.doubtful_comma(
    "1,000"
  )
}

test "a point in a setting doesn't turn decimal commas into thousands" {
  expect first_of("Version;1.2\nLoad (kN);Extension (mm)", "1,500;1,250") == (1.5, 1.25)
}

test "headings choose the columns and the units" {
  expect first_of("Time,Stroke,Extension,Load", "12:00:01,3,2,1") == (1.0, 2.0)
  expect first_of("Extension (mm) Force (N)", "2 1") == (1.0, 2.0)
  two_lines = read("Specimen 7\n\nLoad;Extension\n(lbf);(in)\n{"1;2\n".repeat(5)}")
  expect two_lines.force_unit == :pound and two_lines.extension_unit == :inch
  worded = read("Force in kN\tExtension in µm\n{"1\t2\n".repeat(5)}")
  expect worded.force_unit == :kilonewton and worded.extension_unit == :micrometer
}

const force_symbols: List<Text> = ["N", "kN", "kgf", "lbf", "kip"]
const length_symbols: List<Text> = ["mm", "µm", "in"]
const symbols = force_symbols + length_symbols + ["daN", "%", "N/mm", "10 N", "in m", "mm x 0.01"]

fn units_read(headings: Str, separator: Str) -> (Text, Text)? {
  sheet = Sheet("{headings}\n{"1{separator}2\n".repeat(5)}") catch _ { return none }
  recording = sheet.recording(guess_columns(sheet.headings)) catch _ { return none }
  (recording.force_unit.symbol, recording.extension_unit.symbol)
}

// A unit is "?" if she's asked for it.
fn units_guessed(headings: Str) -> (Text, Text) {
  guess = guess_columns(Sheet("{headings}\n{"1,2\n".repeat(5)}").headings)
  (guess.force_unit?.symbol else "?", guess.extension_unit?.symbol else "?")
}

test "a sheet is read in just the units that it has in brackets, or else refused" {
  (force, length, separator) = (each(symbols), each(symbols), each(",", "\t"))
  headings = each(
    "Load ({force})|Extension ({length})",
    "Travel [{length}]|Force[{force}]",
    "Load in ( {force} )|Extension in ( {length} )",
    "Load|Extension\n({force})|[{length}]",
  )
  found = units_read(headings.replace("|", separator), separator)
  if force_symbols.has(force) and length_symbols.has(length) {
    expect found == (force, length)
  } else {
    expect found is none
  }
}

test "headings that are hard to split into columns don't get other units either" {
  (force, length, separator) = (each(symbols), each(symbols), each(" ", "\t"))
  headings = each(
    "Load ({force}) Extension ({length})",
    "Axial load ({force}) Gauge 1 [{length}]\n----{separator}----",
    "Load{separator}Extension\n({force}) ({length})",
    "Load ({force}){separator}Extension ({length}){separator}Remarks",
  )
  if units_read(headings, separator) is some(found) { expect found == (force, length) }
}

test "units aren't lost above a line of channels and a ruled line" {
  expect units_read("Load (kN),Extension (in)\nCh1,Ch2\n-----,-----", ",") == ("kN", "in")
  expect first_of("Extension (in),Load (kN)\nCh1,Ch2\n-----,-----", "2,1") == (1.0, 2.0)
}

// What else a machine may write above its readings. A bar stands for the separator.
table Clutter | text: Str {
  channels    | "Ch1|Ch2"
  ruled       | "-----|-----"
  long_ruled  | "==========="
  blank       | ""
  title       | "Run started"
  operator    | "Operator|Ann"
}

type Clutters = List<Clutter> where it.size <= 5

fn amid(above: Clutters, headings: Str, below: Clutters, separator: Str) -> Text {
  lines = above.map(line => Text(line.text)) + [Text(headings)] + below.map(line => Text(line.text))
  lines.join("\n").replace("|", separator)
}

test "a column's brackets count, however far above the readings they are" (
  above: Clutters,
  below: Clutters,
) {
  set_time_limit(120s)
  (force, length, separator) = (each("kN", "daN"), each("in", "%"), each(",", "\t"))
  headings = each(
    "Load ({force})|Extension ({length})",
    "F [{force}]|dL [{length}]",
    "Load|Extension\n({force})|({length})",
  )
  found = units_read(amid(above, headings, below, separator), separator)
  if (force, length) == ("kN", "in") {
    expect found == (force, length)
  } else {
    expect found is none
  }
}

test "a unit without brackets counts, however it's worded and whatever was showing" (
  above: Clutters,
  below: Clutters,
  named: (ForceUnit, LengthUnit),
  showing: (ForceUnit?, LengthUnit?),
) {
  (force, length) = (named.0.symbol, named.1.symbol)
  wording = each(
    "Extension in {length}|Force in {force}",
    "Extension {length} in gauge|Load/{force}",
    "Elongation in gauge|Load\n{length}|{force}",
  )
  headings = Sheet("{amid(above, wording, below, ",")}\n{"1,2\n".repeat(5)}").headings
  var columns = Columns {
    ..guess_columns(headings),
    force_unit: showing.0,
    extension_unit: showing.1,
  }

  columns.choose_force(columns.force, headings)
  columns.choose_extension(columns.extension, headings)
  expect columns == Columns { force: 1, force_unit: named.0, extension: 0, extension_unit: named.1 }
}

test "units that can't be matched to their columns are asked for, wherever they are" (
  above: Clutters,
  below: Clutters,
) {
  headings = each(
    "Load (kN) Extension (in)",
    "Load cell (daN) Extension gauge (cm)",
    "Load (kN)|Extension (in)|Remarks",
    "F1 [kip] L1 [in]",
    "Load (daN)\nExtension (cm)",
    "Load|Extension\n(kN)|",
    "Load|Extension\n(daN)|",
  )
  expect units_read(amid(above, headings, below, ","), ",") is none
}

test "just one column may have brackets higher up" {
  expect units_guessed("Load (kN),Extension\nCh1,Ch2\n--,--") == ("kN", "?")
  expect units_guessed("Load,dL (cm)\nCh1,Ch2\n--,--") == ("?", "?")
  expect units_guessed("Load,dL (cm)\nCh1,Ch2\nN,mm") == ("N", "?")
}

test "headings higher up that disagree give no unit" {
  expect units_read("Load (kN),Extension (in)\nCh1,Ch2\n(N),(mm)", ",") is none
}

test "settings and titles higher up aren't taken for headings" {
  note = each("Capacity (kN),50", "Gauge length (in): 2.0", "Bar 7 (annealed)", "Load test (bar 7)")
  expect units_guessed("{note}\nLoad,Extension\n--,--") == ("?", "?")
  expect units_read("{note}\nExtension,Load\num,lbf", ",") == ("lbf", "µm")
}

test "remarks higher up don't hold back columns that have their own brackets" {
  note =
    each("Material,Steel (annealed)", "Load cell (50 kN),Instron", "Width (mm) 5, gauge (in) 2")
  expect units_read("{note}\nExtension,Load\n(um),(lbf)", ",") == ("lbf", "µm")
}

test "a known unit may be spelled loosely, and needs no brackets" {
  expect units_read("LOAD (LBS.),Extension [in.]", ",") == ("lbf", "in")
  expect units_read("um,kgf", ",") == ("kgf", "µm")
}

test "an extension in millimeters isn't in inches" {
  expect units_guessed("Force in N,Extension in millimeters") == ("N", "?")
}

test "names and units without brackets aren't lost above a line of channels and a ruled line" {
  expect first_of("Extension,Load\nCh1,Ch2\n--,--", "2,1") == (1.0, 2.0)
  expect units_read("Load,Extension\nkN,in\nCh1,Ch2\n--,--", ",") == ("kN", "in")
}

test "brackets that are empty, left open or at odds give no unit" {
  heading = each("Load ()", "Load (daN", "Load (kN) [N]", "Load (x10) (kN)", "Load (10 [kN])")
  expect units_read("{heading},Extension (mm)", ",") is none
}

test "brackets give no unit if a word names another" {
  (force, length) = (each(symbols), each(symbols))
  expect units_guessed("Load in lbf ( {force} ),Extension in inches ( {length} )")
    == (if force == "lbf" { "lbf" } else { "?" }, if length == "in" { "in" } else { "?" })
}

test "a unit that's written out gives none, but can contradict one" {
  expect units_guessed("Force in kilonewtons,Extension in millimetres") == ("?", "?")
  expect units_guessed("Force in kilonewtons (kN),Extension in millimetres (mm)") == ("kN", "mm")
  expect units_guessed("Cell (kN),Gauge (mm)\nForce in newtons,Extension in centimeters")
    == ("?", "?")
}

test "a stray line still holds back columns that give their units without brackets" {
  expect units_guessed("Load (kN) Extension (in)\nLoad,Extension\nkN,in") == ("?", "?")
}

test "only a sheet of bare numbers gets the usual units" {
  headings = each("Load daN,Extension", "Bar 7 (annealed)", "Bar (A) of heat (7)\nLoad,Extension")
  expect units_guessed(headings) == ("?", "?") and units_read(" \n", ",") == ("N", "mm")
}

expect first_of("Time (s),Load,Extension", "3,1,2") == (1.0, 2.0)
expect units_read("Axial load (daN) Extension", " ") is none

test "a damaged line is refused by its number" {
  line = each("1O0\t0.5", "100", "1\t2\t3", "1,5\t0.5", "0,012\t0.5", "NaN\t1", "1e99\t1", "End")
  text = "Force\tExtension\n1\t0.1\n\n{line}\n{"2\t0.2\n".repeat(5)}"
  expect read(text) fails Problem.unreadable(4, _)
}

test "a damaged first reading isn't dropped as a heading" {
  expect read("Force\tExtension\n1O0\t0.1\n{"200\t0.2\n".repeat(5)}") fails Problem.unreadable(2, _)
}

fn refused_line(text: Str) -> Int? {
  _ = read(text) catch problem {
    return if problem is :unreadable(number, _) { number } else { none }
  }

  none
}

test "the first damaged reading is refused by its number, wherever it is" {
  line =
    each("1O0|0.5", "100|O.5", "100", "100|", "|0.5", "-|0.5", "100|n/a", "NaN|0.5", "1e99|0.5")
  (heading, sound, damaged) = (each("", "Force|Extension"), each(0..3), each(1, 2))
  text = "{heading}\n{"1|0.1\n".repeat(sound)}{"{line}\n".repeat(damaged)}{"2|0.2\n".repeat(9)}"
  expect refused_line(text.replace("|", each("\t", ",", " "))) == sound + 2
}

// What a line may have in a first column that's neither force nor extension.
table Lead  | text: Str    | is_word_or_empty: Bool {
  seconds   | "0.5"        | false
  signed    | "−2"         | false
  clock     | "12:00:01"   | false
  bracketed | "[12:00:01]" | false
  date      | "2027-01-08" | false
  name      | "Bar 7"      | true
  total     | "Total"      | true
  remark    | "# max"      | true
  sigma     | "Σ"          | true
  missing   | "n/a"        | true
  empty     | ""           | true
}

type Leads = List<Lead> where it.size <= 12

test "a line that begins with a word or an empty cell is refused, unless most of them do" (
  above: Leads,
  usual: Lead,
  below: Leads,
) {
  set_time_limit(120s)
  leads = above + List.filled(6, usual) + below
  lines = List.filled_by(leads.size, at => "{leads[at].text}|{at}|0.5")
  text = "Time|Force|Extension\n{lines.join("\n")}".replace("|", each(",", "\t", ";"))
  is_usual =
    leads.count(lead => lead.is_word_or_empty) > leads.count(lead => not lead.is_word_or_empty)
  match leads.find_where(lead => lead.is_word_or_empty) {
    some(at) if not is_usual => expect refused_line(text) == at + 2
    else => expect read(text).readings.map(reading => F64(reading.force))
      == List.filled_by(leads.size, at => F64(at))
  }
}

test "a setting, a title or a date just above the readings isn't a damaged one" {
  line = each("Diameter,10", "# L0,50", "Ø,10", "304 stainless", "2027-01-08,12:00", "---,---")
  expect first_of(line, "1,2") == (1.0, 2.0)
}

test "there have to be enough rows" {
  expect read(
    each("", "hello", "1\n2\n3\n4\n5\n6", "1 2\n3 4\n5 6\n7 8")
  ) fails Problem.too_few_rows
}

test "the longest pull is read, and a longer one is refused" {
  expect read("1 2\n".repeat(20_000)).readings.size == 20_000
  expect read("1 2\n".repeat(20_001)) fails Problem.too_many_rows
}

test "any readings come back exactly as they were written, unless their force adds up to under 0" (
  more: List<Reading>,
) {
  readings = List.filled(5, Reading { force: 0.0, extension: 0.0 }) + more
  separator = each("\t", ",", ";", " ")
  text = readings.map(reading => "{reading.force}{separator}{reading.extension}").join("\n")
  if more.sum(reading => F64(reading.force)) < 0.0 {
    expect read(text) fails Problem.negative_force
  } else {
    expect read(text).readings == readings
  }
}

test "only the chosen force column has to add up to tension" {
  expect first_of("Cell B,Extension,Load", "-5,-2,1") == (1.0, -2.0)
  expect read("Cell B,Extension,Load\n{"5,2,-1\n".repeat(5)}") fails Problem.negative_force
}

test "numbers with commas come back as they were meant, unless they could mean two things" (
  more: List<u16>,
  has_decimals: Bool,
) {
  thousandths = [1500, 2000, 2500, 3000, 3500].map(n => Int(n)) + more.map(n => Int(n))
  (is_decimal, setting) = (each(false, true), each("", "Version\t1.2", "Diameter\t9,5"))
  lines = thousandths.map(n => {
    force = if is_decimal { "{n / 1000},{(n % 1000).zero_pad(3)}" } else { n.with_commas() }
    "{force}\t7{if not has_decimals { "" } else if is_decimal { ",0" } else { ".0" }}"
  })

  text = "{setting}\n{lines.join("\n")}"
  if has_decimals or (is_decimal and thousandths.any(n => n < 1000)) {
    expect read(text).readings.map(reading => F64(reading.force))
      == thousandths.map(n => F64(n) / if is_decimal { 1000.0 } else { 1.0 })
  } else {
    expect read(text) fails Problem.doubtful_comma(_)
  }
}

// How a sheet may write twelve hundred newtons, and six hundredths of a millimeter.
table Force                | text: Str | needs: Str {
  plain                    | "1200"    | ""
  point                    | "1200.0"  | "."
  comma                    | "1200,0"  | ","
  comma_grouped            | "1,200.0" | "."
  point_grouped            | "1.200"   | "."
  point_grouped_with_comma | "1.200,0" | ".,"
}

table Extension | text: Str | needs: Str {
  point         | "0.0600"  | "."
  comma         | "0,0600"  | ","
  short_comma   | "0,060"   | ","
}

// Each run of lines is written in its own way.
type RunLength = Int where 5 <= it <= 45
type Runs = List<(Force, Extension, RunLength)> where 1 <= it.size <= 3

test "a sheet that needs both decimal marks is refused at a line, and any other is read whole" (
  runs: Runs,
) {
  set_time_limit(120s)
  lead = each("", "7|", "7,5|", "Bar A|")
  lines = runs.flat_map(
    ((force, extension, length)) => List.filled(length, "{lead}{force.text}|{extension.text}")
  )
  headings = "{if lead == "" { "" } else { "Time|" }}Force|Extension"
  text = "{headings}\n{lines.join("\n")}".replace("|", each(";", "\t"))
  needs = runs.map(((force, extension, _)) => force.needs + extension.needs).join("")
  if needs.has('.') and needs.has(',') {
    expect refused_line(text) is some(number) and 2 <= number <= lines.size + 1
  } else {
    expect read(text).readings == runs.flat_map(((force, _, length)) => {
      List.filled(length, Reading {
        force: if force == :point_grouped { 1.2 } else { 1200.0 },
        extension: 0.06,
      })
    })
  }
}
