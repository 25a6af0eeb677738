import ../rules/specimen { Reading }
import ./helpers { first_of, read, refused_line }
import ./sheet { Problem }

test "the usual separators and decimal marks are read" {
  line = each(
    "1234.5\t0.25",
    "1234.5,0.25",
    "1234.5, 0.25",
    " 1234.5   0.25 ",
    "1234,5;0,25",
    "1234,5 0,25",
    "1,234.5\t0.25",
    `"1,234.5","0.25"`,
    `"1234,5","0,25"`,
    "1.2345E+03\t2.5e-1\t",
  )
  expect first_of("", line) == (1234.5, 0.25)
}

expect first_of("", "100,2") == (100.0, 2.0) and first_of("", "100, 2") == (100.0, 2.0)

test "1,000 N isn't read as 1 N, when nothing shows what the comma is" {
  expect read("N\tµm\n0\t0\n500\t5\n1,000\t10\n1,500\t15\n2,000\t20") fails Problem.ambiguous_comma(
    "1,000"
  )
}

test "a point in a setting doesn't turn decimal commas into thousands" {
  expect first_of("Version;1.2\nLoad (kN);Extension (mm)", "1,500;1,250") == (1.5, 1.25)
}

test "numbers with commas come back as they were meant, unless they could mean two things" (
  more: List<u16>,
  has_decimals: Bool,
) {
  thousandths = [1500, 2000, 2500, 3000, 3500].map(n => Int(n)) + more.map(n => Int(n))
  (is_decimal, setting) = (each(false, true), each("", "Version\t1.2", "Diameter\t9,5"))
  lines = thousandths.map(n => {
    force = if is_decimal { "{n / 1000},{(n % 1000).zero_pad(3)}" } else { n.with_commas() }
    "{force}\t7{if not has_decimals { "" } else if is_decimal { ",0" } else { ".0" }}"
  })

  text = "{setting}\n{lines.join("\n")}"
  if has_decimals or (is_decimal and thousandths.any(n => n < 1000)) {
    expect read(text).readings.map(reading => F64(reading.force))
      == thousandths.map(n => F64(n) / if is_decimal { 1000.0 } else { 1.0 })
  } else {
    expect read(text) fails Problem.ambiguous_comma(_)
  }
}

test "a typeset minus sign is read as a hyphen is, except before commas that group thousands" {
  expect first_of("", each("1.5\t−0.25", "1,5\t−0,25", "1.5\t−25e−2")) == (1.5, -0.25)
  expect read("7\t−1,500\n".repeat(5)) fails Problem.ambiguous_comma("−1,500")
  expect first_of("", "1.5\t-1,234.5") == (1.5, -1234.5)
  expect refused_line("1.5\t0\n".repeat(5) + "1.5\t−1,234.5") == 6
}

// How a sheet may write twelve hundred newtons, and six hundredths of a millimeter.
table Force                | text: Str | needs: Str {
  plain                    | "1200"    | ""
  point                    | "1200.0"  | "."
  comma                    | "1200,0"  | ","
  comma_grouped            | "1,200.0" | "."
  point_grouped            | "1.200"   | "."
  point_grouped_with_comma | "1.200,0" | ".,"
}

table Extension | text: Str | needs: Str {
  point         | "0.0600"  | "."
  comma         | "0,0600"  | ","
  short_comma   | "0,060"   | ","
}

// Each run of lines is written in its own way.
type RunLength = Int where 5 <= it <= 45
type Runs = List<(Force, Extension, RunLength)> where 1 <= it.size <= 3

test "a sheet that needs both decimal marks is refused at a line, and any other is read whole" (
  runs: Runs,
) {
  set_time_limit(120s)
  lead = each("", "7|", "7,5|", "Bar A|")
  lines = runs.flat_map(
    ((force, extension, length)) => List.filled(length, "{lead}{force.text}|{extension.text}")
  )
  headings = "{if lead == "" { "" } else { "Time|" }}Force|Extension"
  text = "{headings}\n{lines.join("\n")}".replace("|", each(";", "\t"))
  needs = runs.map(((force, extension, _)) => force.needs + extension.needs).join("")
  if needs.has('.') and needs.has(',') {
    expect refused_line(text) is some(number) and 2 <= number <= lines.size + 1
  } else {
    expect read(text).readings == runs.flat_map(((force, _, length)) => {
      List.filled(length, Reading {
        force: if force == :point_grouped { 1.2 } else { 1200.0 },
        extension: 0.06,
      })
    })
  }
}
