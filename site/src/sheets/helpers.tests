// Steps that the tests of reading a sheet share.
import ../rules/specimen { Recording }
import ./columns { Columns, guess_columns }
import ./sheet { Sheet }

// She picks N or mm wherever she's asked for a unit.
pub fn read(text: Str) -> Recording {
  sheet = Sheet(text)
  guess = guess_columns(sheet.headings)
  sheet.recording(Columns {
    ..guess,
    force_unit: guess.force_unit else :newton,
    extension_unit: guess.extension_unit else :millimeter,
  })
}

pub fn first_of(heading: Str, line: Str) -> (F64, F64) {
  reading = read("{heading}\n{"{line}\r\n".repeat(5)}").readings[0]
  (reading.force, reading.extension)
}

pub fn refused_line(text: Str) -> Int? {
  _ = read(text) catch problem {
    return if problem is :unreadable(number, _) { number } else { none }
  }

  none
}
