// Gathers the text that stands over each of a sheet's columns.
import ./brackets { has_brackets, has_opening, held_at, in_brackets, opens_at }
import ./line_roles { Line, Role, has_value, reads_as_headings, role_of }
import ./spellings { gives_known_unit }

pub data Headings {
  // For each column, the cells that head it, from the top down.
  cells: List<List<Text>>,
  // Headings just above the readings that don't split into columns, and so count for them all.
  unsplit: Text = "",
  // Other lines that seem to give units, but not column by column.
  strays: List<Text> = [],
  // Whether anything at all stands above the readings, even a title.
  has_text: Bool,
}

pub fn Headings.new(lines: [Line], width: Size) -> Headings {
  claim result.cells.size == width and result.has_text == (lines.size > 0)

  // A column is headed only by cells that stand over it.
  claim every column, cells in result.cells {
    every cell in cells {
      any line in lines { line.cells.size == width and line.cells[column] == cell }
    }
  }

  // Brackets over a column count at any height. Higher than the last two lines, they're passed over
  // only in a setting, or as a lone pair over a column that has its own.
  claim every at, line in lines {
    every column, cell in line.cells {
      if line.cells.size == width and has_opening(cell) and not result.cells[column].has(cell) {
        at < lines.size - 2
          and (has_value(line.text)
            or (result.has_brackets_over(column) and not reads_as_headings(line.text)))
      }
    }
  }

  // A known unit on a line that doesn't split stops the page from guessing, unless it's in a
  // setting.
  claim every line in lines {
    if line.cells.size != width and gives_known_unit(line.text) and not has_value(line.text) {
      result.strays.size > 0
    }
  }

  claim if result.strays.size > 0 {
    any line in lines { has_opening(line.text) }
  }

  roles = List.filled_by(lines.size, at => role_of(lines, at, width))
  var cells = List<List<Text>>(), strays = List<Text>()
  for column in 0..width { cells.push(cells_over(lines, roles, column)) }
  for at, line in lines {
    if roles[at] == :stray { strays.push(line.text) }
  }

  Headings { cells, unsplit: find_unsplit(lines, width), strays, has_text: not lines.is_empty() }
}

fn cells_over(lines: [Line], roles: [Role], column: Size) -> List<Text> {
  proved require roles.size == lines.size
  claim every cell in result {
    any at, line in lines {
      roles[at] is :headings | :fallback and line.cells.get(column) == cell
    }
  }

  claim every at, line in lines {
    if line.cells.get(column) is some(cell) and not result.has(cell) {
      roles[at] != :headings
        and if roles[at] == :fallback and has_opening(cell) {
          any own in result { has_opening(own) }
        }
    }
  }

  var has_own = false, cells = List<Text>()
  for at in max(lines.size - 2, 0)..lines.size {
    invariant if has_own {
      any own, line in lines {
        roles[own] == :headings and line.cells.get(column) is some(cell) and has_opening(cell)
      }
    }

    if roles[at] == :headings and has_brackets(lines[at].cells[column]) { has_own = true }
  }

  for at, line in lines {
    invariant every done in 0..at {
      if lines[done].cells.get(column) is some(cell) and not cells.has(cell) {
        roles[done] != :headings and (roles[done] != :fallback or has_own or not has_opening(cell))
      }
    }

    is_needed = roles[at] == :fallback and not has_own and has_brackets(line.cells[column])
    if roles[at] == :headings or is_needed { cells.push(line.cells[column]) }
  }

  cells
}

fn find_unsplit(lines: [Line], width: Size) -> Text {
  var unsplit = List<Text>()
  for line in lines[max(lines.size - 2, 0)..] {
    if line.cells.size != width {
      unsplit.push(line.text)
    } else if line.text.bytes.any(byte => byte is 'a'..='z' | 'A'..='Z') {
      // What's above the names may be a title, but what's above a ruled line may be the headings.
      unsplit.clear()
    }
  }

  joined = unsplit.join(" ")
  if reads_as_headings(joined) { joined } else { "" }
}

// A column's name is blank if the text has none.
pub fn Headings.names(self) -> List<Text> { @cells.map(cells => cells.join(" ")) }

pub spec fn Headings.has_brackets_over(self, column: Int) -> Bool {
  0 <= column < @cells.size
    and (has_opening(@unsplit) or any cell in @cells[column] { has_opening(cell) })
}

// All the text that bears on a column's unit.
pub fn Headings.over(self, column: Size) -> Text {
  strays = if @bracketed(column).is_empty() { @strays.join(" ") } else { "" }
  "{strays} {@cells[column].join(" ")} {@unsplit}".trim()
}

pub fn Headings.bracketed(self, column: Size) -> List<Text> {
  require column < @cells.size
  spec texts = @cells[column] + [@unsplit]
  claim result.is_empty() == not @has_brackets_over(column)
  claim every text in texts {
    every at in 0..text.size {
      if opens_at(text, at) {
        any word in result { word.bytes == held_at(text, at) }
      }
    }
  }

  claim every word in result {
    any text in texts {
      any at in 0..text.size { opens_at(text, at) and word.bytes == held_at(text, at) }
    }
  }

  (@cells[column] + [@unsplit]).flat_map(text => in_brackets(text))
}
