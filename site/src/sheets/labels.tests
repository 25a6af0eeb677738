import ./helpers { first_of, read, refused_line }
import ./sheet { Problem }

test "a damaged first reading isn't dropped as a heading" {
  expect read("Force\tExtension\n1O0\t0.1\n{"200\t0.2\n".repeat(5)}") fails Problem.unreadable(2, _)
}

test "the first damaged reading is refused by its number, wherever it is" {
  line =
    each("1O0|0.5", "100|O.5", "100", "100|", "|0.5", "-|0.5", "100|n/a", "NaN|0.5", "1e99|0.5")
  (heading, sound, damaged) = (each("", "Force|Extension"), each(0..3), each(1, 2))
  text = "{heading}\n{"1|0.1\n".repeat(sound)}{"{line}\n".repeat(damaged)}{"2|0.2\n".repeat(9)}"
  expect refused_line(text.replace("|", each("\t", ",", " "))) == sound + 2
}

// What a line may have in a first column that's neither force nor extension.
table Lead  | text: Str    | is_word_or_empty: Bool {
  seconds   | "0.5"        | false
  signed    | "−2"         | false
  clock     | "12:00:01"   | false
  bracketed | "[12:00:01]" | false
  date      | "2027-01-08" | false
  name      | "Bar 7"      | true
  total     | "Total"      | true
  remark    | "# max"      | true
  sigma     | "Σ"          | true
  missing   | "n/a"        | true
  empty     | ""           | true
}

type Leads = List<Lead> where it.size <= 12

test "a line that begins with a word or an empty cell is refused, unless most of them do" (
  above: Leads,
  usual: Lead,
  below: Leads,
) {
  set_time_limit(120s)
  leads = above + List.filled(6, usual) + below
  lines = List.filled_by(leads.size, at => "{leads[at].text}|{at}|0.5")
  text = "Time|Force|Extension\n{lines.join("\n")}".replace("|", each(",", "\t", ";"))
  is_usual =
    leads.count(lead => lead.is_word_or_empty) > leads.count(lead => not lead.is_word_or_empty)
  match leads.find_where(lead => lead.is_word_or_empty) {
    some(at) if not is_usual => expect refused_line(text) == at + 2
    else => expect read(text).readings.map(reading => F64(reading.force))
      == List.filled_by(leads.size, at => F64(at))
  }
}

test "a setting, a title or a date just above the readings isn't a damaged one" {
  line = each("Diameter,10", "# L0,50", "Ø,10", "304 stainless", "2027-01-08,12:00", "---,---")
  expect first_of(line, "1,2") == (1.0, 2.0)
}
