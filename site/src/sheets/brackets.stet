// Finds what a heading has in round or square brackets.

pub spec fn opens_at(text: [u8], at: Int) -> Bool { 0 <= at < text.size and text[at] is '(' | '[' }

pub spec fn has_opening(text: [u8]) -> Bool {
  any at in 0..text.size { opens_at(text, at) }
}

// What follows an opening bracket, up to the next bracket of any kind, or else to the end.
pub spec fn held_at(text: [u8], open: Int) -> [u8] {
  opaque

  require 0 <= open < text.size

  rest = text[open + 1..]
  inside = rest[..rest.find_where(byte => byte is '(' | '[' | ')' | ']') else rest.size].trim()
  (inside.strip_suffix(".") else inside).lower_ascii()
}

pub fn has_brackets(text: Str) -> Bool {
  claim result == has_opening(text)

  text.has('(') or text.has('[')
}

// What each bracket holds, even if it's left open, without the stop of an abbreviation like "in.".
pub fn in_brackets(text: Str) -> List<Text> {
  claim every at in 0..text.size {
    if opens_at(text, at) {
      any word in result { word.bytes == held_at(text, at) }
    }
  }

  claim every word in result {
    any at in 0..text.size { opens_at(text, at) and word.bytes == held_at(text, at) }
  }

  var found = List<Text>()
  for at, byte in text.bytes {
    if byte is '(' | '[' { found.push(read_bracket(text, at)) }
  }

  found
}

fn read_bracket(text: Str, open: Size) -> Text {
  proved require opens_at(text, open)
  claim result.bytes == held_at(text, open)

  rest = text[open + 1..]
  inside =
    rest[..rest.bytes.find_where(byte => byte is '(' | '[' | ')' | ']') else rest.size].trim()
  (inside.strip_suffix(".") else inside).lower_ascii()
}
