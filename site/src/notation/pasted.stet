// Pasted text has many kinds of space, and true minus signs, which count as the plain ones. Text
// is in one of three forms on its way through the reader.
//
// - As typed: the sketch's own text, which every Span and cursor counts the bytes of.
// - Padded: a Phrase's text. It's as typed but for its spaces, and each byte keeps its offset.
// - Plain: what's cut out to be compared or shown, and needs no offsets. A caption and a branch's
//   name have plain spaces, and a Token has "-" for a minus sign.

pub const minus_sign = "−"

// Unicode's category Zs.
fn is_any_space(character: Char) -> Bool {
  character is ' ' | '\u{a0}' | '\u{1680}' | '\u{2000}'..='\u{200a}' | '\u{202f}' | '\u{205f}'
    | '\u{3000}'
}

pub fn with_plain_spaces(text: Str) -> Text { respaced(text, _ => 1) }

// Each space becomes as many plain ones as it has bytes.
pub fn with_padded_spaces(text: Str) -> Text { respaced(text, space => space.utf8_size()) }

pub fn with_plain_minus(text: Str) -> Text { text.replace(minus_sign, "-") }

pub fn is_minus_at(text: Str, at: Size) -> Bool {
  text[at] == minus_sign[0] and text.bytes[at..].starts_with(minus_sign)
}

// How many bytes of spaces and tabs begin this text, as it's typed.
pub fn indent_size(text: Str) -> Size {
  var size = 0
  for character in text.chars {
    if character != '\t' and not is_any_space(character) { break }
    size += character.utf8_size()
  }

  size
}

fn respaced(text: Str, count: fn(Char) -> Int) -> Text {
  if text.bytes.is_ascii() { return text }
  var plain = ""
  for character in text.chars {
    if is_any_space(character) {
      plain.add(" ".repeat(count(character)))
    } else {
      plain.push_char(character)
    }
  }

  plain
}

expect with_plain_spaces("é\u{a0}\u{3000}\t") == "é  \t"
expect with_padded_spaces("é\u{a0}\u{3000}\t") == "é     \t"
expect indent_size("\u{a0}\t é ") == 4 and indent_size("\n ") == 0
