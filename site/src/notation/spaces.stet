// Pasted text has many kinds of space, and each of them counts as a plain one.

// Unicode's category Zs.
fn is_any_space(character: Char) -> Bool {
  character is ' ' | '\u{a0}' | '\u{1680}' | '\u{2000}'..='\u{200a}' | '\u{202f}' | '\u{205f}'
    | '\u{3000}'
}

pub fn with_plain_spaces(text: Str) -> Text { respaced(text, _ => 1) }

// Each space becomes as many plain ones as it has bytes, so that offsets into the text still hold.
pub fn with_padded_spaces(text: Str) -> Text { respaced(text, space => space.utf8_size()) }

fn respaced(text: Str, count: fn(Char) -> Int) -> Text {
  if text.bytes.is_ascii() { return text }
  var plain = ""
  for character in text.chars {
    if is_any_space(character) {
      plain.add(" ".repeat(count(character)))
    } else {
      plain.push_char(character)
    }
  }

  plain
}

expect with_plain_spaces("é\u{a0}\u{3000}\t") == "é  \t"
expect with_padded_spaces("é\u{a0}\u{3000}\t") == "é     \t"
