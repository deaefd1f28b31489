// Reads a branch's name. With no ">" after it, a block runs into the next name, where it would be
// quietly lost, so a name that begins like a block is refused.
import ./amounts { Token, tokens }
import ./phrases { Phrase }
import ./pitch_names { pitch_name_used }
import ./pitches { Pitches }
import ./words { Word }

// A comma or a semicolon may have been meant as that ">", so it counts as a space.
const gaps = ascii_set_where(byte => byte.is_space() or byte is ',' | ';')

pub fn read_branch_name(phrase: Phrase, pitches: Pitches) -> Text {
  // Names that differ only in their spacing would look the same on the page.
  name = phrase.text.words().list().join(" ")
  if name.is_empty() {
    fail phrase.problem("Put the branch's name before the colon.")
  }

  if hides_block(phrase, pitches) {
    fail phrase.problem(
      "This name begins like a block. A “>” or a line break may be missing, or else the branch needs another name."
    )
  }

  name
}

fn hides_block(name: Phrase, pitches: Pitches) -> Bool {
  words = tokens(name, gaps: gaps)
  first = Word.from_name(words.first()?.text else "") else return false

  has_digit = name.text.bytes.any(byte => byte.is_digit())
  needs_no_amount = first is :split | :join | :invert | :mute
  has_named_pitch = pitch_name_used(words) is some(pitch) and pitches.has(pitch)
  has_digit
    or (needs_no_amount and another_word_follows(words[0], name))
    or (has_named_pitch and another_word_follows(words[1], name))
}

// Whether anything more comes after a space. Only one mark can stand for the ">", so a second one,
// as in "mute,,:", is the next branch's name.
fn another_word_follows(word: Token, name: Phrase) -> Bool {
  rest = name.text[word.span.end - name.span.start..]
  rest.replace(";", ",").replace_first(",", " ").trim_end().bytes.any(byte => byte.is_space())
}
