// Finds the name of a pitch among a phrase's tokens, where it comes straight after the word.
import ../signal/filter { Shape }
import ./amounts { Token, is_unit }
import ./phrases { Problem, Span }
import ./words { Word }

const longest_pitch_name = 20

// A `let` gives a pitch its name, and a filter may use that name in place of a number.
pub type Naming = unnamed | given(Text) | used(Text)

pub fn Naming.pitch_name(self) -> Text? {
  if self is :given(name) | :used(name) { name } else { none }
}

pub fn naming_in(words: [Token]) -> Naming {
  if pitch_name_given(words) is some(name) { return :given(name) }
  if pitch_name_used(words) is some(name) { :used(name) } else { :unnamed }
}

fn why_not_a_pitch_name(text: Str) -> Text? {
  if text.size > longest_pitch_name or not text.bytes.all(byte => byte is 'a'..='z') {
    return "A pitch's name is one to {longest_pitch_name} letters from a to z. Try “{Word.let.example}”."
  }

  if Word.from_name(text) is not none or is_unit(text) {
    return "“{text}” is part of the notation, so it can't name a pitch."
  }

  none
}

pub fn pitch_name_given(words: [Token]) -> Text? {
  [first, name, ..] = words else return none
  if first.text != Word.let.name { return none }

  // A token ends at a digit, but "let f1" isn't meant as 1 Hz.
  runs_on = words.get(2) is some(next) and next.span.start == name.span.end
  if why_not_a_pitch_name(if runs_on { "{name.text}{words[2].text}" } else { name.text })
      is some(message) {
    fail Problem { span: name.span, message }
  }

  name.text
}

pub fn pitch_name_used(words: [Token]) -> Text? {
  [first, name, ..] = words else return none
  is_filter = Shape.from_name(first.text) is not none
  if is_filter and why_not_a_pitch_name(name.text) is none { name.text } else { none }
}
