// A slider changes one amount in the text, by writing another in its place.
import ../figures
import ./amounts { Amount, Measure }
import ./commands { Command, read_command }
import ./phrases { Span, phrases, span_at }
import ./pitches { gives, pitches_in, with_pitch }
import ./words { Slot }

pub fn command_at(text: Str, cursor: Size) -> Command? {
  // A named pitch's slider slides the amount in a `let` for that name, and no other.
  claim if result is some(command) and command.naming is :used(name) {
    command.amounts.get(:size) is some(pitch)
      and any phrase in phrases(text) { gives(phrase, name, pitch) }
  }

  all = phrases(text)
  phrase = all[try span_at(all.map(it => it.span), text, cursor)]
  if phrase.is_branch_name { return none }
  with_pitch(read_command(phrase), pitches_in(all)) catch _ { return none }
}

// The phrase that the cursor touches, if it's one that has the output plotted.
pub fn about_output_at(text: Str, cursor: Size) -> Span? {
  command = try command_at(text, cursor)
  if command.word is :target | :tolerance | :let { command.span } else { none }
}

// The most decimals that a slider writes.
fn places_for(measure: Measure) -> figures.Places {
  if measure == :hertz { figures.hertz_places } else { 6 }
}

// The amount's number, as it would be read back if a slider wrote it.
pub fn as_written(amount: Amount) -> F64 { amount.number.round_to(places_for(amount.measure)) }

pub fn written(measure: Measure, number: F64) -> Text {
  digits = figures.plain(number, places_for(measure))
  match measure {
    :hertz => figures.hertz(number)
    :decibels => "{digits} dB"
    :factor => "{digits}x"
    :milliseconds => "{digits} ms"
    :samples => if number == 1.0 { "1 sample" } else { "{digits} samples" }
    :quality => "q {digits}"
    :order => "order {digits}"
    :crossover => "lr{digits}"
  }
}

// Slides one amount of the command at the cursor, and returns the new text and cursor.
pub fn slid(text: Str, cursor: Size, slot: Slot, number: F64) -> (Text, Size)? {
  // Nothing is rewritten but that slider's amount.
  claim if command_at(text, cursor)?.amounts.get(slot) is some(amount) {
    result is some((changed, _)) and any gap in ["", " "] {
      changed
        == "{text[..amount.span.start]}{written(amount.measure, number)}{gap}{text[amount.span.end..]}"
    }
  }

  command = try command_at(text, cursor)
  amount = try command.amounts.get(slot)
  (changed, end) = rewritten(text, amount, number)

  // A named pitch is written in its `let`, but the cursor stays with the filter and its sliders.
  if amount.span.start > command.span.end { return (changed, cursor) }
  if amount.span.end < command.span.start { return (changed, cursor + end - amount.span.end) }
  (changed, end)
}

// Returns the new text, and the offset at which the new amount ends.
fn rewritten(text: Str, amount: Amount, number: F64) -> (Text, Size) {
  head: Text = "{text[..amount.span.start]}{written(amount.measure, number)}"
  tail = text[amount.span.end..]

  // In "500q2", the unit that's added would run into the q.
  gap = if tail.bytes.first() is some('a'..='z' | 'A'..='Z') { " " } else { "" }
  ("{head}{gap}{tail}", head.size)
}
