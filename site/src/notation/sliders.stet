// A slider changes one amount in the text, by writing another in its place.
import ../figures
import ./amounts { Amount, Measure }
import ./cursor { command_at }
import ./words { Slot }

// The most decimals that a slider writes.
fn places_for(measure: Measure) -> figures.Places {
  if measure == :hertz { figures.hertz_places } else { 6 }
}

// The amount's number, as it would be read back if a slider wrote it.
pub fn as_written(amount: Amount) -> F64 { amount.number.round_to(places_for(amount.measure)) }

pub fn written(measure: Measure, number: F64) -> Text {
  digits = figures.plain(number, places_for(measure))
  match measure {
    :hertz => figures.hertz(number)
    :decibels => "{digits} dB"
    :factor => "{digits}x"
    :milliseconds => "{digits} ms"
    :samples => if number == 1.0 { "1 sample" } else { "{digits} samples" }
    :quality => "q {digits}"
    :order => "order {digits}"
    :crossover => "lr{digits}"
  }
}

// Slides one amount of the command at the cursor, and returns the new text and cursor.
pub fn slid(text: Str, cursor: Size, slot: Slot, number: F64) -> (Text, Size)? {
  // Nothing is rewritten but that slider's amount.
  claim if command_at(text, cursor)?.amounts.get(slot) is some(amount) {
    result is some((changed, _)) and any gap in ["", " "] {
      changed
        == "{text[..amount.span.start]}{written(amount.measure, number)}{gap}{text[amount.span.end..]}"
    }
  }

  command = try command_at(text, cursor)
  amount = try command.amounts.get(slot)
  (changed, end) = rewritten(text, amount, number)

  // A named pitch is written in its `let`, but the cursor stays with the filter and its sliders.
  if amount.span.start > command.span.end { return (changed, cursor) }
  if amount.span.end < command.span.start { return (changed, cursor + end - amount.span.end) }
  (changed, end)
}

// Returns the new text, and the offset at which the new amount ends.
fn rewritten(text: Str, amount: Amount, number: F64) -> (Text, Size) {
  head: Text = "{text[..amount.span.start]}{written(amount.measure, number)}"
  tail = text[amount.span.end..]

  // In "500q2", the unit that's added would run into the q.
  gap = if tail.bytes.first() is some('a'..='z' | 'A'..='Z') { " " } else { "" }
  ("{head}{gap}{tail}", head.size)
}
