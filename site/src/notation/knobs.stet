// A knob turns one amount in the text, by writing another in its place.
import ../figures
import ../signal/prescription { lowest_target }
import ../signal/timing { Rate, half_rate }
import ./amounts { Amount, Measure }
import ./commands { Command, read_command }
import ./phrases { Span, phrases, span_at }
import ./pitches { gives, pitches_in, with_pitch }
import ./sketch { Sketch }
import ./words { Slot, Word }

pub fn command_at(text: Str, cursor: Size) -> Command? {
  // A named pitch's knob turns the amount in a `let` for that name, and no other.
  claim if result is some(command) and command.word != :let and command.name is some(name) {
    command.amounts.get(:size) is some(pitch)
      and any phrase in phrases(text) { gives(phrase, name, pitch) }
  }

  all = phrases(text)
  phrase = all[try span_at(all.map(it => it.span), text, cursor)]
  if phrase.is_name { return none }
  with_pitch(read_command(phrase), pitches_in(all)) catch _ { return none }
}

// The phrase that the cursor touches, if it's one that has the output plotted.
pub fn about_output_at(text: Str, cursor: Size) -> Span? {
  command = try command_at(text, cursor)
  if command.word is :target | :tolerance | :let { command.span } else { none }
}

// The numbers that a knob can stop at, in rising order. None of them makes a mistake, which would
// take the knob away in the middle of a drag.
pub fn stops(word: Word, amount: Amount, sketch: Sketch) -> List<F64> {
  if word == :tolerance { return List.filled_by(400, i => F64(i + 1) / 10.0) }
  usual = usual_stops(amount.measure, sketch.rate)
  if word != :target or amount.measure != :hertz { return usual }
  taken = sketch.prescription.targets.map(it => it.hertz).filter(hertz => hertz != amount.number)
  usual.filter(hertz => hertz >= lowest_target and not taken.has(hertz))
}

fn usual_stops(measure: Measure, rate: Rate) -> List<F64> {
  match measure {
    :hertz => List
      .filled_by(300, i => figures.three_digits(1000.0 * (F64(i - 136) / 24.0).exp2()))
      .filter(hertz => hertz <= half_rate(rate))
    :decibels => List.filled_by(201, i => F64(i - 80) / 2.0)
    :factor => List.filled_by(201, i => F64(i - 100) / 50.0)
    :milliseconds => List.filled_by(121, i => F64(i) / 8.0)
    :samples => List.filled_by(rate * 15 / 1000 + 1, i => F64(i))
    :quality => List.filled_by(61, i => figures.three_digits((F64(i - 20) / 8.0).exp2()))
    :order => List.filled_by(8, i => F64(i + 1))
    :crossover => [2.0, 4.0, 6.0, 8.0]
  }
}

pub fn nearest_stop(numbers: [F64], wanted: F64) -> Int {
  var nearest = 0
  for i, number in numbers {
    if (number - wanted).abs() < (numbers[nearest] - wanted).abs() { nearest = i }
  }

  nearest
}

pub fn written(measure: Measure, number: F64) -> Text {
  digits = figures.plain(number, 6)
  match measure {
    :hertz => figures.hertz(number)
    :decibels => "{digits} dB"
    :factor => "{digits}x"
    :milliseconds => "{digits} ms"
    :samples => if number == 1.0 { "1 sample" } else { "{digits} samples" }
    :quality => "q {digits}"
    :order => "order {digits}"
    :crossover => "lr{digits}"
  }
}

// Turns a knob of the command at the cursor, and returns the new text and cursor.
pub fn slid(text: Str, cursor: Size, slot: Slot, number: F64) -> (Text, Size)? {
  // Nothing is rewritten but that knob's amount.
  claim if command_at(text, cursor)?.amounts.get(slot) is some(amount) {
    result is some((changed, _)) and any gap in ["", " "] {
      changed
        == "{text[..amount.span.start]}{written(amount.measure, number)}{gap}{text[amount.span.end..]}"
    }
  }

  command = try command_at(text, cursor)
  amount = try command.amounts.get(slot)
  (changed, end) = turned(text, amount, number)

  // A named pitch is written in its `let`, but the cursor stays with the filter and its knobs.
  if amount.span.start > command.span.end { return (changed, cursor) }
  if amount.span.end < command.span.start { return (changed, cursor + end - amount.span.end) }
  (changed, end)
}

// Returns the new text, and the offset at which the new amount ends.
fn turned(text: Str, amount: Amount, number: F64) -> (Text, Size) {
  head: Text = "{text[..amount.span.start]}{written(amount.measure, number)}"
  tail = text[amount.span.end..]

  // In "500q2", the unit that's added would run into the q.
  gap = if tail.bytes.first() is some('a'..='z' | 'A'..='Z') { " " } else { "" }
  ("{head}{gap}{tail}", head.size)
}
