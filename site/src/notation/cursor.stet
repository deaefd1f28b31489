// What the cursor touches: a phrase in the text, and a point in the path.
import ../signal/chain { Id, Stage }
import ../signal/points { sounds_like, upstream }
import ../signal/prescription { Prescription }
import ./commands { Command, read_command }
import ./pasted { indent_size }
import ./phrases { Span, line_start, phrases }
import ./pitches { gives, pitches_in, with_pitch }
import ./sketch { Sketch }

// The index of the span that the cursor is in, or has last passed. A cursor in a line's indent
// belongs to the phrase that follows it, but the very start of the text is before them all.
fn span_at(spans: [Span], text: Str, cursor: Size) -> Int? {
  if cursor == 0 { return none }
  if spans.find_where(span => span.end == cursor) is some(index) { return index }
  margin = line_start(text, cursor)
  indent_end = margin + indent_size(text[margin..])
  spans.find_last_where(span => span.start <= max(cursor, indent_end))
}

pub fn command_at(text: Str, cursor: Size) -> Command? {
  // A named pitch's slider slides the amount in a `let` for that name, and no other.
  claim if result is some(command) and command.naming is :used(name) {
    command.amounts.get(:size) is some(pitch)
      and any phrase in phrases(text) { gives(phrase, name, pitch) }
  }

  all = phrases(text)
  phrase = all[try span_at(all.map(it => it.span), text, cursor)]
  if phrase.is_branch_name { return none }
  with_pitch(read_command(phrase), pitches_in(all)) catch _ { return none }
}

// A place in the path where the signal can be looked at.
pub type Point = input | after(Id)

pub fn point_at(sketch: Sketch, text: Str, cursor: Size) -> Point {
  if about_output_at(text, cursor) is not none { return output_of(sketch) }
  if span_at(sketch.spans, text, cursor) is some(id) { :after(id) } else { :input }
}

// A target, a tolerance or a `let` is about the output, wherever it's written. This is where it's
// written, if the cursor touches one.
pub fn about_output_at(text: Str, cursor: Size) -> Span? {
  command = try command_at(text, cursor)
  if command.word is :target | :tolerance | :let { command.span } else { none }
}

pub fn output_of(sketch: Sketch) -> Point {
  if sketch.stages.last() is some(stage) { :after(stage.exit()) } else { :input }
}

// With no blocks, the input is the output too, but counts as that only if a phrase is about it.
pub fn Point.counts_as_output(self, sketch: Sketch) -> Bool {
  has_phrase_about_output = sketch.prescription != Prescription() or not sketch.pitches.is_empty()
  self == output_of(sketch) and (self != :input or has_phrase_about_output)
}

pub fn Point.is_in(self, sketch: Sketch) -> Bool {
  if self is :after(id) { id < sketch.spans.size } else { true }
}

pub fn path_to(sketch: Sketch, point: Point) -> List<Stage> {
  claim if point is :after(id) { sounds_like(result, sketch.stages, id) } else { result.is_empty() }

  :after(id) = point else return []
  upstream(sketch.stages, id) else panic("the point is from another sketch")
}
