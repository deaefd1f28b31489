// The pitches that a sketch names. They're gathered first, since a `let` may be below its uses.
import ./amounts { Amount, tokens }
import ./commands { Command, read_command }
import ./names { name_given }
import ./phrases { Phrase, Problem }

// What the first `let` for a name says. The amount keeps its place in that `let`.
pub type Definition = pitch(Amount) | mistake(Problem)

pub type Pitches = Map<Text, Definition>

pub fn pitches_in(all: [Phrase]) -> Pitches {
  var pitches = Pitches()
  for phrase in all {
    if defined_by(phrase) is some((name, definition)) and not pitches.has(name) {
      pitches[name] = definition
    }
  }

  pitches
}

// A `let` with no proper name defines nothing, and is reported when its turn comes to be read.
fn defined_by(phrase: Phrase) -> (Text, Definition)? {
  if phrase.is_name { return none }
  name = try (name_given(tokens(phrase)) catch _ { return none })
  pitch = read_command(phrase).needed(:size) catch problem { return (name, :mistake(problem)) }
  (name, :pitch(pitch))
}

// The name that a `let` gives, so long as no earlier one has given it.
pub fn new_name(command: Command, pitches: Pitches) -> Text {
  pitch = command.needed(:size)
  name = command.name else panic("a let has a name before its pitch")
  if pitches.get(name) is some(:pitch(first)) and first == pitch { return name }
  fail Problem { span: command.span, message: "There's already a pitch named “{name}”." }
}
