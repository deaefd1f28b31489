// The pitches that a sketch names. They're gathered first, since a `let` may be below its uses.
import ./amounts { Amount, tokens }
import ./commands { Command, read_command }
import ./names { name_given }
import ./phrases { Phrase, Problem }
import ./words { Slot }

// What the first `let` for a name says. The amount keeps its place in that `let`.
pub type Definition = pitch(Amount) | mistake(Problem)

pub type Pitches = Map<Text, Definition>

pub fn pitches_in(all: [Phrase]) -> Pitches {
  var pitches = Pitches()
  for phrase in all {
    if defined_by(phrase) is some((name, definition)) and not pitches.has(name) {
      pitches[name] = definition
    }
  }

  pitches
}

// A `let` with no proper name defines nothing, and is reported when its turn comes to be read.
fn defined_by(phrase: Phrase) -> (Text, Definition)? {
  if phrase.is_name { return none }
  name = try (name_given(tokens(phrase)) catch _ { return none })
  pitch = read_command(phrase).needed(:size) catch problem { return (name, :mistake(problem)) }
  (name, :pitch(pitch))
}

// The name that a `let` gives, so long as no earlier one has given it.
pub fn new_name(command: Command, pitches: Pitches) -> Text {
  pitch = command.needed(:size)
  name = command.name else panic("a let has a name before its pitch")
  if pitches.get(name) is some(:pitch(first)) and first == pitch { return name }
  fail Problem { span: command.span, message: "There's already a pitch named “{name}”." }
}

// A filter that uses a name takes the amount from that name's `let`, or else that `let`'s mistake.
pub fn with_pitch(take command: Command, pitches: Pitches) -> Command {
  if command.word == :let { return command }
  name = command.name else return command
  match pitches.get(name) {
    some(:pitch(pitch)) => {
      // The pitch comes first, as it's written, which is the order of the sliders.
      var amounts = Map.of_pairs([(Slot.size, pitch)])
      for slot, amount in command.amounts { amounts[slot] = amount }
      Command { ..command, amounts }
    }
    some(:mistake(problem)) => fail problem
    none => fail Problem {
      span: command.span,
      message: "No pitch is named “{name}”. Add a line such as “let {name} 750 Hz”.",
    }
  }
}
