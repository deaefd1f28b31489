// The pitches that a sketch names. They're gathered first, since a `let` may be below its uses.
import ../signal/filter { Shape }
import ../signal/timing { Rate }
import ./amounts { Amount, tokens }
import ./commands { Command, read_command }
import ./phrases { Phrase, Problem }
import ./pitch_names { pitch_name_given }
import ./words { Slot }

// What the first `let` for a name says. The amount keeps its place in that `let`.
pub type Definition = pitch(Amount) | mistake(Problem)

pub type Pitches = Map<Text, Definition>

pub fn pitches_in(all: [Phrase]) -> Pitches {
  claim every name, definition in result {
    if definition is :pitch(pitch) {
      any phrase in all { gives(phrase, name, pitch) }
    }
  }

  var pitches = Pitches()
  for phrase in all {
    if defined_by(phrase) is some((name, definition)) and not pitches.has(name) {
      pitches[name] = definition
    }
  }

  pitches
}

// Whether this phrase is a `let` for that name, and has that amount.
pub spec fn gives(phrase: Phrase, name: Str, pitch: Amount) -> Bool {
  not phrase.is_branch_name
    and read_command(phrase) returns command
    and command.naming == :given(name)
    and command.amounts.get(:size) is some(typed)
    and identical(typed, pitch)
}

// A `let` with no proper name defines nothing, and is reported when its turn comes to be read.
fn defined_by(phrase: Phrase) -> (Text, Definition)? {
  if phrase.is_branch_name { return none }
  name = try (pitch_name_given(tokens(phrase)) catch _ { return none })
  pitch = read_command(phrase).needed(:size) catch problem { return (name, :mistake(problem)) }
  (name, :pitch(pitch))
}

// The name that a `let` gives, so long as no earlier one has given it.
pub fn new_pitch_name(command: Command, pitches: Pitches) -> Text {
  pitch = command.needed(:size)
  :given(name) = command.naming else panic("a let has a name before its pitch")
  if pitches.get(name) is some(:pitch(first)) and first == pitch { return name }
  fail Problem { span: command.span, message: "There's already a pitch named “{name}”." }
}

// A filter that uses a name takes the amount from that name's `let`, or else that `let`'s mistake.
pub fn with_pitch(command: Command, pitches: Pitches) -> Command {
  claim if command.naming is not :used(_) { succeeds and identical(result, command) }
  claim if succeeds {
    identical(result, Command { ..command, amounts: result.amounts }) and every slot: Slot {
      slot == :size or identical(result.amounts.get(slot), command.amounts.get(slot))
    }
  }

  claim if command.naming is :used(name) and not command.amounts.has(:size) {
    if pitches.get(name) is some(:pitch(pitch)) {
      succeeds and identical(result.amounts.get(:size), some(pitch))
    } else {
      fails
    }
  }

  :used(name) = command.naming else return command
  match pitches.get(name) {
    some(:pitch(pitch)) => {
      // The pitch comes first, as it's written, which is the order of the sliders.
      var amounts = Map.of_pairs([(Slot.size, pitch)])
      for slot, amount in command.amounts { amounts[slot] = amount }
      Command { ..command, amounts }
    }
    some(:mistake(problem)) => fail problem
    none => fail Problem {
      span: command.span,
      message: "No pitch is named “{name}”. Add a line such as “let {name} 750 Hz”.",
    }
  }
}

spec fn say_the_same(one: Amount?, other: Amount?) -> Bool {
  one?.measure == other?.measure and identical(one?.number, other?.number)
}

// A filter with a name is the very filter that has that name's number in its place.
pub proof fn a_name_is_its_number(
  named: Command,
  plain: Command,
  pitches: Pitches,
  shape: Shape,
  rate: Rate,
) {
  require named.word == plain.word and not named.amounts.has(:size)
  require named.naming is :used(name)
    and pitches.get(name) is some(:pitch(pitch))
    and say_the_same(pitch, plain.amounts.get(:size))
  require say_the_same(named.amounts.get(:height), plain.amounts.get(:height))
  require say_the_same(named.amounts.get(:slope), plain.amounts.get(:slope))
  claim if with_pitch(named, pitches) returns tuned
      and tuned.filter(shape, rate) returns found
      and plain.filter(shape, rate) returns wanted {
    identical(found, wanted)
  }
}
