// What one phrase says.
import ../signal/chain { Effect, suits }
import ../signal/filter { Shape }
import ../signal/prescription { Target, Tolerance }
import ../signal/timing { Length, Rate }
import ./branch_names { read_branch_name }
import ./commands { Command, read_command }
import ./phrases { Phrase }
import ./pitches { Pitches, new_pitch_name, with_pitch }

// All that a phrase's meaning takes from the rest of its sketch.
pub data Context { rate: Rate, pitches: Pitches }

pub type Statement =
  | rate(Rate)
  | budget(Length)
  | target(Target)
  | tolerance(Tolerance)
  | pitch(name: Text, hertz: F64)
  | split
  | branch(Text)
  | join
  | block(effect: Effect, pitch_name: Text?)

pub fn read_statement(phrase: Phrase, context: Context) -> Statement {
  // However a filter is written, it isn't let through if it's tuned beyond half this rate.
  claim if succeeds and result is :block(:filter(tuned), _) {
    tuned.tuning.hertz <= F64(context.rate) / 2.0
  }

  claim if succeeds and result is :block(effect, _) { suits(effect, context.rate) }
  claim if succeeds and result is :target(target) { target.hertz <= F64(context.rate) / 2.0 }
  claim if succeeds and not phrase.is_branch_name {
    with_pitch(read_command(phrase), context.pitches) returns typed and is_as_typed(result, typed)
  }

  // A name is never given two pitches, since each `let` has to be the one that the filters follow.
  claim if succeeds and result is :pitch(name, hertz) {
    context.pitches.get(name) is some(:pitch(pitch)) and pitch.number == hertz
  }

  claim if succeeds {
    typed_rate(phrase) == if result is :rate(given) { some(given) } else { none }
  }

  Context { rate, pitches } = context
  if phrase.is_branch_name { return :branch(read_branch_name(phrase, pitches)) }

  command = with_pitch(read_command(phrase), pitches)
  match command.word {
    :rate => :rate(command.rate())
    :budget => :budget(command.length())
    :target => :target(command.target(rate))
    :tolerance => :tolerance(command.tolerance())
    :let => :pitch(new_pitch_name(command, pitches), command.pitch(rate))
    :split => :split
    :join => :join
    :gain => :block(command.gain(), none)
    :invert => :block(:invert, none)
    :mute => :block(:mute, none)
    :delay => {
      typed = command.length()
      :block(:delay(typed.as_delay(rate), typed), none)
    }
    :lowpass => filter_block(command, :lowpass, rate)
    :highpass => filter_block(command, :highpass, rate)
    :bandpass => filter_block(command, :bandpass, rate)
    :notch => filter_block(command, :notch, rate)
    :allpass => filter_block(command, :allpass, rate)
    :peak => filter_block(command, :peak, rate)
    :lowshelf => filter_block(command, :lowshelf, rate)
    :highshelf => filter_block(command, :highshelf, rate)
  }
}

fn filter_block(command: Command, shape: Shape, rate: Rate) -> Statement {
  :block(command.filter(shape, rate), command.naming.pitch_name())
}

// The rate that a phrase gives, which can be read before the sketch's rate is known.
pub fn typed_rate(phrase: Phrase) -> Rate? {
  if phrase.is_branch_name { return none }
  command = read_command(phrase) catch _ { return none }
  if command.word != :rate { return none }
  command.rate() catch _ { return none }
}

// No filter is retuned to make it fit, and no delay, budget, rate, target, tolerance or named pitch
// is altered or passed over.
pub spec fn is_as_typed(statement: Statement, command: Command) -> Bool {
  number = command.amounts.get(:size)?.number
  match statement {
    :rate(rate) => command.word == :rate and number?.to_int() == rate
    :budget(length) =>
      command.word == :budget and command.length() returns typed and length == typed
    :target(target) => command.word == :target
      and number == target.hertz
      and command.amounts.get(:height)?.number == target.decibels
    :tolerance(tolerance) => command.word == :tolerance and number == tolerance
    :pitch(name, hertz) =>
      command.word == :let and command.naming == :given(name) and number == hertz
    :block(:delay(_, length), _) =>
      command.word == :delay and command.length() returns typed and length == typed
    :block(:filter(tuned), _) =>
      command.word.name == tuned.tuning.shape.name and number == tuned.tuning.hertz
    else => command.word is :split | :join | :gain | :invert | :mute
  }
}
