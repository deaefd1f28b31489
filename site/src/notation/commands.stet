// A command is a word and its amounts. This checks each amount, and gives the command its meaning.
import ../figures
import ../signal/chain { Effect }
import ../signal/filter {
  Decibels, Filter, Mistuned, Order, Quality, Shape, Slope, Tuning, check_pitch,
}
import ../signal/prescription { Target, Tolerance, lowest_target }
import ../signal/timing { Length, Rate, Samples, Ticks, half_rate, time_places }
import ./amounts { Amount, amounts, tokens }
import ./phrases { Phrase, Problem, Span }
import ./pitch_names { Naming, naming_in }
import ./words { Slot, Word, slot_for }

pub data Command { word: Word, naming: Naming, span: Span, amounts: Map<Slot, Amount> }

pub fn read_command(phrase: Phrase) -> Command {
  // Only a `let` gives a name, and it never uses one.
  claim if succeeds and result.naming is not :unnamed {
    (result.naming is :given(_)) == (result.word == :let)
  }

  // A filter never has both a name and a number for its pitch.
  claim if succeeds and result.naming is :used(_) { not result.amounts.has(:size) }

  words = tokens(phrase)
  word = Word.from_name(words[0].text) else fail phrase.problem(unknown(words[0].text))
  naming = naming_in(words)
  starts_in_hertz = slot_for(word, :hertz) is not none and naming is not :used(_)
  given = amounts(words[1 + Int(naming is not :unnamed)..], starts_in_hertz) catch problem {
    fail Problem { ..problem, message: "{problem.message} Try “{word.example}”." }
  }

  var slots = Map<Slot, Amount>()
  for amount in given {
    slot = slot_for(word, amount.measure) else fail amount.problem(
      "“{word.name}” takes no {amount.measure.noun}. Try “{word.example}”."
    )
    if slot == :size and naming is :used(_) {
      fail amount.problem("This {word.name} already has its frequency.")
    }

    if slots.get(slot) is some(earlier) {
      fail amount.problem("This {word.name} already has its {earlier.measure.noun}.")
    }

    slots[slot] = amount
  }

  Command { word, naming, span: phrase.span, amounts: slots }
}

fn unknown(typed: Str) -> Text {
  // "leak" is a branch's name without its colon, and not a misspelled "let".
  fallback =
    Word.all.first_where(word => word != :let and word.name.starts_with(typed.first_bytes(2)))
  match Word.all.first_where(word => word.name.starts_with(typed)) else fallback {
    some(word) => "“{typed}” isn't in the notation. Try “{word.example}”."
    none => "“{typed}” isn't in the notation. A branch's name ends in a colon."
  }
}

pub fn Command.needed(self, slot: Slot) -> Amount {
  @amounts.get(slot) else fail Problem {
    span: @span,
    message: "This {@word.name} is unfinished. Try “{@word.example}”.",
  }
}

pub fn Command.rate(self) -> Rate {
  amount = @needed(:size)
  if whole(amount) is some(hertz) and Rate.of(hertz) is some(rate) { return rate }
  fail amount.problem("The rate is a whole number of hertz, from 8 kHz to 192 kHz.")
}

pub fn Command.length(self) -> Length {
  claim if succeeds {
    @amounts.get(:size) is some(typed) and match result {
      :time(time) => typed.measure == :milliseconds and ticks(typed) returns exact and time == exact
      :samples(count) => typed.measure != :milliseconds and typed.number.to_int() == count
    }
  }

  amount = @needed(:size)
  if amount.number < 0.0 { fail amount.problem("A {@word.name} can't be negative.") }
  too_long = amount.problem("A {@word.name} is at most 10000 ms, or 1920000 samples.")
  if amount.measure == :milliseconds { return :time(ticks(amount) else fail too_long) }

  count = whole(amount) else fail amount.problem("Samples come in whole numbers.")
  :samples(Samples.of(count) else fail too_long)
}

// It's none if it's out of range. This reads the digits, since a float could round a time across
// the edge of a sample.
fn ticks(amount: Amount) -> Ticks? {
  (units, rest) = amount.digits.cut('.')
  decimals = rest else ""
  if decimals.size > time_places {
    fail amount.problem("A time has at most {time_places} decimals.")
  }

  Ticks.of(i128.parse("{units}{decimals.pad_end(time_places, fill: '0')}") catch _ { return none })
}

pub fn Command.gain(self) -> Effect {
  amount = @needed(:size)
  if amount.measure == :decibels { return :gain(decibels(amount)) }
  if amount.number.abs() > 1e6 { fail amount.problem("A factor is at most a million.") }
  :scale(amount.number)
}

pub fn Command.filter(self, shape: Shape, rate: Rate) -> Effect {
  frequency = @needed(:size)
  var tuning = Tuning { shape, hertz: frequency.number }
  if slot_for(@word, :decibels) is some(slot) { tuning.decibels = decibels(@needed(slot)) }
  if @amounts.get(:slope) is some(amount) { tuning.slope = slope(amount) }
  :filter(Filter(tuning, rate) catch reason { fail mistuned(frequency, reason, rate) })
}

// A named pitch has to suit a filter, whether or not one uses it.
pub fn Command.pitch(self, rate: Rate) -> F64 {
  frequency = @needed(:size)
  check_pitch(frequency.number, rate) catch reason { fail mistuned(frequency, reason, rate) }
  frequency.number
}

fn mistuned(frequency: Amount, reason: Mistuned, rate: Rate) -> Problem {
  frequency.problem(match reason {
    :too_low => "A filter is tuned to 1 Hz or more."
    :beyond_half_rate => beyond_half(rate, frequency.number)
  })
}

pub fn Command.target(self, rate: Rate) -> Target {
  (pitch, gain) = (@needed(:size), @needed(:height))
  if not (pitch.number >= lowest_target) { fail pitch.problem("A target is at 100 Hz or more.") }
  if pitch.number > half_rate(rate) { fail pitch.problem(beyond_half(rate, pitch.number)) }
  Target { hertz: pitch.number, decibels: decibels(gain) }
}

pub fn Command.tolerance(self) -> Tolerance {
  amount = @needed(:size)
  Tolerance.of(amount.number) else fail amount.problem("A tolerance is from 0.1 dB to 40 dB.")
}

fn beyond_half(rate: Rate, hertz: F64) -> Text {
  "Refused: {figures.exact_hertz(hertz)} is beyond {figures.hertz(half_rate(rate))}, which is half the sample rate."
}

fn slope(amount: Amount) -> Slope {
  if amount.measure == :quality {
    return :quality(Quality.of(amount.number) else fail amount.problem("A q is from 0.1 to 100."))
  }

  order = if whole(amount) is some(number) { Order.of(number) } else { none }
  if amount.measure == :order {
    return :butterworth(order else fail amount.problem("An order is a whole number from 1 to 8."))
  }

  if order is some(even) and even % 2 == 0 { return :linkwitz_riley(even / 2) }
  fail amount.problem("A Linkwitz-Riley filter is lr2, lr4, lr6 or lr8.")
}

fn decibels(amount: Amount) -> Decibels {
  Decibels.of(amount.number) else fail amount.problem("A gain is from -120 dB to 120 dB.")
}

fn whole(amount: Amount) -> Int? {
  if amount.number == amount.number.floor() { amount.number.to_int_clamped() } else { none }
}
