// The numbers that a slider can stop at, in rising order. None of them makes a mistake, which would
// take the slider away in the middle of a drag.
import ../figures
import ../signal/filter { lowest_hertz }
import ../signal/prescription { lowest_target }
import ../signal/timing { half_rate }
import ./amounts { Amount }
import ./sketch { Sketch }
import ./words { Word }

// Even steps aren't listed, since there can be millions. An end may fall between two of them.
pub type Stops = listed(List<F64>) | even(per_unit: F64, low: F64, high: F64)

// The usual range, stretched to end at the amount's own number or a `held` one if that's beyond it.
pub fn stops_for(word: Word, amount: Amount, sketch: Sketch, held: [F64] = []) -> Stops {
  // A slider writes no more decimals than these.
  reach = held + [amount.number.round_to(if amount.measure == :hertz { 3 } else { 6 })]
  match amount.measure {
    :hertz => pitch_stops(word, amount, sketch, reach)
    :decibels if word == :tolerance => even_stops(10.0, reach + [0.1, 40.0])
    :decibels => even_stops(2.0, reach + [-40.0, 60.0])
    :factor => even_stops(50.0, reach + [-2.0, 2.0])
    :milliseconds => even_stops(8.0, reach + [0.0, 15.0])
    :samples => even_stops(1.0, reach + [0.0, F64(sketch.rate * 15 / 1000)])
    :quality => listed_stops(quality_steps, reach + [0.177, 32.0])
    :order => even_stops(1.0, [1.0, 8.0])
    :crossover => :listed([2.0, 4.0, 6.0, 8.0])
  }
}

// These go from 1.01 Hz to 111 kHz, and from a q of 0.105 to 98.7.
const pitch_steps = List.filled_by(403, i => rounded(1000.0 * (F64(i - 239) / 24.0).exp2()))
const quality_steps = List.filled_by(80, i => rounded((F64(i - 26) / 8.0).exp2()))

// It's the very float that would be read from its digits.
fn rounded(number: F64) -> F64 { figures.three_digits(number).round_to(3) }

fn pitch_stops(word: Word, amount: Amount, sketch: Sketch, reach: [F64]) -> Stops {
  steps = pitch_steps.filter(hertz => is_free(hertz, word, amount, sketch))
  usual = steps.filter(hertz => hertz >= 19.7)
  listed_stops(steps, usual + reach.filter(hertz => is_free(hertz, word, amount, sketch)))
}

// Whether the amount could be changed to this pitch.
fn is_free(hertz: F64, word: Word, amount: Amount, sketch: Sketch) -> Bool {
  if not (lowest_hertz <= hertz <= half_rate(sketch.rate)) { return false }
  if word != :target or hertz == amount.number { return true }
  hertz >= lowest_target and sketch.prescription.targets.all(target => target.hertz != hertz)
}

fn even_stops(per_unit: F64, reach: [F64]) -> Stops {
  (low, high) = ends_of(reach)
  :even(per_unit, low, high)
}

fn listed_stops(steps: [F64], reach: [F64]) -> Stops {
  (low, high) = ends_of(reach)
  :listed([low] + steps.filter(step => low < step < high) + [high])
}

fn ends_of(numbers: [F64]) -> (F64, F64) {
  sorted = numbers.sorted()
  (sorted[0], sorted[sorted.size - 1])
}

// Multiplying can leave a number that's on a step a rounding error away from it.
fn in_steps(number: F64, per_unit: F64) -> F64 { (number * per_unit).round_to(6) }

pub fn Stops.last_index(self) -> Int {
  match self {
    :listed(numbers) => numbers.size - 1
    :even(per_unit, low, high) => (
      in_steps(high, per_unit).ceil() - in_steps(low, per_unit).floor()
    ).to_int() else panic("a slider's range is finite")
  }
}

pub fn Stops.at(self, index: Int) -> F64 {
  match self {
    :listed(numbers) => numbers[index]
    :even(per_unit, low, high) =>
      ((in_steps(low, per_unit).floor() + F64(index)) / per_unit).clamp(low, high)
  }
}

pub fn Stops.ends(self) -> List<F64> { [@at(0), @at(@last_index())] }

// A tie goes to the lower stop.
pub fn Stops.index_near(self, wanted: F64) -> Int {
  var below = 0, above = @last_index()
  while above - below > 1 {
    middle = (below + above) / 2
    if @at(middle) <= wanted { below = middle } else { above = middle }
  }

  if @at(above) - wanted < wanted - @at(below) { above } else { below }
}
