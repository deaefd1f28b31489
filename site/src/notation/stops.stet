// The numbers that a slider can stop at, in rising order. None of them makes a mistake, which would
// take the slider away in the middle of a drag.
import ../figures
import ../signal/filter { highest_quality, lowest_hertz, lowest_quality }
import ../signal/prescription { lowest_target }
import ../signal/timing { half_rate, highest_rate }
import ./amounts { Amount }
import ./sketch { Sketch }
import ./sliders { as_written }
import ./words { Word }

pub data Range { low: F64, high: F64 }

pub fn Range.new(low: F64, high: F64) -> Range { Range { low, high } }

fn Range.stretched_to(self, number: F64) -> Range { Range(min(@low, number), max(@high, number)) }

// Even steps aren't listed, since there can be millions. An end may fall between two steps.
type Steps = listed(List<F64>) | even(per_unit: F64)
pub type Stops = listed(List<F64>) | even(per_unit: F64, range: Range)

// The usual range, stretched to reach the amount's own number and any range that's been `kept`.
pub fn stops_for(word: Word, amount: Amount, sketch: Sketch, kept: Range? = none) -> Stops {
  (steps, usual) = steps_and_usual_range(word, amount, sketch)
  earlier = kept else usual
  var range = usual
  for number in [earlier.low, earlier.high, as_written(amount)] {
    if is_free(number, word, amount, sketch) { range = range.stretched_to(number) }
  }

  match steps {
    :even(per_unit) => :even(per_unit, range)
    :listed(all) =>
      :listed([range.low] + all.filter(step => range.low < step < range.high) + [range.high])
  }
}

fn steps_and_usual_range(word: Word, amount: Amount, sketch: Sketch) -> (Steps, Range) {
  match amount.measure {
    :hertz => {
      free = pitch_steps.filter(hertz => is_free(hertz, word, amount, sketch))
      (:listed(free), Range(max(free[0], lowest_usual_pitch), free[free.size - 1]))
    }
    :decibels if word == :tolerance => (:even(per_unit: 10.0), Range(0.1, 40.0))
    :decibels => (:even(per_unit: 2.0), Range(-40.0, 60.0))
    :factor => (:even(per_unit: 50.0), Range(-2.0, 2.0))
    :milliseconds => (:even(per_unit: 8.0), Range(0.0, F64(longest_usual_milliseconds)))
    :samples =>
      (:even(per_unit: 1.0), Range(0.0, F64(sketch.rate * longest_usual_milliseconds / 1000)))
    :quality => (:listed(quality_steps), Range(lowest_usual_quality, 32.0))
    :order => (:even(per_unit: 1.0), Range(1.0, 8.0))
    :crossover => (:listed([2.0, 4.0, 6.0, 8.0]), Range(2.0, 8.0))
  }
}

// Each of these covers all that may be typed.
const pitch_steps = octave_steps(1000.0, 24.0, Range(lowest_hertz, half_rate(highest_rate)))
const quality_steps = octave_steps(1.0, 8.0, Range(lowest_quality, highest_quality))

// The last step under 20 Hz, where hearing begins.
const lowest_usual_pitch = pitch_steps[pitch_steps.partition_point(hertz => hertz < 20.0) - 1]

// A quarter of the q that a filter has if none is typed.
const lowest_usual_quality = rounded(0.5.sqrt() / 4.0)

const longest_usual_milliseconds = 15

// The steps in a range that divide each octave evenly, counting from `origin`.
fn octave_steps(origin: F64, per_octave: F64, range: Range) -> List<F64> {
  var steps = List<F64>(), count = ((range.low / origin).log2() * per_octave).ceil()
  loop {
    step = origin * (count / per_octave).exp2()
    if step > range.high { return steps }
    steps.push(rounded(step))
    count += 1.0
  }
}

// To three digits, as the very float that would be read from them. No step is under 0.1, so they
// never take more than three decimals.
fn rounded(number: F64) -> F64 { figures.three_digits(number).round_to(3) }

// Whether the amount could be changed to this number. Only a pitch depends on the rest of the
// sketch.
fn is_free(number: F64, word: Word, amount: Amount, sketch: Sketch) -> Bool {
  if amount.measure != :hertz { return true }
  if not (lowest_hertz <= number <= half_rate(sketch.rate)) { return false }
  if word != :target or number == amount.number { return true }
  number >= lowest_target and sketch.prescription.targets.all(target => target.hertz != number)
}

// Multiplying can leave a number that's on a step a rounding error away from it.
fn in_steps(number: F64, per_unit: F64) -> F64 { (number * per_unit).round_to(6) }

pub fn Stops.last_index(self) -> Int {
  match self {
    :listed(numbers) => numbers.size - 1
    :even(per_unit, range) => {
      count = in_steps(range.high, per_unit).ceil() - in_steps(range.low, per_unit).floor()
      count.to_int() else panic("a slider's range is finite")
    }
  }
}

pub fn Stops.at(self, index: Int) -> F64 {
  match self {
    :listed(numbers) => numbers[index]
    :even(per_unit, Range { low, high }) =>
      ((in_steps(low, per_unit).floor() + F64(index)) / per_unit).clamp(low, high)
  }
}

pub fn Stops.range(self) -> Range { Range(@at(0), @at(@last_index())) }

// A tie goes to the lower stop.
pub fn Stops.index_near(self, wanted: F64) -> Int {
  var below = 0, above = @last_index()
  while above - below > 1 {
    middle = (below + above) / 2
    if @at(middle) <= wanted { below = middle } else { above = middle }
  }

  if @at(above) - wanted < wanted - @at(below) { above } else { below }
}
