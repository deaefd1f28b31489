// Runs a loop of sound through a chain, sample by sample, so that it can be heard.
import random
import ./chain { Branch, Effect, Stage }
import ./filter { Filter, Quadratic, Section }
import ./response { factor_of }
import ./timing { Rate }

// What comes out while `input` goes in over and over.
pub fn process(stages: [Stage], take input: List<F64>) -> List<F64> {
  var signal = input
  for stage in stages {
    signal = match stage {
      :block(block) => apply(block.effect, signal)
      :split(_, branches, _) => joined(branches, signal)
    }
  }

  signal
}

fn joined(branches: [Branch], signal: [F64]) -> List<F64> {
  var sum = List.filled(signal.size, 0.0)
  for branch in branches {
    for i, sample in process(branch.chain, copy signal) { sum[i] += sample }
  }

  sum
}

fn apply(effect: Effect, signal: [F64]) -> List<F64> {
  match effect {
    :gain(decibels) => scaled(signal, factor_of(decibels))
    :scale(factor) => scaled(signal, factor)
    :invert => scaled(signal, -1.0)
    :mute => scaled(signal, 0.0)
    :delay(samples, _) =>
      List.filled_by(signal.size, i => signal[(i - samples).floor_mod(signal.size)])
    :filter(tuned) => filtered(tuned, signal)
  }
}

fn scaled(signal: [F64], factor: F64) -> List<F64> { signal.map(sample => sample * factor) }

fn filtered(tuned: Filter, signal: [F64]) -> List<F64> {
  var output: List<F64> = signal
  for section in tuned.sections { output = biquad(section, tuned.warp(), output) }
  output
}

fn biquad(section: Section, warp: F64, signal: [F64]) -> List<F64> {
  if warp == 0.0 {
    return scaled(signal, section.top.constant / section.bottom.constant)
  }

  (b0, b1, b2) = bilinear(section.top, warp)
  (a0, a1, a2) = bilinear(section.bottom, warp)
  var output = List.filled(signal.size, 0.0), next = 0.0, after_next = 0.0

  // The first lap warms the filter up, so that the end of the loop meets its start.
  for _ in 0..2 {
    for i, x in signal {
      y = (b0 * x + next) / a0
      next = b1 * x - a1 * y + after_next
      after_next = b2 * x - a2 * y
      output[i] = y
    }
  }

  output
}

// The coefficients of 1, 1/z and 1/z².
fn bilinear(terms: Quadratic, warp: F64) -> (F64, F64, F64) {
  (squared, linear) = (terms.squared * warp * warp, terms.linear * warp)
  (
    squared + linear + terms.constant,
    2.0 * (terms.constant - squared),
    squared - linear + terms.constant,
  )
}

// Two seconds of quiet noise that's roughly pink, by Paul Kellet's three-pole filter.
pub fn noise(rate: Rate) -> List<F64> {
  var source = random.new(1), slow = 0.0, middle = 0.0, fast = 0.0
  List.filled_by(2 * rate, _ => {
    white = 2.0 * source.float() - 1.0
    slow = 0.99765 * slow + 0.099046 * white
    middle = 0.963 * middle + 0.2965164 * white
    fast = 0.57 * fast + 1.0526913 * white
    0.01 * (slow + middle + fast + 0.1848 * white)
  })
}

const loudest = 0.25

// A sketch can have enormous gain, and someone may be wearing headphones.
pub fn turned_down(signal: [F64]) -> List<F64> {
  claim every sample in result { -0.25 <= sample <= 0.25 }

  peak = signal.map(sample => sample.abs()).max() else 0.0
  scaled(signal, min(1.0, loudest / peak))
    .map(sample => if sample.is_nan() { 0.0 } else { sample.clamp(-loudest, loudest) })
}
