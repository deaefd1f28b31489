// The frequency response of a chain, which is found by following one tone through it.
import math { tau }
import ./chain { Block, Branch, Effect, Stage }
import ./phasor { Phasor, mix }
import ./timing { Rate, Samples }

pub data Tone { hertz: F64, rate: Rate }

// What comes out of a chain when the tone goes in at full strength.
pub fn response(stages: [Stage], tone: Tone) -> Phasor { through(stages, tone, phasor.unchanged) }

pub fn through(stages: [Stage], tone: Tone, input: Phasor) -> Phasor {
  claim identical(result, heard_after(stages, tone, input))

  var signal = input
  for i, stage in stages {
    invariant identical(signal, heard_after(stages[..i], tone, input))

    signal = match stage {
      :block(block) => apply(block.effect, tone, signal)
      :split(_, branches, _) => mix(branches.map(branch => through(branch.chain, tone, signal)))
    }
  }

  signal
}

pub fn factor_of(decibels: F64) -> F64 { 10.0.pow(decibels / 20.0) }

fn apply(effect: Effect, tone: Tone, signal: Phasor) -> Phasor {
  match effect {
    :gain(decibels) => signal.scaled(factor_of(decibels))
    :scale(factor) => signal.scaled(factor)
    :invert => signal.opposite()
    :mute => phasor.silence
    :delay(samples, _) => signal.times(phasor.at_angle(-tau * lag(tone, samples)))
    :filter(filter) => signal.times(filter.response(tone.hertz))
  }
}

// The part of a cycle by which a delay holds a tone back. Rounding a count of many cycles would
// keep opposite branches from canceling. But an F32 times a number of samples is exact in an F64,
// so the whole cycles come off that part of the pitch with no error.
fn lag(tone: Tone, samples: Samples) -> F64 {
  (coarse, count, rate) = (F64(F32(tone.hertz)), F64(samples), F64(tone.rate))
  whole_cycles = (coarse * count / rate).floor()
  (coarse * count - whole_cycles * rate + (tone.hertz - coarse) * count) / rate
}

// Each stage acts on what the stages before it gave, and every branch of a split gets the same.
pub spec fn heard_after(stages: [Stage], tone: Tone, input: Phasor) -> Phasor {
  if stages.is_empty() { return input }
  before = heard_after(stages[..stages.size - 1], tone, input)
  match stages[stages.size - 1] {
    :block(block) => apply(block.effect, tone, before)
    :split(_, branches, _) => mix(branches.map(branch => heard_after(branch.chain, tone, before)))
  }
}

// Whatever a branch holds, joining it with an inverted copy of itself leaves exactly nothing.
pub proof fn opposite_branches_cancel(
  stages: [Stage],
  one: Branch,
  other: Branch,
  invert: Block,
  tone: Tone,
  input: Phasor,
) {
  require invert.effect is :invert
  require identical(other.chain, one.chain + [Stage.block(invert)])
  require stages is [:split(_, branches, _)]
    and branches.size == 2
    and identical(branches[0], one)
    and identical(branches[1], other)
  require through(one.chain, tone, input).is_finite()
  claim through(stages, tone, input) == phasor.silence
}
