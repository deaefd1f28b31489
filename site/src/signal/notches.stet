// Finds the dips in a chain's level, and which of them are notches.
import ./chain { Stage }
import ./phasor { silent_level }
import ./response { Tone, response }
import ./timing { Rate }

// A dip counts as a notch if the level is this many decibels higher on both sides of it.
const notch_depth = 6.0

pub data Notch { hertz: F64, level: F64 }

pub fn Notch.pitch(self) -> F64 { @hertz.round_to(1) }

// The sweep has to include the chain's `turns`, or a notch could fall between two of its pitches.
pub fn notches(stages: [Stage], rate: Rate, sweep: [F64]) -> List<Notch> {
  var found = List<Notch>(), crest = silent_level, trough: Notch? = none
  for hertz in sweep {
    here = Notch { hertz, level: level(stages, rate, hertz) }
    if trough is some(deepest) {
      if here.level < deepest.level {
        trough = here
      } else if here.level >= deepest.level + notch_depth {
        found.push(deepest)
        (crest, trough) = (here.level, none)
      }
    } else if here.level <= crest - notch_depth {
      trough = here
    } else {
      crest = max(crest, here.level)
    }
  }

  found
}

// The very bottom of each dip that these pitches straddle, and the crest on each side of it.
pub fn turns(stages: [Stage], rate: Rate, sweep: [F64]) -> List<F64> {
  levels = sweep.map(hertz => level(stages, rate, hertz))
  var found = List<F64>(), crest = 0
  for i in 1..sweep.size - 1 {
    (before, here, after) = (levels[i - 1], levels[i], levels[i + 1])
    if here > levels[crest] { crest = i }

    // The last test leaves out the rounding errors along a flat line.
    if here < before and here <= after and max(levels[crest], after) - here > 1e-6 {
      bottom = lowest_between(sweep[i - 1], sweep[i + 1], hertz => level(stages, rate, hertz))
      found += [sweep[crest], bottom]
      crest = i
    }
  }

  if found.is_empty() { [] } else { found + [sweep[crest]] }
}

// A golden-section search.
fn lowest_between(from: F64, to: F64, height: fn(F64) -> F64) -> F64 {
  share = (3.0 - 5.0.sqrt()) / 2.0
  var near = from, far = to, best = from + share * (to - from)
  var best_height = height(best)
  for _ in 0..24 {
    trial = best + share * (far - best)
    trial_height = height(trial)
    if trial_height < best_height {
      (near, best, best_height) = (best, trial, trial_height)
    } else {
      (near, far) = (trial, near)
    }
  }

  best
}

fn level(stages: [Stage], rate: Rate, hertz: F64) -> F64 {
  max(response(stages, Tone { hertz, rate }).decibels(), silent_level)
}
