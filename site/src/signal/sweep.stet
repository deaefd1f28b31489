// Chooses the pitches at which to plot a chain, and finds its notches. Evenly spaced pitches would
// step over narrow notches, and would turn a fine comb into a false, slow wave.
import ./chain { Stage, tunings_in }
import ./filter { Tuning }
import ./phasor { silent_level }
import ./response { Tone, response }
import ./timing { Rate, half_rate }

const fewest_pitches = 500.0
const most_pitches = 4000
const pitches_a_ripple = 12.0

// This many steps down from the lowest pitch reach 0 Hz, or else cross ten ripples.
const run_up = 120

// The search for notches comes within this many hertz of half the rate.
const narrowest_gap = 0.001

// A dip counts as a notch if the level is this many decibels higher on both sides of it.
const notch_depth = 6.0

// Rising pitches that are close enough to follow the ripple of a delay of `samples`. They stop
// short of half the rate if that would take too many. They begin below `lowest`, since a notch just
// above it has one of its sides there.
pub fn pitches(stages: [Stage], rate: Rate, lowest: F64, samples: Int) -> List<F64> {
  highest = half_rate(rate)
  ratio = (highest / lowest).pow(1.0 / fewest_pitches)
  widest_step = F64(rate) / F64(max(samples, 1)) / pitches_a_ripple
  var found: List<F64> = [lowest], hertz = lowest
  while hertz < highest and found.size < most_pitches {
    hertz = min(min(hertz * ratio, hertz + widest_step), highest)
    found.push(hertz)
  }

  for tuned in tunings_in(stages).flat_map(tuning => pitches_about(tuning)) {
    if lowest < tuned < hertz and not found.has(tuned) { found.push(tuned) }
  }

  first_step = found[1] - lowest
  found += List.filled_by(run_up, i => lowest - F64(i + 1) * first_step).filter(it => it > 0.0)

  // The extra pitches are too close together to draw, so only the turns that they reveal are kept.
  searched =
    in_order(found + pitches_near_half(tunings_in(stages), highest).filter(it => it < hertz))
  in_order(found + turns(stages, rate, searched))
}

fn in_order(pitches: [F64]) -> List<F64> {
  var sorted = pitches.sorted()
  sorted.dedup()
  sorted
}

// A narrow filter does most of its work within one of the sweep's usual steps, which is about 1%.
fn is_narrow(tuning: Tuning) -> Bool {
  tuning.shape == :notch or (tuning.slope is :quality(q) and q > 4.0)
}

fn pitches_about(tuning: Tuning) -> List<F64> {
  if not is_narrow(tuning) { return [tuning.hertz] }
  List.filled_by(15, i => tuning.hertz * (1.0 + F64(i - 7) / 1000.0))
}

// A digital filter squeezes endless octaves in under half the rate, as there are above 0 Hz. So
// these steps are shares of the gap that's left, and not of the pitch.
fn pitches_near_half(tunings: [Tuning], half: F64) -> List<F64> {
  widest_gap = half / 3.0
  var gaps = List<F64>(), nearest_filter = half
  for tuning in tunings {
    gap = half - tuning.hertz
    if gap < narrowest_gap { continue }
    nearest_filter = min(nearest_filter, gap)
    if is_narrow(tuning) and gap < widest_gap {
      gaps += List.filled_by(15, i => gap * (F64(i - 7) / 500.0).exp())
    }
  }

  // Past the last filter, the response settles into plain slopes, and the share can grow.
  var gap = widest_gap
  while gap > narrowest_gap {
    gaps.push(gap)
    gap -= min(max(gap, nearest_filter) / 50.0, gap / 8.0)
  }

  gaps.map(it => half - it)
}

// The very bottom of each dip that these pitches straddle, and the crest on each side of it.
fn turns(stages: [Stage], rate: Rate, sweep: [F64]) -> List<F64> {
  levels = sweep.map(hertz => level(stages, rate, hertz))
  var found = List<F64>(), crest = 0
  for i in 1..sweep.size - 1 {
    (before, here, after) = (levels[i - 1], levels[i], levels[i + 1])
    if here > levels[crest] { crest = i }

    // The last test leaves out the rounding errors along a flat line.
    if here < before and here <= after and max(levels[crest], after) - here > 1e-6 {
      bottom = lowest_between(sweep[i - 1], sweep[i + 1], hertz => level(stages, rate, hertz))
      found += [sweep[crest], bottom]
      crest = i
    }
  }

  if found.is_empty() { [] } else { found + [sweep[crest]] }
}

// A golden-section search.
fn lowest_between(from: F64, to: F64, height: fn(F64) -> F64) -> F64 {
  share = (3.0 - 5.0.sqrt()) / 2.0
  var near = from, far = to, best = from + share * (to - from)
  var best_height = height(best)
  for _ in 0..24 {
    trial = best + share * (far - best)
    trial_height = height(trial)
    if trial_height < best_height {
      (near, best, best_height) = (best, trial, trial_height)
    } else {
      (near, far) = (trial, near)
    }
  }

  best
}

fn level(stages: [Stage], rate: Rate, hertz: F64) -> F64 {
  max(response(stages, Tone { hertz, rate }).decibels(), silent_level)
}

pub data Notch { hertz: F64, level: F64 }

pub fn Notch.pitch(self) -> F64 { @hertz.round_to(1) }

pub fn notches(stages: [Stage], rate: Rate, sweep: [F64]) -> List<Notch> {
  var found = List<Notch>(), crest = silent_level, trough: Notch? = none
  for hertz in sweep {
    here = Notch { hertz, level: level(stages, rate, hertz) }
    if trough is some(deepest) {
      if here.level < deepest.level {
        trough = here
      } else if here.level >= deepest.level + notch_depth {
        found.push(deepest)
        (crest, trough) = (here.level, none)
      }
    } else if here.level <= crest - notch_depth {
      trough = here
    } else {
      crest = max(crest, here.level)
    }
  }

  found
}
