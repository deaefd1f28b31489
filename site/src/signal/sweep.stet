// Chooses the pitches at which to plot a chain. Evenly spaced pitches would step over narrow
// notches, and would turn a fine comb into a false, slow wave.
import ./chain { Stage, tunings_in }
import ./filter { Tuning }
import ./notches { turns }
import ./timing { Rate, half_rate }

const fewest_pitches = 500.0
const most_pitches = 4000
const pitches_a_ripple = 12.0

// This many steps down from the lowest pitch reach 0 Hz, or else cross ten ripples.
const run_up_steps = 120

// With `fewest_pitches` across the usual axis, a step is about a hundredth of its pitch.
const steps_a_pitch = 100.0

// A digital filter squeezes endless octaves in under half the rate, as there are above 0 Hz. So a
// step there is a share of the gap that's left, and not of the pitch. A 50th of the gap makes some
// 35 steps to one of those octaves, which is enough to follow a steep filter.
const steps_a_gap = 50.0

// Past the last filter, the response settles into plain slopes, and five steps an octave will do.
const steps_a_settled_gap = 8.0

// The search for notches comes within this many hertz of half the rate.
const narrowest_gap = 0.001

// Rising pitches that are close enough to follow the ripple of a delay of `samples`. They stop
// short of half the rate if that would take too many.
pub fn pitches(stages: [Stage], rate: Rate, lowest: F64, samples: Int) -> List<F64> {
  tunings = tunings_in(stages)
  steps = steps_up_from(lowest, rate, samples)
  end = steps[steps.size - 1]
  at_filters = tunings.flat_map(tuning => pitches_at(tuning)).filter(it => lowest < it < end)
  drawn = run_up_to(steps) + steps + at_filters

  // These are too close together to draw, so only the turns that they reveal are kept.
  near_half = pitches_near_half(tunings, half_rate(rate)).filter(it => it < end)
  in_order(drawn + turns(stages, rate, in_order(drawn + near_half)))
}

fn in_order(pitches: [F64]) -> List<F64> {
  var sorted = pitches.sorted()
  sorted.dedup()
  sorted
}

// The steps are even on the plot's axis, until that would make them too wide for the ripple.
fn steps_up_from(lowest: F64, rate: Rate, samples: Int) -> List<F64> {
  highest = half_rate(rate)
  ratio = (highest / lowest).pow(1.0 / fewest_pitches)
  widest_step = F64(rate) / F64(max(samples, 1)) / pitches_a_ripple
  var steps: List<F64> = [lowest], hertz = lowest
  while hertz < highest and steps.size < most_pitches {
    hertz = min(min(hertz * ratio, hertz + widest_step), highest)
    steps.push(hertz)
  }

  steps
}

// A notch that's just above the lowest step has one of its sides below it.
fn run_up_to(steps: [F64]) -> List<F64> {
  first_step = steps[1] - steps[0]
  List.filled_by(run_up_steps, i => steps[0] - F64(i + 1) * first_step).filter(it => it > 0.0)
}

// A narrow filter does most of its work within one step, so it gets a crowd of pitches.
fn is_narrow(tuning: Tuning) -> Bool {
  tuning.shape == :notch or (tuning.slope is :quality(q) and q > 4.0)
}

// How far each pitch of a crowd is from its filter, as a share of a pitch or a gap that has this
// many `steps`. They're a tenth of a step apart, and reach more than half a step each way.
fn crowd(steps: F64) -> List<F64> {
  each_side = 7
  List.filled_by(2 * each_side + 1, i => F64(i - each_side) / (10.0 * steps))
}

fn pitches_at(tuning: Tuning) -> List<F64> {
  if not is_narrow(tuning) { return [tuning.hertz] }
  crowd(steps_a_pitch).map(share => tuning.hertz * (1.0 + share))
}

fn pitches_near_half(tunings: [Tuning], half: F64) -> List<F64> {
  // From here up, a step of the gap is finer than a step of the pitch. That's the top third.
  widest_gap = half / (1.0 + steps_a_pitch / steps_a_gap)
  var gaps = List<F64>(), last_filter_gap = half
  for tuning in tunings {
    gap = half - tuning.hertz
    if gap < narrowest_gap { continue }
    last_filter_gap = min(last_filter_gap, gap)
    if is_narrow(tuning) and gap < widest_gap {
      gaps += crowd(steps_a_gap).map(share => gap * share.exp())
    }
  }

  (gaps + shrinking_gaps(widest_gap, last_filter_gap)).map(gap => half - gap)
}

// Past the last filter, the steps keep their size until they're as coarse as a settled gap allows.
fn shrinking_gaps(widest: F64, last_filter_gap: F64) -> List<F64> {
  var gaps = List<F64>(), gap = widest
  while gap > narrowest_gap {
    gaps.push(gap)
    gap -= min(max(gap, last_filter_gap) / steps_a_gap, gap / steps_a_settled_gap)
  }

  gaps
}
