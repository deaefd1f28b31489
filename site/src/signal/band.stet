// A chain's mean power across a band of pitches. Evenly spaced pitches would step over a narrow
// peak, or land on every crest of a comb, so the band is cut into slices that follow the response.
import math { tau }
import ./chain { Stage }
import ./phasor { Phasor }
import ./response { Tone, response }
import ./sweep { delay_range, filters, silent_level, without_muted_branches }
import ./timing { Rate, half_rate }

// A band that needs more slices than this isn't measured. The widest band has 990 ripples when its
// routes are 50 ms apart, and each takes one slice.
const most_slices = 2000

// Two measurements agree if they're within this share of each other, which is 0.004 dB.
const agreement = 0.001

// In a slice that's narrower than this share of its pitch, floats are too coarse to trust.
const finest_share = 1e-13

// Adding this share of a float to it always gives a larger one.
const float_step = 2.3e-16

// Gauss and Legendre's rule of eight points, each as a place in a slice and a weight.
const points = [
  (0.019855071751231856, 0.05061426814518813),
  (0.10166676129318664, 0.11119051722668724),
  (0.2372337950418355, 0.15685332293894364),
  (0.4082826787521751, 0.181341891689181),
  (0.5917173212478249, 0.181341891689181),
  (0.7627662049581645, 0.15685332293894364),
  (0.8983332387068134, 0.11119051722668724),
  (0.9801449282487681, 0.05061426814518813),
]

// In hertz.
pub data Band { low: F64, high: F64 }

fn Band.width(self) -> F64 { @high - @low }

// The third of an octave round a pitch, as far as half the rate.
pub fn band_round(hertz: F64, rate: Rate) -> Band {
  sixth = (1.0 / 6.0).exp2()
  Band { low: hertz / sixth, high: min(hertz * sixth, half_rate(rate)) }
}

// In decibels. It's unknown if the response is too fine or too large to measure.
pub type Level = of(F64) | silent | unknown

// Every slice is halved until that makes no difference.
pub fn level_across(band: Band, stages: [Stage], rate: Rate) -> Level {
  heard = without_muted_branches(stages)
  var slices = first_slices(band, heard, rate), earlier: F64? = none
  if 2 * slices.size > most_slices { return :unknown }
  while slices.size <= most_slices {
    var power = 0.0, doubt = 0.0
    for slice in slices {
      share = mean_power(slice, heard, rate) * (slice.width() / band.width())
      power += share
      if slice.width() < slice.low * finest_share { doubt += share }
    }

    if not power.is_finite() { break }
    allowed = agreement * max(power, 10.0.pow(silent_level / 10.0))
    if earlier is some(rough) and (power - rough).abs() + doubt <= allowed {
      decibels = 10.0 * power.log10()
      return if decibels > silent_level { :of(decibels) } else { :silent }
    }

    (earlier, slices) = (power, slices.flat_map(slice => halves(slice)))
  }

  :unknown
}

fn halves(slice: Band) -> List<Band> {
  middle = slice.low + slice.width() / 2.0
  [Band { ..slice, high: middle }, Band { ..slice, low: middle }]
}

fn mean_power(slice: Band, stages: [Stage], rate: Rate) -> F64 {
  var mean = 0.0
  for (place, weight) in points {
    mean += weight
      * response(stages, Tone { hertz: slice.low + place * slice.width(), rate }).power()
  }

  mean
}

// No slice holds more than two ripples, and they close in on each filter's resonance, so nothing
// can hide between their points. They stop short of the band's end once there are too many.
fn first_slices(band: Band, stages: [Stage], rate: Rate) -> List<Band> {
  (least, most) = delay_range(stages)
  poles = filters(stages).flat_map(filter => filter.poles())
  var slices = List<Band>(), low = band.low
  while low < band.high and 2 * slices.size <= most_slices {
    here = phasor.at_angle(tau * low / F64(rate))

    // A pole can hold a tone back by as many samples as one over its distance.
    var nearest = 1.0, spread = F64(most - least)
    for pole in poles {
      distance = max(here.plus(pole.opposite()).strength(), finest_share / 100.0)
      nearest = min(nearest, distance)
      spread += 1.0 / distance
    }

    step = F64(rate) * min(nearest / tau / 2.0, 2.0 / max(spread, 1.0))
    high = min(low + max(min(step, band.width() / 4.0), low * float_step), band.high)
    slices.push(Band { low, high })
    low = high
  }

  slices
}
