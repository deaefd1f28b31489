// A chain's mean power across a band of pitches. Evenly spaced pitches would step over a narrow
// peak, or land on every crest of a comb, so the band is cut into slices that follow the response.
import math { tau }
import ./chain { Stage, filters_in }
import ./phasor { Phasor, silent_level }
import ./response { Tone, response }
import ./ripple { delay_range, without_muted_branches }
import ./timing { Rate, half_rate }

// A band that needs more slices than this isn't measured. The widest band has 990 ripples when its
// routes are 50 ms apart, and each takes one slice.
const most_slices = 2000

// Two measurements agree if they're within this share of each other, which is 0.004 dB.
const agreement = 0.001

// In a slice that's narrower than this share of its pitch, floats are too coarse to trust.
const finest_share = 1e-13

// Adding this share of a float to it always gives a larger one.
const float_step = 2.3e-16

// Every band is cut at each 24th of an octave, so that bands which overlap have slices in common.
const fixed_cuts = List.filled_by(24 * 11, i => 64.0 * (F64(i) / 24.0).exp2())

// Gauss and Legendre's rule of eight points, each as a place in a slice and a weight.
const points = [
  (0.019855071751231856, 0.05061426814518813),
  (0.10166676129318664, 0.11119051722668724),
  (0.2372337950418355, 0.15685332293894364),
  (0.4082826787521751, 0.181341891689181),
  (0.5917173212478249, 0.181341891689181),
  (0.7627662049581645, 0.15685332293894364),
  (0.8983332387068134, 0.11119051722668724),
  (0.9801449282487681, 0.05061426814518813),
]

// In hertz.
pub data Band { low: F64, high: F64 }

fn Band.width(self) -> F64 { @high - @low }

// The third of an octave round a pitch, as far as half the rate.
pub fn band_round(hertz: F64, rate: Rate) -> Band {
  sixth = (1.0 / 6.0).exp2()
  Band { low: hertz / sixth, high: min(hertz * sixth, half_rate(rate)) }
}

// In decibels. It's unknown if the response is too fine or too large to measure.
pub type Level = of(F64) | silent | unknown

// Measures the bands of one chain. It remembers each slice's mean power, by the bits of its ends,
// since 32 bands that overlap could otherwise take minutes.
pub type Meter {
  stages: List<Stage>,
  rate: Rate,
  poles: List<Phasor>,
  samples_apart: Int,
  known: Map<(u64, u64), F64> = Map(),
}

pub fn Meter.new(stages: [Stage], rate: Rate) -> Meter {
  heard = without_muted_branches(stages)
  (least, most) = delay_range(heard)
  poles = filters_in(heard).flat_map(filter => filter.poles())
  Meter { stages: heard, rate, poles, samples_apart: most - least }
}

// Every slice is halved until that makes no difference.
pub fn Meter.level_across(edit self, band: Band) -> Level {
  var slices = @first_slices(band) else return :unknown
  var earlier: F64? = none
  while slices.size <= most_slices {
    var power = 0.0, doubt = 0.0
    for slice in slices {
      share = @mean_power(slice) * (slice.width() / band.width())
      power += share
      if slice.width() < slice.low * finest_share { doubt += share }
    }

    if not power.is_finite() { break }
    allowed = agreement * max(power, 10.0.pow(silent_level / 10.0))
    if earlier is some(rough) and (power - rough).abs() + doubt <= allowed {
      decibels = 10.0 * power.log10()
      return if decibels > silent_level { :of(decibels) } else { :silent }
    }

    (earlier, slices) = (power, slices.flat_map(slice => halves(slice)))
  }

  :unknown
}

fn halves(slice: Band) -> List<Band> {
  middle = slice.low + slice.width() / 2.0
  [Band { ..slice, high: middle }, Band { ..slice, low: middle }]
}

fn Meter.mean_power(edit self, slice: Band) -> F64 {
  ends = (slice.low.bits(), slice.high.bits())
  if @known.get(ends) is some(remembered) { return remembered }
  var mean = 0.0
  for (place, weight) in points {
    tone = Tone { hertz: slice.low + place * slice.width(), rate: @rate }
    mean += weight * response(@stages, tone).power()
  }

  @known[ends] = mean
  mean
}

// It's none if there would be too many to halve.
fn Meter.first_slices(self, band: Band) -> List<Band>? {
  var slices = List<Band>(), low = band.low
  for end in fixed_cuts.filter(cut => band.low < cut < band.high) + [band.high] {
    while low < end {
      high = min(low + max(@widest_slice(low), low * float_step), end)
      slices.push(Band { low, high })
      if 2 * slices.size > most_slices { return none }
      low = high
    }
  }

  slices
}

// No slice holds more than two ripples, or goes more than halfway to a filter's resonance, so
// nothing can hide between its points.
fn Meter.widest_slice(self, hertz: F64) -> F64 {
  here = phasor.at_angle(tau * hertz / F64(@rate))
  var nearest = 1.0, spread = F64(@samples_apart)
  for pole in @poles {
    distance = max(here.plus(pole.opposite()).strength(), float_step)
    nearest = min(nearest, distance)

    // A pole can hold a tone back by about this many samples, which makes ripples as a delay does.
    spread += 1.0 / distance
  }

  F64(@rate) * min(nearest / tau / 2.0, 2.0 / max(spread, 1.0))
}
