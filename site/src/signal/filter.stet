// Digital filters. Each is the bilinear transform of an analog prototype, warped so that it's exact
// at its own frequency, as in Robert Bristow-Johnson's Audio EQ Cookbook.
import math { pi }
import ./phasor { Phasor }
import ./timing { Rate, half_rate }

pub const lowest_hertz = 1.0
pub const lowest_quality = 0.1
pub const highest_quality = 100.0

pub type Quality = F64 where lowest_quality <= it <= highest_quality
pub type Decibels = F64 where -120.0 <= it <= 120.0
pub type Order = Int where 1 <= it <= 8

pub type Shape = lowpass | highpass | bandpass | notch | allpass | peak | lowshelf | highshelf

// A Linkwitz-Riley filter is a Butterworth filter of half its order, twice over.
pub type Slope = quality(Quality) | butterworth(Order) | linkwitz_riley(half: Order)

// `decibels` is the height of a peak or a shelf.
pub data Tuning {
  shape: Shape,
  hertz: F64,
  slope: Slope = :butterworth(2),
  decibels: Decibels = 0.0,
}

pub type Mistuned = too_low | beyond_half_rate

// Fails unless a filter may be tuned to this pitch.
pub fn check_pitch(hertz: F64, rate: Rate) {
  if not (hertz >= lowest_hertz) { fail Mistuned.too_low }
  if hertz > half_rate(rate) { fail Mistuned.beyond_half_rate }
}

// The coefficients of s², s and 1.
pub data Quadratic { squared: F64, linear: F64, constant: F64 }

// One stage of the analog prototype, which is tuned to one radian a second.
pub data Section { top: Quadratic, bottom: Quadratic }

pub type Filter {
  pub readonly tuning: Tuning,
  pub readonly rate: Rate,
  pub readonly sections: List<Section>,
}
  claim @tuning.hertz <= F64(@rate) / 2.0

pub fn Filter.new(tuning: Tuning, rate: Rate) -> Filter {
  claim succeeds == (1.0 <= tuning.hertz <= F64(rate) / 2.0)
  claim if succeeds { identical(result.tuning, tuning) and result.rate == rate }

  check_pitch(tuning.hertz, rate)
  Filter { tuning, rate, sections: sections_of(tuning) }
}

// What the filter does to a tone.
pub fn Filter.response(self, hertz: F64) -> Phasor {
  omega = (pi * hertz / F64(@rate)).tan() * @warp()
  var response = phasor.unchanged
  for section in @sections {
    response = response.times(section.top.at(omega).over(section.bottom.at(omega)))
  }

  response
}

pub fn Filter.is_at_half_rate(self) -> Bool { @tuning.hertz == half_rate(@rate) }

// The scale of the bilinear transform. It's zero for a filter that's tuned to exactly half the
// rate, so that filter treats every tone as it treats the lowest.
pub fn Filter.warp(self) -> F64 {
  if @is_at_half_rate() { return 0.0 }
  1.0 / (pi * @tuning.hertz / F64(@rate)).tan()
}

// The filter's poles in the z-plane. Its response turns sharply where the unit circle is near one.
pub fn Filter.poles(self) -> List<Phasor> {
  if @warp() == 0.0 { return [] }
  warp = Phasor { re: @warp(), im: 0.0 }
  roots = @sections.flat_map(section => section.bottom.roots())
  roots.map(root => warp.plus(root).over(warp.plus(root.opposite())))
}

fn Quadratic.roots(self) -> List<Phasor> {
  if @squared == 0.0 { return [Phasor { re: -@constant / @linear, im: 0.0 }] }
  middle = Phasor { re: -@linear / @squared / 2.0, im: 0.0 }
  square = middle.power() - @constant / @squared
  size = square.abs().sqrt()
  offset = if square < 0.0 { Phasor { re: 0.0, im: size } } else { Phasor { re: size, im: 0.0 } }
  [middle.plus(offset), middle.plus(offset.opposite())]
}

fn Quadratic.new(squared: F64, linear: F64, constant: F64) -> Quadratic {
  Quadratic { squared, linear, constant }
}

fn Quadratic.at(self, omega: F64) -> Phasor {
  Phasor { re: @constant - @squared * omega * omega, im: @linear * omega }
}

fn sections_of(tuning: Tuning) -> List<Section> {
  match tuning.slope {
    :quality(q) => [second_order(tuning, 1.0 / q)]
    :butterworth(order) => butterworth(tuning, order)
    :linkwitz_riley(half) => butterworth(tuning, half) + butterworth(tuning, half)
  }
}

fn butterworth(tuning: Tuning, order: Order) -> List<Section> {
  var sections = List.filled_by(order / 2, i => {
    second_order(tuning, 2.0 * (pi * F64(2 * i + 1) / F64(2 * order)).sin())
  })

  if order % 2 == 1 { sections.push(first_order(tuning.shape)) }
  sections
}

fn first_order(shape: Shape) -> Section {
  top = match shape {
    :lowpass => Quadratic(0.0, 0.0, 1.0)
    :highpass => Quadratic(0.0, 1.0, 0.0)
    :allpass => Quadratic(0.0, -1.0, 1.0)
    else => panic("the notation gives no other shape an order")
  }

  Section { top, bottom: Quadratic(0.0, 1.0, 1.0) }
}

// `damping` is 1 / Q.
fn second_order(tuning: Tuning, damping: F64) -> Section {
  lift = 10.0.pow(tuning.decibels / 40.0)
  shelf = lift.sqrt() * damping
  plain = Quadratic(1.0, damping, 1.0)
  (top, bottom) = match tuning.shape {
    :lowpass => (Quadratic(0.0, 0.0, 1.0), plain)
    :highpass => (Quadratic(1.0, 0.0, 0.0), plain)
    :bandpass => (Quadratic(0.0, damping, 0.0), plain)
    :notch => (Quadratic(1.0, 0.0, 1.0), plain)
    :allpass => (Quadratic(1.0, -damping, 1.0), plain)
    :peak => (Quadratic(1.0, damping * lift, 1.0), Quadratic(1.0, damping / lift, 1.0))
    :lowshelf => (Quadratic(lift, lift * shelf, lift * lift), Quadratic(lift, shelf, 1.0))
    :highshelf => (Quadratic(lift * lift, lift * shelf, lift), Quadratic(1.0, shelf, lift))
  }

  Section { top, bottom }
}
