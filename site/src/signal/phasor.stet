// What has become of one pure tone, as a complex number. Its length is the tone's strength, and its
// angle is the tone's phase.

pub data Phasor { re: F64, im: F64 }

pub const unchanged = Phasor { re: 1.0, im: 0.0 }
pub const silence = Phasor { re: 0.0, im: 0.0 }

// Anything weaker than this many decibels is treated as silence.
pub const silent_level = -240.0

// A sum that's this much weaker than one of its parts is only rounding error.
const rounding_error = 1e-12

// A tone of full strength, this many radians ahead.
pub fn at_angle(radians: F64) -> Phasor { Phasor { re: radians.cos(), im: radians.sin() } }

pub fn Phasor.plus(self, other: Phasor) -> Phasor {
  Phasor { re: @re + other.re, im: @im + other.im }
}

pub fn Phasor.opposite(self) -> Phasor { Phasor { re: -@re, im: -@im } }

pub fn Phasor.scaled(self, factor: F64) -> Phasor { Phasor { re: @re * factor, im: @im * factor } }

pub fn Phasor.times(self, other: Phasor) -> Phasor {
  Phasor { re: @re * other.re - @im * other.im, im: @re * other.im + @im * other.re }
}

pub fn Phasor.over(self, other: Phasor) -> Phasor {
  @times(Phasor { re: other.re, im: -other.im }).scaled(1.0 / other.power())
}

pub fn Phasor.power(self) -> F64 { @re * @re + @im * @im }

pub fn Phasor.strength(self) -> F64 { @power().sqrt() }

// Roughly its strength, but with no squares, which could overflow.
fn Phasor.extent(self) -> F64 { max(@re.abs(), @im.abs()) }

pub fn Phasor.decibels(self) -> F64 { 10.0 * @power().log10() }

pub fn Phasor.angle(self) -> F64 { @im.atan2(@re) }

pub fn Phasor.is_finite(self) -> Bool { @re.is_finite() and @im.is_finite() }

// Adds tones with their phase. Opposite tones that were worked out in different orders can differ
// in their last bits, so what's left of those is dropped, or a later gain would make it a signal.
pub fn mix(tones: [Phasor]) -> Phasor {
  claim identical(result, if cancel_out(tones) { silence } else { total(tones) })
  claim if tones is [one, other] and one.is_finite() and other == one.opposite() {
    result == silence
  }

  var sum = silence
  for i, tone in tones {
    invariant identical(sum, total(tones[..i]))

    sum = sum.plus(tone)
  }

  if tones.any(tone => sum.extent() < tone.extent() * rounding_error) { silence } else { sum }
}

// Every tone counts once, with its phase.
pub spec fn total(tones: [Phasor]) -> Phasor {
  last = tones.last() else return Phasor { re: 0.0, im: 0.0 }
  others = total(tones[..tones.size - 1])
  Phasor { re: others.re + last.re, im: others.im + last.im }
}

// Whether their total is under a trillionth of one of them.
pub spec fn cancel_out(tones: [Phasor]) -> Bool {
  sum = total(tones)
  any tone in tones {
    max(sum.re.abs(), sum.im.abs()) < max(tone.re.abs(), tone.im.abs()) * 1e-12
  }
}

// Dropping rounding error mustn't silence a tone that nothing opposes.
pub proof fn unopposed_tone_is_heard(tone: Phasor) {
  require 1e-30 <= tone.extent() <= 1e30
  claim mix([tone, silence]) == tone
  claim mix([tone, tone.opposite(), tone]) == tone

  prove tone.extent() * 1e-12 <= tone.extent()
  prove total([tone, silence]) == tone
  prove not cancel_out([tone, silence])
  prove total([tone, tone.opposite()]) == silence
  prove total([tone, tone.opposite(), tone]) == tone
  prove not cancel_out([tone, tone.opposite(), tone])
}
