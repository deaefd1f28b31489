// What has become of one pure tone, as a complex number. Its length is the tone's strength, and its
// angle is the tone's phase.

pub data Phasor { re: F64, im: F64 }

pub const unchanged = Phasor { re: 1.0, im: 0.0 }
pub const silence = Phasor { re: 0.0, im: 0.0 }

// A sum that's this much weaker than its parts is only rounding error.
const rounding_error = 1e-12

// A tone of full strength, this many radians ahead.
pub fn at_angle(radians: F64) -> Phasor { Phasor { re: radians.cos(), im: radians.sin() } }

pub fn Phasor.plus(self, other: Phasor) -> Phasor {
  Phasor { re: @re + other.re, im: @im + other.im }
}

pub fn Phasor.opposite(self) -> Phasor { Phasor { re: -@re, im: -@im } }

pub fn Phasor.scaled(self, factor: F64) -> Phasor { Phasor { re: @re * factor, im: @im * factor } }

pub fn Phasor.times(self, other: Phasor) -> Phasor {
  Phasor { re: @re * other.re - @im * other.im, im: @re * other.im + @im * other.re }
}

pub fn Phasor.over(self, other: Phasor) -> Phasor {
  @times(Phasor { re: other.re, im: -other.im }).scaled(1.0 / other.power())
}

pub fn Phasor.power(self) -> F64 { @re * @re + @im * @im }

pub fn Phasor.strength(self) -> F64 { @power().sqrt() }

pub fn Phasor.decibels(self) -> F64 { 10.0 * @power().log10() }

pub fn Phasor.angle(self) -> F64 { @im.atan2(@re) }

pub fn Phasor.is_finite(self) -> Bool { @re.is_finite() and @im.is_finite() }

// Adds tones with their phase. Opposite tones that were worked out in different orders can differ
// in their last bits, so what's left of those is dropped, or a later gain would make it a signal.
pub fn mix(tones: [Phasor]) -> Phasor {
  claim if tones is [one, other] and one.is_finite() and other == one.opposite() {
    result == silence
  }

  var sum = silence, parts = 0.0
  for i, tone in tones {
    // The claim is about two tones, so the proof follows the sum that far.
    invariant if i == 0 { identical(sum, silence) }
    invariant if i == 1 { identical(sum, silence.plus(tones[0])) }
    invariant if i == 2 { identical(sum, silence.plus(tones[0]).plus(tones[1])) }

    sum = sum.plus(tone)
    parts += tone.strength()
  }

  if sum.strength() < parts * rounding_error { silence } else { sum }
}
