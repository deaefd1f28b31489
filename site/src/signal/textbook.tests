// Filters as the textbooks give them, to compare with. This shares no arithmetic with the program,
// not even its complex numbers, and reaches each curve by another formula.
import math { pi, tau }
import ./filter { Shape }
import ./phasor { Phasor }

pub data Complex { re: F64, im: F64 = 0.0 }

pub Complex is vector

pub fn turn(radians: F64) -> Complex { Complex { re: radians.cos(), im: radians.sin() } }

pub fn Complex.length(self) -> F64 { @re.hypot(@im) }

fn Complex.angle(self) -> F64 { @im.atan2(@re) }

pub fn Complex.times(self, other: Complex) -> Complex {
  turn(@angle() + other.angle()) * (@length() * other.length())
}

fn Complex.over(self, other: Complex) -> Complex {
  turn(@angle() - other.angle()) * (@length() / other.length())
}

pub fn Complex.distance_to(self, found: Phasor) -> F64 { (@re - found.re).hypot(@im - found.im) }

// The Audio EQ Cookbook's coefficients. `tuned` and `tone` are in cycles a sample.
pub fn cookbook(shape: Shape, tuned: F64, q: F64, decibels: F64, tone: F64) -> Complex {
  (cos, alpha) = ((tau * tuned).cos(), (tau * tuned).sin() / (2.0 * q))
  a = 10.0.pow(decibels / 40.0)
  usual = [1.0 + alpha, -2.0 * cos, 1.0 - alpha]
  (top, bottom) = match shape {
    :lowpass => ([(1.0 - cos) / 2.0, 1.0 - cos, (1.0 - cos) / 2.0], usual)
    :highpass => ([(1.0 + cos) / 2.0, -1.0 - cos, (1.0 + cos) / 2.0], usual)
    :bandpass => ([alpha, 0.0, -alpha], usual)
    :notch => ([1.0, -2.0 * cos, 1.0], usual)
    :allpass => ([1.0 - alpha, -2.0 * cos, 1.0 + alpha], usual)
    :peak => (
      [1.0 + alpha * a, -2.0 * cos, 1.0 - alpha * a],
      [1.0 + alpha / a, -2.0 * cos, 1.0 - alpha / a],
    )
    :lowshelf | :highshelf => {
      // The two shelves differ only in these signs.
      side = if shape == :lowshelf { 1.0 } else { -1.0 }
      (up, down, tilt, edge) = (a + 1.0, a - 1.0, side * cos, 2.0 * a.sqrt() * alpha)
      (
        [
          a * (up - down * tilt + edge),
          side * 2.0 * a * (down - up * tilt),
          a * (up - down * tilt - edge),
        ],
        [up + down * tilt + edge, side * -2.0 * (down + up * tilt), up + down * tilt - edge],
      )
    }
  }

  taps(top, tone).over(taps(bottom, tone))
}

fn taps(weights: [F64], tone: F64) -> Complex {
  var sum = Complex { re: 0.0 }
  for age, weight in weights { sum += turn(-tau * tone * F64(age)) * weight }
  sum
}

// A Butterworth lowpass, highpass or allpass, from its poles, which are spread over half a circle.
pub fn from_poles(shape: Shape, tuned: F64, order: Int, tone: F64) -> Complex {
  s = Complex { re: 0.0, im: (pi * tone).tan() / (pi * tuned).tan() }
  var product = Complex { re: 1.0 }
  for k in 1..=order {
    pole = turn(pi * F64(2 * k + order - 1) / F64(2 * order))
    top = match shape {
      :lowpass => -pole
      :highpass => s
      :allpass => -s - pole
      else => panic("that shape has no order")
    }

    product = product.times(top.over(s - pole))
  }

  product
}
