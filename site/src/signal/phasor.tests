import math { pi }

test "two equal tones are 6 dB stronger in step, and 3 dB a quarter turn apart" {
  expect mix([unchanged, unchanged]).decibels().is_near(6.0206, 1e-4)
  quarter = mix([unchanged, at_angle(pi / 2.0)])
  expect quarter.decibels().is_near(3.0103, 1e-4)
  expect quarter.angle().is_near(pi / 4.0, 1e-12)
}

test "tones that are spread evenly round the circle cancel" {
  count = each(2..9)
  expect mix(List.filled_by(count, i => at_angle(2.0 * pi * F64(i) / F64(count)))) == silence
}

test "tones that are only nearly opposite leave a little" {
  expect mix([unchanged, unchanged.scaled(-0.999999)]).decibels().is_near(-120.0, 1e-3)
}

test "a sum isn't silenced because its parts are too strong to square" {
  strong = unchanged.scaled(2e154)
  expect mix([strong, strong.scaled(-0.5)]) == unchanged.scaled(1e154)
}

test "what's left of two opposite tones is dropped only under a trillionth of either" {
  tone = each(unchanged, at_angle(-pi / 2.0)).scaled(each(1e-200, 1.0, 1e200))
  expect mix([tone, tone.opposite(), tone.scaled(1.1e-12)]) == tone.scaled(1.1e-12)
  expect mix([tone, tone.opposite(), tone.scaled(0.9e-12)]) == silence
}

test "multiplying adds two tones' phases, and dividing undoes it" {
  (a, b) = (Phasor { re: 1.0, im: 2.0 }, Phasor { re: 2.0, im: -2.0 })
  expect a.times(b) == Phasor { re: 6.0, im: 2.0 }
  expect a.times(b).over(b) == a
}
