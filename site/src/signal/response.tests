import math { pi }
import ./building { block, branch, delay, split }
import ./filter { Filter, Tuning }

fn at(stages: [Stage], hertz: F64) -> Phasor { response(stages, Tone { hertz, rate: 16_000 }) }

test "gains in a row add up in decibels" {
  stages = [block(:gain(20.0)), block(:gain(-3.0)), block(:scale(0.1))]
  expect at(stages, 440.0).decibels().is_near(-3.0, 1e-9)
  expect at([block(:mute)], 440.0) == phasor.silence
}

test "a delay makes a tone lag" {
  expect at([delay(4)], 1000.0).angle().is_near(-pi / 2.0, 1e-12)
}

test "a leak beside a delay of a millisecond makes a comb" {
  comb = [split([branch("aid", [delay(16)]), branch("leak", [])])]
  expect at(comb, each(500.0, 1500.0, 7500.0)) == phasor.silence
  expect at(comb, each(1000.0, 8000.0)).strength().is_near(2.0, 1e-12)
}

test "opposite branches cancel in any order, and no later gain brings them back" {
  lowpass = block(:filter(Filter(Tuning { shape: :lowpass, hertz: 900.0 }, 16_000)))
  one = branch("one", [lowpass, delay(7), block(:gain(5.0))])
  other = branch("other", [
    block(:gain(2.0)),
    block(:invert),
    delay(3),
    lowpass,
    delay(4),
    block(:gain(3.0)),
  ])
  hertz = each(20.0, 333.3, 7999.0)
  expect at([split([one, other]), block(:gain(120.0))], hertz) == phasor.silence
}

test "a long delay cancels the same delay in two pieces" {
  (third, rate) = (each(1600, 64_001, 640_000), Rate(each(8000, 44_100, 192_000)))
  whole = branch("whole", [delay(3 * third)])
  pieces = branch("pieces", [delay(third), delay(2 * third), block(:invert)])
  for step in 1..=97 {
    tone = Tone { hertz: F64(rate) * F64(step) / 194.0, rate }
    expect response([split([whole, pieces])], tone) == phasor.silence
  }
}

test "the longest delay still has the right phase" {
  // In 120 seconds, the extra 1/480 Hz makes a quarter of a cycle.
  expect at([delay(1_920_000)], 7000.0 + 1.0 / 480.0).angle().is_near(-pi / 2.0, 1e-9)
}

test "what comes before a split reaches each branch once" {
  inner = split([branch("a", []), branch("b", [block(:scale(2.0))])])
  stages = [block(:scale(5.0)), split([branch("inner", [inner]), branch("c", [])])]
  expect at(stages, 100.0) == Phasor { re: 20.0, im: 0.0 }
}
