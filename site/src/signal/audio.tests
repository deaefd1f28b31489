import math { tau }
import ../examples { Example }
import ../notation/reading { sketch_of }
import ../notation/words { Word }
import ./phasor { at_angle }
import ./response { Tone, response }

// The plot comes from a formula and the sound from a run of samples, so each checks the other.
fn expect_heard_as_plotted(text: Str) {
  sketch = sketch_of(text)
  for cycles in [30.0, 171.0, 777.0] {
    step = tau * cycles / 2000.0
    plotted =
      response(sketch.stages, Tone { hertz: F64(sketch.rate) * cycles / 2000.0, rate: sketch.rate })
    for i, heard in process(sketch.stages, List.filled_by(2000, n => (step * F64(n)).cos())) {
      expect heard.is_near(plotted.times(at_angle(step * F64(i))).re, 1e-7)
    }
  }
}

test "each example sounds as it's plotted" { expect_heard_as_plotted(each(Example.all).source) }

test "each block sounds as it's plotted" {
  word = each(Word.all)
  if word is not (:split | :join) { expect_heard_as_plotted(word.example) }
}

test "odd orders, and filters at exactly half the rate, sound as they're plotted" {
  expect_heard_as_plotted(
    each(
      "lowpass 2k order 3",
      "highpass 2k lr2",
      "allpass 900 order 1",
      "lowshelf 8k 6 dB",
      "bandpass 8k",
      "gain -2x",
    )
  )
}

test "a join of many branches sounds as it's plotted" {
  bands: List<Text> = List.filled_by(16, i => "band {i}: delay {i} samples\n")
  expect_heard_as_plotted("split\n{bands.join("")}join")
}

test "quiet sound is left alone, and loud sound is turned down without clipping" {
  quiet = noise(8000)
  expect turned_down(quiet) == quiet and quiet.any(sample => sample > 0.02)
  expect turned_down([1.0, -4.0]) == [0.0625, -0.25]
  expect turned_down([0.0, F64.infinity(), F64.nan()]) == [0.0, 0.0, 0.0]
}
