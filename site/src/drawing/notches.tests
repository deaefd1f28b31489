// Compares the notches that a plot lists with those that a slow, close scan finds.
import random { Rng }
import ../notation/reading { sketch_of }
import ../signal/response { Tone, response }
import ./plot { plot_at }

type Dip { hertz: F64, depth: F64 }

// Every dip from near 0 Hz to half the rate, with the depth of its shallower side.
fn scanned_dips(text: Str) -> List<Dip> {
  sketch = sketch_of(text)
  pitches = List.filled_by(20_000, i => F64(sketch.rate) / 2.0 * (F64(i + 1) / 20_000.0).powi(2))
  levels =
    pitches.map(hertz => response(sketch.stages, Tone { hertz, rate: sketch.rate }).decibels())
  var found = List<Dip>()
  for i in 1..levels.size - 1 {
    if levels[i] < levels[i - 1] and levels[i] <= levels[i + 1] {
      found.push(Dip { hertz: pitches[i], depth: min(rise(levels, i, -1), rise(levels, i, 1)) })
    }
  }

  found
}

// How far the level climbs on one side of a dip, before it gets any lower.
fn rise(levels: [F64], dip: Int, direction: Int) -> F64 {
  var at = dip, most = 0.0
  while 0 <= at < levels.size and levels[at] >= levels[dip] {
    most = max(most, levels[at] - levels[dip])
    at += direction
  }

  most
}

// A plot's pitches can miss the very top of a crest, so a dip of nearly 6 dB may go either way.
fn expect_notches_as_scanned(text: Str) {
  sketch = sketch_of(text)
  (plot, dips) = (plot_at(sketch, sketch.output(), :level), scanned_dips(text))
  missed = dips.filter(dip => {
    dip.depth >= 6.3
      and dip.hertz >= plot.across.lowest
      and not plot.notches.any(notch => notch.hertz.is_near(dip.hertz, 0.5))
  })

  made_up = plot.notches.filter(notch => {
    notch.pitch() < plot.across.lowest
      or not dips.any(dip => dip.depth >= 5.9 and notch.hertz.is_near(dip.hertz, 0.5))
  })

  expect missed == [] and made_up == []
}

// An aid of up to 20 ms, within 8 dB of its leak.
fn aid_and_leak(edit rng: Rng, filters: Str) -> Text {
  aid: Text = "delay {rng.below(161)} samples > gain {rng.below(17) - 8} dB > {filters}"
  "rate 8k > split > aid: {aid} > leak: lowpass {100 + rng.below(3800)} > join"
}

test "a plot lists each notch that a leak makes, and no others" {
  var rng = random.new(u32(each(0..60)))
  expect_notches_as_scanned(aid_and_leak(edit rng, each("", "invert")))
}

test "so it does beside narrow filters that are tuned close together" {
  var rng = random.new(u32(each(0..40)))
  (shape, pitch) = (each("notch", "peak -20 dB", "allpass"), 500 + rng.below(2500))
  pair: List<Text> =
    [pitch, pitch + 5 + rng.below(20)].map(hertz => "{shape} {hertz} Hz q {8 + rng.below(93)}")
  expect_notches_as_scanned("rate 8k > {pair.join(" > ")}")
  expect_notches_as_scanned(aid_and_leak(edit rng, pair.join(" > ")))
}
