// Compares the notches that a plot lists with those that a slow, close scan finds.
import random { Rng }
import ../notation/cursor { output_of }
import ../notation/reading { sketch_of }
import ../signal/response { Tone, response }
import ./plot { plot_at }

type Dip { hertz: F64, depth: F64 }

// Pitches that crowd toward both 0 Hz and half the rate.
fn close_scan(half: F64) -> List<F64> {
  var pitches = List.filled_by(19_493, i => half * (F64(i + 1) / 20_000.0).powi(2))
  var gap = half / 20.0
  while gap > 1e-4 {
    pitches.push(half - gap)
    gap *= 0.998
  }

  pitches + [half]
}

// Every dip from near 0 Hz to half the rate, with the depth of its shallower side.
fn scanned_dips(text: Str) -> List<Dip> {
  sketch = sketch_of(text)
  pitches = close_scan(F64(sketch.rate) / 2.0)
  levels =
    pitches.map(hertz => response(sketch.stages, Tone { hertz, rate: sketch.rate }).decibels())
  var found = List<Dip>()
  for i in 1..levels.size - 1 {
    if levels[i] < levels[i - 1] and levels[i] <= levels[i + 1] {
      found.push(Dip { hertz: pitches[i], depth: min(rise(levels, i, -1), rise(levels, i, 1)) })
    }
  }

  found
}

// How far the level climbs on one side of a dip, before it gets any lower.
fn rise(levels: [F64], dip: Int, direction: Int) -> F64 {
  var at = dip, most = 0.0
  while 0 <= at < levels.size and levels[at] >= levels[dip] {
    most = max(most, levels[at] - levels[dip])
    at += direction
  }

  most
}

// This allows for a step or so of the scan.
fn Dip.is_at(self, hertz: F64, half: F64) -> Bool {
  @hertz.is_near(hertz, min(half / 8000.0, (half - hertz) / 400.0))
}

// A plot's pitches can miss the very top of a crest, so a dip of nearly 6 dB may go either way.
fn expect_notches_as_scanned(text: Str) {
  sketch = sketch_of(text)
  (plot, dips) = (plot_at(sketch, output_of(sketch), :level), scanned_dips(text))
  half = plot.across.highest
  missed = dips.filter(dip => {
    dip.depth >= 6.3
      and plot.across.lowest <= dip.hertz <= half - 0.01
      and not plot.notches.any(notch => dip.is_at(notch.hertz, half))
  })

  made_up = plot.notches.filter(notch => {
    notch.pitch() < plot.across.lowest
      or not dips.any(dip => dip.depth >= 5.9 and dip.is_at(notch.hertz, half))
  })

  expect missed == [] and made_up == []
}

// An aid of up to 20 ms, within 8 dB of its leak.
fn aid_and_leak(edit rng: Rng, filters: Str) -> Text {
  aid: Text = "delay {rng.below(161)} samples > gain {rng.below(17) - 8} dB > {filters}"
  "rate 8k > split > aid: {aid} > leak: lowpass {100 + rng.below(3800)} > join"
}

test "a plot lists each notch that a leak makes, and no others" {
  var rng = random.new(u32(each(0..60)))
  expect_notches_as_scanned(aid_and_leak(edit rng, each("", "invert")))
}

test "a plot lists just the scanned notches beside narrow filters that are tuned close together" {
  var rng = random.new(u32(each(0..40)))
  (shape, pitch) = (each("notch", "peak -20 dB", "allpass"), 500 + rng.below(2500))
  pair: List<Text> =
    [pitch, pitch + 5 + rng.below(20)].map(hertz => "{shape} {hertz} Hz q {8 + rng.below(93)}")
  expect_notches_as_scanned("rate 8k > {pair.join(" > ")}")
  expect_notches_as_scanned(aid_and_leak(edit rng, pair.join(" > ")))
}

// A filter of any kind that's from a quarter of a hertz to a kilohertz under half the rate.
fn filter_near(half: F64, edit rng: Rng) -> Text {
  (pitch, order, q) =
    (half - 1000.0 * (-12.0 * rng.float()).exp2(), 1 + rng.below(8), 1 + rng.below(100))
  match rng.below(8) {
    0 => "lowpass {pitch} order {order}"
    1 => "highpass {pitch} order {order}"
    2..=3 => "allpass {pitch} order {order}"
    4 => "{["allpass", "notch", "bandpass"][rng.below(3)]} {pitch} q {q}"
    5 => "peak {pitch} {rng.below(41) - 20} dB q {q}"
    6 => "{["lowshelf", "highshelf"][rng.below(2)]} {pitch} {rng.below(41) - 20} dB"
    else => "highpass {pitch} lr8"
  }
}

test "a plot lists just the scanned notches of filters that are tuned close to half the rate" {
  var rng = random.new(u32(each(0..120)))
  rate = [8000, 11_025, 16_000, 48_000, 192_000][rng.below(5)]
  filters = List.filled_by(1 + rng.below(3), _ => filter_near(F64(rate) / 2.0, edit rng))
  aid: Text = "{filters.join(" > ")} > delay {rng.below(17)} samples > gain {rng.below(9) - 4} dB"
  expect_notches_as_scanned("rate {rate} > split > aid: {aid} > leak: join")
}

test "a plot lists the notches close to half the rate, even with no filter tuned near there" {
  aid: Text = each(
    "lowpass 1k > gain {each(60, 80, 100, 120)} dB",
    "lowpass 3k lr4 > gain 120 dB > invert",
    "delay 1 sample > split > a: gain {each(1.99, 1.9999, 1.999999)}x > b: delay 1 sample > join",
  )
  expect_notches_as_scanned("rate {each("8k", "16k", "44.1k")} > split > aid: {aid} > leak: join")
}
