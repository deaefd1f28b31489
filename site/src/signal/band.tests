import math { pi }
import random
import ../notation/reading { needs_gain, sketch_of }
import ./filter { Shape }

fn level_of(text: Str, hertz: F64) -> Level {
  sketch = sketch_of(text)
  var meter = Meter(sketch.stages, sketch.rate)
  meter.level_across(band_round(hertz, sketch.rate))
}

fn is_about(level: Level, decibels: F64) -> Bool {
  level is :of(found) and found.is_near(decibels, 0.01)
}

// The slow way: the trapezoid rule, at even steps, and at ever smaller ones on each side of
// `sharp`.
fn scanned(text: Str, hertz: F64, sharp: F64 = 0.0) -> F64 {
  sketch = sketch_of(text)
  (low, high) =
    (hertz * 2.0.pow(-1.0 / 6.0), min(hertz * 2.0.pow(1.0 / 6.0), F64(sketch.rate) / 2.0))
  var pitches = List.filled_by(20_000, i => low + (high - low) * F64(i) / 20_000.0) + [high]
  for i in 0..2000 {
    offset = sharp * 0.985.powi(i)
    pitches += [sharp - offset, sharp + offset].filter(pitch => low < pitch < high)
  }

  pitches.sort()
  powers =
    pitches.map(pitch => response(sketch.stages, Tone { hertz: pitch, rate: sketch.rate }).power())
  var area = 0.0
  for i in 1..pitches.size {
    area += (powers[i - 1] + powers[i]) * (pitches[i] - pitches[i - 1]) / 2.0
  }

  10.0 * (area / (high - low)).log10()
}

test "a band is a third of an octave, and stops at half the rate" {
  (whole, cut) = (band_round(1000.0, 16_000), band_round(8000.0, 16_000))
  expect whole.low.is_near(890.9, 0.01) and whole.high.is_near(1122.46, 0.01)
  expect cut.low.is_near(7127.19, 0.01) and cut.high == 8000.0
}

fn expect_exact_comb(rate: Rate, hertz: F64, samples: Int) {
  // The power is 2 + 2 cos(angle × pitch), whose mean is known exactly.
  (band, angle) = (band_round(hertz, rate), 2.0 * pi * F64(samples) / F64(rate))
  mean = 2.0 + 2.0 * ((angle * band.high).sin() - (angle * band.low).sin()) / (angle * band.width())
  level = level_of("rate {rate} > split > aid: delay {samples} samples > leak: join", hertz)
  if level is :unknown {
    expect band.width() * F64(samples) / F64(rate) > 1970.0
  } else {
    expect is_about(level, 10.0 * mean.log10())
  }
}

test "a comb has the level that theory gives, unless its band has about 2,000 ripples" (
  rate: Rate,
  seed: u32,
) {
  var rng = random.new(seed)
  hertz = 100.0 * (half_rate(rate) / 100.0).pow(rng.float())
  expect_exact_comb(rate, hertz, 1 + rng.below(15 * 2.pow(rng.below(18)) - 1) % 1_920_000)
}

test "routes that are 50 ms apart are measured in the widest band, even with narrow peaks in it" {
  expect_exact_comb(192_000, 85_526.0, 9600)
  peaks: List<Text> = List.filled_by(10, i => "peak {77 + 2 * i}k 30 dB q 100\n")
  expect level_of("rate 192k > split > aid: delay 50 ms > {peaks.join("")} leak: join", 85_526.0)
    is :of(_)
}

test "a delay makes no ripple if every route has it, or if its branch is muted" {
  expect is_about(level_of("delay 10000 ms > split > a: b: join", 4000.0), 6.02)
  expect is_about(level_of("split > a: delay 10000 ms > mute > b: join", 4000.0), 0.0)
}

test "the narrowest resonances are found, wherever they are in the band" {
  (pitch, hertz) = each((891.0, 1000.0), (1050.3, 1000.0), (1122.5, 1000.0), (7999.9, 8000.0))
  block = each("peak _ 30 dB q 100", "peak _ 120 dB q 100", "lowpass _ q 100 > bandpass _ q 100")
  text = block.replace("_", "{pitch}")
  expect is_about(level_of(text, hertz), scanned(text, hertz, sharp: pitch))
}

test "a peak of 30 dB with q 100 is measured, however near it is to half the rate" {
  expect is_about(level_of("peak {8000.0 - 10.0.powi(-each(1..=13))} 30 dB q 100", 8000.0), 0.0)
}

test "a response that's very steep, or that ripples because of its filters alone, is measured" {
  text: Text = each(
    "highpass 4k lr8 > gain 105 dB\n".repeat(20),
    "notch 1k q 0.1 > gain 33 dB\n".repeat(30),
    "split > a: {"allpass 1k q 100\n".repeat(30)} b: join",
  )
  expect is_about(level_of(text, 1000.0), scanned(text, 1000.0))
}

test "random filters and delays beside a leak have the level that a close scan finds" {
  set_time_limit(120s)
  var rng = random.new(u64(each(0..40)))
  rate = [8000, 44_100, 192_000][rng.below(3)]
  hertz = (100.0 * (F64(rate) / 200.0).pow(rng.float())).floor()
  var aid: Text = "delay {rng.below(51)} ms"
  for _ in 0..4 {
    pitch = min(hertz * (0.8 + 0.4 * rng.float()), F64(rate) * 0.49)
    shape = Shape.all.filter(it => it != :bandpass)[rng.below(7)]
    height: Text = if needs_gain(shape) { "{rng.below(61) - 30} dB" } else { "" }
    aid.add(" > {shape.name} {pitch} {height} q {[0.1, 0.7, 10.0, 100.0][rng.below(4)]}")
  }

  text: Text = "rate {rate} > split > aid: {aid} > leak: lowpass 1k order 3 > join"
  expect is_about(level_of(text, hertz), scanned(text, hertz))
}

test "bands that overlap share most of their work, and each has the level that it has alone" {
  text = "split > aid: delay 50 ms > peak 6k 30 dB q 100 > leak: join"
  var meter = Meter(sketch_of(text).stages, 16_000), work = List<Int>()
  for hertz in List.filled_by(32, i => 6000.0 + 10.0 * F64(i)) {
    expect meter.level_across(band_round(hertz, 16_000)) == level_of(text, hertz)
    work.push(meter.known.size)
  }

  expect work[31] < 5 * work[0]
}

test "a band under −240 dB is silent" {
  expect level_of(each("mute", "split > a: invert > b: join", "highpass 8k"), 1000.0) == :silent
  expect level_of("gain -120 dB > gain -120 dB > gain -0.1 dB", 1000.0) == :silent
  expect is_about(level_of("gain -120 dB > gain -119.9 dB", 1000.0), -239.9)
}

test "a response that's too fine or too large has no level" {
  loud = "gain 120 dB\n".repeat(60)
  text: Text = each(
    "split > a: delay 10000 ms > b: join",
    "peak 7999.9999999 120 dB q 100\n".repeat(2),
    "gain 120 dB\n".repeat(26),
    "split > a: {loud} b: {loud} gain -2x > join",
  )
  expect level_of(text, 8000.0) == :unknown
}
