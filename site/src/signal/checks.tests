import ../notation/reading { sketch_of, six_bands }

fn checks_of(text: Str) -> List<Check> {
  sketch = sketch_of(text.replace(" / ", "\n"))
  check_targets(sketch.prescription, sketch.stages, sketch.rate)
}

fn levels(text: Str) -> List<F64?> {
  checks_of(text)
    .map(check => if check.level is :of(level) { some(level.round_to(1)) } else { none })
}

// The pitches that the verdict names, with what it says of them.
fn named(text: Str) -> List<Text> {
  :faults(faults) = verdict_on(checks_of(text)) else return []
  faults.map(
    it => "{it.standing.label} {it.targets.map(target => target.hertz.to_fixed(0)).join(" ")}"
  )
}

test "a difference that just reaches the tolerance is met" {
  text =
    "gain 15 dB / target 4k 20.1 dB / target 500 10 dB / target 1 kHz 20 dB / target 2000 Hz 9.9 dB"
  expect checks_of(text).filter_map(check => check.difference()) == [5.0, -5.0, 5.1, -5.1]
  expect named(text) == ["too weak 4000", "too strong 2000"]
  expect verdict_on(checks_of("{text} / tolerance 5.1 dB")) == :all_met
}

test "at every tolerance, a difference that just reaches it is met, and a tenth more is missed" {
  for tenths in 1..=400 {
    (allowed, more) = ((F64(tenths) / 10.0).to_fixed(1), (F64(tenths + 1) / 10.0).to_fixed(1))
    met: Text = "target 200 {allowed} dB / target 300 -{allowed} dB"
    expect named("tolerance {allowed} dB / {met} / target 400 {more} dB / target 500 -{more} dB")
      == ["too weak 400", "too strong 500"]
  }
}

test "the difference is rounded before it's judged, and a tie goes away from zero" {
  expect named("gain 15 dB / target 200 9.951 dB / target 300 20.049 dB") == []
  expect named("gain 15 dB / target 200 9.95 dB / target 300 20.05 dB")
    == ["too weak 300", "too strong 200"]
  expect named("tolerance 0.19 dB / target 200 0.14 dB / target 300 0.16 dB") == ["too weak 300"]
}

test "a comb is judged by its bands, and not by a notch or a crest" {
  text = "tolerance 2 dB / split / aid: delay 4 ms / leak: / join / target 125 0 dB / target 250 6 dB / target 1125 3 dB / target 4k 6 dB"
  expect levels(text) == [-13.5, 5.8, 3.2, 2.8] and named(text) == ["too weak 125 4000"]
}

test "a band stops at half the sketch's own rate" {
  expect levels("lowpass 7 kHz / target 8 kHz 0 dB") == [-10.6]
  expect levels("lowpass 7 kHz / target 8 kHz 0 dB / rate 32 kHz") == [-5.1]
}

test "a narrow peak counts, and so does a fine comb until it's too fine to judge" {
  peak = "peak 1050 Hz 30 dB q 100 / target 1k 0 dB"
  expect levels(peak) == [11.2] and named(peak) == ["too strong 1000"]
  comb = "rate 48k / split / aid: delay 50 ms / leak: / join / target 8k 3 dB"
  expect levels(comb) == [3.0] and verdict_on(checks_of(comb)) == :all_met
  expect named(comb.replace("50 ms", "10000 ms")) == ["not judged 8000"]
}

test "a silent band is too weak for any target" {
  text = "split / a: peak 1k 6 dB / b: peak 1k 6 dB > invert / join / target 1k -120 dB / tolerance 40 dB"
  expect checks_of(text)[0].level == :silent and named(text) == ["too weak 1000"]
}

expect verdict_on(checks_of("tolerance 3 dB")) == :no_targets
expect verdict_on(checks_of("split / target: gain 6 dB / join / target 1k 6 dB")) == :all_met

test "a six-band aid with a leak is too weak in the middle" {
  expect levels(six_bands) == [-1.6, -0.5, 2.8, 12.3, 22.3, 25.0]
  expect named(six_bands) == ["too weak 500 1000 2000"]
}
