import ../notation/reading { sketch_of }

fn sweep_of(stages: [Stage]) -> List<F64> {
  (least, most) = delay_range(stages)
  pitches(stages, 16_000, 50.0, most - least)
}

fn notches_in(text: Str) -> List<Notch> {
  stages = sketch_of(text).stages
  notches(stages, 16_000, sweep_of(stages))
}

expect delay_range(
  sketch_of("delay 1 ms > split > a: delay 2 ms > b: delay 1 sample > join").stages
) == (17, 48)

test "every notch of a comb is found, at its full depth" {
  found = notches_in("split > aid: delay 8 ms > leak: gain 0.99x > join")
  expect found.size == 64
  for i, notch in found {
    expect notch.hertz.is_near(62.5 + 125.0 * F64(i), 0.01) and notch.level.is_near(-40.0, 0.01)
  }
}

test "the narrowest notch filter is found" {
  expect notches_in("notch 3333 Hz q 100").map(it => it.hertz.round()) == [3333.0]
}

test "slopes, small ripples and silence have no notches" {
  expect notches_in(
    each(
      "lowpass 1k order 8",
      "bandpass 1k",
      "mute",
      "allpass 1k > delay 3 ms",
      "split > aid: delay 2 ms > leak: gain -10 dB > join",
    )
  ).is_empty()
}

test "a sweep stops where a comb gets too fine, but a plain delay has no ripple" {
  expect sweep_of(sketch_of("split > a: delay 1000 ms > b: join").stages)
    .all(hertz => hertz < 400.0)
  expect sweep_of(sketch_of("delay 1000 ms").stages).last() == 8000.0
}
