import ../notation/reading { sketch_of }
import ./sweep { sweep_of }

fn notches_in(text: Str) -> List<Notch> {
  stages = sketch_of(text).stages
  notches(stages, 16_000, sweep_of(stages))
}

test "every notch of a comb is found, at its full depth" {
  found = notches_in("split > aid: delay 8 ms > leak: gain 0.99x > join")
  expect found.size == 64
  for i, notch in found {
    expect notch.hertz.is_near(62.5 + 125.0 * F64(i), 0.01) and notch.level.is_near(-40.0, 0.01)
  }
}

test "the narrowest notch filter is found" {
  expect notches_in("notch 3333 Hz q 100").map(it => it.hertz.round()) == [3333.0]
}

test "a dip is a notch once it's 6 dB deep" {
  expect notches_in("peak 1k -6.02 dB q 4").size == 1
  expect notches_in("peak 1k -5.98 dB q 4").is_empty()
}

test "a dip has to be 6 dB deep on both sides to be a notch" {
  // The shelf lowers the dip by about 4 dB, and one of its sides by 8.
  shelf = each("lowshelf 1k -8 dB", "highshelf 1k -8 dB")
  expect notches_in("{shelf} > peak 1k -8 dB q 1").is_empty()
  expect notches_in("{shelf} > peak 1k -11 dB q 1").size == 1
}

test "slopes, small ripples and silence have no notches" {
  expect notches_in(
    each(
      "lowpass 1k order 8",
      "bandpass 1k",
      "mute",
      "allpass 1k > delay 3 ms",
      "split > aid: delay 2 ms > leak: gain -10 dB > join",
    )
  ).is_empty()
}
