import ../notation/reading { sketch_of }

test "a point is named by its part and its branches" {
  sketch = sketch_of("split > aid: split > low: mute > join > join")
  expect List.filled_by(7, id => point_name(sketch, :after(id))) == [
    "at the split", "at the start of aid", "at the split in aid", "at the start of aid › low",
    "after the mute in aid › low", "after the join in aid", "at the output",
  ]
}

test "with no blocks, the one point is the input, unless a line is about the output" {
  for text in ["", "rate 8k > budget 1 ms"] {
    expect point_name(sketch_of(text), :input) == "at the input"
  }

  for text in ["target 1k 0 dB", "tolerance 3 dB", "let edge 1k"] {
    expect point_name(sketch_of(text), :input) == "at the output"
    expect point_name(sketch_of("{text} > mute"), :input) == "at the input"
  }
}

fn settings_of(text: Str) -> Text {
  [:block(block)] = sketch_of(text).stages else panic("that isn't one block")
  settings(block, 16_000).join(", ")
}

expect settings_of("delay 1 ms") == "16 samples, 1 ms"
expect settings_of("delay 0.1 ms") == "2 samples, rounded to 0.125 ms"
expect settings_of("peak 2700 -3 dB q 2") == "2.7 kHz, −3 dB, q 2"
expect settings_of("lowpass 500 lr4") == "500 Hz, lr4"
expect settings_of("gain 0.5x") == "× 0.5"
expect settings_of("highpass 500 lr8") == "500 Hz, lr8"
expect settings_of("allpass 500 order 3") == "500 Hz, order 3"
expect settings_of("lowshelf 500 4 dB") == "500 Hz, +4 dB"
expect settings_of("highshelf 2k -4 dB q 0.5") == "2 kHz, −4 dB, q 0.5"
expect settings_of("peak Canal 12 dB q 2 > let canal 2700") == "canal 2.7 kHz, +12 dB, q 2"
