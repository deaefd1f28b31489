import test_tabs { BrowserTab, css, wait }
import ../notation/reading { crossover }
import ../steps { heading, levels_at, open_with, write }

with test_tabs

test "a slider rewrites its own amount, and the plot follows" {
  tab = open_with("peak 2k 3dB # é\ninvert")
  tab.press("up")
  tab.type("frequency", "136")
  tab.type("gain in dB", "55")
  expect tab.value("Sketch") == "peak 1 kHz -12.5 dB # é\ninvert"
  expect tab.texts(css(".legend li")) == ["before 0 dB 0°", "here −12.5 dB 0°"]
}

test "a slider shows its own amount as the cursor goes from one to another" {
  tab = open_with("delay 200 samples\ndelay 1 ms")
  expect tab.value("time") == "8"
  tab.press("up")
  expect tab.value("length") == "200"
}

test "a drag goes on while the text changes length under it" {
  tab = open_with("budget 1 ms > delay 9 ms > invert")
  tab.click(css(".block.delay"))
  tab.point_at("time", 60.0, 10.0)
  tab.pointer_down()
  for x in [83.0, 41.0, -20.0] { tab.point_at("time", x, 10.0) }
  tab.pointer_up()
  expect tab.value("Sketch") == "budget 1 ms > delay 0 ms > invert"
  expect tab.has_text(css(".verdict"), "Every route is within")
}

test "on a target or a tolerance, even inside a branch, the plot is of the output" {
  tab = open_with("split\na: gain 6 dB\ntarget 1k 6 dB\ntolerance 1 dB\nbudget 1 ms\nb: join")
  for point in ["after the gain in a", "at the output", "at the output", "after the gain in a"] {
    for key in ["up", "end"] { tab.press(key) }
    expect heading(tab) == "Response {point}"
  }
}

test "with nothing but a prescription, the plot is of the output" {
  expect heading(open_with("target 1k 0 dB")) == "Response at the output"
}

test "on a let, even inside a branch, the plot is of the output" {
  tab = open_with("split\na: gain 6 dB\nlet edge 1k\nb: join")
  for point in ["at the output", "after the gain in a"] {
    for key in ["up", "end"] { tab.press(key) }
    expect heading(tab) == "Response {point}"
  }
}

test "a let by itself has a flat output" {
  tab = open_with("let spare 500")
  expect heading(tab) == "Response at the output"
  expect tab.texts(css(".legend .main")) == ["here 0 dB 0°"]
}

test "a target slides past its neighbor and no lower than 100 Hz, and a tolerance slides too" {
  tab = open_with("tolerance 3 dB\ntarget 1k 0 dB > target 972 6 dB")
  tab.press_in("frequency", "right")
  tab.type("gain in dB", "100")
  expect tab.value("Sketch").ends_with("target 1k 0 dB > target 1.03 kHz 10 dB")
  tab.press_in("frequency", "home")
  tab.press_in("Sketch", "up")
  tab.press_in("tolerance", "home")
  expect tab.value("Sketch") == "tolerance 0.1 dB\ntarget 1k 0 dB > target 102 Hz 10 dB"
}

fn go_to_end_of_first_line(tab: BrowserTab) {
  for key in ["ctrl+home", "end"] { tab.press_in("Sketch", key) }
}

fn expect_crossover_at(tab: BrowserTab, hertz: Int) {
  expect heading(tab) == "Response at the output"
  expect levels_at(tab, hertz) == ["−6 dB", "−6 dB", "0 dB"]
  for other in [50, 1400, 7000] { expect levels_at(tab, other).last() == "0 dB" }
}

test "a crossover is flat, however its let is written and wherever it stands" {
  rest = crossover.replace("let edge 1 kHz\n", "")
  text = each(Text(crossover), "LET Edge 1000\n{rest}", "{rest}\nlet edge 1 kHz")
  expect_crossover_at(open_with(text), 1000)
}

test "sliding a let moves the whole crossover, and one Undo brings it back" {
  tab = open_with(crossover)
  wait(1s)
  go_to_end_of_first_line(tab)
  for stop in ["150", "160"] { tab.type("edge frequency", stop) }
  expect tab.value("Sketch") == crossover.replace("let edge 1 kHz", "let edge 2 kHz")
  expect_crossover_at(tab, 2000)
  tab.click("Undo")
  expect tab.value("Sketch") == crossover
}

test "a filter's frequency slider slides its let, and its other sliders its own line" {
  tab = open_with("peak canal 12 dB q 2\nnotch 4 kHz\nlet canal 4 kHz")
  go_to_end_of_first_line(tab)
  expect tab.texts(css(".slider")) == ["canal 4 kHz", "gain in dB 12 dB", "q q 2"]
  tab.type("canal frequency", "160")
  expect tab.value("Sketch") == "peak canal 12 dB q 2\nnotch 4 kHz\nlet canal 2 kHz"
  expect heading(tab) == "Response after the peak" and levels_at(tab, 2000).last() == "+12 dB"
  expect tab.texts(css(".block")) == ["peak canal 2 kHz +12 dB, q 2", "notch 4 kHz"]
  tab.type("gain in dB", "92")
  expect tab.value("Sketch") == "peak canal 6 dB q 2\nnotch 4 kHz\nlet canal 2 kHz"
}

test "a drag from a filter goes on while its let changes length above it" {
  tab = open_with("let edge 1k > lowpass edge > invert")
  tab.click(css(".block.filter"))
  tab.point_at("edge frequency", 60.0, 10.0)
  tab.pointer_down()
  for x in [83.0, 160.0, -20.0] { tab.point_at("edge frequency", x, 10.0) }
  tab.pointer_up()
  expect heading(tab) == "Response after the lowpass"
  tab.press_in("Sketch", "#")
  expect tab.value("Sketch") == "let edge 19.7 Hz > lowpass edge# > invert"
}

fn after_pressing(tab: BrowserTab, slider: Str, key: Str) -> Text {
  tab.press_in(slider, key)
  tab.value("Sketch")
}

test "a slider steps from a number that's beyond its usual range, and back to it" {
  (typed, slider, away, back, stepped) = each(
    ("budget 20 ms", "time", "left", "right", "budget 19.875 ms"),
    ("delay 40 ms", "time", "left", "right", "delay 39.875 ms"),
    ("gain 70 dB", "gain in dB", "left", "right", "gain 69.5 dB"),
    ("gain -60 dB", "gain in dB", "right", "left", "gain -59.5 dB"),
    ("let a 10 Hz", "a frequency", "right", "left", "let a 10.1 Hz"),
    ("gain 1000000x", "factor", "left", "right", "gain 999999.98x"),
  )
  tab = open_with(typed)
  expect after_pressing(tab, slider, away) == stepped
  expect after_pressing(tab, slider, back) == typed
}

test "a pitch's slider ends at its last step under half the rate, unless a higher one is typed" {
  tab = open_with("rate 20k\nlowpass 1k")
  expect after_pressing(tab, "frequency", "end") == "rate 20k\nlowpass 9.79 kHz"
  write(tab, "rate 20k\nlowpass 10k")
  expect after_pressing(tab, "frequency", "left") == "rate 20k\nlowpass 9.79 kHz"
  expect after_pressing(tab, "frequency", "right") == "rate 20k\nlowpass 10 kHz"
}

test "a q's slider runs from 0.177 to a typed 100" {
  tab = open_with("notch 1k q 100")
  for (key, q) in [("left", "98.7"), ("right", "100"), ("home", "0.177")] {
    expect after_pressing(tab, "q", key) == "notch 1k q {q}"
  }
}

test "a slider goes back to a number that's between two steps only if that's the end of its range" {
  tab = open_with("delay 20.05 ms")
  expect after_pressing(tab, "time", "left") == "delay 20 ms"
  expect after_pressing(tab, "time", "right") == "delay 20.05 ms"
  write(tab, "delay 4.05 ms")
  expect after_pressing(tab, "time", "right") == "delay 4.125 ms"
  expect after_pressing(tab, "time", "left") == "delay 4 ms"
}

test "a slider writes one sample in the singular" {
  expect after_pressing(open_with("delay 2 samples"), "length", "left") == "delay 1 sample"
}

test "the rate has no slider" {
  expect open_with("gain 3 dB\nrate 32 kHz").count(css("input[type=range]")) == 0
}

test "a slider's range outlasts a drag, a pause, another slider and Undo" {
  tab = open_with("peak 10 Hz 70 dB")
  tab.point_at("gain in dB", 60.0, 10.0)
  tab.pointer_down()
  for x in [-20.0, 83.0, 300.0] { tab.point_at("gain in dB", x, 10.0) }
  tab.pointer_up()
  expect tab.value("Sketch") == "peak 10 Hz 70 dB"
  expect after_pressing(tab, "gain in dB", "home") == "peak 10 Hz -40 dB"
  expect after_pressing(tab, "frequency", "end") == "peak 8 kHz -40 dB"
  wait(1s)
  expect after_pressing(tab, "gain in dB", "end") == "peak 8 kHz 70 dB"
  expect after_pressing(tab, "gain in dB", "ctrl+z") == "peak 8 kHz -40 dB"
  expect after_pressing(tab, "gain in dB", "end") == "peak 8 kHz 70 dB"
}

test "a slider's range shrinks when the cursor moves to another number, or one is typed" {
  tab = open_with("delay 4 ms\ndelay 40 ms")
  expect after_pressing(tab, "time", "left") == "delay 4 ms\ndelay 39.875 ms"
  tab.press_in("Sketch", "up")
  expect after_pressing(tab, "time", "end") == "delay 15 ms\ndelay 39.875 ms"
  write(tab, "delay 40 ms")
  expect after_pressing(tab, "time", "left") == "delay 39.875 ms"
  write(tab, "delay 4 ms")
  expect after_pressing(tab, "time", "end") == "delay 15 ms"
}

test "a slider's range shrinks when Undo gives it another kind of number" {
  tab = open_with("delay 4 ms")
  wait(1s)
  write(tab, "gain -60 dB")
  expect after_pressing(tab, "gain in dB", "right") == "gain -59.5 dB"
  for key in ["ctrl+z", "home"] { tab.press(key) }
  expect tab.value("Sketch") == "delay 0 ms"
}

test "a slider's range outlasts the focus, but not an Undo that's made from elsewhere" {
  tab = open_with("delay 40 ms")
  for key in ["home", "right"] {
    wait(1s)
    tab.press_in("time", key)
  }

  tab.focus("Guide")
  expect tab.attribute("time", "max") == "320"
  tab.click("Undo")
  expect tab.value("Sketch") == "delay 0 ms" and tab.attribute("time", "max") == "120"
}
