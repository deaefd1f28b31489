import test_tabs { css }
import ../steps { heading, open_with }

with test_tabs

test "a slider rewrites its own amount, and the plot follows" {
  tab = open_with("peak 2k 3dB # é\ninvert")
  tab.press("up")
  tab.type("frequency", "136")
  tab.type("gain in dB", "55")
  expect tab.value("Sketch") == "peak 1 kHz -12.5 dB # é\ninvert"
  expect tab.texts(css(".legend li")) == ["before 0 dB 0°", "here −12.5 dB 0°"]
}

test "a slider shows its own amount as the cursor goes from one to another" {
  tab = open_with("delay 200 samples\ndelay 1 ms")
  expect tab.value("time") == "8"
  tab.press("up")
  expect tab.value("length") == "200"
}

test "a drag goes on while the text changes length under it" {
  tab = open_with("budget 1 ms > delay 9 ms > invert")
  tab.click(css(".block.delay"))
  tab.point_at("time", 60.0, 10.0)
  tab.pointer_down()
  for x in [83.0, 41.0, -20.0] { tab.point_at("time", x, 10.0) }
  tab.pointer_up()
  expect tab.value("Sketch") == "budget 1 ms > delay 0 ms > invert"
  expect tab.has_text(css(".verdict"), "Every route is within")
}

test "on a target or a tolerance, even inside a branch, the plot is of the output" {
  tab = open_with("split\na: gain 6 dB\ntarget 1k 6 dB\ntolerance 1 dB\nbudget 1 ms\nb: join")
  for point in ["after the gain in a", "at the output", "at the output", "after the gain in a"] {
    for key in ["up", "end"] { tab.press(key) }
    expect heading(tab) == "Response {point}"
  }
}

test "so it is when there's nothing but a prescription" {
  expect heading(open_with("target 1k 0 dB")) == "Response at the output"
}

test "so it is on a let, even inside a branch" {
  tab = open_with("split\na: gain 6 dB\nlet edge 1k\nb: join")
  for point in ["at the output", "after the gain in a"] {
    for key in ["up", "end"] { tab.press(key) }
    expect heading(tab) == "Response {point}"
  }
}

test "a let by itself has a flat output" {
  tab = open_with("let spare 500")
  expect heading(tab) == "Response at the output"
  expect tab.texts(css(".legend .main")) == ["here 0 dB 0°"]
}

test "a target slides past its neighbor and no lower than 100 Hz, and a tolerance slides too" {
  tab = open_with("tolerance 3 dB\ntarget 1k 0 dB > target 972 6 dB")
  tab.press_in("frequency", "right")
  tab.type("gain in dB", "100")
  expect tab.value("Sketch").ends_with("target 1k 0 dB > target 1.03 kHz 10 dB")
  tab.press_in("frequency", "home")
  tab.press_in("Sketch", "up")
  tab.press_in("tolerance", "home")
  expect tab.value("Sketch") == "tolerance 0.1 dB\ntarget 1k 0 dB > target 102 Hz 10 dB"
}
