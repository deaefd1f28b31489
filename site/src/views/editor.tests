import test_tabs { css, open_blank_tab, open_tab, wait }
import ../steps { heading, open_with, write }

with test_tabs

test "the plotted point follows the cursor, even past text that isn't ASCII" {
  tab = open_with("# 耳耳耳耳耳耳耳耳 🦻\ninvert\ngain 1 dB")
  expect heading(tab) == "Response at the output"
  tab.press("up")
  expect heading(tab) == "Response after the invert"
  expect tab.texts(css(".is-marked")) == ["invert"]
  tab.press("up")
  expect heading(tab) == "Response at the input"
}

test "a target at the cursor is marked, until the pointer plots something else" {
  tab = open_with("gain 1 dB\ninvert\ntarget 1k 0 dB")
  expect tab.texts(css(".is-marked")).join("") == "target1k0dB"
  tab.hover(css(".block", showing: "+1"))
  expect tab.texts(css(".is-marked")).join("") == "gain1dB"
}

test "a let at the cursor is marked" {
  expect open_with("invert\nlet edge 1k").texts(css(".is-marked")) == ["let edge", "1k"]
}

test "a filter beyond half the rate is refused until the rate is raised" {
  tab = open_with("rate 16k\nlowpass 9k")
  expect tab.texts(css(".problems li"))
    == ["Line 2 Refused: 9 kHz is beyond 8 kHz, which is half the sample rate."]
  expect tab.texts(css(".out-of-date")) == ["Out of date until line 2 is mended."]
  write(tab, "rate 18k\nlowpass 9k")
  expect tab.count(css(".problems li")) == 0 and tab.count(css(".out-of-date")) == 0
}

test "a mistake leads to its place in the text" {
  tab = open_with("mutee\ninvert")
  tab.click(css(".problems button"))
  tab.press("backspace")
  expect tab.value("Sketch") == "mute\ninvert"
  expect heading(tab) == "Response after the mute"
}

test "a long sketch scrolls to the block that's clicked" {
  tab = open_with("delay 1 ms{"\n".repeat(80)}invert")
  for block in [".block.gain", ".block.delay"] {
    tab.click(css(block))
    expect tab.bounding_boxes(css(".is-marked"))[0].overlaps(tab.bounding_box(css(".source")))
  }
}

test "undoing a slip in the pitch field leaves the sketch alone" {
  tab = open_with("gain 3 dB")
  tab.type("Pitch in hertz", "250")
  tab.press("ctrl+z")
  expect tab.value("Sketch") == "gain 3 dB" and tab.is_focused("Pitch in hertz")
}

test "each undo key reaches the sketch from every control, except a field with text of its own" {
  set_time_limit(120s)
  tab = open_with("gain 1 dB")
  wait(1s)
  write(tab, "gain 2 dB")
  for control in [
    "Sketch",
    "gain in dB",
    "Keep the plot at the output",
    "Guide",
    "Pitch in hertz",
  ] {
    is_other_field = control == "Pitch in hertz"
    if is_other_field { tab.type(control, "250") }
    for (keys, gain) in [("ctrl+z", 1), ("ctrl+shift+z", 2), ("meta+z", 1), ("ctrl+y", 2)] {
      tab.press_in(control, keys)
      expect tab.value("Sketch") == "gain {if is_other_field { 2 } else { gain }} dB"
      expect tab.is_focused(control)
    }
  }
}

test "going to a slider and back by keyboard keeps the place in the text" {
  tab = open_with("gain 3 dB\ninvert")
  for key in ["up", "escape", "tab", "right", "shift+tab", "#"] { tab.press(key) }
  expect tab.value("Sketch") == "gain 3.5 dB#\ninvert"
}

test "the plot follows the moving end of a selection" {
  tab = open_with("gain 3 dB\ninvert")
  tab.press("shift+up")
  expect heading(tab) == "Response after the gain"
}

test "whatever has moved the cursor, typing goes on at the part that's plotted" {
  set_time_limit(120s)
  tab = open_blank_tab()
  tab.add_touch_screen()
  tab.visit("/")
  write(tab, "delay 1 ms # 🦻\ngain 3 dB\ninvert")
  wait(1s)
  for key in ["up", "end"] { tab.press(key) }
  match each("slider", "undo", "tap", "layout") {
    "slider" => tab.type("gain in dB", "100")
    "undo" => {
      tab.type("gain in dB", "100")
      tab.click("Undo")
    }
    "tap" => tab.tap(css(".block.delay"))
    else => tab.resize(600, 800)
  }

  plotted = heading(tab)
  expect plotted.starts_with("Response after the")
  tab.press_in("Sketch", "space")
  expect heading(tab) == plotted and tab.count(css(".stale")) == 0
}

test "a click in the text goes where it's aimed, and a selection outlasts the focus" {
  tab = open_with("gain 3 dB\ninvert")
  tab.press("up")
  tab.type("gain in dB", "100")
  tab.click("Sketch")
  expect heading(tab) == "Response at the output"
  for key in ["shift+home", "escape", "tab", "shift+tab", "#"] { tab.press(key) }
  expect tab.value("Sketch") == "gain 10 dB\n#"
}
