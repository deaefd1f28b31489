import test_tabs { css, open_blank_tab, open_tab }
import ./notation/reading { six_bands }
import ./steps { heading, open_with }

with test_tabs

test "the page fits a phone, where a tap plots a block without raising the keyboard" {
  tab = open_blank_tab()
  tab.add_touch_screen()
  tab.resize(360, 740)
  tab.visit("/")
  expect not tab.overflows_horizontally(css("html"))
  tab.tap(css(".block.gain"))
  expect heading(tab) == "Response after the gain in aid › high" and not tab.is_focused("Sketch")
}

test "the sketch and the cursor outlast a change of layout" {
  tab = open_with("mute\ninvert")
  tab.press("up")
  tab.resize(600, 800)
  expect tab.value("Sketch") == "mute\ninvert" and heading(tab) == "Response after the mute"
}

test "a sketch can be typed a key at a time" {
  tab = open_tab("/")
  tab.type("Sketch", "split > a: delay 1ms > b: join")
  expect tab.texts(css(".legend li")) == ["a 0 dB +180°", "b 0 dB 0°", "sum silent silent"]
}

test "with sixteen bands, the plot and their sum are still in the window" {
  tab = open_with("split\n{List.filled_by(16, i => "band {i}: invert\n").join("")}join")
  expect tab.texts(css(".legend .main")) == ["sum +24.1 dB +180°"]
  for part in [".graph", ".legend .main"] {
    box = tab.bounding_box(css(part))
    expect box.y + box.height <= 800.0
  }
}

test "at 1280 by 800, a six-band aid has both verdicts and a tall plot in the window" {
  tab = open_with(six_bands.replace("budget 6 ms", each("budget 6 ms", "budget 5 ms")))
  tab.resize(1280, 800)

  // At the inner join, the dial has the most to list.
  for _ in 0..each(0, 6) { tab.press("up") }
  expect tab.bounding_box(css(".graph")).height >= 240.0
  for part in [".diagram", ".graph", ".target-verdict", ".verdict"] {
    box = tab.bounding_box(css(part))
    expect 0.0 < box.y and box.y + box.height <= 800.0
  }
}

test "a six-band aid with a prescription fits a phone" {
  tab = open_with(six_bands)
  tab.resize(360, 740)
  expect not tab.overflows_horizontally(css("html"))
}

test "random use breaks nothing" {
  set_time_limit(120s)
  open_tab("/").run_random_steps(80)
}

test "README.md's example has five notches, meets its target and is within its budget" {
  tab = open_with("""
    rate 16 kHz
    budget 6 ms
    target 4 kHz 15 dB

    split
      aid: delay 4 ms > highshelf 2 kHz 15 dB
      leak: lowpass 1 kHz  # vent
    join
    """)
  expect heading(tab) == "Response at the output"
  expect tab.texts(css(".notches")) == ["5 notches: 136 Hz 409 Hz 685 Hz 961 Hz 1.23 kHz"]
  expect tab.texts(css(".target-verdict")) == ["All targets are met."]
  expect tab.texts(css(".targets tbody tr")) == ["4 kHz +15 dB +14.4 dB −0.6 dB met"]
  expect tab.texts(css(".verdict")) == ["Every route is within the budget of 6 ms (96 samples)."]
  expect tab.texts(css(".routes tbody tr"))
    == ["aid 64 4 ms 32 to spare", "leak 0 0 ms 96 to spare"]
}
