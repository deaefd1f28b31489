import test_tabs { BrowserTab, css }
import ../steps { open_with, write }

with test_tabs

fn warned_lines(tab: BrowserTab) -> List<Text> { tab.texts(css(".warnings li b")) }

fn level_at(tab: BrowserTab, hertz: Int) -> List<Text> {
  tab.type("Pitch in hertz", "{hertz}")
  tab.press("enter")
  tab.texts(css(".legend .main > :nth-child(2)"))
}

test "a filter at half the rate is warned of wherever the cursor is, until the rate is raised" {
  tab = open_with("gain 3 dB\npeak 8 kHz 12 dB q 2")
  for key in ["end", "up", "ctrl+home"] {
    tab.press(key)
    expect tab.texts(css(".warnings li")) == [
      "Line 2 Warning: this peak is at half the sample rate, so it treats all pitches alike. Try a lower pitch or a higher rate.",
    ]
  }

  tab.press("ctrl+end")
  for hertz in [100, 7900, 8000] { expect level_at(tab, hertz) == ["+3 dB"] }
  write(tab, "rate 32 kHz\ngain 3 dB\npeak 8 kHz 12 dB q 2")
  expect warned_lines(tab) == [] and level_at(tab, 8000) == ["+15 dB"]
}

test "the warning is of the filters, and not of a let, a target or a mistake" {
  tab = open_with("let top 8 kHz\nnotch top\nlowpass 8k")
  expect warned_lines(tab) == ["Line 2", "Line 3"]
  for text in [
    "peak 8.1 kHz 12 dB",
    "peak 7.9 kHz 12 dB q 2",
    "let top 8 kHz",
    "target 8 kHz 0 dB",
  ] {
    write(tab, text)
    expect warned_lines(tab) == []
    expect tab.count(css(".problems li")) == Int(text == "peak 8.1 kHz 12 dB")
  }
}

test "it isn't a mistake, so nothing is gray and the sliders work" {
  tab = open_with("highshelf 8 kHz 12 dB")
  expect warned_lines(tab) == ["Line 1"]
  expect tab.count(css(".problems li, .stale, .out-of-date")) == 0
  place = tab.bounding_box("frequency")
  tab.press_in("frequency", "left")
  expect tab.value("Sketch") == "highshelf 7.77 kHz 12 dB" and warned_lines(tab) == []
  expect tab.bounding_box("frequency") == place
}
