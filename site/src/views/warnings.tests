import random
import test_tabs { BrowserTab, css }
import ../notation/reading { gain_for, sketch_of }
import ../signal/filter { Shape }
import ../signal/response { Tone, response }
import ../steps { heading, levels_at, open_with, write }

with test_tabs

fn warned_lines(tab: BrowserTab) -> List<Text> { tab.texts(css(".warnings li b")) }

test "a filter at half the rate is warned of wherever the cursor is, until the rate is raised" {
  tab = open_with("gain 3 dB\npeak 8 kHz 12 dB q 2")
  for key in ["end", "up", "ctrl+home"] {
    tab.press(key)
    expect tab.texts(css(".warnings li")) == [
      "Line 2 Warning: this peak is at half the sample rate, so it treats all pitches alike. Try a lower pitch or a higher rate.",
    ]
  }

  tab.press("ctrl+end")
  for hertz in [100, 7900, 8000] { expect levels_at(tab, hertz, only: ".main") == ["+3 dB"] }
  write(tab, "rate 32 kHz\ngain 3 dB\npeak 8 kHz 12 dB q 2")
  expect warned_lines(tab) == [] and levels_at(tab, 8000, only: ".main") == ["+15 dB"]
}

test "the warning is of the filters, and not of a let, a target or a mistake" {
  tab = open_with("let top 8 kHz\nnotch top\nlowpass 8k")
  expect warned_lines(tab) == ["Line 2", "Line 3"]
  for text in [
    "peak 8.1 kHz 12 dB",
    "peak 7.9 kHz 12 dB q 2",
    "let top 8 kHz",
    "target 8 kHz 0 dB",
  ] {
    write(tab, text)
    expect warned_lines(tab) == []
    expect tab.count(css(".problems li")) == Int(text == "peak 8.1 kHz 12 dB")
  }
}

test "each filter on a line has its own warning, even if it's muted, until there's a mistake" {
  text = "rate 44.1 kHz\nsplit\na: mute > lowpass 22.05k > notch 22050\nb:\njoin"
  tab = open_with(text)
  expect warned_lines(tab) == ["Line 3", "Line 3"]
  write(tab, "{text}\ngain")
  expect tab.texts(css(".problems li b")) == ["Line 6"] and warned_lines(tab) == []
}

test "a warning isn't a mistake, so nothing is gray and the sliders work" {
  tab = open_with("highshelf 8 kHz 12 dB")
  tab.resize(each(1280, 390), 800)
  expect warned_lines(tab) == ["Line 1"]
  expect tab.count(css(".problems li, .stale, .out-of-date")) == 0
  place = tab.bounding_box("frequency")
  tab.press_in("frequency", "left")
  expect tab.value("Sketch") == "highshelf 7.77 kHz 12 dB" and warned_lines(tab) == []
  expect tab.bounding_box("frequency") == place
}

fn treats_all_pitches_alike(filter: Str, rate: Int) -> Bool {
  sketch = sketch_of("rate {rate} > {filter}")
  heard = [0.001, 0.1, 0.3, 0.4999].map(share => {
    response(sketch.stages, Tone { hertz: share * F64(rate), rate: sketch.rate })
  })

  heard.all(signal => signal == heard[0])
}

test "just the filters that treat all pitches alike are warned of, of any kind and at any depth" {
  rate = each(8000, 11_025, 44_100, 192_000)
  var rng = random.new(u32(rate))
  half = F64(rate) / 2.0
  var lines: List<Text> = ["let top {half}"], flat = List<Text>(), depth = 0
  for shape in Shape.all {
    rest = gain_for(shape, 9.0)
    for hertz in [half, half - 0.001, half, 1000.0] {
      if depth < 8 and rng.chance(0.3) {
        lines.push(["split > a:", "split > a: b:", "split > a: b: mute"][rng.below(3)])
        depth += 1
      }

      pitch: Text = if hertz == half and rng.chance(0.5) { "top" } else { "{hertz} Hz" }
      lines.push("{shape.name} {pitch} {rest}")
      if treats_all_pitches_alike("{shape.name} {hertz} Hz {rest}", rate) {
        flat.push("Line {lines.size}")
      }
    }
  }

  tab = open_with("{lines.join("\n")}\n{"join\n".repeat(depth)}rate {rate}")
  expect flat.size == 2 * Shape.all.size and warned_lines(tab) == flat
}

test "a warning leads to its filter" {
  tab = open_with("notch 8k\ninvert")
  tab.click(css(".warnings button"))
  expect heading(tab) == "Response after the notch" and tab.is_focused("Sketch")
}
