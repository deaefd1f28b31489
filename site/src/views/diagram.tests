import test_tabs { BrowserTab, css, open_tab, wait }
import ../notation/reading { crossover, six_bands }
import ../steps { heading, open_with, write }

with test_tabs

const two_ways = "split\naid: delay 1 ms # buffer\nleak: lowpass 900 q 2\njoin\ngain -3 dB"

test "each block is drawn with its settings" {
  tab = open_with(two_ways)
  expect tab.texts(css(".block"))
    == ["delay 16 samples 1 ms buffer", "lowpass 900 Hz q 2", "gain −3 dB"]
  expect tab.texts(css(".tag")) == ["aid", "leak"]
  expect tab.count(css(".lit")) == 9
}

test "a filter with a named pitch shows both the name and the pitch" {
  tab = open_with("{crossover}\nnotch 1 kHz")
  expect tab.texts(css(".block"))
    == ["lowpass edge 1 kHz lr4", "highpass edge 1 kHz lr4", "notch 1 kHz"]
}

test "a long name or caption is cut short in the diagram, but not in the table of routes" {
  branch = "through the vent and dome: delay 1 ms > gain 3 dB # receiver and tubing resonance"
  tab = open_with("split\n{branch}\njoin")
  expect tab.texts(css(".tag")) == ["through the vent and …"]
  expect tab.texts(css(".block")) == ["delay 16 samples 1 ms", "gain +3 dB receiver and tubing r…"]
  expect tab.texts(css(".routes tbody tr > :first-child")) == ["through the vent and dome"]
}

test "pointing at a block plots it until the pointer leaves" {
  tab = open_with(two_ways)
  tab.hover(css(".block.filter"))
  expect heading(tab) == "Response after the lowpass in leak"
  expect tab.texts(css(".plotted")) == ["lowpass 900 Hz q 2"] and tab.count(css(".lit")) == 3
  tab.hover(css("h1"))
  expect heading(tab) == "Response at the output"
}

test "clicking a block puts the cursor on its words" {
  tab = open_with(two_ways)
  tab.click(css(".block.delay"))
  tab.hover(css("h1"))
  expect heading(tab) == "Response after the delay in aid"
  tab.press("#")
  expect tab.value("Sketch").contains("aid: delay 1 ms#")
}

test "the block under the pointer can be deleted" {
  tab = open_with(two_ways)
  tab.hover(css(".block.filter"))
  write(tab, "mute")
  expect heading(tab) == "Response at the output" and tab.texts(css(".block")) == ["mute"]
}

test "a refused filter is never drawn" {
  tab = open_with("lowpass 8 kHz")
  write(tab, "lowpass 8.1 kHz")
  expect tab.texts(css(".stale .block")) == ["lowpass 8 kHz"]
}

test "during a mistake, the last sketch keeps its point, and its blocks don't move the cursor" {
  tab = open_with("delay 1 ms\ngain 6 dB\nmute")
  tab.click(css(".block", showing: "+6"))
  tab.hover(css("h1"))
  tab.press("z")
  expect tab.count(css(".stale .block")) == 3 and heading(tab) == "Response after the gain"
  tab.click(css(".block.delay"))
  tab.press_in("Sketch", "backspace")
  expect tab.value("Sketch") == "delay 1 ms\ngain 6 dB\nmute" and tab.count(css(".stale")) == 0
}

test "moving the cursor wins over a pointer that's resting on a block" {
  tab = open_with(two_ways)
  tab.hover(css(".block.filter"))
  tab.press("up")
  expect heading(tab) == "Response after the join"
}

test "a branch has the same color in the diagram and the plot" {
  tab = open_with("split > aid: leak: join")
  expect tab.texts(css(".tag.tint-2")) == ["leak"]
    and tab.texts(css(".legend .tint-2 .name")) == ["leak"]
}

test "a wire spans the gap between two parts" {
  tab = open_with("# empty")
  (ends, wire) = (tab.bounding_boxes(css(".node")), tab.bounding_box(css(".lit")))
  expect wire.x.is_near(ends[0].x + ends[0].width, 3.0)
    and (wire.x + wire.width).is_near(ends[1].x, 3.0)
}

// The part that's plotted is wholly in the frame. If it's a block, it's drawn at full size or more.
fn expect_readable(tab: BrowserTab) {
  (frame, part) = (tab.bounding_box(css(".diagram")), tab.bounding_boxes(css(".plotted .shape"))[0])
  expect frame.x <= part.x and part.x + part.width <= frame.x + frame.width
  expect frame.y <= part.y and part.y + part.height <= frame.y + frame.height
  for button in ["Zoom in", "Zoom out", "Show all"] {
    expect not part.overlaps(tab.bounding_box(button))
  }

  if tab.count(css(".plotted .block")) > 0 { expect part.height >= 50.0 }
}

test "the part at the cursor can be read, on every line of a large sketch" {
  set_time_limit(120s)
  tab = open_with(six_bands)
  for _ in six_bands.lines() {
    expect_readable(tab)
    for key in ["up", "end"] { tab.press(key) }
  }
}

test "the part at the cursor can be read in a very long or tall sketch, and after a resize" {
  set_time_limit(120s)
  bands: List<Text> = List.filled_by(60, i => "band {i}: invert\n")
  tab = open_with(each(Text("gain 1 dB\n".repeat(200)), "split\n{bands.join("")}join"))
  for key in ["up", "end"] { tab.press(key) }
  expect_readable(tab)
  for key in ["ctrl+home", "down", "end"] { tab.press(key) }
  expect_readable(tab)
  tab.resize(1000, 600)
  expect_readable(tab)
}

fn shows_all(tab: BrowserTab) -> Bool {
  frame = tab.bounding_box(css(".diagram"))
  tab.bounding_boxes(css(".node")).all(node => node.overlaps(frame))
}

test "a sketch that can be read whole is shown whole, even after a large one" {
  tab = open_tab("/")
  expect shows_all(tab) and tab.is_disabled("Show all")
  write(tab, six_bands)
  expect not shows_all(tab)
  write(tab, two_ways)
  expect shows_all(tab) and tab.is_disabled("Show all")
}

test "pointing at a block that's in view, or clicking it, leaves it where it is" {
  tab = open_with(six_bands)
  block = css(".block", showing: "128 samples")
  before = tab.bounding_box(block)
  tab.click(block)
  expect heading(tab) == "Response after the delay in aid" and tab.bounding_box(block) == before
}

test "showing all lasts until the cursor moves, and a closer zoom outlasts that" {
  tab = open_with(six_bands)
  tab.click("Show all")
  wait(1s)
  expect shows_all(tab)
  tab.press_in("Sketch", "up")
  tab.press("end")
  expect_readable(tab)
  tab.click("Zoom in")
  wait(1s)
  for key in ["up", "end"] { tab.press_in("Sketch", key) }
  expect_readable(tab)
  expect tab.bounding_box(css(".plotted .shape")).height >= 100.0
}
