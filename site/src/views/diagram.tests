import test_tabs { css }
import ../steps { heading, open_with, write }

with test_tabs

const two_ways = "split\naid: delay 1 ms # buffer\nleak: lowpass 900 q 2\njoin\ngain -3 dB"

test "each block is drawn with its settings" {
  tab = open_with(two_ways)
  expect tab.texts(css(".block"))
    == ["delay 16 samples 1 ms buffer", "lowpass 900 Hz q 2", "gain −3 dB"]
  expect tab.texts(css(".tag")) == ["aid", "leak"]
  expect tab.count(css(".lit")) == 9
}

test "pointing at a block plots it until the pointer leaves" {
  tab = open_with(two_ways)
  tab.hover(css(".block.filter"))
  expect heading(tab) == "Response after the lowpass in leak"
  expect tab.texts(css(".plotted")) == ["lowpass 900 Hz q 2"] and tab.count(css(".lit")) == 3
  tab.hover(css("h1"))
  expect heading(tab) == "Response at the output"
}

test "clicking a block puts the cursor on its words" {
  tab = open_with(two_ways)
  tab.click(css(".block.delay"))
  tab.hover(css("h1"))
  expect heading(tab) == "Response after the delay in aid"
  tab.press("#")
  expect tab.value("Sketch").contains("aid: delay 1 ms#")
}

test "the block under the pointer can be deleted" {
  tab = open_with(two_ways)
  tab.hover(css(".block.filter"))
  write(tab, "mute")
  expect heading(tab) == "Response at the output" and tab.texts(css(".block")) == ["mute"]
}

test "a refused filter is never drawn" {
  tab = open_with("lowpass 8 kHz")
  write(tab, "lowpass 8.1 kHz")
  expect tab.texts(css(".stale .block")) == ["lowpass 8 kHz"]
}

test "during a mistake, the last sketch keeps its point, and its blocks don't move the cursor" {
  tab = open_with("delay 1 ms\ngain 6 dB\nmute")
  tab.click(css(".block", showing: "+6"))
  tab.hover(css("h1"))
  tab.press("z")
  expect tab.count(css(".stale .block")) == 3 and heading(tab) == "Response after the gain"
  tab.click(css(".block.delay"))
  tab.press_in("Sketch", "backspace")
  expect tab.value("Sketch") == "delay 1 ms\ngain 6 dB\nmute" and tab.count(css(".stale")) == 0
}

test "moving the cursor wins over a pointer that's resting on a block" {
  tab = open_with(two_ways)
  tab.hover(css(".block.filter"))
  tab.press("up")
  expect heading(tab) == "Response after the join"
}

test "a branch has the same color in the diagram and the plot" {
  tab = open_with("split > aid: leak: join")
  expect tab.texts(css(".tag.tint-2")) == ["leak"]
    and tab.texts(css(".legend .tint-2 .name")) == ["leak"]
}

test "a wire spans the gap between two parts" {
  tab = open_with("# empty")
  (ends, wire) = (tab.bounding_boxes(css(".node")), tab.bounding_box(css(".lit")))
  expect wire.x.is_near(ends[0].x + ends[0].width, 3.0)
    and (wire.x + wire.width).is_near(ends[1].x, 3.0)
}
