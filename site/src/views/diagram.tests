import test_tabs { css }
import ../steps { heading, open_with, write }

with test_tabs

const two_ways = "split\naid: delay 1 ms # buffer\nleak: lowpass 900 q 2\njoin\ngain -3 dB"

test "each block is drawn with its settings" {
  tab = open_with(two_ways)
  expect tab.texts(css(".block"))
    == ["delay 16 samples 1 ms buffer", "lowpass 900 Hz q 2", "gain −3 dB"]
  expect tab.texts(css(".tag")) == ["aid", "leak"]
  expect tab.count(css(".lit")) == 9
}

test "pointing at a block plots it until the pointer leaves" {
  tab = open_with(two_ways)
  tab.hover(css(".block.filter"))
  expect heading(tab) == "Response after the lowpass in leak"
  expect tab.texts(css(".plotted")) == ["lowpass 900 Hz q 2"] and tab.count(css(".lit")) == 3
  tab.hover(css("h1"))
  expect heading(tab) == "Response at the output"
}

test "clicking a block puts the cursor on its words" {
  tab = open_with(two_ways)
  tab.click(css(".block.delay"))
  tab.hover(css("h1"))
  expect heading(tab) == "Response after the delay in aid"
  tab.press("#")
  expect tab.value("Sketch").contains("aid: delay 1 ms#")
}

test "the block under the pointer can be deleted" {
  tab = open_with(two_ways)
  tab.hover(css(".block.filter"))
  write(tab, "mute")
  expect heading(tab) == "Response at the output" and tab.texts(css(".block")) == ["mute"]
}

test "a refused filter is never drawn" {
  tab = open_with("lowpass 8 kHz")
  write(tab, "lowpass 8.1 kHz")
  expect tab.texts(css(".stale .block")) == ["lowpass 8 kHz"]
}
