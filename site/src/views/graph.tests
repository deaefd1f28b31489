import math { pi }
import test_tabs { BrowserTab, css }
import ../steps { open_with }

with test_tabs

fn number_in(label: Str) -> F64 {
  label.replace("−", "-").replace("°", "").cut(' ').0.to_float() else panic("that isn't a number")
}

// Reads a curve as a person would, against the labels at its side. Each point is (hertz, value).
fn read_curve(tab: BrowserTab, selector: Str = ".main") -> List<(F64, F64)> {
  ticks = tab.texts(css(".level-tick span")).map(label => number_in(label))
  (top, bottom) = (ticks[0], ticks[ticks.size - 1])
  path = tab.attribute(css(".graph {selector}"), "d") else ""
  expect path.size > 1000
  path.cut('V').0.trim().split(' ').list().map(step => {
    (x, y) = step[1..].cut(',')
    (50.0 * 160.0.pow(number_in(x) / 100.0), top + (bottom - top) * number_in(y else "") / 100.0)
  })
}

test "a leak beside a delay draws the comb that theory gives" {
  tab = open_with("split > aid: delay 2 ms > leak: gain 0.5x > join")
  for (hertz, level) in read_curve(tab) {
    expect level.is_near(10.0 * (1.25 + (2.0 * pi * hertz * 0.002).cos()).log10(), 0.05)
  }

  expect read_curve(tab, selector: ".tint-1").all(((_, level)) => level.is_near(0.0, 0.01))
  expect read_curve(tab, selector: ".tint-2").all(((_, level)) => level.is_near(-6.02, 0.01))
}

test "the curve is of the point that the cursor is at" {
  tab = open_with("split\na: gain 7 dB\nb: gain 7 dB\njoin")
  expect read_curve(tab).all(((_, level)) => level.is_near(13.02, 0.01))
  tab.press("up")
  expect read_curve(tab).all(((_, level)) => level.is_near(7.0, 0.01))
  expect read_curve(tab, selector: ".backdrop").all(((_, level)) => level.is_near(13.02, 0.01))
}

test "the plot can be kept at the output while an earlier block is tuned" {
  tab = open_with("gain 7 dB\ngain 1 dB")
  tab.click("Keep the plot at the output")
  tab.click(css(".block", showing: "+7"))
  tab.type("gain in dB", "100")
  expect read_curve(tab).all(((_, level)) => level.is_near(11.0, 0.01))
  tab.click("Keep the plot at the output")
  expect read_curve(tab).all(((_, level)) => level.is_near(10.0, 0.01))
}

test "the Phase and Group delay tabs draw a delay's phase and its length" {
  tab = open_with("delay 1 sample")
  tab.click("Phase")
  for (hertz, degrees) in read_curve(tab) {
    expect degrees.is_near(if hertz < 7999.0 { -360.0 * hertz / 16_000.0 } else { 180.0 }, 0.05)
  }

  tab.click("Group delay")
  expect read_curve(tab).all(((_, time)) => time.is_near(0.0625, 0.001))
}

test "the pitches are labeled where they fall" {
  tab = open_with("rate 10 kHz")
  expect tab.texts(css(".pitch-tick span")) == ["50", "100", "200", "500", "1k", "2k", "5k"]
  (graph, tick) =
    (tab.bounding_box(css(".graph")), tab.bounding_box(css(".pitch-tick", text: "500")))
  expect tick.x.is_near(graph.x + graph.width / 2.0, 1.0)
}

test "equal and opposite branches are silent" {
  tab = open_with(
    "split > a: highpass 1k > delay 1 ms > b: delay 16 samples > invert > highpass 1k > join"
  )
  expect tab.texts(css(".remark")) == ["Silence. Nothing comes through here."]
}

test "a comb that's too fine to draw says so" {
  tab = open_with("split > a: delay 1000 ms > b: join")
  expect tab.texts(css(".remark")) == ["Above 383 Hz, the ripple is too fine to draw."]
}

test "the levels are labeled where they fall" {
  tab = open_with("invert")
  expect tab.texts(css(".level-tick span")).map(label => number_in(label))
    == [10.0, 0.0, -10.0, -20.0, -30.0, -40.0]
  (graph, zero) =
    (tab.bounding_box(css(".graph")), tab.bounding_box(css(".level-tick", text: "0 dB")))
  expect zero.y.is_near(graph.y + graph.height / 5.0, 1.0)
}

// Reads a height on the page as a level, against the labels at the side.
fn level_at_height(tab: BrowserTab, y: F64) -> F64 {
  ticks = tab.texts(css(".level-tick span")).map(label => number_in(label))
  graph = tab.bounding_box(css(".graph"))
  ticks[0] + (ticks[ticks.size - 1] - ticks[0]) * (y - graph.y) / graph.height
}

test "each target is a box, with a mark at the output's level wherever the cursor is" {
  tab = open_with("tolerance 4 dB > target 8k 31 dB > target 500 -45 dB\ngain -9 dB\ngain 12 dB")
  if each(false, true) { tab.press("up") }
  graph = tab.bounding_box(css(".graph"))
  (boxes, marks) = (tab.bounding_boxes(css(".box")), tab.bounding_boxes(css(".mark")))
  expect boxes.size == 2 and marks.size == 2
  for i, (low, high, wanted) in [(445.4, 561.2, -45.0), (7127.2, 8000.0, 31.0)] {
    box = boxes[i]
    for (x, hertz) in [(box.x, low), (box.x + box.width, high)] {
      expect x.is_near(graph.x + graph.width * (hertz / 50.0).ln() / 160.0.ln(), 0.5)
    }

    expect graph.y < box.y and box.y + box.height < graph.y + graph.height
    expect level_at_height(tab, box.y).is_near(wanted + 4.0, 0.2)
    expect level_at_height(tab, box.y + box.height).is_near(wanted - 4.0, 0.2)
    expect level_at_height(tab, marks[i].y + marks[i].height / 2.0).is_near(3.0, 0.2)
  }

  expect tab.texts(css(".box-key"))
    == ["Boxes are targets. Marks are the output's levels: ▼ too weak ▲ too strong"]
  tab.click("Phase")
  expect tab.count(css(".box")) == 0 and tab.count(css(".box-key")) == 0
}

test "each standing has a sign of its own" {
  targets = "target 100 3 dB > target 150 20 dB > target 200 -20 dB > target 8k 3 dB"
  tab = open_with("split > a: delay 10000 ms > b: join > {targets}")
  expect tab.texts(css(".target")) == ["●", "▼", "▲", "?"] and tab.count(css(".mark")) == 3
}

test "a level that's off the scale is marked at the plot's edge, clear of its box" {
  tab = open_with("{each("mute", "highpass 7k lr4")} > target 1k -50 dB")
  (graph, box) = (tab.bounding_box(css(".graph")), tab.bounding_box(css(".box")))
  mark = tab.bounding_box(css(".mark.off-scale"))
  expect (mark.y + mark.height / 2.0).is_near(graph.y + graph.height, 0.5)
  expect box.y + box.height < mark.y and tab.texts(css(".target")) == ["▼"]
}
