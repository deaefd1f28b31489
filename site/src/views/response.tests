import test_tabs { BrowserTab, css, wait }
import ../steps { choose_pitch, open_with, write }

with test_tabs

const comb = "split > aid: delay 1 ms > leak: gain 0.5x > join"

fn readings(tab: BrowserTab) -> List<Text> { tab.texts(css(".legend li")) }

test "the notches are listed, and choosing one shows the branches opposed" {
  tab = open_with(comb)
  expect tab.texts(css(".notches"))
    == ["8 notches: 500 Hz 1.5 kHz 2.5 kHz 3.5 kHz 4.5 kHz 5.5 kHz …"]
  expect tab.count(css(".notch")) == 8
  tab.click("2.5 kHz")
  expect tab.value("Pitch in hertz") == "2500"
  expect readings(tab) == ["aid 0 dB +180°", "leak −6 dB 0°", "sum −6 dB +180°"]
}

test "a typed pitch is read out, and a hand that lags points down" {
  tab = open_with(comb)
  choose_pitch(tab, 250)
  expect readings(tab) == ["aid 0 dB −90°", "leak −6 dB 0°", "sum +1 dB −63°"]
  expect tab.attribute(css(".hand.main line"), "x2") == "19.7"
  expect tab.attribute(css(".hand.main line"), "y2") == "39.4"
  tab.click("Group delay")
  expect readings(tab) == ["aid 0 dB 1 ms", "leak −6 dB 0 ms", "sum +1 dB 0.8 ms"]
}

test "the readings follow the cursor up through a nested split" {
  lines = [
    "gain 1 dB",
    "split > a: gain 2 dB",
    "b: gain 4 dB",
    "split > x: gain 8 dB",
    "y: gain 16 dB",
    "join",
    "join",
  ]
  tab = open_with(lines.join("\n"))
  for expected in [
    "sum +24.7", "sum +23.9", "here +21", "here +13", "here +5", "here +3", "here +1",
  ] {
    expect tab.texts(css(".legend .main")) == ["{expected} dB 0°"]
    tab.press("up")
    tab.press("end")
  }
}

test "the pointer picks a pitch, and is drawn to a notch" {
  tab = open_with("rate 10k > {comb}")
  width = tab.bounding_box(css(".graph")).width
  tab.point_at(css(".graph"), width * 0.25, 40.0)
  expect (tab.value("Pitch in hertz").to_float() else 0.0).is_near(158.1, 1.5)
  tab.point_at(css(".graph"), width * 0.505, 40.0)
  expect tab.value("Pitch in hertz") == "500"
}

test "the pitch stays on the axis, even when the rate falls" {
  tab = open_with("rate 48k")
  expect tab.texts(css(".notches")) == ["No notches in the plot"]
  choose_pitch(tab, -3)
  expect tab.value("Pitch in hertz") == "50"
  choose_pitch(tab, 20_000)
  write(tab, "rate 8k")
  expect tab.value("Pitch in hertz") == "4000"
}

test "a notch and the chosen pitch are marked where they fall" {
  tab = open_with("rate 10k > {comb}")
  tab.click("500 Hz")
  graph = tab.bounding_box(css(".graph"))
  for marker in [".notch", ".picked"] {
    box = tab.bounding_boxes(css(marker))[0]
    expect (box.x + box.width / 2.0).is_near(graph.x + graph.width / 2.0, 1.5)
  }
}

test "the keyboard reaches every notch, and not just those that are listed" {
  tab = open_with(comb)
  for (button, direction) in [("Next notch", 1), ("Previous notch", -1)] {
    for step in 1..=8 {
      tab.press_in(button, "enter")
      expect tab.value("Pitch in hertz") == "{500 + 1000 * (direction * step).floor_mod(8)}"
    }
  }
}

test "the keyboard reaches the dial's explanation" {
  tab = open_with(comb)
  tab.press_in("Pitch in hertz", "tab")
  wait(1s)
  expect tab.is_visible("A hand's length is its strength, and its angle is its phase")
}
