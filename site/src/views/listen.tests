import test_tabs { css, wait }
import ../steps { open_with, write }

type FakeSpeaker {}

FakeSpeaker is Speaker {
  fn repeat(self, _samples: [F64], _rate: Int) -> Speaker.repeat { :started }
  fn hush(self) -> Speaker.hush { :ok }
}

test "the sound follows the cursor until it's stopped" with test_tabs, Speaker = FakeSpeaker {} {
  tab = open_with("rate 8k\ngain 2x\nmute")
  tab.click("Listen")
  wait(1s)
  expect Speaker.repeat.calls[0].args.samples.all(sample => sample == 0.0)
  tab.press_in("Sketch", "up")
  wait(1s)
  expect Speaker.repeat.calls[1].args.samples == noise(8000).map(sample => 2.0 * sample)
  expect Speaker.repeat.calls[1].args.rate == 8000
  hushes = Speaker.hush.calls.size
  tab.click("Stop")
  write(tab, "invert")
  wait(1s)
  expect Speaker.hush.calls.size == hushes + 1 and Speaker.repeat.calls.size == 2
}

test "a sketch with enormous gain is turned down" with test_tabs, Speaker = FakeSpeaker {} {
  tab = open_with("rate 8k > gain 120 dB")
  tab.click("Listen")
  wait(1s)
  peak = Speaker.repeat.calls[0].args.samples.map(sample => sample.abs()).max() else 0.0
  expect peak.is_near(0.25, 1e-9)
}

test "a browser with no sound says so" with test_tabs, Speaker = FakeSpeaker {} {
  tab = open_with("invert")
  Speaker.repeat.answer_next(:no_sound)
  tab.click("Listen")
  wait(1s)
  expect tab.is_visible("This browser can't play sound.") and tab.is_visible("Listen")
}

test "the browser's own sound plays on through a change of rate" with test_tabs {
  tab = open_with("rate 8k")
  tab.click("Listen")
  wait(1s)
  write(tab, "rate 44.1k")
  wait(1s)
  tab.click("Stop")
  expect tab.count(css(".toast")) == 0 and tab.is_visible("Listen")
}
