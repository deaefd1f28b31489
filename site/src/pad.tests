import test_tabs { css, open_tab, wait }
import ./steps { heading, open_with, write }

with test_tabs

test "a sketch is still there after a reload" {
  tab = open_with("gain 3 dB")
  tab.reload()
  expect tab.value("Sketch") == "gain 3 dB" and tab.texts(css(".block")) == ["gain +3 dB"]
}

test "so is one with a mistake, and nothing is drawn for it" {
  tab = open_with("lowpass 99 kHz")
  tab.reload()
  expect tab.value("Sketch") == "lowpass 99 kHz"
  expect tab.is_visible("There's nothing to draw until the sketch's mistakes are mended.")
}

test "typing and sliding are undone in turn" {
  tab = open_with("gain 3 dB")
  wait(1s)
  tab.type("gain in dB", "90")
  tab.type("gain in dB", "100")
  tab.press("ctrl+z")
  expect tab.value("Sketch") == "gain 3 dB" and tab.value("gain in dB") == "86"
  tab.click("Undo")
  expect tab.value("Sketch") == first_sketch and tab.is_disabled("Undo")
  tab.click("Redo")
  tab.press_in("Sketch", "ctrl+shift+z")
  expect tab.value("Sketch") == "gain 10 dB" and tab.is_disabled("Redo")
}

test "undoing puts the cursor back where the change was" {
  tab = open_with("mute\ninvert")
  wait(1s)
  tab.press("up")
  tab.press("backspace")
  tab.press("ctrl+z")
  expect heading(tab) == "Response after the mute"
  tab.press("#")
  expect tab.value("Sketch") == "mute#\ninvert"
}

test "two tabs share the sketch, and one can't undo the other's work" {
  first = open_with("mute")
  second = open_tab("/")
  write(second, "invert")
  expect first.value("Sketch") == "invert" and first.is_disabled("Undo")
  write(first, "gain 1 dB")
  wait(2s)
  expect first.value("Sketch") == "gain 1 dB" and second.value("Sketch") == "gain 1 dB"
}
