// Text from a document has spaces that aren't plain ones, and the page itself prints minus signs.
import test_tabs { css }
import ./notation/reading { problems }
import ./steps { levels_at, open_with }

test "a minus sign makes no arrow, and a character of no width isn't a space" {
  expect problems("gain 3 dB −> invert") == ["1: “-” can't be read here. Try “gain 12 dB”."]
  expect problems("delay\u{200b}4 ms")
    == ["1: “delay\u{200b}” isn't in the notation. Try “delay 2 ms”."]
}

test "pasted text is read, and a slider leaves the rest of it as it was typed" with test_tabs {
  above = "~~delay 4~ms\nlet edge~750~Hz\nlowpass~edge\n".replace("~", "\u{a0}")
  tab = open_with("{above}gain −6\u{a0}dB")
  expect tab.texts(css(".problems li")) == []
  expect tab.texts(css("tbody tr")) == ["direct 64 4 ms none"]
  expect levels_at(tab, 750, only: ".main") == ["−9 dB"]
  tab.press_in("gain in dB", "right")
  expect tab.value("Sketch") == "{above}gain -5.5 dB"
}
