// Text from a document has spaces that aren't plain ones, and the page itself prints minus signs.
import test_tabs { css }
import ./notation/reading { hidden_block, problems }
import ./steps { levels_at, open_with, write }

test "a pasted space doesn't hide a late route" with test_tabs {
  space = each("\u{a0}", "\u{202f}", "\u{2009}")
  tab = open_with("budget 2 ms\nsplit\naid: delay{space}4 ms leak:\njoin")
  expect tab.texts(css(".problems li")) == ["Line 3 {hidden_block}"]
  write(tab, "budget 2 ms\nsplit\naid: delay{space}4 ms > leak:\njoin")
  expect tab.texts(css(".verdict")) == ["1 route is over the budget of 2 ms (32 samples): aid"]
  expect tab.texts(css("tbody tr"))[0] == "aid 64 4 ms 32 samples over"
}

test "nor any other block, and nor does a minus sign" {
  line = each("a: invert\u{a0}b:", "a:\u{a0}delay 4 ms b:", "a: gain−6 dB b:", "split−band aid:")
  expect problems("split\n{line}\njoin") == ["2: {hidden_block}"]
}

test "a minus sign makes no arrow, and a character of no width isn't a space" {
  expect problems("gain 3 dB −> invert") == ["1: “-” can't be read here. Try “gain 12 dB”."]
  expect problems("delay\u{200b}4 ms")
    == ["1: “delay\u{200b}” isn't in the notation. Try “delay 2 ms”."]
}

test "pasted text is read, and a slider leaves the rest of it as it was typed" with test_tabs {
  above = "~~delay 4~ms\nlet edge~750~Hz\nlowpass~edge\n".replace("~", "\u{a0}")
  tab = open_with("{above}gain −6\u{a0}dB")
  expect tab.texts(css(".problems li")) == []
  expect tab.texts(css("tbody tr")) == ["direct 64 4 ms none"]
  expect levels_at(tab, 750, only: ".main") == ["−9 dB"]
  tab.press_in("gain in dB", "right")
  expect tab.value("Sketch") == "{above}gain -5.5 dB"
}
