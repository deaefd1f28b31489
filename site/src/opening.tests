import test_tabs { css, open_tab }
import ./steps { heading, open_with, write }

with test_tabs

test "each example opens at its output, with no question asked" {
  tab = open_tab("/")
  for example in Example.all {
    tab.click("Examples")
    tab.click(example.title)
    expect tab.value("Sketch") == example.source
    expect heading(tab)
      == if example == :blank { "Response at the input" } else { "Response at the output" }
  }
}

test "someone's own sketch is replaced only if they agree, and can be brought back" {
  tab = open_with("gain 3 dB")
  for answer in ["Cancel", "Replace"] {
    expect tab.value("Sketch") == "gain 3 dB"
    tab.click("Examples")
    tab.click("The simplest comb")
    tab.click(answer)
  }

  expect tab.value("Sketch") == Example.comb.source
  tab.click("Undo")
  expect tab.value("Sketch") == "gain 3 dB"
}

test "a link carries the sketch to another browser, where a reload keeps later changes" {
  tab = open_with("gain 3 dB > mute # 耳?>>>")
  tab.click("Copy link")
  link = tab.copied() else ""
  friend = open_tab("/#{link.cut('#').1 else ""}", browser: "friend")
  expect friend.value("Sketch") == "gain 3 dB > mute # 耳?>>>"
  write(friend, "invert")
  friend.reload()
  expect friend.value("Sketch") == "invert" and friend.count(css("dialog")) == 0
}

test "a link asks before it replaces a saved sketch" {
  tab = open_with("gain 3 dB")
  tab.close()
  linked = open_tab("/#sketch={codec.base64_url("mute")}")
  expect linked.is_visible("Replace your sketch?")
  linked.click("Cancel")
  expect linked.value("Sketch") == "gain 3 dB"
}

test "the question warns that another tab can end the chance to undo" {
  first = open_with("gain 3 dB")
  linked = open_tab("/#sketch={codec.base64_url("mute")}")
  expect linked.has_text(css("dialog"), "until you leave this tab or edit in another")
  linked.click("Replace")
  expect not linked.is_disabled("Undo")
  write(first, "invert")
  expect linked.is_disabled("Undo")
}

test "the cursor finds its block in a linked sketch that has carriage returns" {
  tab = open_tab("/#sketch={codec.base64_url("mute{"\r\n".repeat(9)}invert\r\ngain 1 dB")}")
  tab.press_in("Sketch", "ctrl+end")
  tab.press("up")
  expect heading(tab) == "Response after the invert"
}

test "a damaged link changes nothing" {
  tab = open_tab("/#sketch=***")
  expect tab.is_visible("That link is damaged, so its sketch can't be opened.")
  expect tab.value("Sketch") == Example.open_fit.source
}
