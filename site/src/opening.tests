import codec
import test_tabs { BrowserTab, css, open_tab }
import ./steps { heading, open_with, write }

with test_tabs

const damage_notice = "That link is damaged, so its sketch can't be opened."

// What follows the "#" of a link to the tab's sketch.
fn copy_fragment(tab: BrowserTab) -> Text {
  tab.click("Copy link")
  link = tab.copied() else panic("nothing was copied")
  link.cut('#').1 else panic("the link has no fragment")
}

test "each example opens at its output, with no question asked" {
  tab = open_tab("/")
  for example in Example.all {
    tab.click("Examples")
    tab.click(example.title)
    expect tab.value("Sketch") == example.source
    expect heading(tab)
      == if example == :blank { "Response at the input" } else { "Response at the output" }
  }
}

test "someone's own sketch is replaced only if they agree, and can be brought back" {
  tab = open_with("gain 3 dB")
  for answer in ["Cancel", "Replace"] {
    expect tab.value("Sketch") == "gain 3 dB"
    tab.click("Examples")
    tab.click("The simplest comb")
    tab.click(answer)
  }

  expect tab.value("Sketch") == Example.comb.source
  tab.click("Undo")
  expect tab.value("Sketch") == "gain 3 dB"
}

test "a link carries the sketch to another browser, where a reload keeps later changes" {
  tab = open_with("gain 3 dB > mute # 耳?>>>")
  friend = open_tab("/#{copy_fragment(tab)}", browser: "friend")
  expect friend.value("Sketch") == "gain 3 dB > mute # 耳?>>>"
  write(friend, "invert")
  friend.reload()
  expect friend.value("Sketch") == "invert" and friend.count(css("dialog")) == 0
}

test "a link asks before it replaces a saved sketch" {
  tab = open_with("gain 3 dB")
  tab.close()
  linked = open_tab("/#sketch={codec.base64_url("mute")}")
  expect linked.is_visible("Replace your sketch?")
  linked.click("Cancel")
  expect linked.value("Sketch") == "gain 3 dB"
}

test "the question before a sketch is replaced warns that a reload ends that tab's chance to undo" {
  first = open_with("gain 3 dB")
  linked = open_tab("/#sketch={codec.base64_url("mute")}")
  expect linked.has_text(
    css("dialog"),
    "in any tab that shows it now, until that tab is closed or reloaded",
  )
  linked.click("Replace")
  expect not linked.is_disabled("Undo")
  linked.reload()
  expect linked.is_disabled("Undo") and first.is_enabled("Undo")
}

test "a sketch that a link replaced in another tab is one Undo away" {
  first = open_with("gain 3 dB")
  linked = open_tab("/#{fragment_for("mute")}")
  linked.click("Replace")
  expect first.value("Sketch") == "mute" and first.is_enabled("Undo")
  first.click("Undo")
  expect first.value("Sketch") == "gain 3 dB" and linked.value("Sketch") == "gain 3 dB"
}

test "the tab that replaced a sketch can bring it back after an edit in another" {
  first = open_with("gain 3 dB")
  linked = open_tab("/#{fragment_for("mute")}")
  linked.click("Replace")
  first.type("Sketch", "invert")
  for (button, text) in [
    ("Undo", "mute"), ("Undo", "gain 3 dB"), ("Redo", "mute"), ("Redo", "invert"),
  ] {
    expect linked.is_enabled(button)
    linked.click(button)
    expect first.value("Sketch") == text and linked.value("Sketch") == text
  }
}

test "the cursor finds its block in a linked sketch that has carriage returns" {
  tab = open_tab("/#sketch={codec.base64_url("mute{"\r\n".repeat(9)}invert\r\ngain 1 dB")}")
  tab.press_in("Sketch", "ctrl+end")
  tab.press("up")
  expect heading(tab) == "Response after the invert"
}

test "a damaged link changes nothing" {
  tab = open_tab("/#sketch=***")
  expect tab.is_visible(damage_notice)
  expect tab.value("Sketch") == Example.open_fit.source
}

test "a link that has lost its last delay is damaged, and leaves the sketch and its history alone" {
  text = "budget 6 ms\ndelay 4 ms\ngain 20 dB\ndelay 3 ms"
  fragment = copy_fragment(open_with(text))
  friend = open_tab("/#{fragment}", browser: "friend")
  expect friend.value("Sketch") == text
  expect friend.texts(css(".routes tbody tr")) == ["direct 64 + 48 = 112 7 ms 16 samples over"]
  write(friend, "gain 3 dB")
  friend.visit("/#{fragment[..fragment.size - 13]}")
  expect friend.is_visible(damage_notice) and friend.count(css("dialog")) == 0
  expect friend.value("Sketch") == "gain 3 dB"
  friend.click("Undo")
  expect friend.value("Sketch") == text
}

test "a link from before they were checked still opens" {
  (fragment, text) = each(("sketch=bXV0ZQ", "mute"), ("sketch=", ""))
  expect open_tab("/#{fragment}").value("Sketch") == text
}

test "a link is damaged by a character that means something in an address" {
  tab = open_with("gain 3 dB > mute")
  fragment = copy_fragment(tab)
  write(tab, "invert")
  at = fragment.size - 4
  tab.visit("/#{fragment[..at]}{each("%", "#", "?", " ", "é")}{fragment[at + 1..]}")
  expect tab.is_visible(damage_notice) and tab.count(css("dialog")) == 0
  expect tab.value("Sketch") == "invert"
}
