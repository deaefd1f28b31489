import test_tabs { css, open_tab }
import ../notation/sketch { read_sketch }

expect read_sketch(each(sample, crossover_sample)) is :accepted(_)

test "the guide lists every word, and explains refused names, named pitches and targets"
    with test_tabs {
  tab = open_tab("/")
  tab.click("Guide")
  expect tab.count(css("dialog dt")) == Word.all.size
  expect tab.has_text(css("dialog"), "its first word is one of the words above and it has a digit")
  expect tab.has_text(css("dialog"), "its first word is split, join, invert or mute")
  expect tab.has_text(css("dialog"), "as in “lowpass edge leak:”")
  expect tab.has_text(css("dialog"), "a comma or a semicolon counts as a space")
  expect tab.has_text(css("dialog"), "write the name straight after each filter's word")
  expect tab.has_text(css("dialog"), "a target is judged by its band")
  tab.click("Close")
  expect tab.count(css("dialog dt")) == 0
}
