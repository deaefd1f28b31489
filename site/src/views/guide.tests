import test_tabs { css, open_tab }
import ../notation/sketch { read_sketch }

expect read_sketch(sample) is :accepted(_)

test "the guide lists every word" with test_tabs {
  tab = open_tab("/")
  tab.click("Guide")
  expect tab.count(css("dialog dt")) == Word.all.size
  tab.click("Close")
  expect tab.count(css("dialog dt")) == 0
}
