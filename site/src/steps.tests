// Steps that many page tests take.
import test_tabs { BrowserTab, css, open_tab }

pub fn open_with(text: Str) -> BrowserTab {
  tab = open_tab("/")
  write(tab, text)
  tab
}

// Replaces the whole sketch in one edit, and leaves the cursor at its end.
pub fn write(tab: BrowserTab, text: Str) {
  tab.press_in("Sketch", "ctrl+a")
  tab.paste("Sketch", text)
}

pub fn heading(tab: BrowserTab) -> Text { tab.texts(css("#point")).join("") }
