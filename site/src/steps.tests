// Steps that many page tests take.
import test_tabs { BrowserTab, css, open_tab }

pub fn open_with(text: Str) -> BrowserTab {
  tab = open_tab("/")
  write(tab, text)
  tab
}

// Replaces the whole sketch in one edit, and leaves the cursor at its end.
pub fn write(tab: BrowserTab, text: Str) {
  tab.press_in("Sketch", "ctrl+a")
  tab.paste("Sketch", text)
}

pub fn heading(tab: BrowserTab) -> Text { tab.texts(css("#point")).join("") }

pub fn choose_pitch(tab: BrowserTab, hertz: Int) {
  tab.type("Pitch in hertz", "{hertz}")
  tab.press("enter")
}

// What the dial reads at a pitch, for every signal or just for the rows that `only` selects.
pub fn levels_at(tab: BrowserTab, hertz: Int, only: Str = "li") -> List<Text> {
  choose_pitch(tab, hertz)
  tab.texts(css(".legend {only} > :nth-child(2)"))
}
