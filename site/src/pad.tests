import random
import test_tabs { BrowserTab, css, open_tab, wait }
import ./links { fragment_for }
import ./steps { heading, open_with, write }

with test_tabs

test "a sketch is still there after a reload" {
  tab = open_with("gain 3 dB")
  tab.reload()
  expect tab.value("Sketch") == "gain 3 dB" and tab.texts(css(".block")) == ["gain +3 dB"]
}

test "a sketch with a mistake is still there after a reload, and nothing is drawn for it" {
  tab = open_with("lowpass 99 kHz")
  tab.reload()
  expect tab.value("Sketch") == "lowpass 99 kHz"
  expect tab.is_visible("There's nothing to draw until the sketch's mistakes are mended.")
}

test "typing and sliding are undone in turn" {
  tab = open_with("gain 3 dB")
  wait(1s)
  tab.type("gain in dB", "90")
  tab.type("gain in dB", "100")
  tab.press("ctrl+z")
  expect tab.value("Sketch") == "gain 3 dB" and tab.value("gain in dB") == "86"
  tab.click("Undo")
  expect tab.value("Sketch") == first_sketch and tab.is_disabled("Undo")
  tab.click("Redo")
  tab.press_in("Sketch", "ctrl+shift+z")
  expect tab.value("Sketch") == "gain 10 dB" and tab.is_disabled("Redo")
}

test "undoing puts the cursor back where the change was" {
  tab = open_with("mute\ninvert")
  wait(1s)
  tab.press("up")
  tab.press("backspace")
  tab.press("ctrl+z")
  expect heading(tab) == "Response after the mute"
  tab.press("#")
  expect tab.value("Sketch") == "mute#\ninvert"
}

test "two tabs share the sketch, and each one's typing is a step of its own" {
  first = open_with("mute")
  second = open_tab("/")
  write(second, "invert")
  expect first.value("Sketch") == "invert"
  write(first, "gain 1 dB")
  wait(2s)
  expect first.value("Sketch") == "gain 1 dB" and second.value("Sketch") == "gain 1 dB"
  for earlier in ["invert", "mute", first_sketch] {
    first.click("Undo")
    expect first.value("Sketch") == earlier and second.value("Sketch") == earlier
  }
}

test "a long burst is one step in a hidden tab too, and a pause begins the next" {
  first = open_with("mute #")
  second = open_tab("/")
  first.hide()
  second.press_in("Sketch", "ctrl+end")
  for (key, gap) in [("a", 400ms), ("b", 400ms), ("c", 400ms), ("d", 1s), ("e", 400ms), ("f", 0s)] {
    second.press(key)
    wait(gap)
  }

  first.show()
  for earlier in ["mute #abcd", "mute #"] {
    first.click("Undo")
    expect first.value("Sketch") == earlier
  }
}

// A plain model of one tab's history: each text that it can reach, and which of them it shows.
type Trail { texts: List<Text>, at: Int = 0 }

fn Trail.show(edit self, text: Str, is_same_burst: Bool) {
  if not is_same_burst or @at == 0 { @at += 1 }
  @texts = @texts[..@at] + [text]
}

type Move = type_over | slide | open_link | undo | redo | pause | reload

// `typist` is the tab whose burst of typing or sliding is going on.
type Session { tabs: List<BrowserTab>, trails: List<Trail>, typist: Int? = none }

// Makes a move both on the page and in the model. Any new text is a gain of so many decibels.
fn Session.make(edit self, move: Move, active: Int, decibels: Int) {
  tab = @tabs[active]
  var wanted: Text = "gain {decibels} dB"
  match move {
    :type_over => write(tab, wanted)
    :slide => tab.type("gain in dB", "{80 + 2 * decibels}")
    :open_link => {
      tab.visit("/#{fragment_for(wanted)}")
      tab.click("Replace")
    }
    :undo | :redo => {
      edit trail = @trails[active]
      (button, to) = if move == :undo { ("Undo", trail.at - 1) } else { ("Redo", trail.at + 1) }
      expect tab.is_enabled(button) == (0 <= to < trail.texts.size)
      wanted = trail.texts.get(to) else return
      trail.at = to
      tab.click(button)
    }
    :pause => {
      wait(1s)
      @typist = none
      return
    }
    :reload => {
      tab.reload()
      @trails[active] = Trail { texts: [@trails[active].texts[@trails[active].at]] }
      if @typist == active { @typist = none }
      return
    }
  }

  is_typing = move is :type_over | :slide
  for i in 0..@tabs.size {
    if i == active and move is :undo | :redo { continue }
    @trails[i].show(wanted, is_typing and @typist == active)
  }

  @typist = if is_typing { active } else { none }
  for other in @tabs { expect other.value("Sketch") == wanted }
}

test "whatever three tabs do, each can undo every step since it was loaded" {
  set_time_limit(120s)
  var rng = random.new(each(1, 2, 3))
  open_with("gain 0 dB").close()
  var session = Session {
    tabs: [open_tab("/"), open_tab("/"), open_tab("/")],
    trails: List.filled(3, Trail { texts: ["gain 0 dB"] }),
  }

  var moves: List<Move> = [:reload], active = 0
  for _ in 0..3 {
    moves.extend([:type_over, :type_over, :slide, :slide, :open_link, :undo, :undo, :redo, :pause])
  }

  rng.shuffle(edit moves)
  for i, move in moves {
    if rng.chance(0.4) { active = rng.below(3) }
    session.make(move, active, i + 1)
  }

  active = rng.below(3)
  for _ in 0..=session.trails[active].at { session.make(:undo, active, 0) }
}
