// The rule that a forgotten ">" never hides a block in a branch's name.
import test_tabs { css }
import ../model { cut_before_branch_names }
import ../signal/chain { blocks_in }
import ../signal/filter { Shape }
import ../signal/phasor { silent_level }
import ../signal/response { Tone, response }
import ../steps { open_with, write }
import ./reading { problems, routes_in, sketch_of }
import ./sketch { read_sketch }

const hidden_block = "This name begins like a block. A “>” or a line break may be missing, or else the branch needs another name."

test "a name that begins like a block is the only mistake on its line" {
  line = each(
    "aid: lowpass 9 kHz leak:",
    "a: INVERT b:",
    "a: gain6dB b:",
    "a: split low:",
    "delay 4 ms:",
    "notch2: gain 3 dB",
    "split-band aid:",
    "aid: target 1k 6 dB leak:",
    "tolerance 2:",
    "aid: let edge 1k leak:",
  )
  expect problems("split\n{line}\njoin") == ["2: {hidden_block}"]
}

test "no phrase can pass for the start of a name, however it's spaced" (word: Word) {
  // A pitch's name has to be set off by spaces.
  for phrase in [Text(word.example), word.example.replace(" ", "").replace("edge", " edge ")] {
    for gap in [" ", "\t", "\r", "\u{c}"] {
      expect problems("{phrase}{gap}leak:") == ["1: {hidden_block}"]
    }
  }
}

test "a filter with a named pitch can't pass for the start of a branch's name" (shape: Shape) {
  for gap in [" ", "\t", "\r", " \u{c} "] {
    expect problems("split\nlow: {shape.name} Edge{gap}high:\njoin\nlet edge 1k")
      == ["2: {hidden_block}"]
  }
}

test "a name that hides no block may use the notation's words" {
  text = "split\ndelay path: delay 1 ms\nlowpass:\nband 2:\nhigh gain:\ninvert:\nmuted 2:\njoin"
  expect routes_in(text)
    == ["delay path 16", "lowpass 0", "band 2 0", "high gain 0", "invert 0", "muted 2 0"]
  expect routes_in("split\ntarget: gain 6 dB\njoin\ntarget 1k 6 dB") == ["target 0"]
  expect routes_in("split > split-band: mute : 2 ms delay: join")
    == ["split-band 0", "mute 0", "2 ms delay 0"]
}

test "a name that hides no filter may have a filter's word, a pitch's name or “let”" {
  expect problems("split > lowpass edge high: let it through: let: join") == []
  expect problems("let edge 1k > split > edge: notch edge: lowpass edgy band: gain edge up: join")
    == []
}

test "a comma or a semicolon can't stand in for a “>”" {
  crossover = "let edge 1k\nsplit\nlow: lowpass edge, high: highpass edge\njoin"
  expect problems(crossover) == ["3: {hidden_block}"]
  mended = sketch_of(crossover.replace(",", " >"))
  expect response(mended.stages, Tone { hertz: 1000.0, rate: 16_000 }).decibels() <= silent_level
  for line in [
    "a: invert, b:", "a: mute;b:", "a: delay, 4 ms b:", "a:, invert b:", "a: invert,,:",
  ] {
    expect problems("split\n{line}\njoin") == ["2: {hidden_block}"]
  }
}

const name_pieces = [",", ";", " ", "\u{a0}", "b", "耳", "-", ".", "2", "join"]

test "a comma or a semicolon hides no phrase, whatever the next branch is called" (
  picks: List<u8>,
) {
  drawn =
    picks[..min(picks.size, 4)].map(pick => name_pieces[Int(pick) % name_pieces.size]).join("")
  name = if drawn.is_blank() { "b" } else { drawn }
  named: List<Text> = Shape.all.map(shape => "{shape.name} pitch")
  for phrase in Word.all.map(word => Text(word.example)) + named {
    for mark in [",", ";", " , ", ";\u{2009}"] {
      expect problems("let pitch 1k > split\na: {phrase}{mark}{name}:\njoin")
        == ["2: {hidden_block}"]
    }
  }
}

test "a name that hides no block may have a comma or a semicolon" {
  expect routes_in("split\nlow, mid:\ndelay path, left:\nsplit-band:\njoin")
    == ["“low, mid” 0", "“delay path, left” 0", "split-band 0"]
  expect routes_in("let edge 1k > split > ,: ;;: a;b: mute,: notch edge;: join")
    == ["“,” 0", ";; 0", "a;b 0", "“mute,” 0", "notch edge; 0"]
}

test "two marks at the end of a name are another word, but other marks and misspellings pass" {
  expect problems("split\nmute,,:\njoin") == ["2: {hidden_block}"]
  text = "let edge 1k\nsplit\ninvert/leak:\ninvret leak:\nlowpass egde, leak:\njoin"
  expect routes_in(text) == ["invert/leak 0", "invret leak 0", "“lowpass egde, leak” 0"]
  expect blocks_in(sketch_of(text).stages) == []
}

test "neither a pasted space nor a minus sign hides a block" {
  line = each("a: invert\u{a0}b:", "a:\u{a0}delay 4 ms b:", "a: gain−6 dB b:", "split−band aid:")
  expect problems("split\n{line}\njoin") == ["2: {hidden_block}"]
}

test "wherever only spaces or marks part a phrase from the next branch's name, it's refused" (
  seed: u32,
) {
  for (head, tail) in cut_before_branch_names(seed) {
    line = head.lines().size
    for gap in [" ", "\t", "  \t ", ",", ", ", ";", " ; "] {
      text: Text = "{head}{gap}{tail}"
      for typed in [text, text.upper_ascii()] {
        // A name needs nothing after it, since its colon ends it.
        if head.ends_with(":") {
          expect read_sketch(typed) is :accepted(_)
        } else {
          expect read_sketch(typed) is :refused(found)
            and found.filter(it => it.message.contains("“>”")).map(it => it.span.line) == [line]
        }
      }
    }
  }
}

test "a forgotten arrow is a mistake, and doesn't hide a late route" with test_tabs {
  tab = open_with("budget 3 ms\nsplit\naid: delay 4 ms leak: lowpass 1 kHz\njoin")
  expect tab.texts(css(".problems li")) == ["Line 3 {hidden_block}"]
  expect tab.texts(css(".out-of-date")) == ["Out of date until line 3 is mended."]
  write(tab, "budget 3 ms\nsplit\naid: delay 4 ms > leak: lowpass 1 kHz\njoin")
  expect tab.texts(css(".routes tbody tr"))
    == ["aid 64 4 ms 16 samples over", "leak 0 0 ms 48 to spare"]
  expect tab.texts(css(".verdict")) == ["1 route is over the budget of 3 ms (48 samples): aid"]
}

test "a pasted space doesn't hide a late route" with test_tabs {
  space = each("\u{a0}", "\u{202f}", "\u{2009}")
  tab = open_with("budget 2 ms\nsplit\naid: delay{space}4 ms leak:\njoin")
  expect tab.texts(css(".problems li")) == ["Line 3 {hidden_block}"]
  write(tab, "budget 2 ms\nsplit\naid: delay{space}4 ms > leak:\njoin")
  expect tab.texts(css(".verdict")) == ["1 route is over the budget of 2 ms (32 samples): aid"]
  expect tab.texts(css("tbody tr"))[0] == "aid 64 4 ms 32 samples over"
}
