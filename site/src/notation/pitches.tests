import ../examples { Example }
import ../signal/chain { Effect }
import ../signal/filter { Shape }
import ../signal/response { Tone, response }
import ./reading { crossover, gain_for, problems, sketch_of }
import ./words { Word }

const bad_name = "1: A pitch's name is one to 20 letters from a to z. Try “let edge 750 Hz”."

test "a let needn't be used, and adds no block wherever it stands" {
  expect sketch_of("let spare 500").stages == []
  expect sketch_of("let a 1k > split > let b 2k > low: let c 3k > mute > join").stages
    == sketch_of("split > low: mute > join").stages
}

test "a mistake in a let is refused at its line" {
  (text, problem) = each(
    ("let edge 1k\nlet EDGE 2k", "2: There's already a pitch named “edge”."),
    ("let edge 1k\nlet edge 1k", "2: There's already a pitch named “edge”."),
    ("let", "1: This let is unfinished. Try “let edge 750 Hz”."),
    ("let edge", "1: This let is unfinished. Try “let edge 750 Hz”."),
    ("let edge 6 dB", "1: “let” takes no gain in dB. Try “let edge 750 Hz”."),
    ("let edge 1k q 2", "1: “let” takes no q. Try “let edge 750 Hz”."),
    ("let edge 1k 2k", "1: This let already has its frequency."),
    ("let edge = 1k", "1: “=” can't be read here. Try “let edge 750 Hz”."),
    ("let a 1k\nlet b a", "2: “a” can't be read here. Try “let edge 750 Hz”."),
    ("let edge 9k", "1: Refused: 9 kHz is beyond 8 kHz, which is half the sample rate."),
  )
  expect problems(text) == [problem]
}

test "a pitch's name is one to 20 letters" {
  for name in ["a", "Z", "a".repeat(20), "lowpas", "inf", "nan", "e"] {
    expect problems("let {name} 500") == []
  }

  for name in ["", "f1", "1f", "low-mid", "low_mid", "é", "a".repeat(21)] {
    expect problems("let {name} 500") == [bad_name]
  }

  expect problems(each("let f1", "let f1k")) == [bad_name]
}

test "a pitch's name isn't a word or a unit of the notation" {
  units = ["hz", "khz", "k", "db", "x", "ms", "sample", "samples", "q", "order", "lr"]
  for name in Word.all.map(word => word.name) + units {
    expect problems("let {name.upper_ascii()} 500")
      == ["1: “{name}” is part of the notation, so it can't name a pitch."]
  }
}

fn effects(text: Str) -> List<Effect> {
  sketch_of(text).stages
    .filter_map(stage => if stage is :block(it) { some(it.effect) } else { none })
}

test "any filter takes a name in place of its pitch, with the let above it or below" (
  shape: Shape,
) {
  rest: Text = "q 2 {gain_for(shape, -6.0)}"
  name = each("edge", "EDGE", "inf")
  filter: Text = "{shape.name} {name} {rest}"
  definition: Text = "let {name.lower_ascii()} 8.05 kHz"
  text: Text = each("{definition}\n{filter}", "{filter}\n{definition}")
  expect effects("rate 32k > let other 2k\n{text}")
    == effects("rate 32k > {shape.name} 8.05 kHz {rest}")
}

test "a pitch's name goes straight after a filter's word, and nowhere else" {
  (line, problem) = each(
    ("lowpass edge", "No pitch is named “edge”. Add a line such as “let edge 750 Hz”."),
    ("lowpass a kHz", "“khz” can't be read here. Try “lowpass 1 kHz”."),
    ("lowpass lr4 a", "“a” can't be read here. Try “lowpass 1 kHz”."),
    ("lowpass a a", "“a” can't be read here. Try “lowpass 1 kHz”."),
    ("lowpass a 2 kHz", "This lowpass already has its frequency."),
    ("lowpass a 500", "500 needs a unit that fits. Try “lowpass 1 kHz”."),
    ("target a 3 dB", "“a” can't be read here. Try “target 2 kHz 22 dB”."),
    ("delay a", "“a” can't be read here. Try “delay 2 ms”."),
    ("rate a", "“a” can't be read here. Try “rate 16 kHz”."),
  )
  expect problems("let a 1k\n{line}") == ["2: {problem}"]
}

test "a unit after a filter's word still isn't a name" {
  expect effects("lowpass lr4 1k > notch q 2 1k > allpass order 1 1k")
    == effects("lowpass 1k lr4 > notch 1k q 2 > allpass 1k order 1")
}

test "a name can't tune a filter beyond half the rate, wherever that's typed" {
  expect problems("notch edge\nlet edge 24 kHz\nrate 48k") == []
  expect problems("notch edge\nlet edge 4.001 kHz\nrate 8k")
    == ["2: Refused: 4.001 kHz is beyond 4 kHz, which is half the sample rate."]
}

test "a mistake in a let is blamed once, and not on the filters that use it" {
  definition: Text = "let edge {each("", "6 dB", "9 kHz", "0")}"
  alone = problems("\n{definition}")
  expect alone.size == 1 and problems("lowpass edge\n{definition}\nhighpass edge") == alone
}

test "a let has a filter's limits, and isn't blamed for a mistake in the rate" {
  expect problems("let edge 0.5 Hz\nlowpass edge") == ["1: A filter is tuned to 1 Hz or more."]
  expect problems("rate 48\nlet top 30k\nlowpass top\ntarget 20k 0 dB")
    == ["1: The rate is a whole number of hertz, from 8 kHz to 192 kHz."]
}

fn expect_flat(text: Str) {
  sketch = sketch_of(text)
  for hertz in 10..sketch.rate / 2 by 10 {
    level = response(sketch.stages, Tone { hertz: F64(hertz), rate: sketch.rate }).decibels()
    expect level.is_near(0.0, 1e-9)
  }
}

test "a named crossover is flat at every pitch, wherever it's tuned" {
  expect_flat(crossover.replace("1 kHz", each("1 kHz", "2 kHz")))
}

test "the three-band example is flat at every pitch, with its gains at 0 dB" {
  var text = Example.three_bands.source.replace("700 Hz", each("700 Hz", "500 Hz", "1 kHz"))
  for gain in [3, 14, 25] { text = text.replace("gain {gain} dB", "gain 0 dB") }
  expect_flat(text)
}
