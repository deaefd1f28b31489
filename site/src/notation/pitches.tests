import ./reading { problems, sketch_of }
import ./words { Word }

const bad_name = "1: A pitch's name is one to 20 letters from a to z. Try “let edge 750 Hz”."

test "a let needn't be used, and adds no block wherever it stands" {
  expect sketch_of("let spare 500").stages == []
  expect sketch_of("let a 1k > split > let b 2k > low: let c 3k > mute > join").stages
    == sketch_of("split > low: mute > join").stages
}

test "a mistake in a let is refused at its line" {
  (text, problem) = each(
    ("let edge 1k\nlet EDGE 2k", "2: There's already a pitch named “edge”."),
    ("let edge 1k\nlet edge 1k", "2: There's already a pitch named “edge”."),
    ("let", "1: This let is unfinished. Try “let edge 750 Hz”."),
    ("let edge", "1: This let is unfinished. Try “let edge 750 Hz”."),
    ("let edge 6 dB", "1: “let” takes no gain in dB. Try “let edge 750 Hz”."),
    ("let edge 1k q 2", "1: “let” takes no q. Try “let edge 750 Hz”."),
    ("let edge 1k 2k", "1: This let already has its frequency."),
    ("let edge = 1k", "1: “=” can't be read here. Try “let edge 750 Hz”."),
    ("let a 1k\nlet b a", "2: “a” can't be read here. Try “let edge 750 Hz”."),
    ("let edge 9k", "1: Refused: 9 kHz is beyond 8 kHz, which is half the sample rate."),
  )
  expect problems(text) == [problem]
}

test "a name is one to 20 letters" {
  for name in ["a", "Z", "a".repeat(20), "lowpas", "inf", "nan", "e"] {
    expect problems("let {name} 500") == []
  }

  for name in ["", "f1", "1f", "low-mid", "low_mid", "é", "a".repeat(21)] {
    expect problems("let {name} 500") == [bad_name]
  }

  expect problems(each("let f1", "let f1k")) == [bad_name]
}

test "it isn't a word or a unit of the notation" {
  units = ["hz", "khz", "k", "db", "x", "ms", "sample", "samples", "q", "order", "lr"]
  for name in Word.all.map(word => word.name) + units {
    expect problems("let {name.upper_ascii()} 500")
      == ["1: “{name}” is part of the notation, so it can't name a pitch."]
  }
}
