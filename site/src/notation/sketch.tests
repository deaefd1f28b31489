import random
import ../examples { Example }
import ../signal/filter { Shape }
import ../signal/routes { find_routes }
import ./reading { gain_for, problems, routes_in, sketch_of }

test "every example reads" (example: Example) { expect problems(example.source) == [] }

expect routes_in("") == ["direct 0"]

test "splits nest, on one line or on many" {
  text = "delay 1 ms > split > a: split > x: delay 2 samples > y: join > delay 5 samples > b: join"
  expect routes_in(each(text, text.replace(" > ", "\r\n"))) == ["a › x 23", "a › y 21", "b 16"]
}

test "the rate governs the lines above it" {
  expect routes_in("lowpass 20k > delay 1 ms\nrate 48k") == ["direct 48"]
  expect problems("split > a: lowpass 5k > join\nrate 8k")
    == ["1: Refused: 5 kHz is beyond 4 kHz, which is half the sample rate."]
}

test "any filter may reach half the typed rate and no further, wherever that's typed" {
  (shape, rate) = (each(Shape.all), each(8000, 11_025, 48_000, 192_000))
  for (excess, refusals) in [(0.0, 0), (0.001, 1)] {
    for place in 0..=5 {
      var lines: List<Text> = ["split > rate:", "split > a: b:", "", "join", "join"]
      lines[2] = "{shape.name} {F64(rate) / 2.0 + excess} Hz {gain_for(shape, 3.0)}"
      lines.insert(place, "RATE {rate}")
      found = problems(lines.join("\n"))
      expect found.size == refusals and found.all(it => it.ends_with("half the sample rate."))
    }
  }
}

test "with no rate typed, a filter may reach 8 kHz" {
  expect sketch_of("lowpass 8 kHz # rate 48k").rate == 16_000
  expect problems("lowpass 8001 # rate 48k").size == 1
}

test "every mistake is reported, in order" {
  expect problems("join\nlow:\nsplit\nmute\na:\na:\nrate 8k > rate 8k\nbudget 1ms > budget 1ms")
    == [
      "1: There's no split for this join to close.",
      "2: A branch belongs between a “split” and its “join”.",
      "3: This split needs a “join”.",
      "4: Begin a branch first, with a name such as “aid:”.",
      "6: This split already has a branch with that name.",
      "7: A sketch has just one rate.",
      "8: A sketch has just one budget.",
    ]
}

test "one mistake is blamed once" {
  expect problems("rate 48\nlowpass 12k").size == 1
  expect problems("split\nsplit\na:\njoin\njoin")
    == ["2: Begin a branch first, with a name such as “aid:”."]
  expect problems("split\njoin") == ["2: A split needs a branch before its join, such as “aid:”."]
}

test "targets are kept by rising pitch, wherever they stand" {
  text = "target 4k 1 dB > split > target 500 2 dB > a: tolerance 3 dB > target 1k 3 dB > join"
  wanted = sketch_of(text).prescription
  expect wanted.targets.map(it => (it.hertz, it.decibels))
    == [(500.0, 2.0), (1000.0, 3.0), (4000.0, 1.0)]
  expect wanted.tolerance() == 3.0 and sketch_of("").prescription.tolerance() == 5.0
  expect routes_in(text) == ["a 0"]
}

test "a mistake in a prescription is refused at its line" {
  (text, problem) = each(
    (
      "target 8000.1 Hz 0 dB",
      "1: Refused: 8.0001 kHz is beyond 8 kHz, which is half the sample rate.",
    ),
    ("target 99 Hz 0 dB", "1: A target is at 100 Hz or more."),
    ("target 1 kHz", "1: This target is unfinished. Try “target 2 kHz 22 dB”."),
    ("target 1k 3 dB q 2", "1: “target” takes no q. Try “target 2 kHz 22 dB”."),
    ("target 1k 3 dB\ntarget 1000 Hz 3 dB", "2: There's already a target at this pitch."),
    ("target 1.001k 3 dB\ntarget 1001 4 dB", "2: There's already a target at this pitch."),
    ("tolerance 0 dB", "1: A tolerance is from 0.1 dB to 40 dB."),
    ("tolerance 3", "1: 3 needs a unit that fits. Try “tolerance 3 dB”."),
    ("tolerance 3 dB\ntolerance 3 dB", "2: A sketch has just one tolerance."),
  )
  expect problems(text) == [problem]
}

test "a sketch has up to 32 targets" {
  lines: List<Text> = List.filled_by(33, i => "target {4000 - 100 * i} 0 dB\n")
  expect sketch_of(lines[..32].join("")).prescription.targets.size == 32
  expect problems(lines.join("")) == ["33: A sketch has at most 32 targets."]
}

test "a target may reach half the rate, wherever that's typed" {
  expect problems("target 16 kHz 0 dB\nrate 32 kHz") == []
  expect problems("lowpass 7 kHz\ntarget 8 kHz 0 dB\nrate 12 kHz") == [
    "1: Refused: 7 kHz is beyond 6 kHz, which is half the sample rate.",
    "2: Refused: 8 kHz is beyond 6 kHz, which is half the sample rate.",
  ]
}

test "a sketch that's too large is refused, and not cut short" {
  expect routes_in("split > a: b: join\n".repeat(10)).size == 1024
  expect problems("split > a: b: join\n".repeat(11))
    == ["11: There are too many routes to list. The most is 1024."]
  expect routes_in("delay 1 sample\n".repeat(400)) == ["direct 400"]
  expect problems("mute\n".repeat(401)) == ["401: A sketch has at most 400 parts."]
  expect problems("let a 1k\n" + "notch a\n".repeat(400))
    == ["401: A sketch has at most 400 parts."]
  expect problems("split > a:\n".repeat(13) + "join\n".repeat(13))
    == ["13: Splits go at most 12 deep."]
}

test "a sketch whose routes' names would take too long to draw is refused" {
  text: Text = "split > {"a".repeat(5000)}: {"b".repeat(5000)}: join\n"
  expect problems(text) == []
  expect problems(text.repeat(10))
    == ["10: The routes' names are too long to list. Shorten the branches' names."]
}

test "an accepted sketch's routes have at most a megabyte of names, and short names always fit" (
  seed: u32,
) {
  var rng = random.new(seed)
  name = ["a", "”", "耳"][rng.below(3)].repeat(2.pow(rng.below(11)))
  (pairs, singles) = (rng.below(11), rng.below(10))
  inside =
    "split > {name}1: {name}2: join\n".repeat(pairs) + "split > {name}: join\n".repeat(singles)
  match read_sketch("split > {name}: {inside} join") {
    :accepted(found) =>
      expect find_routes(found.stages, found.rate, none).all.sum(it => it.name().size) <= 1_000_000
    :refused(_) => expect name.size > 16
  }
}

const pieces = [
  "split\n", "join\n", "a:", "b:", ":", "delay ", "lowpass ", "rate ", "9", "-", ".", "k", "ms",
  " q ", "target 1k ", "tolerance ", "let ", "a ", "dB", "é", "#", ">", "\n",
]

test "any jumble of the notation is read or refused, with spans that are in the text" (
  picks: List<u8>,
) {
  text = picks.map(pick => pieces[Int(pick) % pieces.size]).join("")
  spans = match read_sketch(text) {
    :accepted(sketch) => sketch.spans
    :refused(found) => found.map(problem => problem.span)
  }

  for span in spans { expect not text[span.start..span.end].is_blank() }
}

// The time that so many half samples take, by long division, cut off after `places` decimals.
fn time_of(halves: Int, rate: Rate, places: Int) -> Text {
  var text: Text = "{500 * halves / rate}.", rest = 500 * halves % rate
  for _ in 0..places {
    text.add("{10 * rest / rate}")
    rest = 10 * rest % rate
  }

  text
}

test "a time counts as the samples that it's typed as, however near it is to a turning point" (
  rate: Rate,
  count: u16,
  places: u8,
) {
  // A delay turns from `count` to one more at half a sample, and a budget at a whole one.
  for (word, halves) in [("delay", 2 * Int(count) + 1), ("budget", 2 * Int(count) + 2)] {
    turning_point = time_of(halves, rate, 40)
    for last in 0..10 {
      // With four decimals or more, it's within a sample of the turning point.
      typed: Text = "{time_of(halves, rate, 3 + Int(places) % 21)}{last}"
      samples = Int(count) + Int(typed.pad_end(turning_point.size, fill: '0') >= turning_point)
      text: Text = "rate {rate} > {word} {typed} ms"
      if word == "delay" {
        expect routes_in(text) == ["direct {samples}"]
      } else {
        expect sketch_of(text).budget?.as_budget(rate) == samples
      }
    }
  }
}
