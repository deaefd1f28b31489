import random
import ../signal/timing { Rate }
import ./reading { sketch_of }
import ./sketch { read_sketch }
import ./stops { Range, stops_for }

test "every stop of every slider gives a sketch that's accepted, with the slider at that stop" {
  rate: Rate = each(8000, 11_025, 192_000)
  phrase = each(
    "peak 500q2 3dB",
    "gain x2",
    "delay 1ms",
    "budget 3 samples",
    "lowpass 1k lr4",
    "allpass 1k order 1",
    "target 500 3 dB > target 102 0 dB > target 2.06k 0 dB > target 1k 6 dB",
    "target 100 3 dB > target 100.0001 0 dB",
    "peak 1 Hz -70.25 dB q 100",
    "gain 2.02x",
    "tolerance 3 dB",
    "lowpass edge > let edge 500",
    "let edge 500>peak edge 3dB q2",
  )
  text: Text = "rate {rate} # é\n{phrase}"
  command = command_at(text, text.size) else panic("there's no command")
  for slot, amount in command.amounts {
    stops = stops_for(command.word, amount, sketch_of(text))
    for i in 0..=stops.last_index() {
      (changed, cursor) = slid(text, text.size, slot, stops.at(i)) else panic("it didn't slide")
      expect read_sketch(changed) is :accepted(_)
      expect stops.index_near(command_at(changed, cursor)?.amounts.get(slot)?.number else -99.0)
        == i
    }
  }
}

// A phrase with a gap for its last number, the least and the most that this may be, and the
// decimals that it may have.
const allowed_numbers = [
  ("lowpass _", 1.0, 5512.5, 3),
  ("notch a > let a _", 1.0, 5512.5, 3),
  ("target 3 dB _ Hz", 100.0, 5512.5, 3),
  ("target 1k _ dB", -120.0, 120.0, 3),
  ("gain _ dB", -120.0, 120.0, 1),
  ("gain _x", -1e6, 1e6, 2),
  ("delay _ ms", 0.0, 10_000.0, 6),
  ("budget _ samples", 0.0, 1_920_000.0, 0),
  ("peak 1k 3 dB q _", 0.1, 100.0, 3),
  ("tolerance _ dB", 0.1, 40.0, 2),
  ("allpass 1k order _", 1.0, 8.0, 0),
]

// A 24th of an octave or an eighth of one, with room for rounding to three digits, or else a set
// size.
fn longest_step(measure: Measure, number: F64) -> F64 {
  match measure {
    :hertz => 0.04 * number
    :quality => 0.1 * number
    :decibels => 0.5
    :factor => 0.02
    :milliseconds => 0.125
    :samples | :order => 1.0
    :crossover => 2.0
  }
}

test "a slider reaches any number that can be typed, in its usual steps and with no mistake" (
  seed: u32,
) {
  var rng = random.new(seed)
  for (phrase, least, most, places) in allowed_numbers {
    reach = (most - least) * rng.float().powi(1 + rng.below(8))
    typed = [least, most, least + reach, most - reach][rng.below(4)].round_to(places)
    text: Text = "rate 11025 > {phrase.replace("_", figures.plain(typed, 6))}"
    command = command_at(text, text.size) else panic("there's no command")
    slot = command.amounts.keys()[command.amounts.size - 1]
    amount = command.needed(slot)
    stops = stops_for(command.word, amount, sketch_of(text))
    (here, last) = (stops.index_near(typed), stops.last_index())
    expect stops.at(0) <= typed <= stops.at(last)
    for i in [0, max(here - 1, 0), here, min(here + 1, last), rng.below(last), last] {
      number = stops.at(i)
      if i < last {
        expect 0.0 < stops.at(i + 1) - number <= longest_step(amount.measure, number) + 1e-6
      }

      (changed, cursor) = slid(text, text.size, slot, number) else panic("it didn't slide")
      expect read_sketch(changed) is :accepted(_)
      expect command_at(changed, cursor)?.amounts.get(slot)?.number.is_near(number, 1e-9) == true
    }
  }
}

test "a number within the usual range leaves that range as it is" {
  (text, range, last_index) = each(
    ("lowpass 1234", Range(19.7, 8000.0), 208),
    ("notch 19.7", Range(19.7, 8000.0), 208),
    ("gain 3.3 dB", Range(-40.0, 60.0), 200),
    ("gain -2x", Range(-2.0, 2.0), 200),
    ("delay 4 ms", Range(0.0, 15.0), 120),
    ("delay 4 samples", Range(0.0, 240.0), 240),
    ("notch q 3 1k", Range(0.177, 32.0), 60),
  )
  command = command_at(text, text.size) else panic("there's no command")
  stops = stops_for(command.word, command.amounts.values()[0], sketch_of(text))
  expect stops.range() == range and stops.last_index() == last_index
}

test "wherever the cursor is on a filter, it stays there while the filter's let changes length" {
  (above, below) = each(("let a 1k # é\n", ""), ("let a 1000.000000 Hz>", ""), ("", "let a 1k"))
  filter = "  notch a q 2  # é\n\n"
  for offset in [3, 9, 13, 14, filter.size - 1] {
    text: Text = "{above}{filter}{below}"
    (changed, cursor) = slid(text, above.size + offset, :size, 2500.0) else panic("it didn't slide")
    expect changed == text.replace("1k", "2.5 kHz").replace("1000.000000 Hz", "2.5 kHz")
    expect changed[cursor..].starts_with(filter[offset..])
    expect command_at(changed, cursor)?.word == :notch
  }
}
