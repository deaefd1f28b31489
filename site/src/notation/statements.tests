import ../signal/building { nanoseconds }
import ../signal/filter { Tuning }
import ./phrases { phrases }
import ./pitches { pitches_in }
import ./words { Word }

fn said(text: Str) -> Statement {
  all = phrases(text)
  read_statement(all[0], Context { rate: 16_000, pitches: pitches_in(all) })
}

fn tuning(text: Str) -> Tuning? {
  if said(text) is :block(:filter(tuned), _) { tuned.tuning } else { none }
}

fn complaint(text: Str) -> Text {
  _ = said(text) catch problem { return problem.message }
  ""
}

test "each word's example reads, and a filter has the shape that it names" (word: Word) {
  expect complaint(word.example) == ""
  if tuning(word.example) is some(found) { expect found.shape.name == word.name }
}

test "amounts reach their places" {
  expect said("Rate 44.1k") == :rate(44_100)
  expect said("budget 6.1 ms") == :budget(nanoseconds(6_100_000))
  expect said(each("target 2.5k -3 dB", "TARGET -3dB 2500Hz", "target 2500 -3 dB"))
    == :target(Target { hertz: 2500.0, decibels: -3.0 })
  expect said("tolerance 2.5 dB") == :tolerance(2.5)
  expect said(each("let edge 1.5 kHz", "LET Edge 1500", "let\tedge\t1.5k"))
    == :pitch("edge", 1500.0)
  expect said("gain -6 dB") == :block(:gain(-6.0), none)
  expect said("gain -1x") == :block(:scale(-1.0), none)
  expect said("delay 0.1 ms") == :block(:delay(2, nanoseconds(100_000)), none)
  expect said("delay 3 samples") == :block(:delay(3, :samples(3)), none)
  expect tuning("peak q 2 9 dB 3 kHz")
    == Tuning { shape: :peak, hertz: 3000.0, slope: :quality(2.0), decibels: 9.0 }
  expect tuning("lowpass 500 lr6")?.slope == :linkwitz_riley(3)
  expect tuning("highpass 500 order 5")?.slope == :butterworth(5)
}

type Nanoseconds = Int where 0 <= it <= 10_000_000_000

fn expect_read_exactly(time: Nanoseconds) {
  expect said("budget {time / 1_000_000}.{(time % 1_000_000).zero_pad(6)} ms")
    == :budget(nanoseconds(time))
}

test "each microsecond up to 20 ms is read exactly, and so are the extremes" {
  for microseconds in 0..=20_000 { expect_read_exactly(1000 * microseconds) }
  for time in [1, 9_999_999_999, 10_000_000_000] { expect_read_exactly(time) }
}

test "any whole number of nanoseconds is read exactly" (time: Nanoseconds) {
  expect_read_exactly(time)
}

test "a finer time is read exactly or refused, and never rounded" {
  expect said("budget 0.{"0".repeat(23)}7 ms") == :budget(:time(7))
  expect complaint("budget 0.{"0".repeat(24)}7 ms") == "A time has at most 24 decimals."
  expect complaint("budget 10000.{"0".repeat(23)}1 ms").starts_with("A budget is at most")
}

test "a time may have a sign, or digits on just one side of its point" {
  expect said("budget {each("+2", "2.", "002.00")} ms") == :budget(nanoseconds(2_000_000))
  expect said("budget {each(".5", "+.5")} ms") == :budget(nanoseconds(500_000))
  expect said("budget {each("0", "-0", "-.0")} ms") == :budget(nanoseconds(0))
}

test "a filter may be tuned up to half the rate, and no further" {
  expect complaint("notch 8 kHz") == ""
  expect complaint("notch 8001")
    == "Refused: 8.001 kHz is beyond 8 kHz, which is half the sample rate."
  expect complaint("notch 8000.0001")
    == "Refused: 8000.0001 Hz is beyond 8 kHz, which is half the sample rate."
  expect complaint("notch -5 Hz") == "A filter is tuned to 1 Hz or more."
}

test "the two pitches in a refusal read back as the typed one and the limit" (rate: Rate) {
  hertz = F64(rate) / 2.0 + 10.0.powi(each(-10..=4))
  _ = read_statement(phrases("notch {hertz}")[0], Context { rate, pitches: Map() }) catch problem {
    words = problem.message.replace(",", "").split(' ').list().map(word => Text(word))
    for (at, wanted) in [(1, hertz), (5, F64(rate) / 2.0)] {
      expect "{words[at]}e{if words[at + 1] == "kHz" { 3 } else { 0 }}".to_float() == wanted
    }

    return
  }

  panic("it wasn't refused")
}

test "a mistake gets a sentence that helps" {
  expect complaint("lowsh") == "“lowsh” isn't in the notation. Try “lowshelf 500 Hz -6 dB”."
  expect complaint("dealy 2 ms") == "“dealy” isn't in the notation. Try “delay 2 ms”."
  expect complaint("vent") == "“vent” isn't in the notation. A branch's name ends in a colon."
  expect complaint("leak") == "“leak” isn't in the notation. A branch's name ends in a colon."
  expect complaint("delay 5") == "5 needs a unit that fits. Try “delay 2 ms”."
  expect complaint("peak 1k") == "This peak is unfinished. Try “peak 2.7 kHz 12 dB q 2”."
  expect complaint("notch 1k order 3") == "“notch” takes no order. Try “notch 3 kHz q 8”."
  expect complaint("lowpass 1k q 2 lr4") == "This lowpass already has its q."
  expect complaint(":") == "Put the branch's name before the colon."
}

test "amounts are kept in range" {
  expect complaint("delay 1.5 samples") == "Samples come in whole numbers."
  expect complaint("delay -1 ms") == "A delay can't be negative."
  expect complaint("budget {"9".repeat(30)} {each("ms", "samples")}")
    .starts_with("A budget is at most")
  expect complaint(each("rate 7999", "rate 16000.5")).starts_with("The rate is a whole number")
  expect complaint("gain 121 dB") == "A gain is from -120 dB to 120 dB."
  expect complaint("gain 1000001x") == "A factor is at most a million."
  expect complaint("lowpass 1k q 0") == "A q is from 0.1 to 100."
  expect complaint("lowpass 1k order 9") == "An order is a whole number from 1 to 8."
  expect complaint("lowpass 1k lr3") == "A Linkwitz-Riley filter is lr2, lr4, lr6 or lr8."
}

test "each range includes its ends, and nothing past them" {
  (phrase, inside, outside) = each(
    ("rate _", "8000 192000", "7999 192001 8000.5"),
    ("gain _ dB", "-120 120", "-120.01 120.01"),
    ("peak 1k _ dB", "-120 120", "-120.01 120.01"),
    ("gain _x", "-1000000 1000000", "-1000001 1000001"),
    ("delay _ ms", "0 10000", "-0.000001 10000.000001"),
    ("budget _ samples", "0 1920000", "-1 1920001 0.5"),
    ("lowpass _", "1 8000", "0.999 8000.001"),
    ("let edge _", "1 8000", "0.999 8000.001 -5"),
    ("target _ Hz 0 dB", "100 8000", "99.999 8000.001"),
    ("target 1k _ dB", "-120 120", "-120.01 120.01"),
    ("tolerance _ dB", "0.1 40", "0.099 40.01 -3"),
    ("lowpass 1k q _", "0.1 100", "0.099 100.01"),
    ("lowpass 1k order _", "1 8", "0 9 2.5"),
    ("lowpass 1k lr_", "2 8", "0 10 7 4.5"),
  )
  for number in inside.split(' ') { expect said(phrase.replace("_", number)) succeeds }
  for number in outside.split(' ') { expect complaint(phrase.replace("_", number)) != "" }
}
