fn read_all(text: Str, starts_in_hertz: Bool = false) -> List<(Measure, F64)> {
  amounts(tokens(phrases.phrases(text)[0]), starts_in_hertz).map(it => (it.measure, it.number))
}

test "units are read in any case, with or without a space" {
  expect read_all(each("1.5 kHz", "1.5k", "1500HZ")) == [(:hertz, 1500.0)]
  expect read_all("-6 dB Q .7 lr4") == [(:decibels, -6.0), (:quality, 0.7), (:crossover, 4.0)]
  expect read_all(each("x0.5", "0.5 x")) == [(:factor, 0.5)]
  expect read_all("2ms 1 sample") == [(:milliseconds, 2.0), (:samples, 1.0)]
}

expect read_all("8.05 kHz") == [(:hertz, 8050.0)]

test "only a frequency that comes first may go without a unit" {
  expect read_all("900 q 2", starts_in_hertz: true) == [(:hertz, 900.0), (:quality, 2.0)]
  expect read_all("900 6", starts_in_hertz: true) fails Problem {
    message: "6 needs a unit that fits.",
    ..,
  }

  expect read_all("5 s") fails Problem { message: "5 needs a unit that fits.", .. }
}

expect read_all("1.2.3 ms") fails Problem { message: "“1.2.3” can't be read here.", .. }
