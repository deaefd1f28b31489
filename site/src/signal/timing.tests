test "a delay goes to the nearest sample" {
  expect Length.time(1_000_000).as_delay(16_000) == 16
  expect Length.time(1_000_000).as_delay(44_100) == 44
  expect Length.time(7_000_000).as_delay(44_100) == 309
  expect Length.samples(7).as_delay(44_100) == 7
}

test "half a sample rounds up" {
  expect Length.time(31_250).as_delay(16_000) == 1
  expect Length.time(31_249).as_delay(16_000) == 0
}

test "a budget never rounds up" {
  expect Length.time(7_000_000).as_budget(44_100) == 308
  expect Length.time(10_000_000).as_budget(44_100) == 441
}

expect Length.time(62_500).is_whole_samples(16_000)
expect not Length.time(1_000_000).is_whole_samples(44_100)
expect milliseconds(72, 16_000) == 4.5
expect half_rate(11_025) == 5512.5
