import ./building { nanoseconds }

test "a delay goes to the nearest sample" {
  expect nanoseconds(1_000_000).as_delay(16_000) == 16
  expect nanoseconds(1_000_000).as_delay(44_100) == 44
  expect nanoseconds(7_000_000).as_delay(44_100) == 309
  expect Length.samples(7).as_delay(44_100) == 7
}

test "half a sample rounds up" {
  expect nanoseconds(31_250).as_delay(16_000) == 1
  expect nanoseconds(31_249).as_delay(16_000) == 0
}

test "a budget never rounds up" {
  expect nanoseconds(7_000_000).as_budget(44_100) == 308
  expect nanoseconds(10_000_000).as_budget(44_100) == 441
}

expect nanoseconds(62_500).is_whole_samples(16_000)
expect not nanoseconds(1_000_000).is_whole_samples(44_100)
expect milliseconds(72, 16_000) == 4.5
expect half_rate(11_025) == 5512.5
