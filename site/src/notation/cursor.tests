import ./phrases { sample }

fn touched(before_cursor: Str) -> Int? {
  span_at(phrases(sample).map(it => it.span), sample, before_cursor.size)
}

test "the cursor touches the phrase that it's in or has just passed" {
  expect touched(each("", "# é")) is none
  expect touched(each("# é\n", "# é\n  low band:")) == 0
  expect touched(each("# é\n  low band: ", "# é\n  low band: gain 1 dB >")) == 1
  expect touched(sample[..sample.size - 5]) == 3
  expect touched(sample) == 4
}

test "the cursor can reach each point, even with no spaces between them" {
  spans = phrases("a:mute").map(it => it.span)
  expect span_at(spans, "a:mute", 0) is none
  expect span_at(spans, "a:mute", 2) == 0 and span_at(spans, "a:mute", 3) == 1
}

expect command_at("split > aid:", 12) is none
expect command_at("lowpass 1 parsec", 3) is none
