const sample = "# é\n  low band: gain 1 dB > invert -> mute # off: really\n\njoin"

test "a line is cut at names and arrows" {
  found = phrases(sample)
  expect found.map(it => it.text) == ["low band", "gain 1 dB", "invert", "mute", "join"]
  expect found.map(it => it.is_branch_name) == [true, false, false, false, false]
  expect found.map(it => it.caption) == ["", "", "", "off: really", ""]
  expect found.map(it => it.span.line) == [2, 2, 2, 2, 4]
}

test "a span leads back to its phrase" (text: Text) {
  for phrase in phrases(text) {
    expect with_padded_spaces(text[phrase.span.start..phrase.span.end]).starts_with(phrase.text)
  }
}

fn touched(before_cursor: Str) -> Int? {
  span_at(phrases(sample).map(it => it.span), sample, before_cursor.size)
}

test "the cursor touches the phrase that it's in or has just passed" {
  expect touched(each("", "# é")) is none
  expect touched(each("# é\n", "# é\n  low band:")) == 0
  expect touched(each("# é\n  low band: ", "# é\n  low band: gain 1 dB >")) == 1
  expect touched(sample[..sample.size - 5]) == 3
  expect touched(sample) == 4
}

test "the cursor can reach each point, even with no spaces between them" {
  spans = phrases("a:mute").map(it => it.span)
  expect span_at(spans, "a:mute", 0) is none
  expect span_at(spans, "a:mute", 2) == 0 and span_at(spans, "a:mute", 3) == 1
}
