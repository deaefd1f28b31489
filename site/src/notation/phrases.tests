pub const sample = "# é\n  low band: gain 1 dB > invert -> mute # off: really\n\njoin"

test "a line is cut at names and arrows" {
  found = phrases(sample)
  expect found.map(it => it.text) == ["low band", "gain 1 dB", "invert", "mute", "join"]
  expect found.map(it => it.is_branch_name) == [true, false, false, false, false]
  expect found.map(it => it.caption) == ["", "", "", "off: really", ""]
  expect found.map(it => it.span.line) == [2, 2, 2, 2, 4]
}

test "a span leads back to its phrase" (text: Text) {
  for phrase in phrases(text) {
    expect with_padded_spaces(text[phrase.span.start..phrase.span.end]).starts_with(phrase.text)
  }
}
