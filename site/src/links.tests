test "wherever a link is cut, or loses a character, it's damaged" (text: Text) {
  whole = fragment_for(text)
  for at in 1..whole.size { expect read_fragment(whole[..at]) == :damaged }
  for at in 0..whole.size {
    expect read_fragment("{whole[..at]}{whole[at + 1..]}") == :damaged
  }
}

test "a link is damaged if any character is changed to any other" {
  // Base64 ends differently for each of three sizes, and its last character can have spare bits.
  whole = fragment_for(each("", "# a", "mute", "mute\n", "delay 4 ms > gain 20 dB # 耳?>>>"))
  for at in 0..whole.size {
    for other in u8(' ')..='~' {
      if other == whole[at] { continue }
      expect read_fragment("{whole[..at]}{Char(other)}{whole[at + 1..]}") == :damaged
    }
  }
}

test "a fragment that isn't a sketch's link is passed over" {
  expect read_fragment(each("", "source", "sketch", "part=1.2")) == :unrelated
}
