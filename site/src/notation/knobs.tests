import ./reading { sketch_of }
import ./sketch { read_sketch }

test "every stop of every knob gives a sketch that's accepted, with the knob at that stop" {
  rate: Rate = each(8000, 11_025, 192_000)
  phrase = each(
    "peak 500q2 3dB",
    "gain x2",
    "delay 1ms",
    "budget 3 samples",
    "lowpass 1k lr4",
    "allpass 1k order 1",
    "target 500 3 dB > target 102 0 dB > target 2.06k 0 dB > target 1k 6 dB",
    "tolerance 3 dB",
    "lowpass edge > let edge 500",
    "let edge 500>peak edge 3dB q2",
  )
  text: Text = "rate {rate} # é\n{phrase}"
  command = command_at(text, text.size) else panic("there's no command")
  for slot, amount in command.amounts {
    numbers = stops(command.word, amount, sketch_of(text))
    for i, number in numbers {
      (changed, cursor) = slid(text, text.size, slot, number) else panic("it didn't slide")
      expect read_sketch(changed) is :accepted(_)
      expect nearest_stop(
        numbers,
        command_at(changed, cursor)?.amounts.get(slot)?.number else -99.0,
      ) == i
    }
  }
}

expect command_at("split > aid:", 12) is none
expect command_at("lowpass 1 parsec", 3) is none

test "wherever the cursor is on a filter, it stays there while the filter's let changes length" {
  (above, below) = each(("let a 1k # é\n", ""), ("let a 1000.000000 Hz>", ""), ("", "let a 1k"))
  filter = "  notch a q 2  # é\n\n"
  for offset in [3, 9, 13, 14, filter.size - 1] {
    text: Text = "{above}{filter}{below}"
    (changed, cursor) = slid(text, above.size + offset, :size, 2500.0) else panic("it didn't slide")
    expect changed == text.replace("1k", "2.5 kHz").replace("1000.000000 Hz", "2.5 kHz")
    expect changed[cursor..].starts_with(filter[offset..])
    expect command_at(changed, cursor)?.word == :notch
  }
}
