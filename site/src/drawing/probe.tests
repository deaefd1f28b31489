import ../notation/cursor { output_of }
import ../notation/reading { sketch_of }

fn readings(text: Str, aspect: Aspect, hertz: F64) -> List<Text> {
  sketch = sketch_of(text)
  traces_at(sketch, output_of(sketch)).map(it => "{it.name} {it.reading(aspect, it.feed(hertz))}")
}

test "a join shows each branch, with what came before the split" {
  text = "gain 10 dB > split > a: delay 1 ms > b: join"
  expect readings(text, :level, 250.0) == ["a +10 dB", "b +10 dB", "sum +13 dB"]
  expect readings(text, :phase, 250.0) == ["a −90°", "b 0°", "sum −45°"]
  expect readings(text, :group_delay, 250.0) == ["a 1 ms", "b 0 ms", "sum 0.5 ms"]
  expect readings(text, :phase, 500.0) == ["a +180°", "b 0°", "sum silent"]
}

expect readings("gain 1 dB > gain 2 dB", :level, 99.0) == ["before +1 dB", "here +3 dB"]
expect readings("", :level, 99.0) == ["here 0 dB"]
expect readings("gain 120 dB\n".repeat(60), :level, 99.0)[1] == "here too strong"

// Far below its corner, a Butterworth lowpass of order 2 holds sound back by √2 / (2π × 100 Hz).
expect readings("lowpass 100", :group_delay, 1.0)[1] == "here 2.25 ms"

test "silence begins at −240 dB" {
  expect readings("gain -120 dB > gain -119.9 dB > gain -0.2 dB", :level, 99.0)
    == ["before −239.9 dB", "here silent"]
}

test "an aid of five bands and its leak have different colors" {
  sketch = sketch_of("split > aid: split > a: b: c: d: e: join > leak: join")
  traces = traces_at(sketch, output_of(sketch))
  expect traces[0].tint != traces[1].tint
}
