import ../signal/filter { Shape }
import ../signal/routes { find_routes }
import ./sketch { Sketch, read_sketch }

// For tests whose text has no mistakes.
pub fn sketch_of(text: Str) -> Sketch {
  match read_sketch(text) {
    :accepted(found) => found
    :refused(problems) => panic("the sketch was refused at line {problems[0].span.line}")
  }
}

pub fn problems(text: Str) -> List<Text> {
  :refused(found) = read_sketch(text) else return []
  found.map(problem => "{problem.span.line}: {problem.message}")
}

// Each route's name and its delay in samples.
pub fn routes_in(text: Str) -> List<Text> {
  sketch = sketch_of(text)
  find_routes(sketch.stages, sketch.rate, none).all.map(route => "{route.name()} {route.samples}")
}

// Only these shapes take a gain, and they have to have one.
pub fn needs_gain(shape: Shape) -> Bool { shape is :peak | :lowshelf | :highshelf }

// The gain to type for a filter, which is nothing if it takes none.
pub fn gain_for(shape: Shape, decibels: F64) -> Text {
  if needs_gain(shape) { "{decibels} dB" } else { "" }
}

pub const crossover = "let edge 1 kHz\nsplit\nlow: lowpass edge lr4\nhigh: highpass edge lr4\njoin"

// A real aid, with a prescription that it misses.
pub const six_bands = """
  rate 32 kHz
  budget 6 ms
  target 250 2 dB > target 500 8 dB
  target 1k 16 dB > target 2k 22 dB
  target 4k 27 dB > target 8k 25 dB
  split
    aid:
      highpass 100 Hz order 1 # mic
      delay 0.9 ms # ADC
      split
        b250: lowpass 375 lr4 > gain 2 dB
        b500: highpass 375 lr4 > lowpass 750 lr4 > gain 8 dB
        b1k: highpass 750 lr4 > lowpass 1.5k lr4 > gain 16 dB
        b2k: highpass 1.5k lr4 > lowpass 3k lr4 > gain 22 dB
        b4k: highpass 3k lr4 > lowpass 6k lr4 > gain 27 dB
        b8k: highpass 6k lr4 > gain 25 dB
      join
      delay 128 samples # block
      delay 0.6 ms # DAC
      peak 2.7k 6 dB q 2 # receiver
      highpass 500 # vent loss
    leak: lowpass 900 > gain -2 dB
  join
  """
