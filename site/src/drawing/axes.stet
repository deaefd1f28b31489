// The plot's two scales. A position is a percentage, from the left or from the top.
import ../notation/sketch { Sketch }
import ../signal/chain { tunings_in }
import ../signal/timing { half_rate }

pub data PitchAxis { lowest: F64, highest: F64 }

// It starts at 50 Hz, unless a filter needs more room below it.
pub fn pitch_axis(sketch: Sketch) -> PitchAxis {
  lowest = min(tunings_in(sketch.stages).map(it => it.hertz).min() else 100.0, 100.0) / 2.0
  PitchAxis { lowest, highest: half_rate(sketch.rate) }
}

pub fn PitchAxis.position(self, hertz: F64) -> F64 {
  100.0 * (hertz / @lowest).ln() / (@highest / @lowest).ln()
}

pub fn PitchAxis.hertz_at(self, position: F64) -> F64 {
  @lowest * (@highest / @lowest).pow(position / 100.0)
}

pub fn PitchAxis.ticks(self) -> List<F64> {
  round_numbers().filter(hertz => hertz >= @lowest and @position(hertz) < 92.0) + [@highest]
}

pub data ValueAxis { bottom: F64, top: F64, step: F64 }

// An axis of round numbers that covers a range in about six steps.
pub fn axis_over(low: F64, high: F64) -> ValueAxis {
  step = round_numbers().first_where(size => size * 7.0 >= high - low) else high - low
  ValueAxis { bottom: (low / step).floor() * step, top: (high / step).ceil() * step, step }
}

pub fn ValueAxis.position(self, value: F64) -> F64 { 100.0 * (@top - value) / (@top - @bottom) }

pub fn ValueAxis.ticks(self) -> List<F64> {
  steps = ((@top - @bottom) / @step).round().to_int_clamped(0, 10)
  List.filled_by(steps + 1, i => @top - F64(i) * @step)
}

// 0.1, 0.2, 0.5, 1, 2, 5 and so on.
fn round_numbers() -> List<F64> {
  List.filled_by(21, i => [1.0, 2.0, 5.0][i % 3] * 10.0.powi(i / 3 - 1))
}

expect axis_over(-24.0, 19.0).ticks() == [20.0, 10.0, 0.0, -10.0, -20.0, -30.0]

expect PitchAxis { lowest: 500.0, highest: 12_000.0 }.ticks()
  == [500.0, 1000.0, 2000.0, 5000.0, 12_000.0]
