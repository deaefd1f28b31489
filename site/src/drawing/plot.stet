// Turns the traces at a point into curves on a pair of axes.
import ../figures
import ../notation/sketch { Point, Sketch }
import ../signal/sweep { Notch, delay_range, notches, pitches }
import ./axes { PitchAxis, ValueAxis, axis_over, pitch_axis }
import ./probe { Aspect, Trace, Value, traces_at }

// `path` is SVG's path data, in a box of 100 by 100.
pub data Curve { trace: Trace, path: Text }

pub data Plot {
  across: PitchAxis,
  up: ValueAxis,
  curves: List<Curve>,
  notches: List<Notch>,
  // The curves end at this pitch, which is short of the axis's end if they get too fine to draw.
  reach: F64,
  is_silent: Bool,
  is_too_strong: Bool,
}

pub fn plot_at(sketch: Sketch, point: Point, aspect: Aspect) -> Plot {
  stages = sketch.path_to(point)
  across = pitch_axis(sketch)

  // A delay that every route shares turns the phase, but makes no ripple.
  (least, most) = delay_range(stages)
  sweep =
    pitches(stages, sketch.rate, across.lowest, if aspect == :phase { most } else { most - least })
  traces = traces_at(sketch, point)
  values = traces.map(trace => sweep.map(hertz => trace.value(aspect, hertz)))
  main = values[values.size - 1]
  up = axis_for(aspect, values)
  positions = sweep.map(hertz => across.position(hertz))
  Plot {
    across,
    up,
    curves: List.filled_by(traces.size, i => Curve {
      trace: traces[i],
      path: path_of(positions, values[i], aspect, up),
    }),
    notches: notches(stages, sketch.rate, sweep),
    reach: sweep[sweep.size - 1],
    is_silent: main.all(value => value is :silent),
    is_too_strong: main.any(value => value is :too_strong),
  }
}

fn axis_for(aspect: Aspect, traces: [List<Value>]) -> ValueAxis {
  main = sorted_numbers(traces[traces.size - 1])
  match aspect {
    :phase => ValueAxis { bottom: -180.0, top: 180.0, step: 90.0 }
    :level => {
      strongest = traces.filter_map(values => sorted_numbers(values).max()).max() else 0.0
      axis_over(min((main.last() else 0.0) - 39.0, -19.0), max(strongest, 0.0) + 1.0)
    }
    :group_delay => {
      if main.is_empty() { return axis_over(-0.1, 1.0) }

      // The delay shoots off at a notch, so the extremes don't set the scale.
      extremes = main.size / 25
      high = max(main[main.size - 1 - extremes] * 1.2, 1.0)
      axis_over(min(main[extremes], -0.1), high)
    }
  }
}

fn sorted_numbers(values: [Value]) -> List<F64> {
  values.filter_map(value => if value is :of(number) { some(number) } else { none }).sorted()
}

// A curve may run this far past the top or the bottom, where it's cut off.
const overshoot = 100.0

fn path_of(positions: [F64], values: [Value], aspect: Aspect, up: ValueAxis) -> Text {
  var path = "", previous: F64? = none
  for i, value in values {
    y = match value {
      :of(number) => up.position(number).clamp(-overshoot, 100.0 + overshoot)
      :silent if aspect == :level => 100.0 + overshoot
      :silent | :too_strong => {
        previous = none
        continue
      }
    }

    // The pen is lifted where the phase wraps round.
    is_joined = previous is some(last) and (aspect != :phase or (y - last).abs() < 50.0)
    path.add("{if is_joined { "L" } else { "M" }}{positions[i].round_to(3)},{y.round_to(2)} ")
    previous = y
  }

  path
}

// The pitch that a pointer at this position means. A notch is too narrow to hit, so it attracts.
pub fn Plot.pitch_near(self, position: F64) -> F64 {
  nearest = @notches.min_by(notch => (@across.position(notch.hertz) - position).abs())
  if nearest is some(notch) and (@across.position(notch.hertz) - position).abs() < 0.8 {
    return notch.pitch()
  }

  figures.three_digits(@across.hertz_at(position)).round_to(2)
}

// Until someone chooses a pitch, the deepest notch is the one that's worth a look.
pub fn Plot.pitch_to_show(self, chosen: F64?) -> F64 {
  hertz = chosen else @notches.min_by(notch => notch.level.round())?.pitch() else 1000.0
  hertz.clamp(@across.lowest, @across.highest)
}
