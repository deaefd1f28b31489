// Turns the traces at a point into curves on a pair of axes.
import ../figures
import ../notation/cursor { Point, output_of, path_to }
import ../notation/sketch { Sketch }
import ../signal/chain { Stage }
import ../signal/checks { Check }
import ../signal/notches { Notch, notches }
import ../signal/ripple { delay_range, without_muted_branches }
import ../signal/sweep { pitches }
import ../signal/timing { half_rate }
import ./axes { PitchAxis, ValueAxis, axis_over, pitch_axis }
import ./boxes { TargetBox, allowed_levels, box_for }
import ./probe { Aspect, Feed, Trace, Value, traces_at }

// `path` is SVG's path data, in a box of 100 by 100.
pub data Curve { trace: Trace, path: Text }

pub data Plot {
  across: PitchAxis,
  up: ValueAxis,
  curves: List<Curve>,
  // The output's level, to show what a change at an earlier point does to the whole sketch.
  backdrop: Text?,
  // These are about the output too, whatever point the curves are of.
  boxes: List<TargetBox>,
  notches: List<Notch>,
  // The curves end at this pitch, which is short of the axis's end if they get too fine to draw.
  reach: F64,
  is_silent: Bool,
  is_too_strong: Bool,
}

pub fn plot_at(sketch: Sketch, point: Point, aspect: Aspect, checks: [Check] = []) -> Plot {
  stages = path_to(sketch, point)
  across = pitch_axis(sketch)
  sweep = sweep_for(stages, sketch, aspect)
  traces = traces_at(sketch, point)
  feeds = feeds_of(traces[0], sweep, across)
  values = traces.map(trace => spots_of(trace, aspect, feeds))
  main = values[values.size - 1]
  has_backdrop = aspect == :level and point != output_of(sketch)
  output = if has_backdrop { output_levels(sketch) } else { none }
  up = axis_for(aspect, [output else []] + values, checks)
  reach = sweep[sweep.size - 1]
  Plot {
    across,
    up,
    curves: List.filled_by(traces.size, i => Curve {
      trace: traces[i],
      path: path_of(values[i], aspect, across, up),
    }),
    backdrop: output.map(spots => path_of(spots, aspect, across, up)),
    boxes: if aspect == :level { checks.map(check => box_for(check, across, up)) } else { [] },
    notches: notches(stages, sketch.rate, sweep).filter(notch => notch.pitch() >= across.lowest),
    reach,
    is_silent: reach == across.highest and main.all(spot => spot.value is :silent),
    is_too_strong: main.any(spot => spot.value is :too_strong),
  }
}

fn feeds_of(trace: Trace, sweep: [F64], across: PitchAxis) -> List<Feed> {
  sweep.filter(hertz => hertz >= across.lowest).map(hertz => trace.feed(hertz))
}

type Spot { hertz: F64, value: Value }

fn spots_of(trace: Trace, aspect: Aspect, feeds: [Feed]) -> List<Spot> {
  feeds.map(feed => Spot { hertz: feed.tone.hertz, value: trace.value(aspect, feed) })
}

fn sweep_for(stages: [Stage], sketch: Sketch, aspect: Aspect) -> List<F64> {
  // A delay that every route shares turns the phase, but makes no ripple.
  (least, most) = delay_range(without_muted_branches(stages))
  ripple = if aspect == :phase { most } else { most - least }
  pitches(stages, sketch.rate, pitch_axis(sketch).lowest, ripple)
}

// It's none if the output can't be drawn whole.
fn output_levels(sketch: Sketch) -> List<Spot>? {
  sweep = sweep_for(sketch.stages, sketch, :level)
  if sweep.last() != half_rate(sketch.rate) { return none }
  output = Trace { name: "output", role: :main, stages: sketch.stages, rate: sketch.rate }
  spots = spots_of(output, :level, feeds_of(output, sweep, pitch_axis(sketch)))
  if spots.any(spot => spot.value is :too_strong) { none } else { spots }
}

// The main trace is last.
fn axis_for(aspect: Aspect, traces: [List<Spot>], checks: [Check]) -> ValueAxis {
  numbers = traces.map(spots => sorted_numbers(spots))
  match aspect {
    :phase => ValueAxis { bottom: -180.0, top: 180.0, step: 90.0 }
    :level => {
      strongest = numbers.filter_map(levels => levels.max()).max() else 0.0
      main_peak = numbers[numbers.size - 1].max() else 0.0
      var low = min(main_peak - 39.0, -19.0), high = max(strongest, 0.0) + 1.0
      for level in checks.flat_map(check => allowed_levels(check)) {
        (low, high) = (min(low, level - 1.0), max(high, level + 1.0))
      }

      axis_over(low, high)
    }
    :group_delay => {
      // The delay shoots off at a notch, so the extremes don't set the scale.
      usual = numbers.flat_map(times => times[times.size / 25..times.size - times.size / 25])
      axis_over(min(usual.min() else 0.0, -0.1), max(1.2 * (usual.max() else 0.0), 1.0))
    }
  }
}

fn sorted_numbers(spots: [Spot]) -> List<F64> {
  spots.filter_map(spot => if spot.value is :of(number) { some(number) } else { none }).sorted()
}

// A curve may run this far past the top or the bottom, where it's cut off.
const overshoot = 100.0

fn path_of(spots: [Spot], aspect: Aspect, across: PitchAxis, up: ValueAxis) -> Text {
  var path = "", previous: F64? = none
  for spot in spots {
    x = across.position(spot.hertz)
    y = match spot.value {
      :of(number) => up.position(number).clamp(-overshoot, 100.0 + overshoot)
      :silent if aspect == :level => 100.0 + overshoot
      :silent | :too_strong => {
        previous = none
        continue
      }
    }

    // The pen is lifted where the phase wraps round.
    is_joined = previous is some(last) and (aspect != :phase or (y - last).abs() < 50.0)
    path.add("{if is_joined { "L" } else { "M" }}{x.round_to(3)},{y.round_to(2)} ")
    previous = y
  }

  path
}

// The pitch that a pointer at this position means. A notch is too narrow to hit, so it attracts.
pub fn Plot.pitch_near(self, position: F64) -> F64 {
  nearest = @notches.min_by(notch => (@across.position(notch.hertz) - position).abs())
  if nearest is some(notch) and (@across.position(notch.hertz) - position).abs() < 0.8 {
    return notch.pitch()
  }

  figures.three_digits(@across.hertz_at(position)).round_to(2)
}

// Until someone chooses a pitch, the deepest notch is the one that's worth a look.
pub fn Plot.pitch_to_show(self, chosen: F64?) -> F64 {
  hertz = chosen else @notches.min_by(notch => notch.level.round())?.pitch() else 1000.0
  hertz.clamp(@across.lowest, @across.highest)
}
