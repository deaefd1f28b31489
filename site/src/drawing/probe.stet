// The signal at one point, and the signals that explain it.
import math { tau }
import ../figures
import ../notation/cursor { Point, path_to }
import ../notation/sketch { Sketch }
import ../signal/chain { Stage }
import ../signal/phasor { Phasor, silent_level }
import ../signal/points { heard_in_turn, sounds_like }
import ../signal/response { Tone, heard_after, response, through }
import ../signal/timing { Rate }
import ./labels

pub table Aspect | label: Str {
  level          | "Level"
  phase          | "Phase"
  group_delay    | "Group delay"
}

pub type Role = main | before | branch

// All the traces at a point share their `lead`, and then go through `stages` of their own.
pub data Trace {
  name: Text,
  role: Role,
  tint: Int = 0,
  lead: List<Stage> = [],
  stages: List<Stage> = [],
  rate: Rate,
}

// At a join these are its branches, and at a block, what goes into it. The main trace is last.
pub fn traces_at(sketch: Sketch, point: Point) -> List<Trace> {
  claim result.last() is some(shown) and shown.role == :main and match point {
    :after(id) => sounds_like(shown.lead + shown.stages, sketch.stages, id)
    :input => shown.lead.is_empty() and shown.stages.is_empty()
  }

  claim every trace in result {
    trace.rate == sketch.rate and identical(trace.lead, result[0].lead)
  }

  var lead = path_to(sketch, point)
  last = lead.pop() else return [Trace { name: "here", role: :main, rate: sketch.rate }]
  main = Trace { name: "here", role: :main, lead, stages: [last], rate: sketch.rate }
  :split(_, branches, _) =
    last else return [Trace { ..main, name: "before", role: :before, stages: [] }, main]
  parts = branches.map(branch => Trace {
    ..main,
    name: branch.name,
    role: :branch,
    tint: labels.tint(sketch, branch.id),
    stages: branch.chain,
  })

  parts + [Trace { ..main, name: "sum" }]
}

// What the lead makes of a tone, and of one just below it, from which the group delay is found.
// A plot works this out once for all its traces.
pub type Feed { pub readonly tone: Tone, signal: Phasor, lower: Tone, lower_signal: Phasor }

pub fn Trace.feed(self, hertz: F64) -> Feed {
  (tone, lower) = (Tone { hertz, rate: @rate }, Tone { hertz: hertz - 1e-6, rate: @rate })
  Feed { tone, signal: response(@lead, tone), lower, lower_signal: response(@lead, lower) }
}

pub fn Trace.at(self, feed: Feed) -> Phasor { through(@stages, feed.tone, feed.signal) }

// Working the lead out once, for several traces, doesn't change what any of them hears.
pub proof fn feeds_can_be_shared(trace: Trace, other: Trace, hertz: F64) {
  require identical(trace.lead, other.lead), trace.rate == other.rate

  spec tone = Tone { hertz, rate: trace.rate }
  claim identical(
    trace.at(other.feed(hertz)),
    heard_after(trace.lead + trace.stages, tone, phasor.unchanged),
  )

  heard_in_turn(trace.lead, trace.stages, tone, phasor.unchanged)
}

// Many large gains in a row can be too much for a float.
pub type Value = silent | too_strong | of(F64)

// In decibels, degrees or milliseconds.
pub fn Trace.value(self, aspect: Aspect, feed: Feed) -> Value {
  signal = @at(feed)
  if not signal.power().is_finite() { return :too_strong }
  decibels = signal.decibels()
  if decibels <= silent_level { return :silent }
  :of(match aspect {
    :level => decibels
    :phase => degrees(signal)
    :group_delay => @group_delay(signal, feed)
  })
}

// Half a turn is always +180, so that rounding can't flick an inverted signal between the two.
fn degrees(signal: Phasor) -> F64 {
  angle = signal.angle().to_degrees()
  if angle < -179.999999 { 180.0 } else { angle }
}

// This is how fast the phase falls as the pitch rises, so it includes the filters' own delay.
fn Trace.group_delay(self, signal: Phasor, feed: Feed) -> F64 {
  fall = through(@stages, feed.lower, feed.lower_signal).over(signal).angle()
  1000.0 * fall / (tau * (feed.tone.hertz - feed.lower.hertz))
}

pub fn Trace.reading(self, aspect: Aspect, feed: Feed) -> Text {
  match @value(aspect, feed) {
    :silent => "silent"
    :too_strong => "too strong"
    :of(number) => aspect.write(number)
  }
}

pub fn Aspect.write(self, number: F64) -> Text {
  match self {
    :level => figures.decibels(number)
    :phase => "{figures.signed(number, 0)}°"
    :group_delay => "{figures.plain(number, 2)} ms"
  }
}
