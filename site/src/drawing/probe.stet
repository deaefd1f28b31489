// The signal at one point, and the signals that explain it.
import math { tau }
import ../figures
import ../notation/sketch { Point, Sketch }
import ../signal/chain { Stage }
import ../signal/phasor { Phasor }
import ../signal/response { Tone, response }
import ../signal/sweep { silent_level }
import ../signal/timing { Rate }
import ./labels

pub table Aspect | label: Str {
  level          | "Level"
  phase          | "Phase"
  group_delay    | "Group delay"
}

pub type Role = main | before | branch

pub data Trace { name: Text, role: Role, tint: Int = 0, stages: List<Stage>, rate: Rate }

// At a join these are its branches, and at a block, what goes into it. The main trace is last.
pub fn traces_at(sketch: Sketch, point: Point) -> List<Trace> {
  main = Trace { name: "here", role: :main, stages: sketch.path_to(point), rate: sketch.rate }
  last = main.stages.last() else return [main]
  lead = main.stages[..main.stages.size - 1]
  :split(_, branches, _) = last
    else return [Trace { name: "before", role: :before, stages: lead, rate: sketch.rate }, main]
  parts = branches.map(branch => Trace {
    name: branch.name,
    role: :branch,
    tint: labels.tint(sketch, branch.id),
    stages: lead + branch.chain,
    rate: sketch.rate,
  })

  parts + [Trace { ..main, name: "sum" }]
}

pub fn Trace.at(self, hertz: F64) -> Phasor { response(@stages, Tone { hertz, rate: @rate }) }

// Many large gains in a row can be too much for a float.
pub type Value = silent | too_strong | of(F64)

// In decibels, degrees or milliseconds.
pub fn Trace.value(self, aspect: Aspect, hertz: F64) -> Value {
  tone = @at(hertz)
  if not tone.power().is_finite() { return :too_strong }
  decibels = tone.decibels()
  if decibels <= silent_level { return :silent }
  :of(match aspect {
    :level => decibels
    :phase => degrees(tone)
    :group_delay => @group_delay(tone, hertz)
  })
}

// Half a turn is always +180, so that rounding can't flick an inverted signal between the two.
fn degrees(tone: Phasor) -> F64 {
  angle = tone.angle().to_degrees()
  if angle < -179.999999 { 180.0 } else { angle }
}

// This is how fast the phase falls as the pitch rises, so it includes the filters' own delay.
fn Trace.group_delay(self, tone: Phasor, hertz: F64) -> F64 {
  lower = hertz - 1e-6
  @at(lower).over(tone).angle() / (tau * (hertz - lower)) * 1000.0
}

pub fn Trace.reading(self, aspect: Aspect, hertz: F64) -> Text {
  match @value(aspect, hertz) {
    :silent => "silent"
    :too_strong => "too strong"
    :of(number) => aspect.write(number)
  }
}

pub fn Aspect.write(self, number: F64) -> Text {
  match self {
    :level => figures.decibels(number)
    :phase => "{figures.signed(number, 0)}°"
    :group_delay => "{figures.plain(number, 2)} ms"
  }
}
