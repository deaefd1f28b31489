// What blocks and points are called on the page.
import ../figures
import ../notation/cursor { Point }
import ../notation/sketch { Sketch }
import ../signal/chain { Block, Effect, Id, Stage }
import ../signal/filter { Tuning }
import ../signal/timing { Rate }

pub fn title(effect: Effect) -> Text {
  match effect {
    :gain(_) | :scale(_) => "gain"
    :invert => "invert"
    :mute => "mute"
    :delay(_, _) => "delay"
    :filter(tuned) => tuned.tuning.shape.name
  }
}

// A block's settings, with the main one first. A delay gives the time that it really takes.
pub fn settings(block: Block, rate: Rate) -> List<Text> {
  match block.effect {
    :gain(decibels) => ["{figures.signed(decibels, 3)} dB"]
    :scale(factor) => ["× {figures.plain(factor, 6)}"]
    :invert | :mute => []
    :delay(samples, typed) => {
      time = figures.time(samples, rate)
      [
        figures.samples(samples),
        if typed.is_whole_samples(rate) { time } else { "rounded to {time}" },
      ]
    }
    :filter(tuned) => filter_settings(tuned.tuning, block.pitch_name)
  }
}

fn filter_settings(tuning: Tuning, pitch_name: Text?) -> List<Text> {
  pitch = figures.hertz(tuning.hertz)
  var parts: List<Text> = [if pitch_name is some(name) { "{name} {pitch}" } else { pitch }]
  if tuning.shape is :peak | :lowshelf | :highshelf {
    parts.push("{figures.signed(tuning.decibels, 3)} dB")
  }

  match tuning.slope {
    :butterworth(2) => {}
    :butterworth(order) => parts.push("order {order}")
    :linkwitz_riley(half) => parts.push("lr{2 * half}")
    :quality(q) => parts.push("q {figures.plain(q, 3)}")
  }

  parts
}

pub fn point_name(sketch: Sketch, point: Point) -> Text {
  if point.counts_as_output(sketch) { return "at the output" }
  :after(id) = point else return "at the input"
  name_in(sketch.stages, id, []) else panic("the point is from another sketch")
}

// `trail` names the branches that these stages are inside.
fn name_in(stages: [Stage], point: Id, trail: [Text]) -> Text? {
  inside: Text = if trail.is_empty() { "" } else { " in {trail.join(" › ")}" }
  for stage in stages {
    match stage {
      :block(block) => if block.id == point { return "after the {title(block.effect)}{inside}" }
      :split(id, _, _) if id == point => return "at the split{inside}"
      :split(_, _, join) if join == point => return "after the join{inside}"
      :split(_, branches, _) => for branch in branches {
        deeper = trail + [branch.name]
        if branch.id == point { return "at the start of {deeper.join(" › ")}" }
        if name_in(branch.chain, point, deeper) is some(name) { return name }
      }
    }
  }

  none
}

// A branch has the same color, out of six, in the diagram and in the plot.
pub fn tint(sketch: Sketch, branch: Id) -> Int {
  (branches_in(sketch.stages).find(branch) else panic("the branch is from another sketch")) % 6 + 1
}

// A split's own branches come together, so that up to six of them all differ in color.
fn branches_in(stages: [Stage]) -> List<Id> {
  var ids = List<Id>()
  for stage in stages {
    :split(_, branches, _) = stage else continue
    ids += branches.map(it => it.id) + branches.flat_map(it => branches_in(it.chain))
  }

  ids
}
