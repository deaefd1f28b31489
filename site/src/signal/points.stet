// What one point in a chain hears.
import ./chain { Branch, Id, Stage }
import ./phasor { Phasor }
import ./response { Tone, heard_after }

// All that lies between the input and a point, as a chain of its own. A point inside a branch
// doesn't hear the branches beside it. It's none if the chain has no such point.
pub fn upstream(stages: [Stage], point: Id) -> List<Stage>? {
  claim (result is none) == (parts_with(stages, point) == 0)
  claim if result is some(path) { sounds_like(path, stages, point) }

  for i, stage in stages {
    if stage.exit() == point { return stages[..=i] }
    :split(id, branches, _) = stage else continue
    if id == point { return stages[..i] }
    for branch in branches {
      if branch.id == point { return stages[..i] }
      if upstream(branch.chain, point) is some(inside) {
        prove every tone: Tone, input: Phasor {
          carries(stages, point, tone, input, heard_after(stages[..i] + inside, tone, input))
        } by {
          heard_in_turn(stages[..i], inside, tone, input)
        }

        return stages[..i] + inside
      }
    }
  }

  none
}

// How many of a chain's parts have this id.
pub spec fn parts_with(stages: [Stage], point: Id) -> Int {
  claim result >= 0

  stages.sum(stage => parts_in_stage(stage, point))
}

pub spec fn parts_in_stage(stage: Stage, point: Id) -> Int {
  claim result >= 0

  match stage {
    :block(block) => Int(block.id == point)
    :split(id, branches, join) =>
      Int(id == point) + Int(join == point) + parts_in_branches(branches, point)
  }
}

pub spec fn parts_in_branches(branches: [Branch], point: Id) -> Int {
  claim result >= 0

  branches.sum(branch => Int(branch.id == point) + parts_with(branch.chain, point))
}

// Whether `path` does to every tone just what the whole chain has done to it by that point.
pub spec fn sounds_like(path: [Stage], stages: [Stage], point: Id) -> Bool {
  every tone: Tone, input: Phasor {
    carries(stages, point, tone, input, heard_after(path, tone, input))
  }
}

// Whether `signal` is on the wire at that point, while `input` goes into the whole chain.
pub spec fn carries(stages: [Stage], point: Id, tone: Tone, input: Phasor, signal: Phasor) -> Bool {
  any i in 0..stages.size {
    entering = heard_after(stages[..i], tone, input)
    leaving = heard_after(stages[..=i], tone, input)
    match stages[i] {
      :block(block) => block.id == point and identical(signal, leaving)
      :split(id, branches, join) => (id == point and identical(signal, entering))
        or (join == point and identical(signal, leaving))
        or any branch in branches {
          (branch.id == point and identical(signal, entering))
            or carries(branch.chain, point, tone, entering, signal)
        }
    }
  }
}

pub proof fn heard_in_turn(first: [Stage], second: [Stage], tone: Tone, input: Phasor) {
  claim identical(
    heard_after(first + second, tone, input),
    heard_after(second, tone, heard_after(first, tone, input)),
  )

  if second.size > 0 { heard_in_turn(first, second[..second.size - 1], tone, input) }
}
