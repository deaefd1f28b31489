// An audio path is a chain of stages, each of which is a block or a split into parallel chains.
import ./filter { Decibels, Filter, Tuning }
import ./timing { Length, Rate, Samples }

// Every block, split, branch and join has an id of its own. It also names the point in the path
// that comes just after that part.
pub type Id = Int

pub type Effect =
  | gain(Decibels)
  | scale(F64)
  | invert
  | mute
  | delay(samples: Samples, typed: Length)
  | filter(Filter)

// The caption and the name of a filter's pitch are only for the diagram.
pub data Block { id: Id, effect: Effect, caption: Text = "", pitch_name: Text? = none }

pub data Branch { id: Id, name: Text, chain: List<Stage> }
pub type Stage = block(Block) | split(id: Id, branches: List<Branch>, join: Id)

// The delay that's declared. A filter also holds sound back, by a time that depends on the pitch,
// but that isn't counted.
pub fn Block.delay(self) -> Samples {
  claim result == if @effect is :delay(samples, _) { samples } else { 0 }

  match @effect {
    :delay(samples, _) => samples
    :gain(_) | :scale(_) | :invert | :mute | :filter(_) => 0
  }
}

// Every block, however deep in the splits, in the order that they're written.
pub fn blocks_in(stages: [Stage]) -> List<Block> {
  stages.flat_map(stage => match stage {
    :block(block) => [block]
    :split(_, branches, _) => branches.flat_map(branch => blocks_in(branch.chain))
  })
}

pub fn filters_in(stages: [Stage]) -> List<Filter> {
  blocks_in(stages)
    .filter_map(block => if block.effect is :filter(tuned) { some(tuned) } else { none })
}

pub fn tunings_in(stages: [Stage]) -> List<Tuning> {
  filters_in(stages).map(filter => filter.tuning)
}

// Whether every block, however deep in the splits, was made for this rate.
pub spec fn runs_at(chain: [Stage], rate: Rate) -> Bool {
  every stage in chain { stage_runs_at(stage, rate) }
}

pub spec fn stage_runs_at(stage: Stage, rate: Rate) -> Bool {
  match stage {
    :block(block) => suits(block.effect, rate)
    :split(_, branches, _) => every branch in branches { runs_at(branch.chain, rate) }
  }
}

pub spec fn suits(effect: Effect, rate: Rate) -> Bool {
  match effect {
    :filter(tuned) => tuned.rate == rate and tuned.tuning.hertz <= F64(rate) / 2.0
    :delay(samples, typed) => samples == typed.as_delay(rate)
    :gain(_) | :scale(_) | :invert | :mute => true
  }
}

// The point at which the signal leaves this stage.
pub fn Stage.exit(self) -> Id {
  match self {
    :block(block) => block.id
    :split(_, _, join) => join
  }
}
