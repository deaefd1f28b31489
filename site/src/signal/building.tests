// Short ways for a test to build a chain.
import ./chain { Block, Branch, Effect, Id, Stage }
import ./timing { Length, Samples, ticks_a_millisecond }

pub fn block(effect: Effect, id: Id = 0) -> Stage { :block(Block { id, effect }) }

pub fn delay(samples: Samples, id: Id = 0) -> Stage {
  block(:delay(samples, :samples(samples)), id)
}

pub fn nanoseconds(count: Int) -> Length { :time(ticks_a_millisecond / 1_000_000 * count) }

pub fn branch(name: Str, stages: List<Stage>, id: Id = 0) -> Branch {
  Branch { id, name, chain: stages }
}

pub fn split(branches: List<Branch>) -> Stage { :split(0, branches, 0) }
