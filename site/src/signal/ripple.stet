// Routes of different delays make a ripple where they join, and it's finer the more they differ.
import ./chain { Stage }

// The least and the most declared delay of any route, in samples.
pub fn delay_range(stages: [Stage]) -> (Int, Int) {
  var least = 0, most = 0
  for stage in stages {
    ranges: List<(Int, Int)> = match stage {
      :block(block) => [(block.delay(), block.delay())]
      :split(_, branches, _) => branches.map(branch => delay_range(branch.chain))
    }

    least += ranges.map(range => range.0).min() else 0
    most += ranges.map(range => range.1).max() else 0
  }

  (least, most)
}

// A branch that has a mute in it adds nothing to its join, and so makes no ripple.
pub fn without_muted_branches(take stages: List<Stage>) -> List<Stage> {
  var kept = stages
  for edit stage in kept {
    if edit stage is :split(_, branches, _) {
      branches.retain(
        branch => not branch.chain.any(it => it is :block(block) and block.effect is :mute)
      )
      for edit branch in branches { branch.chain = without_muted_branches(branch.chain) }
    }
  }

  kept
}
