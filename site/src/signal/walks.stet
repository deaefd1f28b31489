// Finds every way through a chain. A walk takes one branch at each split that it comes to.
import ./chain { Branch, Id, Stage }
import ./timing { Samples }

pub type Step = enter(branch: Id, name: Text) | pass(block: Id, delay: Samples)

// Whether these steps lead from the start of a chain to its end.
pub spec fn is_walk(stages: [Stage], steps: [Step]) -> Bool {
  if stages.is_empty() { return steps.is_empty() }
  any cut in 0..steps.size {
    is_walk(stages[..stages.size - 1], steps[..cut])
      and crosses(stages[stages.size - 1], steps[cut..])
  }
}

pub spec fn crosses(stage: Stage, steps: [Step]) -> Bool {
  if steps.is_empty() { return false }
  match stage {
    :block(block) => steps == [Step.pass(block.id, block.delay())]
    :split(_, branches, _) => any branch in branches {
      steps[0] == Step.enter(branch.id, branch.name) and is_walk(branch.chain, steps[1..])
    }
  }
}

pub fn walks(stages: [Stage]) -> List<List<Step>> {
  // No walk is left out, and none is made up.
  claim every steps: List<Step> { result.has(steps) == is_walk(stages, steps) }

  if stages.is_empty() { return [[]] }
  last = stages.size - 1
  end_to_end(walks(stages[..last]), crossings(stages[last]))
}

fn crossings(stage: Stage) -> List<List<Step>> {
  claim every steps: List<Step> { result.has(steps) == crosses(stage, steps) }

  match stage {
    :block(block) => [[:pass(block.id, block.delay())]]
    :split(_, branches, _) => branches.flat_map(branch => walks_down(branch))
  }
}

fn walks_down(branch: Branch) -> List<List<Step>> {
  claim every steps: List<Step> {
    result.has(steps)
      == (steps.size > 0
        and steps[0] == Step.enter(branch.id, branch.name)
        and is_walk(branch.chain, steps[1..]))
  }

  end_to_end([[:enter(branch.id, branch.name)]], walks(branch.chain))
}

// Each of the firsts, followed by each of the seconds.
fn end_to_end(firsts: [List<Step>], seconds: [List<Step>]) -> List<List<Step>> {
  claim every steps: List<Step> { result.has(steps) == is_joined(steps, firsts, seconds) }

  prove every first in firsts, second in seconds { is_joined(first + second, firsts, seconds) } by {
    cuts_at_the_seam(first, second, firsts, seconds)
  }

  firsts.flat_map(first => seconds.map(second => first + second))
}

spec fn is_joined(steps: [Step], firsts: [List<Step>], seconds: [List<Step>]) -> Bool {
  any cut in 0..=steps.size { firsts.has(steps[..cut]) and seconds.has(steps[cut..]) }
}

proof fn cuts_at_the_seam(
  first: [Step],
  second: [Step],
  firsts: [List<Step>],
  seconds: [List<Step>],
) {
  require firsts.has(first), seconds.has(second)
  claim is_joined(first + second, firsts, seconds)

  prove (first + second)[..first.size] == first and (first + second)[first.size..] == second
}
