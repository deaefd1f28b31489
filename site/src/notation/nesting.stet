// Puts a flat run of statements together as a chain, by matching each split with its join.
import ../signal/chain { Branch, Id, Stage, runs_at }
import ../signal/points { parts_in_branches, parts_in_stage, parts_with }
import ../signal/timing { Rate }

pub const deepest_nesting = 12

pub table Misplaced | message: Str {
  branch_outside    | "A branch belongs between a “split” and its “join”."
  before_branch     | "Begin a branch first, with a name such as “aid:”."
  same_name         | "This split already has a branch with that name."
  lone_join         | "There's no split for this join to close."
  no_branches       | "A split needs a branch before its join, such as “aid:”."
  too_deep          | "Splits go at most 12 deep."
}

type OpenSplit { id: Id, branches: List<Branch> = [] }

pub type Nesting { pub readonly stages: List<Stage> = [], open: List<OpenSplit> = [] }

pub spec fn Nesting.runs_at(self, rate: Rate) -> Bool {
  runs_at(@stages, rate) and every split in @open {
    every branch in split.branches { runs_at(branch.chain, rate) }
  }
}

pub spec fn Nesting.parts_with(self, id: Id) -> Int {
  parts_with(@stages, id)
    + @open.sum(split => Int(split.id == id) + parts_in_branches(split.branches, id))
}

pub spec fn Nesting.has_gained(self, before: Nesting, id: Id) -> Bool {
  every other: Id {
    @parts_with(other) == before.parts_with(other) + Int(other == id)
  }
}

pub fn Nesting.new() -> Nesting { Nesting {} }

pub fn Nesting.add(edit self, take stage: Stage) {
  claim if succeeds {
    every id: Id {
      @parts_with(id) == (old self).parts_with(id) + parts_in_stage(stage, id)
    }
  }

  edit split = @open.last() else return @stages.push(stage)
  edit branch = split.branches.last() else fail Misplaced.before_branch
  branch.chain.push(stage)
}

// A split that's refused is opened all the same, so that its branches and its join aren't blamed.
pub fn Nesting.split(edit self, id: Id) {
  claim if succeeds { @has_gained(old self, id) }

  has_no_home = @open.last() is some(outer) and outer.branches.is_empty()
  if has_no_home { @branch(id, "") }
  @open.push(OpenSplit { id })
  if has_no_home { fail Misplaced.before_branch }
  if @open.size > deepest_nesting { fail Misplaced.too_deep }
}

pub fn Nesting.branch(edit self, id: Id, name: Str) {
  claim if succeeds { @has_gained(old self, id) }

  edit split = @open.last() else fail Misplaced.branch_outside
  if split.branches.any(other => other.name == name) { fail Misplaced.same_name }
  split.branches.push(Branch { id, name, chain: [] })
}

pub fn Nesting.join(edit self, id: Id) {
  claim if succeeds { @has_gained(old self, id) }

  split = @open.pop() else fail Misplaced.lone_join
  if split.branches.is_empty() { fail Misplaced.no_branches }
  @add(:split(split.id, split.branches, id))
}

pub fn Nesting.unjoined(self) -> List<Id> { @open.map(split => split.id) }
