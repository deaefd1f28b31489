// Each route's delay, held against the budget.
import ./chain { Id, Stage }
import ./timing { Length, Rate, takes_longer }
import ./walks { Step, is_walk, walks }

// Splits in a row multiply their routes, so a short sketch could have billions.
pub const most_routes = 1024

// A branch's name is repeated in every route that takes it, and too much text freezes the page.
pub const most_bytes_of_route_names = 1_000_000

pub type Route { pub readonly steps: List<Step>, pub readonly samples: Int }
  claim @samples == declared_delay(@steps)

pub spec fn declared_delay(steps: [Step]) -> Int {
  steps.sum(step => if step is :pass(_, delay) { Int(delay) } else { 0 })
}

fn Route.new(steps: [Step]) -> Route {
  var samples = 0
  for step in steps {
    if step is :pass(_, delay) { samples += delay }
  }

  Route { steps, samples }
}

const arrow = " › "

// A route is named by the branches that it takes.
pub fn Route.name(self) -> Text {
  names =
    @steps.filter_map(step => if step is :enter(_, name) { some(set_off(name)) } else { none })
  if names.is_empty() { "direct" } else { names.join(arrow) }
}

// A name is quoted if it could be taken for several, and a closing quote inside it is doubled.
fn set_off(name: Str) -> Text {
  if not [",", "›", "“", "”"].any(mark => name.contains(mark)) { return name }
  "“{name.replace("”", "””")}”"
}

// The delays that add up to `samples`, in order.
pub fn Route.delays(self) -> List<Int> {
  @steps.filter_map(step => if step is :pass(_, delay) and delay > 0 {
    some(Int(delay))
  } else {
    none
  })
}

pub fn Route.branches(self) -> List<Id> {
  @steps.filter_map(step => if step is :enter(id, _) { some(id) } else { none })
}

pub data Routes { all: List<Route>, late: List<Route> }

pub fn find_routes(stages: [Stage], rate: Rate, budget: Length?) -> Routes {
  claim every steps: List<Step> {
    is_walk(stages, steps) == any route in result.all { route.steps == steps }
  }

  // No way through the chain runs over the budget without being reported.
  claim every steps: List<Step> {
    if budget is some(limit)
        and is_walk(stages, steps)
        and takes_longer(declared_delay(steps), rate, limit) {
      any route in result.late { route.steps == steps }
    }
  }

  // Nor is there a false alarm.
  claim every route in result.late {
    result.all.has(route) and budget is some(limit) and takes_longer(route.samples, rate, limit)
  }

  all = walks(stages).map(steps => Route(steps))
  allowed = budget?.as_budget(rate) else return Routes { all, late: [] }
  late = all.filter(route => route.samples > allowed)
  Routes { all, late }
}

// No route's name has more bytes than this, leaving aside "direct".
pub fn longest_route_name(stages: [Stage]) -> Int {
  var size = 0
  for stage in stages {
    :split(_, branches, _) = stage else continue
    sizes = branches.map(branch => set_off(branch.name).size + longest_route_name(branch.chain))
    size += arrow.size + (sizes.max() else 0)
  }

  size
}

// Counts without listing them, and stops at one more than `most_routes`.
pub fn count_routes(stages: [Stage]) -> Int {
  var count = 1
  for stage in stages {
    :split(_, branches, _) = stage else continue
    count = min(count * branches.sum(branch => count_routes(branch.chain)), most_routes + 1)
  }

  count
}
