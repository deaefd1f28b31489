// Reads a whole sketch, or says all that's wrong with it.
import ../signal/chain { Block, Id, Stage, runs_at }
import ../signal/points { parts_with }
import ../signal/prescription { Clash, Prescription }
import ../signal/routes { count_routes, longest_route_name, most_bytes_of_route_names, most_routes }
import ../signal/timing { Length, Rate, highest_rate }
import ./nesting { Misplaced, Nesting }
import ./phrases { Phrase, Problem, Span, phrases }
import ./pitches { Pitches, pitches_in }
import ./statements { Context, read_statement, typed_rate }

const usual_rate = 16_000

// Everything is worked out again at each key, and a link could hold a sketch of any size.
pub const most_phrases = 400

// `spans` says where each id was written.
pub type Sketch {
  pub readonly rate: Rate,
  pub readonly budget: Length?,
  pub readonly prescription: Prescription,
  pub readonly pitches: Pitches,
  pub readonly stages: List<Stage>,
  pub readonly spans: List<Span>,
}
  // No filter is beyond half the sketch's own rate, and each delay is counted in its samples.
  claim runs_at(@stages, @rate)
  // Nor is a target.
  claim every target in @prescription.targets { target.hertz <= F64(@rate) / 2.0 }
  // Each span stands for exactly one part, so the cursor's point is never missing or ambiguous.
  claim every id: Id { parts_with(@stages, id) == Int(0 <= id < @spans.size) }

// What its phrases were read against.
pub spec fn Sketch.context(self) -> Context { Context { rate: @rate, pitches: @pitches } }

pub type Reading = accepted(Sketch) | refused(List<Problem>)

pub fn read_sketch(text: Str) -> Reading {
  // No phrase has a mistake, and the rate and the budget are the ones that are typed.
  claim if result is :accepted(sketch) {
    every phrase in phrases(text) { agrees(phrase, sketch.context(), sketch.budget) }
  }

  // No route is held to a budget that nobody typed.
  claim if result is :accepted(sketch) and sketch.budget is not none {
    any phrase in phrases(text) { read_statement(phrase, sketch.context()) returns :budget(_) }
  }

  // Every target and tolerance that's typed is in the prescription, and nothing else is.
  claim if result is :accepted(sketch) {
    every phrase in phrases(text) { is_prescribed(phrase, sketch.context(), sketch.prescription) }
  }

  claim if result is :accepted(sketch) {
    is_all_typed(sketch.prescription, phrases(text), sketch.context())
  }

  claim if result is :accepted(sketch) { identical(sketch.pitches, pitches_in(phrases(text))) }

  all = phrases(text)
  if all.get(most_phrases) is some(extra) {
    return :refused([extra.problem("A sketch has at most {most_phrases} parts.")])
  }

  var reader = Reader { context: Context { rate: rate_in(all), pitches: pitches_in(all) } }
  for i, phrase in all {
    // The prover finds this first one by itself, but it shows why `finish` may be called.
    invariant reader.has_kept_every_part()
    invariant if reader.problems.is_empty() {
      every earlier in all[..i] { agrees(earlier, reader.context, reader.budget) }
    }

    invariant if reader.problems.is_empty() and gives_rate(all[..i]) { reader.has_rate }
    invariant if reader.budget is not none {
      any earlier in all[..i] { read_statement(earlier, reader.context) returns :budget(_) }
    }

    invariant if reader.problems.is_empty() {
      every earlier in all[..i] { is_prescribed(earlier, reader.context, reader.prescription) }
    }

    invariant is_all_typed(reader.prescription, all[..i], reader.context)

    reader.add(phrase) catch failure {
      found = match failure {
        Problem(problem) => problem
        Misplaced(reason) => phrase.problem(reason.message)
        Clash(reason) => phrase.problem(reason.message)
      }

      // A mistake in a `let` is met again at each filter that uses it.
      if not reader.problems.has(found) { reader.problems.push(found) }
    }
  }

  reader.finish()
}

// Whether a phrase reads with no mistake, and gives no other rate or budget.
pub spec fn agrees(phrase: Phrase, context: Context, budget: Length?) -> Bool {
  read_statement(phrase, context) returns statement and match statement {
    :rate(typed) => context.rate == typed
    :budget(typed) => budget == typed
    else => true
  }
}

// Whether the prescription has the target or the tolerance that this phrase gives, if any.
pub spec fn is_prescribed(phrase: Phrase, context: Context, prescription: Prescription) -> Bool {
  read_statement(phrase, context) returns statement and match statement {
    :target(typed) => prescription.targets.has(typed)
    :tolerance(typed) => prescription.typed_tolerance == typed
    else => true
  }
}

pub spec fn is_all_typed(prescription: Prescription, all: [Phrase], context: Context) -> Bool {
  (every target in prescription.targets {
    any phrase in all {
      read_statement(phrase, context) returns :target(typed) and typed == target
    }
  })
    and (prescription.typed_tolerance is none
      or any phrase in all { read_statement(phrase, context) returns :tolerance(_) })
}

// The rate governs the whole sketch, even the lines above it.
fn rate_in(all: [Phrase]) -> Rate {
  claim every i, phrase in all {
    if typed_rate(phrase) is some(given) and not gives_rate(all[..i]) { result == given }
  }

  for phrase in all {
    if typed_rate(phrase) is some(given) { return given }
  }

  // Mistakes are reported later. While the rate has one, no filter is blamed for it.
  has_mistake = all.any(it => not it.is_branch_name and it.text.lower_ascii().starts_with("rate"))
  if has_mistake { highest_rate } else { usual_rate }
}

spec fn gives_rate(all: [Phrase]) -> Bool {
  any phrase in all { typed_rate(phrase) is not none }
}

type Reader {
  context: Context,
  has_rate: Bool = false,
  budget: Length? = none,
  prescription: Prescription = Prescription(),
  nesting: Nesting = Nesting(),
  spans: List<Span> = [],
  problems: List<Problem> = [],
}
  claim @nesting.runs_at(@context.rate)
  claim every target in @prescription.targets { target.hertz <= F64(@context.rate) / 2.0 }

// A part can be left out only if there's a problem to report.
spec fn Reader.has_kept_every_part(self) -> Bool {
  not @problems.is_empty() or every id: Id { @nesting.parts_with(id) == Int(0 <= id < @spans.size) }
}

fn Reader.add(edit self, phrase: Phrase) {
  claim if succeeds and (old self).has_kept_every_part() { @has_kept_every_part() }

  // A target or a tolerance touches nothing that a signal or a delay is worked out from.
  claim if read_statement(phrase, @context) returns (:target(_) | :tolerance(_)) {
    identical(self, Reader { ..old self, prescription: @prescription })
  }

  // A `let` adds no block, and changes nothing else as it's read.
  claim if read_statement(phrase, @context) returns :pitch(_, _) { identical(self, old self) }

  statement = read_statement(phrase, @context) catch problem {
    // A branch whose name is refused is still begun, so that its blocks and its join aren't blamed.
    if phrase.is_branch_name and not phrase.text.is_empty() {
      @nesting.branch(@new_id(phrase), phrase.text) catch _ { fail problem }
    }

    fail problem
  }

  match statement {
    :rate(_) if @has_rate => fail phrase.problem("A sketch has just one rate.")
    :rate(_) => @has_rate = true
    :budget(_) if @budget is not none => fail phrase.problem("A sketch has just one budget.")
    :budget(length) => @budget = length
    :target(target) => @prescription.add(target)
    :tolerance(tolerance) => @prescription.set_tolerance(tolerance)
    :pitch(_, _) => {}
    :split => @nesting.split(@new_id(phrase))
    :branch(name) => @nesting.branch(@new_id(phrase), name)
    :join => @nesting.join(@new_id(phrase))
    :block(effect, pitch_name) => @nesting.add(:block(Block {
      id: @new_id(phrase),
      effect,
      caption: phrase.caption,
      pitch_name,
    }))
  }
}

fn Reader.new_id(edit self, phrase: Phrase) -> Id {
  @spans.push(phrase.span)
  @spans.size - 1
}

fn Reader.finish(edit self) -> Reading {
  proved require @has_kept_every_part()
  claim if result is :accepted(sketch) {
    (old @problems).is_empty()
      and identical(sketch.context(), old @context)
      and identical(sketch.budget, old @budget)
      and identical(sketch.prescription, old @prescription)
  }

  for id in @nesting.unjoined() {
    @problems.push(Problem { span: @spans[id], message: "This split needs a “join”." })
  }

  if why_unlistable(@nesting.stages) is some(message) and @spans.last() is some(span) {
    @problems.push(Problem { span, message })
  }

  if not @problems.is_empty() {
    return :refused(@problems.sorted_by(problem => problem.span.start))
  }

  :accepted(Sketch {
    rate: @context.rate,
    budget: @budget,
    prescription: @prescription,
    pitches: @context.pitches,
    stages: @nesting.stages,
    spans: @spans,
  })
}

fn why_unlistable(stages: [Stage]) -> Text? {
  count = count_routes(stages)
  if count > most_routes {
    return "There are too many routes to list. The most is {most_routes}."
  }

  if count * longest_route_name(stages) > most_bytes_of_route_names {
    return "The routes' names are too long to list. Shorten the branches' names."
  }

  none
}
