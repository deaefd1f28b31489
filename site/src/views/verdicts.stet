// The two verdicts. They come before their tables, so that neither is pushed out of the window.
import ../figures
import ../notation/sketch { Sketch }
import ../signal/checks { Check, verdict_on }
import ../signal/routes { Routes }
import ../signal/timing { Length, Rate }

pub view Verdicts(sketch: Sketch, checks: [Check], routes: Routes) {
  <section class="verdicts" aria-label="Verdicts">
    <h2>"Prescription"</h2>
    <OnTargets checks={checks}/>
    <h2>"Declared delay"</h2>
    <OnBudget routes={routes} sketch={sketch}/>
  </section>
}

view OnTargets(checks: [Check]) {
  <p class="target-verdict" role="status">
    match verdict_on(checks) {
      :no_targets => <span class="muted">
        "There are no targets yet. Add a line such as “target 2 kHz 22 dB”."
      </span>
      :all_met => <span class="success">"All targets are met."</span>
      :faults(faults) => for fault in faults key fault.standing {
        <span class={if fault.standing == :not_judged { "warning" } else { "danger" }}>
          "{fault.targets.size.with_noun("target is", "targets are")} {fault.standing.label}: "
          <b>{fault.targets.map(target => figures.exact_hertz(target.hertz)).join(", ")}</b>
          ". "
        </span>
      }
    }
  </p>
}

fn budget_text(budget: Length, rate: Rate) -> Text {
  allowed = figures.samples(budget.as_budget(rate))
  match budget {
    :samples(_) => allowed
    :time(ticks) => "{figures.exact_time(ticks)} ({allowed})"
  }
}

view OnBudget(routes: Routes, sketch: Sketch) {
  <p class="verdict" role="status">
    match sketch.budget {
      none => <span class="muted">"There's no budget yet. Add a line such as “budget 6 ms”."</span>
      some(budget) if routes.late.is_empty() => <span class="success">
        "Every route is within the budget of {budget_text(budget, sketch.rate)}."
      </span>
      some(budget) => <span class="danger">
        "{routes.late.size.with_noun("route is", "routes are")} over the budget of {budget_text(budget, sketch.rate)}: "
        for i, route in routes.late key i {
          <b class="route">
            {route.name()} if i < routes.late.size - 1 { "," }
          </b>
          " "
        }
      </span>
    }
  </p>
}
