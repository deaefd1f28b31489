import icons { Icon }
import site
import extra/panes { Pane, Panes }
import widgets/dialog
import widgets/toasts
import widgets/tooltips
import ./notation/sketch { Sketch }
import ./pad
import ./signal/chain { Id }
import ./signal/checks { check_targets }
import ./signal/routes { find_routes }
import ./speaker { Speaker, WebAudio }
import ./views/diagram { Diagram }
import ./views/editor { Editor }
import ./views/response { Response, turn_dial_to }
import ./views/route_list { RouteList }
import ./views/target_list { TargetList }
import ./views/toolbar { Toolbar }
import ./views/verdicts { Verdicts }

with Speaker = WebAudio {}

// Whatever plays a sound, and whatever the sketch's gain, it stays within a quarter of full scale.
claim before Speaker.repeat(samples, _) {
  every sample in samples { -0.25 <= sample <= 0.25 }
}

const config = site.Config { base: "./", render: :in_browser }

const side_by_side = [
  Pane { label: "Notation", size: 430, least: 280 },
  Pane { label: "Preview", least: 560 },
]

const wide_window = "(min-width: 900px)"

var is_wide = Window.matches_media(wide_window)

task follow_window {
  loop {
    await Window.wait_for(["resize"])
    @is_wide = Window.matches_media(wide_window)
  }
}

view Page() {
  <div class="app" class.fills={@is_wide} on.keydown={editor.hear_undo_keys(event)}>
    <header>
      <h1><Icon name={icons.ear}/>"Audio Path Sketchpad"</h1>
      <Toolbar/>
    </header>
    <main>
      if @is_wide {
        <Panes panes={side_by_side}>
          view pane(index) {
            if index == 0 { <Editor/> } else { <Preview/> }
          }
        </Panes>
      } else {
        <Editor/>
        <Preview/>
      }
    </main>
    <tooltips.Tooltips/>
    <toasts.ToastList/>
    <dialog.ConfirmDialog/>
  </div>
}

view Preview() {
  <div class="preview" class.stale={not pad.problems.is_empty()}>
    if pad.sketch is some(sketch) {
      if pad.problems.first() is some(problem) {
        <p class="out-of-date">"Out of date until line {problem.span.line} is mended."</p>
      }
      <Findings sketch={sketch}/>
    } else {
      <p class="empty">"There's nothing to draw until the sketch's mistakes are mended."</p>
    }
  </div>
}

view Findings(sketch: Sketch) {
  var traced: List<Id>? = none

  live checks = check_targets(sketch.prescription, sketch.stages, sketch.rate)
  live routes = find_routes(sketch.stages, sketch.rate, sketch.budget)

  task forget_the_route_after_an_edit {
    restart on pad.text

    @traced = none
  }

  <Diagram sketch={sketch} route={@traced}/>
  <Response sketch={sketch} checks={@checks}/>
  <Verdicts sketch={sketch} checks={@checks} routes={@routes}/>
  if not @checks.is_empty() {
    <TargetList
      checks={@checks}
      tolerance={sketch.prescription.tolerance()}
      on.pick={turn_dial_to(value)}
    />
  }
  <RouteList sketch={sketch} routes={@routes} on.trace={@traced = value}/>
}
