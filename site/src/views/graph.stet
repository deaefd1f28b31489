// The curves stretch to fill their box. The labels are HTML, so that they keep their size.
import ../drawing/boxes { TargetBox }
import ../drawing/plot { Plot }
import ../drawing/probe { Aspect }
import ../figures
import ../signal/checks { Standing }

pub view Graph(plot: Plot, aspect: Aspect, picked: F64, on.pick: F64) {
  fn pick(event: PointerEvent) { on.pick(plot.pitch_near(100.0 * event.x / event.width)) }

  <div class="graph" on.pointerdown={pick(event)} on.pointermove={pick(event)}>
    for value in plot.up.ticks() key value.bits() {
      <div
        class="level-tick"
        class.zero={value.abs() < 1e-9}
        style.top="{plot.up.position(value)}%"
      >
        <span>{aspect.write(value)}</span>
      </div>
    }
    for hertz in plot.across.ticks() key hertz.bits() {
      <div class="pitch-tick" style.left="{plot.across.position(hertz)}%">
        <span>{tick_label(hertz)}</span>
      </div>
    }
    <svg
      viewBox="0 0 100 100"
      preserveAspectRatio="none"
      role="img"
      aria-label="{aspect.label} against pitch"
    >
      if plot.backdrop is some(path) { <path class="backdrop" d="{path}V200H0Z"/> }
      for i, curve in plot.curves key i {
        <path class="curve {curve.trace.role.name} tint-{curve.trace.tint}" d={curve.path}/>
      }
    </svg>
    for i, box in plot.boxes key i { <Target box={box}/> }
    for i, notch in plot.notches key i {
      <div class="notch" style.left="{plot.across.position(notch.hertz)}%"></div>
    }
    if plot.backdrop is not none { <span class="backdrop-key">"shaded: the output"</span> }
    <div class="picked" style.left="{plot.across.position(picked)}%"></div>
    if plot.is_silent {
      <p class="remark">"Silence. Nothing comes through here."</p>
    } else if plot.is_too_strong {
      <p class="remark">"These gains are too large to plot."</p>
    } else if plot.reach < plot.across.highest {
      <div class="unplotted" style.left="{plot.across.position(plot.reach)}%"></div>
      <p class="remark">
        "Above {figures.hertz(figures.three_digits(plot.reach))}, the ripple is too fine to draw."
      </p>
    }
  </div>
  if not plot.boxes.is_empty() {
    <p class="box-key">
      "Boxes are targets. Marks are the output's levels: "
      for standing in Standing.all if plot.boxes.any(box => box.standing == standing) {
        <b class={standing.name}>"{sign(standing)} {standing.label}"</b>
        " "
      }
    </p>
  }
}

table sign(standing: Standing) -> Str {
  :met        => "●"
  :too_weak   => "▼"
  :too_strong => "▲"
  :not_judged => "?"
}

// A target that isn't met has a dashed box and a sign of its own, so it's plain without color.
view Target(box: TargetBox) {
  <div
    class="target {box.standing.name}"
    style.left="{box.left}%"
    style.width="{box.right - box.left}%"
  >
    <div class="box" style.top="{box.top}%" style.height="{box.bottom - box.top}%">
      if box.mark is none { <span>{sign(box.standing)}</span> }
    </div>
    if box.mark is some(mark) {
      <div class="mark" class.off-scale={box.is_off_scale} style.top="{mark}%">
        <span>{sign(box.standing)}</span>
      </div>
    }
  </div>
}

fn tick_label(hertz: F64) -> Text {
  if hertz < 1000.0 { figures.plain(hertz, 1) } else { "{figures.plain(hertz / 1000.0, 2)}k" }
}
