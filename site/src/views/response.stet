// The frequency response at the point that the cursor touches.
import icons { Icon }
import widgets/tabs
import ../drawing/labels
import ../drawing/plot { plot_at }
import ../drawing/probe { Aspect }
import ../figures
import ../notation/sketch { Sketch }
import ../pad
import ../signal/checks { Check }
import ../signal/notches { Notch }
import ./dial { Dial }
import ./graph { Graph }
import ./listen { Listen }

const most_notches_listed = 6

var aspect = Aspect.level
var chosen_pitch: F64? = none

pub fn turn_dial_to(hertz: F64) { @chosen_pitch = hertz }

pub view Response(sketch: Sketch, checks: [Check]) {
  live plot = plot_at(sketch, pad.point, @aspect, checks: checks)
  live pitch = @plot.pitch_to_show(@chosen_pitch)

  <section class="response" aria-labelledby="point">
    <header>
      <h2 id="point">"Response " <em>{labels.point_name(sketch, pad.point)}</em></h2>
      <Listen/>
      <tabs.Tabs
        id="aspect"
        aria-label="What to plot"
        items={Aspect.all}
        selected={@aspect}
        on.select={@aspect = value}
      >
        view label(choice) { {choice.label} }
      </tabs.Tabs>
    </header>
    <tabs.Panel id="aspect" class="panel">
      <div class="chart">
        <Graph plot={@plot} aspect={@aspect} picked={@pitch} on.pick={@chosen_pitch = value}/>
        <Notches notches={@plot.notches} picked={@pitch} on.pick={@chosen_pitch = value}/>
      </div>
      <Dial
        traces={@plot.curves.map(curve => curve.trace)}
        aspect={@aspect}
        hertz={@pitch}
        on.pick={@chosen_pitch = value}
      />
    </tabs.Panel>
  </section>
}

view Notches(notches: [Notch], picked: F64, on.pick: F64) {
  <p class="notches">
    <span>
      if notches.is_empty() {
        "No notches in the plot"
      } else {
        "{notches.size.with_noun("notch", "notches")}:"
      }
    </span>
    for i, notch in notches[..min(notches.size, most_notches_listed)] key i {
      <button
        class="plain"
        aria-pressed={notch.pitch() == picked}
        on.click={on.pick(notch.pitch())}
      >
        {figures.hertz(figures.three_digits(notch.hertz))}
      </button>
    }
    if notches.size > most_notches_listed {
      pitches = notches.map(notch => notch.pitch())
      <span>"…"</span>
      <button
        class="plain"
        aria-label="Previous notch"
        data-tip="Previous notch"
        on.click={on.pick(pitches.last_where(it => it < picked) else pitches[pitches.size - 1])}
      >
        <Icon name={icons.chevron_left}/>
      </button>
      <button
        class="plain"
        aria-label="Next notch"
        data-tip="Next notch"
        on.click={on.pick(pitches.first_where(it => it > picked) else pitches[0])}
      >
        <Icon name={icons.chevron_right}/>
      </button>
    }
  </p>
}
