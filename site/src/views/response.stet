// The frequency response at the point that the cursor touches.
import widgets/tabs
import ../drawing/labels
import ../drawing/plot { plot_at }
import ../drawing/probe { Aspect }
import ../notation/sketch { Sketch }
import ../pad
import ./graph { Graph }

var aspect = Aspect.level

pub view Response(sketch: Sketch) {
  live plot = plot_at(sketch, pad.point, @aspect)

  <section class="response" aria-labelledby="point">
    <header>
      <h2 id="point">"Response " <em>{labels.point_name(sketch, pad.point)}</em></h2>
      <tabs.Tabs
        id="aspect"
        aria-label="What to plot"
        items={Aspect.all}
        selected={@aspect}
        on.select={@aspect = value}
      >
        view label(choice) { {choice.label} }
      </tabs.Tabs>
    </header>
    <tabs.Panel id="aspect" class="panel">
      <Graph plot={@plot} aspect={@aspect}/>
    </tabs.Panel>
  </section>
}
