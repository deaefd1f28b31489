// One pitch, close up. Each signal is a hand on a dial, which shows why a join adds or cancels.
import ../drawing/probe { Aspect, Feed, Trace }
import ../signal/phasor { Phasor }

const radius = 44.0

// The strongest signal reaches the rim. A signal that's silent has no hand.
fn hands(traces: [Trace], feed: Feed) -> List<(Trace, Phasor)> {
  audible = traces.filter(trace => trace.value(:level, feed) is :of(_))
  strongest = audible.map(trace => trace.at(feed).strength()).max() else return []
  audible.map(trace => (trace, trace.at(feed).scaled(radius / strongest)))
}

pub view Dial(traces: [Trace], aspect: Aspect, hertz: F64, on.pick: F64) {
  feed = traces[0].feed(hertz)

  <div class="close-up">
    <label>
      "At"
      <input
        aria-label="Pitch in hertz"
        inputmode="decimal"
        value={hertz}
        on.change={on.pick(value)}
      />
      "Hz"
    </label>
    <svg
      viewBox="-50 -50 100 100"
      role="img"
      tabindex="0"
      data-tip="A hand's length is its strength, and its angle is its phase"
      aria-label="The strength and phase of each signal"
    >
      <circle class="face" r={radius}/>
      <path class="face" d="M-{radius} 0H{radius}M0 -{radius}V{radius}"/>
      for i, (trace, tip) in hands(traces, feed) key i {
        (x, y) = (tip.re.round_to(1), -tip.im.round_to(1))
        <g class="hand {trace.role.name} tint-{trace.tint}">
          <line x2={x} y2={y}/><circle cx={x} cy={y} r="2.5"/>
        </g>
      }
    </svg>
    <ul class="legend" aria-label="Readings">
      for i, trace in traces key i {
        <li class="{trace.role.name} tint-{trace.tint}">
          <span class="name">{trace.name}</span>
          <span>{trace.reading(:level, feed)}</span>
          <span class="muted">
            {trace.reading(if aspect == :level { :phase } else { aspect }, feed)}
          </span>
        </li>
      }
    </ul>
  </div>
}
