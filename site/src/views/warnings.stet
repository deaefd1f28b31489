// What's accepted, but probably isn't what was meant.
import ../notation/sketch { Sketch }
import ../signal/chain { blocks_in }

// `on.pick` is given the offset at which the chosen filter ends.
pub view Warnings(sketch: Sketch, on.pick: Size) {
  <ul class="warnings" aria-label="Warnings" aria-live="polite">
    for block in blocks_in(sketch.stages) key block.id {
      if block.effect is :filter(tuned) and tuned.is_at_half_rate() {
        span = sketch.spans[block.id]
        <li>
          <button class="plain" on.click={on.pick(span.end)}>
            <b>"Line {span.line} "</b>
            "Warning: this {tuned.tuning.shape.name} is at half the sample rate, so it treats all pitches alike. Try a lower pitch or a higher rate."
          </button>
        </li>
      }
    }
  </ul>
}
