// Says what the phrase at the cursor does, and gives each of its amounts a slider.
import ../notation/amounts { Amount }
import ../notation/sketch { Sketch }
import ../notation/sliders { command_at, written }
import ../notation/stops { Range, stops_for }
import ../notation/words { Word }
import ../pad

pub view Tuner(sketch: Sketch) {
  <div class="tuner">
    if command_at(pad.text, pad.cursor) is some(command) {
      <p><b>"{command.word.name} "</b>{command.word.meaning}</p>
      for slot, amount in command.amounts if command.word != :rate {
        <Slider
          word={command.word}
          name={if slot == :size { command.naming.pitch_name() } else { none }}
          amount={amount}
          sketch={sketch}
          on.slide={pad.slide(slot, value)}
        />
      }
    }
    <p class="hint">
      "Put the cursor on any line to plot the signal there, and to slide its numbers."
    </p>
    <label>
      <input
        type="checkbox"
        role="switch"
        checked={pad.stays_at_output}
        on.change={pad.keep_at_output(checked)}
      />
      "Keep the plot at the output"
    </label>
  </div>
}

// `name` is that of the pitch that it slides, if it has one.
view Slider(word: Word, name: Text?, amount: Amount, sketch: Sketch, on.slide: F64) {
  // Its range when it was last slid, so that sliding never shrinks it.
  var held: Range? = none
  var has_focus = false

  live stops = stops_for(word, amount, sketch, kept: @held)
  live subject = (word, amount.measure, amount.span.line)
  live label = if word == :tolerance { word.name } else { amount.measure.noun }
  live shown = written(amount.measure, amount.number)

  task let_go_once_left {
    restart on pad.text, pad.cursor

    if not (pad.is_as_slid or @has_focus) { @held = none }
  }

  // Undo or another tab can give it another amount while it has the focus.
  task let_go_of_another_amount {
    restart on @subject

    @held = none
  }

  fn slide_to(index: Int) {
    @held = @stops.range()
    on.slide(@stops.at(index))
  }

  <div class="slider">
    if name is some(pitch) { <b>{pitch}</b> } else { <span class="muted">{@label}</span> }
    <input
      type="range"
      aria-label={if name is some(pitch) { "{pitch} {@label}" } else { @label }}
      aria-valuetext={@shown}
      min="0"
      max={@stops.last_index()}
      value={@stops.index_near(amount.number)}
      on.input={slide_to(value)}
      on.focus={@has_focus = true}
      on.blur={@has_focus = false}
    />
    <span>{@shown}</span>
  </div>
}
