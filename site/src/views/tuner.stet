// Says what the phrase at the cursor does, and gives each of its amounts a slider.
import ../notation/amounts { Amount }
import ../notation/knobs { command_at, nearest_stop, stops, written }
import ../notation/sketch { Sketch }
import ../notation/words { Word }
import ../pad

pub view Tuner(sketch: Sketch) {
  <div class="tuner">
    if command_at(pad.text, pad.cursor) is some(command) {
      <p><b>"{command.word.name} "</b>{command.word.meaning}</p>
      for slot, amount in command.amounts if command.word != :rate {
        <Knob
          word={command.word}
          name={if slot == :size { command.name } else { none }}
          amount={amount}
          sketch={sketch}
          on.turn={pad.turn(slot, value)}
        />
      }
    }
    <p class="hint">
      "Put the cursor on any line to plot the signal there, and to slide its numbers."
    </p>
    <label>
      <input type="checkbox" role="switch" checked={pad.is_held} on.change={pad.hold(checked)}/>
      "Keep the plot at the output"
    </label>
  </div>
}

// `name` is that of the pitch that it slides, if it has one.
view Knob(word: Word, name: Text?, amount: Amount, sketch: Sketch, on.turn: F64) {
  live numbers = stops(word, amount, sketch)
  live label = if word == :tolerance { word.name } else { amount.measure.noun }
  live shown = written(amount.measure, amount.number)

  <div class="knob">
    if name is some(pitch) { <b>{pitch}</b> } else { <span class="muted">{@label}</span> }
    <input
      type="range"
      aria-label={if name is some(pitch) { "{pitch} {@label}" } else { @label }}
      aria-valuetext={@shown}
      min="0"
      max={@numbers.size - 1}
      value={nearest_stop(@numbers, amount.number)}
      on.input={on.turn(@numbers[value])}
    />
    <span>{@shown}</span>
  </div>
}
