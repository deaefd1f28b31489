// Says what the phrase at the cursor does, and gives each of its amounts a slider.
import ../notation/amounts { Amount }
import ../notation/knobs { command_at, nearest_stop, stops, written }
import ../pad
import ../signal/timing { Rate }

pub view Tuner(rate: Rate) {
  <div class="tuner">
    if command_at(pad.text, pad.cursor) is some(command) {
      <p><b>"{command.word.name} "</b>{command.word.meaning}</p>
      for slot, amount in command.amounts if command.word != :rate {
        <Knob amount={amount} rate={rate} on.turn={pad.turn(slot, value)}/>
      }
    }
    <p class="hint">
      "Put the cursor on any line to plot the signal there, and to slide its numbers."
    </p>
    <label>
      <input type="checkbox" role="switch" checked={pad.is_held} on.change={pad.hold(checked)}/>
      "Keep the plot at the output"
    </label>
  </div>
}

view Knob(amount: Amount, rate: Rate, on.turn: F64) {
  live numbers = stops(amount.measure, rate)
  live shown = written(amount.measure, amount.number)

  <div class="knob">
    <span class="muted">{amount.measure.noun}</span>
    <input
      type="range"
      aria-label={amount.measure.noun}
      aria-valuetext={@shown}
      min="0"
      max={@numbers.size - 1}
      value={nearest_stop(@numbers, amount.number)}
      on.input={on.turn(@numbers[value])}
    />
    <span>{@shown}</span>
  </div>
}
