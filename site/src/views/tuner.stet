// Says what the phrase at the cursor does, and gives each of its amounts a slider.
import ../notation/amounts { Amount, Measure }
import ../notation/commands { Command }
import ../notation/cursor { command_at }
import ../notation/sketch { Sketch }
import ../notation/sliders { written }
import ../notation/stops { Range, stops_for }
import ../notation/words { Slot, Word }
import ../pad

pub view Tuner(sketch: Sketch) {
  <div class="tuner">
    if command_at(pad.text, pad.cursor) is some(command) {
      <p><b>"{command.word.name} "</b>{command.word.meaning}</p>
      for slot, amount in command.amounts if command.word != :rate {
        <Slider command={command} slot={slot} amount={amount} sketch={sketch}/>
      }
    }
    <p class="hint">
      "Put the cursor on any line to plot the signal there, and to slide its numbers."
    </p>
    <label>
      <input
        type="checkbox"
        role="switch"
        checked={pad.stays_at_output}
        on.change={pad.keep_at_output(checked)}
      />
      "Keep the plot at the output"
    </label>
  </div>
}

// What a slider is sliding. Undo or another tab can change that while the slider has the focus.
type Subject { word: Word, measure: Measure, line: Size }

// A slider's range when it was last slid, so that sliding never shrinks it.
type Kept { range: Range, subject: Subject }

// The text and the cursor as any slider last left them.
var last_slide: (Text, Size)? = none

view Slider(command: Command, slot: Slot, amount: Amount, sketch: Sketch) {
  var kept: Kept? = none
  var has_focus = false

  live stops = stops_for(command.word, amount, sketch, kept: @kept?.range)
  live subject = Subject { word: command.word, measure: amount.measure, line: amount.span.line }

  // The range shrinks only here. It outlasts a change that any slider made, or one that came while
  // this one had the focus, so long as its subject is the same.
  task let_the_range_go {
    restart on pad.text, pad.cursor, @subject

    is_in_use = @last_slide == (pad.text, pad.cursor) or @has_focus
    if not is_in_use or @kept?.subject != @subject { @kept = none }
  }

  fn slide_to(index: Int) {
    @kept = Kept { range: @stops.range(), subject: @subject }
    pad.slide(slot, @stops.at(index))
    @last_slide = (pad.text, pad.cursor)
  }

  pitch_name = if slot == :size { command.naming.pitch_name() } else { none }
  label = if command.word == :tolerance { command.word.name } else { amount.measure.noun }
  shown = written(amount.measure, amount.number)

  <div class="slider">
    if pitch_name is some(pitch) { <b>{pitch}</b> } else { <span class="muted">{label}</span> }
    <input
      type="range"
      aria-label={if pitch_name is some(pitch) { "{pitch} {label}" } else { label }}
      aria-valuetext={shown}
      min="0"
      max={@stops.last_index()}
      value={@stops.index_near(amount.number)}
      on.input={slide_to(value)}
      on.focus={@has_focus = true}
      on.blur={@has_focus = false}
    />
    <span>{shown}</span>
  </div>
}
