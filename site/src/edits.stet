// Undo and redo for the text. The browser's own would forget everything when a slider is moved.
import extra/undo

// A text from another tab. All those of one burst of typing or sliding have the same `step`.
pub data Arrival { text: Text, step: Int }

// `settled` is the text as the last step left it. Two steps may be in progress since then: another
// tab's, which has got as far as `arrived`, and after that this tab's own.
pub type Edits { settled: Text, arrived: Arrival? = none, history: undo.History<Text> }

pub fn Edits.new(text: Str) -> Edits {
  // With a limit, enough work in another tab would push this tab's steps out.
  Edits { settled: text, history: undo.History<Text>.new(max_steps: Size.max_items()) }
}

// Ends the steps that are in progress, if there are any.
pub fn Edits.settle(edit self, text: Str) {
  if @arrived.take() is some(arrival) { @record(arrival.text) }
  @record(text)
}

fn Edits.record(edit self, text: Str) {
  if text != @settled { @history.record(replace(edit @settled, text)) }
}

// Notes that another tab's text is taking the place of this one.
pub fn Edits.follow(edit self, text: Str, take arrival: Arrival) {
  is_same_burst = @arrived is some(last) and last.step == arrival.step and last.text == text
  if not is_same_burst { @settle(text) }
  @arrived = arrival
}

fn Edits.is_settled(self, text: Str) -> Bool {
  text == @settled and (@arrived?.text else text) == text
}

pub fn Edits.can_undo(self, text: Str) -> Bool { not @is_settled(text) or @history.can_undo() }

pub fn Edits.can_redo(self, text: Str) -> Bool { @is_settled(text) and @history.can_redo() }

pub type Direction = undo | redo

// Returns the text to show in place of this one.
pub fn Edits.step(edit self, direction: Direction, text: Str) -> Text {
  @settle(text)
  match direction {
    :undo => @history.undo(edit @settled)
    :redo => @history.redo(edit @settled)
  }

  @settled
}

// The offset in `after` at which the part that changed ends, which is where the cursor belongs.
pub fn end_of_change(before: Str, after: Str) -> Size {
  var same = 0
  while same < min(before.size, after.size)
      and before[before.size - 1 - same] == after[after.size - 1 - same] {
    same += 1
  }

  after.size - same
}

expect end_of_change("gain 1 dB", "gain 12 dB") == 7 and end_of_change("ab", "") == 0
