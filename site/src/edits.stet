// Undo and redo for the text. The browser's own would forget everything when a slider is moved.
import extra/undo

// `settled` is the text as the last step left it. Any change since then is a step in progress.
pub type Edits { settled: Text, history: undo.History<Text> }

pub fn Edits.new(text: Str) -> Edits { Edits { settled: text, history: undo.History<Text>.new() } }

// Ends the step that's in progress, if there is one.
pub fn Edits.settle(edit self, text: Str) {
  if text != @settled { @history.record(replace(edit @settled, text)) }
}

pub fn Edits.can_undo(self, text: Str) -> Bool { text != @settled or @history.can_undo() }

pub fn Edits.can_redo(self, text: Str) -> Bool { text == @settled and @history.can_redo() }

pub type Direction = undo | redo

// Returns the text to show in place of this one.
pub fn Edits.step(edit self, direction: Direction, text: Str) -> Text {
  @settle(text)
  match direction {
    :undo => @history.undo(edit @settled)
    :redo => @history.redo(edit @settled)
  }

  @settled
}

// The offset in `after` at which the part that changed ends, which is where the cursor belongs.
pub fn end_of_change(before: Str, after: Str) -> Size {
  var same = 0
  while same < min(before.size, after.size)
      and before[before.size - 1 - same] == after[after.size - 1 - same] {
    same += 1
  }

  after.size - same
}

expect end_of_change("gain 1 dB", "gain 12 dB") == 7 and end_of_change("ab", "") == 0
