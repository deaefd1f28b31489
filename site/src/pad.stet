// The text that's being edited, the cursor, and the sketch that they stand for.
import storage
import extra/code_view
import ./edits { Arrival, Direction, Edits, end_of_change }
import ./examples { Example }
import ./notation/cursor { Point, output_of, point_at }
import ./notation/phrases { Problem }
import ./notation/sketch { Sketch, read_sketch }
import ./notation/sliders { slid }
import ./notation/words { Slot }

const first_sketch: Text = Example.open_fit.source

live saved = storage.slot("sketch", first_sketch, on.outside_change: follow_other_tab())

// A tab counts each step as it begins to save it, so that the others can tell its steps apart.
live steps_begun = storage.slot("steps", 0, shows_notice: false)
var is_mid_step = false

pub var text: Text = @saved.value
pub var cursor: Size = @text.size
var edits = Edits(@text)

pub live can_undo = @edits.can_undo(@text)
pub live can_redo = @edits.can_redo(@text)

// The point in the diagram that the pointer is over.
var touched: Point? = none

// Whether the plot stays at the output, wherever the cursor is.
pub var stays_at_output = false

// Most edits pass through text that can't be read, so the drawings hold still until it can.
var last_sketch: Sketch? = none
var last_point = Point.input

live reading = read_sketch(@text)

pub live problems: List<Problem> = if @reading is :refused(found) { found } else { [] }
pub live sketch: Sketch? = if @reading is :accepted(found) { found } else { @last_sketch }

pub live cursor_point = if @reading is :accepted(found) {
  point_at(found, @text, @cursor)
} else {
  @last_point
}

// The point that's plotted. An edit can take away the one that's under the pointer.
pub live point = match @sketch {
  some(drawn) if @stays_at_output => output_of(drawn)
  some(drawn) if @touched is some(under) and under.is_in(drawn) => under
  else => @cursor_point
}

task remember_what_was_drawn {
  restart on @text, @cursor

  (@last_sketch, @last_point) = (@sketch, @cursor_point)
  @touched = none
}

task save_and_settle {
  restart on @text

  save()

  // A burst of typing or of sliding is undone as one step.
  await sleep(700ms)
  end_step()
}

fn save() {
  if @text == @saved.value { return }
  if not @is_mid_step { @steps_begun.change(count => count += 1) }
  @is_mid_step = true
  @saved.set(@text)
}

fn end_step() {
  save()
  @edits.settle(@text)
  @is_mid_step = false
}

fn follow_other_tab() {
  @steps_begun.read_again()
  @edits.follow(@text, Arrival { text: @saved.value, step: @steps_begun.value })
  @is_mid_step = false
  @text = @saved.value
  @cursor = @text.size
}

pub fn replace_text(text: Str) {
  end_step()
  (@text, @cursor) = (text, text.size)
  end_step()
}

pub fn step(direction: Direction) {
  end_step()
  restored = @edits.step(direction, @text)
  if restored != @text {
    (@cursor, @text) = (end_of_change(@text, restored), restored)
    end_step()
  }
}

pub fn move_cursor(offset: Size) { @cursor = offset }

// The amount is found afresh, since a slider can move twice before the page is drawn again.
pub fn slide(slot: Slot, number: F64) {
  (@text, @cursor) = slid(@text, @cursor, slot, number) else return
}

pub fn keep_at_output(is_kept: Bool) { @stays_at_output = is_kept }

pub fn touch(point: Point?) { @touched = point }

// The field is here because only this file can let it edit the text. It has no colors for our
// notation, but YAML has the same comments and names.
pub view SourceField(marks: [code_view.Mark], ...code_view.CodeField) {
  <code_view.CodeField language="yaml" marks={marks} value={edit @text} .../>
}
