// The text that's being edited, the cursor, and the sketch that they stand for.
import extra/code_view
import ./examples { Example }
import ./notation/phrases { Problem }
import ./notation/sketch { Point, Sketch, read_sketch }

pub var text: Text = Example.open_fit.source
pub var cursor: Size = @text.size

// The point in the diagram that the pointer is over.
var touched: Point? = none

// Most edits pass through text that can't be read, so the drawings hold still until it can.
var last_sketch: Sketch? = none
var last_point = Point.input

live reading = read_sketch(@text)

pub live problems: List<Problem> = if @reading is :refused(found) { found } else { [] }
pub live sketch: Sketch? = if @reading is :accepted(found) { found } else { @last_sketch }

live cursor_point = if @reading is :accepted(found) {
  found.point_at(@text, @cursor)
} else {
  @last_point
}

// The point that's plotted. An edit can take away the one that's under the pointer.
pub live point = if @touched is some(it) and @sketch is some(drawn) and drawn.has(it) {
  it
} else {
  @cursor_point
}

task remember_what_was_drawn {
  restart on @text, @cursor

  (@last_sketch, @last_point) = (@sketch, @cursor_point)
  @touched = none
}

pub fn move_cursor(offset: Size) { @cursor = offset }

pub fn touch(point: Point?) { @touched = point }

// The field is here because only this file can let it edit the text. It has no colors for our
// notation, but YAML has the same comments and names.
pub view SourceField(marks: [code_view.Mark], ...code_view.CodeField) {
  <code_view.CodeField language="yaml" marks={marks} value={edit @text} .../>
}
