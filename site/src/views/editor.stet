// The field that a sketch is typed in, and the lists of its mistakes and warnings.
import browser
import extra/code_view
import ../notation/cursor { about_output_at }
import ../notation/phrases { Span, line_start }
import ../pad
import ./tuner { Tuner }
import ./warnings { Warnings }

// Mistakes are marked if there are any, and otherwise the part that's being looked at.
fn marked() -> List<Span> {
  if not pad.problems.is_empty() { return pad.problems.map(problem => problem.span) }
  point = if pad.stays_at_output { pad.cursor_point } else { pad.point }
  if point == pad.cursor_point and about_output_at(pad.text, pad.cursor) is some(span) {
    return [span]
  }

  if pad.sketch is some(sketch) and point is :after(id) { [sketch.spans[id]] } else { [] }
}

fn mark(span: Span) -> code_view.Mark {
  margin = line_start(pad.text, span.start)
  code_view.Mark { line: span.line, start: span.start - margin, end: span.end - margin }
}

// Moves the field's own caret too. A browser scrolls to the caret only as the field gets the focus.
pub action go_to(offset: Size) {
  restart if running

  pad.move_cursor(offset)
  await next_draw()
  field = document.element("textarea#source")
  field.blur()
  put_caret(field, offset)
  field.focus()
}

pub fn hear_undo_keys(event: KeyEvent) {
  if not (event.ctrl or event.meta) or event.alt { return }
  if event.in_text_field and focused_field() is none { return }
  match event.key {
    "z" | "Z" => pad.step(if event.shift { :redo } else { :undo })
    "y" => pad.step(:redo)
    else => return
  }

  event.prevent_default()
  if event.in_text_field { go_to(pad.cursor) }
}

// The sketch's field, if it has the focus. The page has no other textarea.
fn focused_field() -> HTMLTextAreaElement? { document.active_element?.as<HTMLTextAreaElement>() }

fn follow_caret() {
  // A field without the focus moves its caret when its text is replaced, which nobody asked for.
  field = focused_field() else return
  pad.move_cursor(caret_in(field))
}

// While the focus is elsewhere, a slider, Undo or a tap can move the cursor away from the caret.
fn rejoin_cursor() {
  field = focused_field() else return
  if caret_in(field) != pad.cursor { put_caret(field, pad.cursor) }
}

// In a selection, it's the end that moves.
fn caret_in(field: HTMLTextAreaElement) -> Size {
  is_backward = field.selection_direction == :backward
  String.slice(
    field.value,
    0,
    if is_backward { field.selection_start } else { field.selection_end },
  ).size
}

fn put_caret(field: HTMLTextAreaElement, offset: Size) {
  caret = pad.text.first_bytes(offset).utf16_size()
  field.set_selection_range(caret, caret)
}

pub view Editor() {
  <section
    class="editor"
    aria-label="Notation"
    on.mount={document.on_selectionchange(_ => follow_caret())}
  >
    <div class="source">
      <pad.SourceField
        id="source"
        aria-label="Sketch"
        marks={marked().map(mark)}
        on.focus={rejoin_cursor()}
        on.input={follow_caret()}
        on.pointerup={follow_caret()}
        on.keyup={follow_caret()}
      />
    </div>
    <ul class="problems" aria-label="Mistakes" aria-live="polite">
      for i, problem in pad.problems key i {
        <li>
          <button class="plain" on.click={go_to(problem.span.end)}>
            <b>"Line {problem.span.line} "</b>{problem.message}
          </button>
        </li>
      }
    </ul>
    if pad.problems.is_empty() and pad.sketch is some(sketch) {
      <Warnings sketch={sketch} on.pick={go_to(value)}/>
      <Tuner sketch={sketch}/>
    }
  </section>
}
