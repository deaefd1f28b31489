// Cuts a sketch's text into phrases, and remembers where each was written. A phrase ends at a line
// break, at ">" or "->", or at the colon after a branch's name.
import ./pasted { with_padded_spaces, with_plain_spaces }

// `start` and `end` count bytes of the text as it's typed, and `line` counts from 1.
pub data Span { line: Size, start: Size, end: Size }

pub data Problem { span: Span, message: Text }

// The comment on a line is the caption of its last phrase. `text` is padded and `caption` is plain,
// as pasted.stet explains.
pub data Phrase { text: Text, span: Span, is_branch_name: Bool, caption: Text = "" }

pub fn Phrase.problem(self, message: Str) -> Problem { Problem { span: @span, message } }

pub fn phrases(text: Str) -> List<Phrase> {
  var found = List<Phrase>(), start = 0
  for index, line in text.split('\n').list() {
    (code, comment) = line.cut('#')
    var on_line = phrases_in(with_padded_spaces(code), index + 1, start)
    if edit on_line.last() is some(last) {
      last.caption = with_plain_spaces(comment else "").trim()
    }

    found.append(on_line)
    start += line.size + 1
  }

  found
}

fn phrases_in(code: Str, line: Size, line_start: Size) -> List<Phrase> {
  var found = List<Phrase>(), from = 0
  for at in 0..=code.size {
    if at < code.size and code[at] is not ('>' | ':') { continue }
    cut = if at < code.size and code[..=at].ends_with("->") { at - 1 } else { at }
    piece = code[from..cut].trim_start()
    text = piece.trim_end()
    is_branch_name = at < code.size and code[at] == ':'
    start = line_start + cut - piece.size
    end = if is_branch_name { line_start + at + 1 } else { start + text.size }
    if end > start {
      found.push(Phrase { text, span: Span { line, start, end }, is_branch_name })
    }

    from = at + 1
  }

  found
}

// The offset at which the line that holds `offset` begins.
pub fn line_start(text: Str, offset: Size) -> Size {
  if text.first_bytes(offset).find_last('\n') is some(at) { at + 1 } else { 0 }
}
