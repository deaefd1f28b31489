import ./sketch { Sketch, read_sketch }

// For tests whose text has no mistakes.
pub fn sketch_of(text: Str) -> Sketch {
  match read_sketch(text) {
    :accepted(found) => found
    :refused(problems) => panic("the sketch was refused at line {problems[0].span.line}")
  }
}
