// Reads the amounts that follow a phrase's first word, such as "1.5 kHz" and "q 2".
import ./pasted { is_minus_at, minus_sign, with_plain_minus }
import ./phrases { Phrase, Problem, Span }

pub table Measure | noun: Str {
  hertz           | "frequency"
  decibels        | "gain in dB"
  factor          | "factor"
  milliseconds    | "time"
  samples         | "length"
  quality         | "q"
  order           | "order"
  crossover       | "lr order"
}

// `number` is the float that's nearest to `digits`. The span covers the number and its unit.
pub data Amount { measure: Measure, digits: Text, number: F64, span: Span }

pub fn Amount.problem(self, message: Str) -> Problem { Problem { span: @span, message } }

// A token is a run of digits and signs, or of anything else. Its text is plain and in lower case.
pub data Token { text: Text, span: Span }

const blank = ascii_set(" \t")
const numeric = ascii_set("0123456789.+-")

// `gaps` has the bytes that come between tokens.
pub fn tokens(phrase: Phrase, gaps: AsciiSet = blank) -> List<Token> {
  text = phrase.text.lower_ascii()
  var found = List<Token>(), at = text.bytes.skip(0, gaps)
  while at < text.size {
    is_number = is_numeric_at(text, at)
    end = if is_number { end_of_number(text, at) } else { end_of_word(text, at, gaps) }
    plain: Text = if is_number { with_plain_minus(text[at..end]) } else { text[at..end] }
    span = Span { ..phrase.span, start: phrase.span.start + at, end: phrase.span.start + end }
    found.push(Token { text: plain, span })
    at = text.bytes.skip(end, gaps)
  }

  found
}

fn is_numeric_at(text: Str, at: Size) -> Bool { numeric.has(text[at]) or is_minus_at(text, at) }

fn end_of_number(text: Str, start: Size) -> Size {
  var end = text.bytes.skip(start, numeric)
  while end < text.size and is_minus_at(text, end) {
    end = text.bytes.skip(end + minus_sign.size, numeric)
  }

  end
}

fn end_of_word(text: Str, start: Size, gaps: AsciiSet) -> Size {
  var end = start
  while end < text.size and not gaps.has(text[end]) and not is_numeric_at(text, end) { end += 1 }
  end
}

table word_before_number(word: Str) -> Measure? {
  "q"     => :quality
  "order" => :order
  "lr"    => :crossover
  "x"     => :factor
  else    => none
}

table word_after_number(word: Str) -> Measure? {
  "hz" or "khz" or "k"  => :hertz
  "db"                  => :decibels
  "x"                   => :factor
  "ms"                  => :milliseconds
  "sample" or "samples" => :samples
  else                  => none
}

pub fn is_unit(word: Str) -> Bool {
  word_before_number(word) is not none or word_after_number(word) is not none
}

// With `starts_in_hertz`, the first number needs no unit.
pub fn amounts(words: [Token], starts_in_hertz: Bool) -> List<Amount> {
  var found = List<Amount>(), at = 0
  while at < words.size {
    word = words[at]
    if words.get(at + 1) is some(next) and pair(word, next) is some(amount) {
      found.push(amount)
      at += 2
      continue
    }

    number = word.text.to_float()
      else fail Problem { span: word.span, message: "“{word.text}” can't be read here." }
    if at > 0 or not starts_in_hertz {
      fail Problem { span: word.span, message: "{word.text} needs a unit that fits." }
    }

    found.push(Amount { measure: :hertz, digits: word.text, number, span: word.span })
    at += 1
  }

  found
}

fn pair(first: Token, second: Token) -> Amount? {
  span = Span { ..first.span, end: second.span.end }
  if word_before_number(first.text) is some(measure) {
    return Amount { measure, digits: second.text, number: try second.text.to_float(), span }
  }

  // Multiplying by 1000 would round twice, and could push a frequency past half the rate.
  digits: Text = if second.text.starts_with("k") { "{first.text}e3" } else { first.text }
  Amount {
    measure: try word_after_number(second.text),
    digits,
    number: try digits.to_float(),
    span,
  }
}
