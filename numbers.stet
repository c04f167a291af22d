// Tells a quote inside a number, as in 0xAB'CD, from one that follows a name.

import ./matching { is_in_splice, is_word_byte }
import ./meaning/numbers_spec

// Whether the code before `end` ends in a number, which is a run of letters, digits and dots with a
// word in it that begins with a digit.
//
// This stops at an earlier quote, so no byte is read twice. If that quote were in the same number,
// `number_end` would have passed over this one.
pub fn follows_number(text: [u8], code_start: Size, end: Size, is_spliced: Bool) -> Bool {
  require code_start <= end <= text.size
  spec expected = numbers_spec.token_before(text, code_start, end, is_spliced) is :number
  claim result == expected

  var is_before_digit = false
  for at in reverse code_start..end {
    spec token = numbers_spec.token_before(text, code_start, at, is_spliced)

    invariant expected == (token is :number or (token is :neither and is_before_digit))

    if is_spliced and is_in_splice(text, at) { continue }
    if not is_word_byte(text[at]) and (is_before_digit or text[at] != '.') { break }
    is_before_digit = text[at].is_digit()
  }

  is_before_digit
}

// Where the number that this offset is in ends.
pub fn number_end(text: [u8], from: Size, is_spliced: Bool) -> Size {
  require from <= text.size
  claim from <= result <= text.size and text.is_boundary(result)
  claim result == numbers_spec.number_end(text, from, is_spliced)

  for at in from..text.size {
    if is_spliced and is_in_splice(text, at) { continue }
    if not (is_number_byte(text[at]) or is_inner_quote(text, at)) { return at }
  }

  text.size
}

// A quote with what could be the two parts of a number directly on either side.
pub fn is_inner_quote(text: [u8], at: Size) -> Bool {
  require at <= text.size
  claim result == numbers_spec.is_inner_quote(text, at)

  text.get(at) == '\''
    and at > 0
    and is_number_byte(text[at - 1])
    and text.get(at + 1) is some('a'..='z' | 'A'..='Z' | '0'..='9' | '_')
}

fn is_number_byte(byte: u8) -> Bool { is_word_byte(byte) or byte == '.' }
