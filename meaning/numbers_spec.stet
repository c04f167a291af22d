// What a number is, as NOTES.md says it. This is only for claims.

import ./matching_spec { is_in_splice, is_in_word }

pub spec fn is_inner_quote(text: [u8], at: Int) -> Bool {
  text.get(at) == '\''
    and text.get(at - 1) is some(last)
    and (is_in_word(last) or last == '.')
    and text.get(at + 1) is some(next)
    and is_in_word(next)
    and next < 128
}

pub spec type Token = name | number | neither

// What the code before this offset ends in, when it's read from left to right.
pub spec fn token_before(text: [u8], code_start: Int, at: Int, is_spliced: Bool) -> Token {
  require 0 <= code_start <= at <= text.size
  decreases at

  if at == code_start { return :neither }
  earlier = token_before(text, code_start, at - 1, is_spliced)
  if is_spliced and is_in_splice(text, at - 1) { return earlier }

  last = text[at - 1]
  if earlier is :number and (is_in_word(last) or last == '.') { return :number }
  if earlier is :neither and last.is_digit() { return :number }
  if is_in_word(last) { :name } else { :neither }
}

pub spec fn number_end(text: [u8], at: Int, is_spliced: Bool) -> Int {
  require 0 <= at <= text.size
  decreases text.size - at
  claim at <= result <= text.size

  byte = text.get(at) else return at
  goes_on = is_in_word(byte)
    or byte == '.'
    or is_inner_quote(text, at)
    or (is_spliced and is_in_splice(text, at))
  if goes_on { number_end(text, at + 1, is_spliced) } else { at }
}
