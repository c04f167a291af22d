// What a splice and a word are, and how splices may split a delimiter. This is only for claims.

// This byte is part of a backslash and a line break.
pub spec fn is_in_splice(text: [u8], at: Int) -> Bool {
  begins_splice(text, at) or begins_splice(text, at - 1) or appears_at(text, "\\\r\n", at - 2)
}

spec fn begins_splice(text: [u8], at: Int) -> Bool {
  text.get(at) == '\\' and text.get(at + 1) is some('\n' | '\r')
}

// Where the splices at this offset end, if the rule has any.
pub spec fn splices_end(text: [u8], at: Int, is_spliced: Bool) -> Int {
  require 0 <= at <= text.size
  decreases text.size - at
  claim at <= result <= text.size and not (is_spliced and is_in_splice(text, result))
  claim (is_spliced or result == at) and every i in at..result { is_in_splice(text, i) }

  if is_spliced and is_in_splice(text, at) { splices_end(text, at + 1, is_spliced) } else { at }
}

// The delimiter begins here. If its rule is spliced, no part of it is part of a splice.
pub spec fn has_delimiter(text: [u8], at: Int, part: [u8], is_spliced: Bool) -> Bool {
  claim if result and part.size > 0 { text.get(at) == part[0] }

  if not is_spliced { return appears_at(text, part, at) }
  0 <= at <= text.size and not is_in_splice(text, at) and split_end(text, at, part) is not none
}

pub spec fn delimiter_end(text: [u8], at: Int, part: [u8], is_spliced: Bool) -> Int {
  require has_delimiter(text, at, part, is_spliced)
  claim at + part.size <= result <= text.size

  if is_spliced and split_end(text, at, part) is some(end) { end } else { at + part.size }
}

// Where these bytes end, if they're the next ones that aren't in a splice.
pub spec fn split_end(text: [u8], at: Int, part: [u8]) -> Int? {
  require 0 <= at <= text.size
  decreases part.size
  claim if result is some(end) { at + part.size <= end <= text.size }

  if part.size == 0 { return at }
  next = splices_end(text, at, is_spliced: true)
  if text.get(next) == part[0] { split_end(text, next + 1, part[1..]) } else { none }
}

pub spec fn is_in_word(byte: u8) -> Bool {
  byte.is_letter() or byte.is_digit() or byte == '_' or byte >= 128
}

// A delimiter begins and ends between characters, even if it's split.
pub proof fn delimiter_is_whole(text: Str, at: Int, part: Str, is_spliced: Bool) {
  require part.size > 0, has_delimiter(text, at, part, is_spliced)
  claim text.is_boundary(at) and text.is_boundary(delimiter_end(text, at, part, is_spliced))

  utf8_match(text, part, at)
  if is_spliced { split_is_whole(text, at, part) }
}

proof fn split_is_whole(text: [u8], at: Int, part: [u8]) {
  require is_utf8(text), is_utf8(part), text.is_boundary(at)
  decreases part.size
  claim if split_end(text, at, part) is some(end) { text.is_boundary(end) }

  next = splices_end(text, at, is_spliced: true)
  if part.size > 0 and split_end(text, at, part) is not none {
    // No splice comes inside a character.
    width = utf8_width(part[0])
    utf8_rest(part)
    prove text.is_boundary(next + width)
    prove split_end(text, at, part) == split_end(text, next + width, part[width..])

    split_is_whole(text, next + width, part[width..])
  }
}
