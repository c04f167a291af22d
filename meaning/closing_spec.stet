// Where each kind of comment and string ends, as README.md and NOTES.md say it. This is only for
// claims, and calls none of the code that it judges.

import ../rules { Block, Line, Quoting }
import ./matching_spec { delimiter_end, has_delimiter, is_in_splice, splices_end }

// Where the character at this offset ends, if there is one. CR LF counts as one.
pub spec fn character_end(text: [u8], at: Int) -> Int {
  require 0 <= at <= text.size
  claim if at == text.size { result == at } else { at < result <= text.size }

  if at == text.size { return at }
  next_boundary(text, if appears_at(text, "\r\n", at) { at + 2 } else { at + 1 })
}

pub spec fn next_boundary(text: [u8], at: Int) -> Int {
  require 0 <= at <= text.size
  decreases text.size - at
  claim at <= result <= text.size and text.is_boundary(result)
  claim every i in at..result { not text.is_boundary(i) }

  if text.is_boundary(at) { at } else { next_boundary(text, at + 1) }
}

// Where the next line break is, or else the end of the text.
pub spec fn line_end(text: [u8], at: Int, ends_at_lone_cr: Bool) -> Int {
  require 0 <= at <= text.size
  decreases text.size - at
  claim at <= result <= text.size
  claim result == text.size or breaks_line(text, result, ends_at_lone_cr)
  claim every i in at..result { not breaks_line(text, i, ends_at_lone_cr) }

  if at == text.size or breaks_line(text, at, ends_at_lone_cr) { return at }
  line_end(text, at + 1, ends_at_lone_cr)
}

pub spec fn breaks_line(text: [u8], at: Int, ends_at_lone_cr: Bool) -> Bool {
  text.get(at) == '\n' or (text.get(at) == '\r' and (ends_at_lone_cr or text.get(at + 1) == '\n'))
}

// A line comment ends with its first line that doesn't end with the continuation.
pub spec fn line_comment_end(text: [u8], from: Int, line: Line) -> Int {
  require 0 <= from <= text.size
  decreases text.size - from
  claim from <= result <= text.size
  claim result == text.size or breaks_line(text, result, line.ends_at_lone_cr)

  end = line_end(text, from, line.ends_at_lone_cr)
  if end < text.size and line.continuation is some(mark) and text[from..end].ends_with(mark) {
    return line_comment_end(text, character_end(text, end), line)
  }

  end
}

pub spec fn block_closer(text: [u8], from: Int, open: [u8], block: Block) -> Int? {
  require 0 <= from <= text.size, open.size > 0

  if block.nests { nested_closer(text, from, open, block) } else { first_closer(text, from, block) }
}

pub spec fn closes(text: [u8], at: Int, block: Block) -> Bool {
  has_delimiter(text, at, block.close, block.is_spliced)
}

pub spec fn closer_end(text: [u8], at: Int, block: Block) -> Int {
  require closes(text, at, block)

  delimiter_end(text, at, block.close, block.is_spliced)
}

// A comment that doesn't nest ends at its first closer.
spec fn first_closer(text: [u8], from: Int, block: Block) -> Int? {
  require 0 <= from <= text.size
  decreases text.size - from
  claim if result is some(at) { from <= at and closes(text, at, block) }
  claim every at in from..(result else text.size + 1) { not closes(text, at, block) }

  if closes(text, from, block) { return from }
  if from == text.size { none } else { first_closer(text, from + 1, block) }
}

// Where the closer first appears. That ends anything with a tag.
pub spec fn first_match(text: [u8], from: Int, close: [u8]) -> Int? {
  require 0 <= from <= text.size
  decreases text.size - from
  claim if result is some(at) { from <= at and appears_at(text, close, at) }
  claim every at in from..(result else text.size + 1) { not appears_at(text, close, at) }

  if appears_at(text, close, from) { return from }
  if from == text.size { none } else { first_match(text, from + 1, close) }
}

// A comment that nests ends at its first closer that isn't part of a comment inside it.
pub spec fn nested_closer(text: [u8], at: Int, open: [u8], block: Block) -> Int? {
  require 0 <= at <= text.size, open.size > 0
  decreases text.size - at
  claim if result is some(closer) { at <= closer and closes(text, closer, block) }

  if at == text.size { return none }
  if closes(text, at, block) { return at }
  if not has_delimiter(text, at, open, block.is_spliced) {
    return nested_closer(text, at + 1, open, block)
  }

  inner = try nested_closer(text, delimiter_end(text, at, open, block.is_spliced), open, block)
  nested_closer(text, closer_end(text, inner, block), open, block)
}

// A string ends at its first closer that's neither doubled, where that's an escape, nor hidden. Its
// own text also stops at its interpolation's opener, if it has one, on the same terms.
pub spec fn string_closer(text: [u8], at: Int, quoting: Quoting, code_opener: [u8]?) -> Int? {
  require 0 <= at <= text.size
  decreases text.size - at
  claim if result is some(closer) {
    at <= closer
      and (appears_at(text, quoting.close, closer) or opens_code(text, closer, code_opener))
  }

  if at == text.size { return none }
  if quoting.is_spliced and is_in_splice(text, at) {
    return string_closer(text, at + 1, quoting, code_opener)
  }

  if appears_at(text, quoting.close, at) {
    after = at + quoting.close.size
    if not (quoting.escapes.has(quoting.close) and appears_at(text, quoting.close, after)) {
      return at
    }

    return string_closer(text, after + quoting.close.size, quoting, code_opener)
  }

  if code_opener is some(opener) and appears_at(text, opener, at) {
    is_listed = any escape in quoting.escapes { escape.bytes == opener }
    if not (is_listed and appears_at(text, opener, at + opener.size)) { return at }
    return string_closer(text, at + 2 * opener.size, quoting, code_opener)
  }

  if quoting.escapes.find_where(escape => appears_at(text, escape, at)) is some(index) {
    hidden = splices_end(text, at + quoting.escapes[index].size, quoting.is_spliced)
    return string_closer(text, character_end(text, hidden), quoting, code_opener)
  }

  if text[at] is '\n' | '\r' and not quoting.is_multiline { return none }
  string_closer(text, at + 1, quoting, code_opener)
}

pub spec fn opens_code(text: [u8], at: Int, code_opener: [u8]?) -> Bool {
  code_opener is some(opener) and appears_at(text, opener, at)
}

// A character literal holds an escape sequence, or else one character that isn't a line break.
pub spec fn character_closer(text: [u8], from: Int, quoting: Quoting) -> Int? {
  require 0 <= from <= text.size

  if starts_escape(text, from, quoting) { return string_closer(text, from, quoting, none) }
  end = character_end(text, from)
  if appears_at(text, quoting.close, end) and text[from] is not '\n' | '\r' { end } else { none }
}

pub spec fn starts_escape(text: [u8], at: Int, quoting: Quoting) -> Bool {
  any escape in quoting.escapes { appears_at(text, escape, at) }
}

// A regular expression ends at its first slash that's neither hidden nor in a class.
pub spec fn regex_closer(text: [u8], at: Int) -> Int? {
  require 0 <= at <= text.size
  decreases text.size - at
  claim if result is some(closer) { at <= closer and text.get(closer) == '/' }

  if text.get(at) == '/' { return at }
  if text.get(at) == '[' { return regex_closer(text, try class_end(text, at + 1)) }
  regex_closer(text, try atom_end(text, at))
}

// A class ends just after its first ] that isn't hidden.
pub spec fn class_end(text: [u8], at: Int) -> Int? {
  require 0 <= at <= text.size
  decreases text.size - at
  claim if result is some(end) { at < end <= text.size }

  if text.get(at) == ']' { at + 1 } else { class_end(text, try atom_end(text, at)) }
}

// Passes over a byte, or a backslash and the byte that it hides, but never over a line break.
spec fn atom_end(text: [u8], at: Int) -> Int? {
  last = if text.get(at) == '\\' { at + 1 } else { at }
  if text.get(last) is none | some('\n' | '\r') { none } else { last + 1 }
}
