// Exactly what deleting leaves, as NOTES.md says it. This is only for claims. Every text that's
// built here leaves out the byte order mark.

import ../regions { Region, are_apart, are_whole }
import ./keeping_spec { goes }
import ./position_spec { first_offset }

// All that lies between the comments that go, byte for byte, with a space where one is needed.
pub spec fn deleted(text: Str, regions: [Region], keep: [Text]) -> [u8] {
  require are_apart(regions, text), are_whole(regions, text)

  deleted_up_to(text, regions, keep, text.size)
}

// The same, for a text that stops at `end`.
pub spec fn deleted_up_to(text: Str, regions: [Region], keep: [Text], end: Int) -> [u8] {
  require are_apart(regions, text), are_whole(regions, text)
  require last_cut(text, regions, keep) <= end <= text.size

  piece = text.bytes[last_cut(text, regions, keep)..end]
  joined(deleted_so_far(text, regions, keep), cuts_after_token(text, regions, keep), piece)
}

// The same, up to the end of the last comment that goes.
pub spec fn deleted_so_far(text: Str, regions: [Region], keep: [Text]) -> [u8] {
  require are_apart(regions, text), are_whole(regions, text)
  claim result.size <= last_cut(text, regions, keep)

  last = regions.last() else return []
  earlier = regions[..regions.size - 1]
  before = deleted_so_far(text, earlier, keep)
  if not goes(last, text, keep) { return before }
  piece = text.bytes[last_cut(text, earlier, keep)..last.start]
  joined(before, cuts_after_token(text, earlier, keep), piece)
}

pub spec fn joined(before: [u8], is_token: Bool, piece: [u8]) -> [u8] {
  if piece.size > 0 and would_join(before, is_token, piece[0]) {
    before + [' '] + piece
  } else {
    before + piece
  }
}

// Without a space, these would be one line break, an escape, or one token.
pub spec fn would_join(before: [u8], is_token: Bool, next: u8) -> Bool {
  (ends(before, "\r") and next == '\n')
    or (ends(before, `\`) and next.is_space())
    or ((is_token or splice_size(before) > 0) and not next.is_space())
}

// The size of the backslash and line break that the text ends with, or else 0.
pub spec fn splice_size(text: [u8]) -> Int {
  if ends(text, "\\\r\n") { 3 } else if ends(text, "\\\n") or ends(text, "\\\r") { 2 } else { 0 }
}

spec fn ends(text: [u8], part: [u8]) -> Bool { appears_at(text, part, text.size - part.size) }

// What's left before the last comment that goes ends in a token: a literal, a kept comment, or any
// byte of code that isn't whitespace.
pub spec fn cuts_after_token(text: Str, regions: [Region], keep: [Text]) -> Bool {
  require are_apart(regions, text), are_whole(regions, text)

  last = regions.last() else return false
  earlier = regions[..regions.size - 1]
  if not goes(last, text, keep) or last.start == last_cut(text, earlier, keep) {
    return cuts_after_token(text, earlier, keep)
  }

  earlier.last()?.end == last.start or not text[last.start - 1].is_space()
}

// Where the last comment that goes ends.
pub spec fn last_cut(text: Str, regions: [Region], keep: [Text]) -> Int {
  require are_apart(regions, text), are_whole(regions, text)
  claim first_offset(text) <= result <= (regions.last()?.end else first_offset(text))

  last = regions.last() else return first_offset(text)
  if goes(last, text, keep) { last.end } else { last_cut(text, regions[..regions.size - 1], keep) }
}
