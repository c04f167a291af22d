// Exactly what blanking leaves, as README.md says it. This is only for claims.

import ../regions { Region, are_apart }
import ./closing_spec { next_boundary }
import ./keeping_spec { goes }

pub spec fn blanks_for(comment: [u8], is_spliced: Bool) -> [u8] {
  chars = utf8_chars(comment)
  range_list(0, chars.size).map(i => blank_for(chars.get(i), chars.get(i + 1), is_spliced))
}

spec fn blank_for(character: Int?, next: Int?, is_spliced: Bool) -> u8 {
  if character == '\n' { return '\n' }
  if character == '\r' { return '\r' }
  if character == '\t' { return '\t' }
  if is_spliced and character == '\\' and (next == '\n' or next == '\r') { '\\' } else { ' ' }
}

pub spec fn end_of(regions: [Region]) -> Int { regions.last()?.end else 0 }

// The text with blanks for each comment that goes.
pub spec fn blanked(text: [u8], regions: [Region], keep: [Text]) -> [u8] {
  require are_apart(regions, text)

  blanked_so_far(text, regions, keep) + text[end_of(regions)..]
}

// The same, up to the end of the last region.
pub spec fn blanked_so_far(text: [u8], regions: [Region], keep: [Text]) -> [u8] {
  require are_apart(regions, text)

  last = regions.last() else return []
  earlier = regions[..regions.size - 1]
  source = text[last.start..last.end]
  blanked_so_far(text, earlier, keep)
    + text[end_of(earlier)..last.start]
    + if goes(last, text, keep) { blanks_for(source, last.is_spliced) } else { source }
}

// The blank for a character can be told from its first byte and the byte after that.
pub proof fn first_blank(comment: Str, at: Int, is_spliced: Bool) {
  require 0 <= at < comment.size, comment.is_boundary(at)

  spec rest = comment.bytes[next_boundary(comment, at + 1)..]
  spec first = blank_for(Int(comment[at]), comment.get(at + 1).map(next => Int(next)), is_spliced)
  claim blanks_for(comment.bytes[at..], is_spliced) == [first] + blanks_for(rest, is_spliced)
}
