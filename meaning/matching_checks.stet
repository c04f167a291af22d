// Only splices split a delimiter. That's said without the rule for finding one, and so it's a check
// on that rule.

import ./matching_spec { delimiter_end, has_delimiter, is_in_splice, splices_end }

// A spliced rule finds a delimiter like C's wherever its two characters have only splices between
// them, however many, and nowhere else.
pub proof fn only_splices_split_a_delimiter(text: [u8], part: [u8], first: Size, second: Size) {
  require part.size == 2, every byte in part { byte is not '\\' | '\n' | '\r' }
  require first < second < text.size

  spec is_found = has_delimiter(text, first, part, is_spliced: true)
    and delimiter_end(text, first, part, is_spliced: true) == second + 1
  claim is_found
    == (text[first] == part[0] and text[second] == part[1] and are_splices(text, first + 1, second))

  if text[first] == part[0] and text[second] == part[1] { splices_from(text, first + 1, second) }
}

spec fn are_splices(text: [u8], from: Int, to: Int) -> Bool {
  decreases text.size - from

  if from >= to { return from == to }
  if appears_at(text, "\\\r\n", from) { return are_splices(text, from + 3, to) }
  (appears_at(text, "\\\n", from) or appears_at(text, "\\\r", from))
    and are_splices(text, from + 2, to)
}

proof fn splices_from(text: [u8], from: Int, to: Int) {
  require 0 <= from <= text.size, 0 <= to < text.size, not is_in_splice(text, to)
  require text.get(from) == '\\' or not is_in_splice(text, from)
  decreases text.size - from
  claim are_splices(text, from, to) == (splices_end(text, from, is_spliced: true) == to)

  if is_in_splice(text, from) {
    splices_from(text, from + if appears_at(text, "\\\r\n", from) { 3 } else { 2 }, to)
  }
}
