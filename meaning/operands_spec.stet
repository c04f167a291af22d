// Where a slash divides, and so opens no regular expression, as README.md says it. This is only
// for claims.

import ../regions { Region }
import ./matching_spec { is_in_word }
import ./position_spec { first_offset }

// A slash at this offset would divide. `found` has the comments and literals before it.
pub spec fn divides(text: [u8], found: [Region], at: Int, keywords: [Text]) -> Bool {
  decreases found.size

  from = found.last()?.end else first_offset(text)
  code: [u8] = if from <= at <= text.size { trimmed(text[from..at]) } else { [] }
  if code.size > 0 { return ends_operand(code, keywords) }

  last = found.last() else return false
  if last.kind is :literal { return not last.opens_code }
  divides(text, found[..found.size - 1], last.start, keywords)
}

spec fn trimmed(code: [u8]) -> [u8] {
  claim result.size <= code.size and result == code[..result.size]
  claim result.size == 0 or not code[result.size - 1].is_space()
  claim every i in result.size..code.size { code[i].is_space() }

  if code.last() is some(last) and last.is_space() { trimmed(code[..code.size - 1]) } else { code }
}

pub spec fn ends_operand(code: [u8], keywords: [Text]) -> Bool {
  start = word_start(code)
  if start < code.size {
    is_keyword = any keyword in keywords { keyword.bytes == code[start..] }
    return not is_keyword or appears_at(code, ".", start - 1) or appears_at(code, ".#", start - 2)
  }

  appears_at(code, ")", code.size - 1)
    or appears_at(code, "]", code.size - 1)
    or appears_at(code, ".", code.size - 1)
    or appears_at(code, "++", code.size - 2)
    or appears_at(code, "--", code.size - 2)
}

// Where the word that the code ends with begins, or else its end.
pub spec fn word_start(code: [u8]) -> Int {
  claim 0 <= result <= code.size

  last = code.last() else return 0
  if is_in_word(last) or last == '$' { word_start(code[..code.size - 1]) } else { code.size }
}
