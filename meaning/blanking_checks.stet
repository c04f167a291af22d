// Blanking moves nothing. That's said without the rule for what it overwrites, and so it's a check
// on that rule.

import ./blanking_spec { blanks_for }

// Each character is where it was, or has become a space. No line break or tab has.
pub spec fn keeps_places(before: [Int], after: [Int]) -> Bool {
  after.size == before.size and every i in 0..before.size {
    after[i] == before[i]
      or (after[i] == ' ' and before[i] != '\n' and before[i] != '\r' and before[i] != '\t')
  }
}

pub proof fn extend_places(before: [u8], after: [u8], source: [u8], added: [u8]) {
  require is_utf8(before), is_utf8(after), keeps_places(utf8_chars(before), utf8_chars(after))
  require added == source or added == blanks_for(source, true) or added == blanks_for(source, false)
  claim keeps_places(utf8_chars(before + source), utf8_chars(after + added))

  if added != source { ascii_chars(added) }
}

proof fn ascii_chars(bytes: [u8]) {
  require every byte in bytes { byte < 128 }
  claim utf8_chars(bytes).size == bytes.size
  claim every i in 0..bytes.size { utf8_chars(bytes)[i] == bytes[i] }

  if bytes.size > 0 { ascii_chars(bytes[1..]) }
}
