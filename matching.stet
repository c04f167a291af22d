// Says what lies at an offset: a delimiter, a splice or part of a word.

import ./meaning/matching_spec

pub fn has_at(text: [u8], at: Size, part: [u8]) -> Bool {
  require at <= text.size
  claim result == appears_at(text, part, at)

  part.size <= text.size - at and text[at..at + part.size] == part
}

// Where the delimiter ends, if it begins here.
pub fn after_delimiter(text: [u8], at: Size, part: [u8], is_spliced: Bool) -> Size? {
  require at <= text.size
  claim (result is not none) == matching_spec.has_delimiter(text, at, part, is_spliced)
  claim if result is some(end) {
    end == matching_spec.delimiter_end(text, at, part, is_spliced)
  }

  if not is_spliced {
    return if has_at(text, at, part) { at + part.size } else { none }
  }

  // This also keeps a long run of splices from being read again from each of its bytes.
  if is_in_splice(text, at) { return none }

  var end = at
  for index, byte in part {
    invariant end <= text.size
      and matching_spec.split_end(text, end, part[index..])
        == matching_spec.split_end(text, at, part)

    end = after_splices(text, end, is_spliced)
    if text.get(end) != byte { return none }
    end += 1
  }

  end
}

// Passes over any splices, in a language that has them.
pub fn after_splices(text: [u8], from: Size, is_spliced: Bool) -> Size {
  require from <= text.size
  claim from <= result <= text.size
  claim result == matching_spec.splices_end(text, from, is_spliced)

  var at = from
  while is_spliced and is_in_splice(text, at) { at += 1 }
  at
}

pub fn is_in_splice(text: [u8], at: Size) -> Bool {
  claim result == matching_spec.is_in_splice(text, at)

  match text.get(at) else return false {
    '\\' => text.get(at + 1) is some('\n' | '\r')
    '\r' => text[..at].ends_with(`\`)
    '\n' => text[..at].ends_with(`\`) or text[..at].ends_with("\\\r")
    else => false
  }
}

// A backslash before a line break joins the two lines, as in C, so that break separates nothing.
pub fn ends_in_splice(text: [u8]) -> Bool {
  text.ends_with("\\\n") or text.ends_with("\\\r\n") or text.ends_with("\\\r")
}

pub fn is_word_byte(byte: u8) -> Bool {
  byte is 'a'..='z' | 'A'..='Z' | '0'..='9' | '_' | 0x80..=0xff
}
