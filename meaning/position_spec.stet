// Which line and column an offset is on, as README.md and NOTES.md say it. This is only for claims.

// Where the first line begins. Editors don't show a byte order mark, so it takes no column.
pub spec fn first_offset(text: [u8]) -> Int {
  if appears_at(text, [0xef, 0xbb, 0xbf], 0) { 3 } else { 0 }
}

pub spec fn line_at(text: [u8], offset: Int) -> Int { 1 + breaks_before(text, offset) }

spec fn breaks_before(text: [u8], offset: Int) -> Int {
  range_list(0, offset).count(at => ends_line(text, at))
}

pub spec fn column_at(text: [u8], offset: Int) -> Int {
  require first_offset(text) <= offset <= text.size

  1 + text[line_start(text, offset)..offset].count(byte => byte < 0x80 or byte >= 0xc0)
}

spec fn line_start(text: [u8], offset: Int) -> Int {
  require first_offset(text) <= offset <= text.size
  claim 0 <= result <= offset

  if offset == first_offset(text) or ends_line(text, offset - 1) { return offset }
  line_start(text, offset - 1)
}

// This byte is the last of a line break.
pub spec fn ends_line(text: [u8], at: Int) -> Bool {
  appears_at(text, "\n", at) or (appears_at(text, "\r", at) and not appears_at(text, "\r\n", at))
}
