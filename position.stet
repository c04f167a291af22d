// Lines and columns. A line ends at LF, CR LF or a lone CR, and a column is one Unicode code point.

const byte_order_mark = "\u{feff}"

// The offset counts bytes from 0. The line and the column count from 1.
pub data Position { offset: Size, line: Int, column: Int }

pub fn is_line_break(byte: u8) -> Bool { byte is '\n' | '\r' }

// Whether this is the second or a later byte of a character.
pub fn is_continuation(byte: u8) -> Bool { byte is 0x80..=0xbf }

// Where the first line begins. Editors don't show a byte order mark, so it takes no column.
pub fn first_offset(text: [u8]) -> Size {
  if text.starts_with(byte_order_mark) { byte_order_mark.size } else { 0 }
}

pub fn Position.start_of(text: [u8]) -> Position {
  Position { offset: first_offset(text), line: 1, column: 1 }
}

// Counts on from this position, so that finding many positions in order reads the text only once.
pub fn Position.moved_to(self, text: [u8], offset: Size) -> Position {
  require @offset <= offset <= text.size
  claim result.offset == offset

  var line = @line, column = @column
  for at in @offset..offset {
    if text[at] == '\n' or (text[at] == '\r' and text.get(at + 1) != '\n') {
      line += 1
      column = 1
    } else if not is_continuation(text[at]) {
      column += 1
    }
  }

  Position { offset, line, column }
}
