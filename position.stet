// Lines and columns. A line ends at LF, CR LF or a lone CR, and a column is one Unicode code point.

import ./meaning/position_spec { column_at, first_offset, line_at }

const byte_order_mark = "\u{feff}"

// The offset counts bytes from 0. The line and the column count from 1.
pub data Position { offset: Size, line: Int, column: Int }

// Whether this is the second or a later byte of a character.
pub fn is_continuation(byte: u8) -> Bool { byte is 0x80..=0xbf }

pub fn skip_byte_order_mark(text: [u8]) -> Size {
  claim result == first_offset(text)

  if text.starts_with(byte_order_mark) { byte_order_mark.size } else { 0 }
}

// The text's byte order mark, or else an empty text.
pub fn byte_order_mark_of(text: Str) -> Str {
  claim result.bytes == text.bytes[..first_offset(text)] and text.is_boundary(result.size)

  text[..skip_byte_order_mark(text)]
}

pub fn Position.start_of(text: [u8]) -> Position {
  claim is_position_of(result, text, first_offset(text))

  Position { offset: skip_byte_order_mark(text), line: 1, column: 1 }
}

// Counts on from this position, so that finding many positions in order reads the text only once.
pub fn Position.moved_to(self, text: [u8], offset: Size) -> Position {
  require @offset <= offset <= text.size
  claim result.offset == offset
  claim if is_position_of(self, text, @offset) { is_position_of(result, text, offset) }

  var line = @line, column = @column
  for at in @offset..offset {
    invariant if is_position_of(self, text, @offset) {
      line == line_at(text, at) and column == column_at(text, at)
    }

    if text[at] == '\n' or (text[at] == '\r' and text.get(at + 1) != '\n') {
      line += 1
      column = 1
    } else if not is_continuation(text[at]) {
      column += 1
    }
  }

  Position { offset, line, column }
}

// The position has this offset, and the line and the column that an editor would show for it.
pub spec fn is_position_of(position: Position, text: [u8], offset: Int) -> Bool {
  first_offset(text) <= offset <= text.size
    and position.offset == offset
    and position.line == line_at(text, offset)
    and position.column == column_at(text, offset)
}
