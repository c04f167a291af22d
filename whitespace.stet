// The two kinds of whitespace that the rules tell apart.

pub const spaces_and_tabs = ascii_set(" \t")
pub const line_breaks = ascii_set("\r\n")

pub fn is_line_break(byte: u8) -> Bool { byte is '\n' | '\r' }
