// The line and column of the text's first x.
fn place_of_x(text: Str) -> (Int, Int) {
  position = Position.start_of(text).moved_to(text, text.bytes.find_or_end('x'))
  (position.line, position.column)
}

test place_of_x {
  "x"          => (1, 1)
  "ab\ncdx"    => (2, 3)
  "a\r\n\r\nx" => (3, 1)
  "a\rb\n\rx"  => (4, 1)
  "é😀\tx"     => (1, 4)
  "\u{feff}x"  => (1, 1)
}

test "stopping on the way doesn't change where a position ends up" {
  text = "a\r\né\r\r\nb\n\nc"
  start = Position.start_of(text)
  halfway = start.moved_to(text, each(0..12))
  expect halfway.moved_to(text, text.size) == start.moved_to(text, text.size)
}
