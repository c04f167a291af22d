// Finds where a comment or a string ends, given where its body begins.
//
// These read bytes and not characters. A delimiter is valid UTF-8, so it can only match at the
// start of a character.

import ./matching { after_delimiter, after_splices, has_at, is_in_splice }
import ./meaning/closing_spec { closer_end, closes, opens_code }
import ./position { is_continuation }
import ./rules { Block, Line, Quoting, Tag }
import ./whitespace { is_line_break, line_breaks }

// Passes over one character, if there is one. CR LF counts as one.
pub fn after_character(text: [u8], at: Size) -> Size {
  require at <= text.size
  claim if at == text.size { result == at } else { at < result <= text.size }
  claim result == text.size or not is_continuation(text[result])
  claim result == closing_spec.character_end(text, at)

  if at == text.size { return at }

  var end = at + if has_at(text, at, "\r\n") { 2 } else { 1 }
  while end < text.size and is_continuation(text[end]) { end += 1 }
  end
}

// Where the line break that ends a line comment is, or else the end of the text.
pub fn line_comment_end(text: [u8], from: Size, line: Line) -> Size {
  require from <= text.size
  claim from <= result <= text.size
  claim result == text.size or text[result] is '\n' | '\r'
  claim if line.continuation is none {
    every i in from..result { not closing_spec.breaks_line(text, i, line.ends_at_lone_cr) }
  }

  claim result == closing_spec.line_comment_end(text, from, line)

  var at = from
  loop {
    invariant closing_spec.line_comment_end(text, at, line)
      == closing_spec.line_comment_end(text, from, line)

    end = line_end(text, at, line.ends_at_lone_cr)
    is_continued = line.continuation is some(mark) and text[at..end].ends_with(mark)
    if end == text.size or not is_continued { return end }
    at = after_character(text, end)
  }
}

fn line_end(text: [u8], from: Size, ends_at_lone_cr: Bool) -> Size {
  require from <= text.size
  claim from <= result <= text.size
  claim result == closing_spec.line_end(text, from, ends_at_lone_cr)

  if ends_at_lone_cr { return from + text[from..].find_in_or_end(line_breaks) }
  line_feed = from + (text[from..].find('\n') else return text.size)
  if line_feed > from and text[line_feed - 1] == '\r' { line_feed - 1 } else { line_feed }
}

// Where a block comment's closer begins and ends.
pub fn block_closer(text: [u8], from: Size, open: [u8], block: Block) -> (Size, Size)? {
  require from <= text.size, open.size > 0
  claim if result is some((start, end)) {
    from <= start and closes(text, start, block) and end == closer_end(text, start, block)
  }

  claim if not block.nests {
    every i in from..(result?.0 else text.size) { not closes(text, i, block) }
  }

  claim result?.0 == closing_spec.block_closer(text, from, open, block)

  var at = from, depth = 0
  while at < text.size {
    invariant depth >= 0
      and if block.nests {
        outer_closer(text, at, open, block, depth)
          == closing_spec.nested_closer(text, from, open, block)
      } else {
        depth == 0 and every i in from..at { not closes(text, i, block) }
      }

    if not block.nests {
      // Only a closer matters, so search for as much of it as no splice can split.
      at += try if block.is_spliced {
        text[at..].find(block.close[0])
      } else {
        text[at..].find_bytes(block.close)
      }
    }

    if after_delimiter(text, at, block.close, block.is_spliced) is some(end) {
      if depth == 0 { return (at, end) }
      depth -= 1
      at = end
    } else if block.nests and after_delimiter(text, at, open, block.is_spliced) is some(end) {
      depth += 1
      at = end
    } else {
      at += 1
    }
  }

  none
}

// Where a string's closer begins, or its interpolation's opener if that comes first. It's inline so
// that a string without one pays nothing for that.
pub inline fn string_closer(
  text: [u8],
  from: Size,
  quoting: Quoting,
  code_opener: [u8]? = none,
) -> Size? {
  require from <= text.size
  claim if result is some(closer) {
    from <= closer
      and (appears_at(text, quoting.close, closer) or opens_code(text, closer, code_opener))
  }

  claim result == closing_spec.string_closer(text, from, quoting, code_opener)

  var at = from
  while at < text.size {
    invariant closing_spec.string_closer(text, at, quoting, code_opener)
      == closing_spec.string_closer(text, from, quoting, code_opener)

    if quoting.is_spliced and is_in_splice(text, at) {
      at += 1
    } else if has_at(text, at, quoting.close) {
      after = at + quoting.close.size
      is_doubled = quoting.escapes.has(quoting.close) and has_at(text, after, quoting.close)
      if not is_doubled { return at }
      at = after + quoting.close.size
    } else if code_opener is some(opener) and has_at(text, at, opener) {
      after = at + opener.size
      is_doubled = quoting.escapes.any(each => each.bytes == opener) and has_at(text, after, opener)
      if not is_doubled { return at }
      at = after + opener.size
    } else if quoting.escapes.first_where(each => has_at(text, at, each)) is some(escape) {
      at = after_character(text, after_splices(text, at + escape.size, quoting.is_spliced))
    } else if is_line_break(text[at]) and not quoting.is_multiline {
      return none
    } else {
      at += 1
    }
  }

  none
}

// Where the slash that ends a regular expression is.
pub fn regex_closer(text: [u8], from: Size) -> Size? {
  require from <= text.size
  claim if result is some(closer) { from <= closer and text.get(closer) == '/' }
  claim result == closing_spec.regex_closer(text, from)

  var at = from, is_in_class = false
  while at < text.size {
    invariant at <= text.size
      and regex_rest(text, at, is_in_class) == closing_spec.regex_closer(text, from)

    match text[at] {
      '\n' | '\r' => return none
      '/' if not is_in_class => return at
      '[' => is_in_class = true
      ']' => is_in_class = false
      '\\' if at + 1 < text.size and not is_line_break(text[at + 1]) => at += 1
      else => {}
    }

    at += 1
  }

  none
}

// Where the closer that repeats this label begins and ends.
pub fn tagged_closer(text: [u8], from: Size, tag: Tag, label: [u8]) -> (Size, Size)? {
  require from <= text.size
  claim if result is some((start, end)) {
    from <= start < end <= text.size
      and appears_at(text, tag.close.bytes + label + tag.close_end.bytes, start)
      and end == start + tag.close.size + label.size + tag.close_end.size
  }

  claim result?.0
    == closing_spec.first_match(text, from, tag.close.bytes + label + tag.close_end.bytes)

  closer = concat([tag.close, label, tag.close_end])
  at = from + try text[from..].find_bytes(closer)
  (at, at + closer.size)
}

// Where a character literal's closer begins.
pub fn character_closer(text: [u8], from: Size, quoting: Quoting) -> Size? {
  require from <= text.size
  claim if result is some(closer) { from <= closer and appears_at(text, quoting.close, closer) }
  claim result == closing_spec.character_closer(text, from, quoting)

  // An escape sequence may be of any length, as in '\u{e9}'.
  if starts_escape(text, from, quoting) { return string_closer(text, from, quoting) }
  if from == text.size or is_line_break(text[from]) { return none }
  end = after_character(text, from)
  if has_at(text, end, quoting.close) { end } else { none }
}

pub fn starts_escape(text: [u8], at: Size, quoting: Quoting) -> Bool {
  require at <= text.size
  claim result == closing_spec.starts_escape(text, at, quoting)

  quoting.escapes.any(escape => has_at(text, at, escape))
}

// Where the outermost comment's closer begins, if `depth` comments are open inside it.
spec fn outer_closer(text: [u8], at: Int, open: [u8], block: Block, depth: Int) -> Int? {
  require 0 <= at <= text.size, open.size > 0
  decreases depth

  closer = try closing_spec.nested_closer(text, at, open, block)
  if depth <= 0 {
    closer
  } else {
    outer_closer(text, closer_end(text, closer, block), open, block, depth - 1)
  }
}

// Where a regular expression's closer is, from a place that may be in a class.
spec fn regex_rest(text: [u8], at: Int, is_in_class: Bool) -> Int? {
  require 0 <= at <= text.size

  closing_spec.regex_closer(
    text,
    if is_in_class { try closing_spec.class_end(text, at) } else { at },
  )
}
