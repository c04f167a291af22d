// Clears away the trailing whitespace and the empty lines that deleting leaves.

const blanks = ascii_set(" \t")
const line_breaks = ascii_set("\r\n")

// Where a comment or a literal lies in what deleting leaves. A deleted comment's span is empty.
pub data Span { start: Size, end: Size } where start <= end

// The text has no byte order mark, and the spans are in order.
pub fn trim(text: Str, spans: [Span]) -> Text {
  var out = "", at = 0, index = 0, kept_end = 0
  out.reserve(text.size)
  while at < text.size {
    (end, next) = line_break_from(text, at)
    var has_cut = false
    while spans.get(index) is some(span) and (span.start < next or end == text.size) {
      if span.start == span.end { has_cut = true } else { kept_end = span.end }
      index += 1
    }

    // Whitespace in a literal or a kept comment has to stay, even at the end of a line.
    if not has_cut or kept_end > end {
      out.add(text[at..next])
    } else {
      from = max(at, kept_end)
      stop = from + text[from..end].trim_end_chars(blanks).size
      if stop > at {
        out.add(text[at..stop])
        out.add(text[end..next])
      }
    }

    at = next
  }

  out
}

// Where the next line break begins and ends. The last line's is empty.
fn line_break_from(text: [u8], at: Size) -> (Size, Size) {
  end = at + (text[at..].find_in(line_breaks) else return (text.size, text.size))
  (end, end + if text[end..].starts_with("\r\n") { 2 } else { 1 })
}
