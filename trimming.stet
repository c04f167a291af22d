// Clears away the trailing whitespace and the empty lines that deleting leaves.

import ./matching { ends_in_splice }
import ./position { is_line_break }

const blanks = ascii_set(" \t")
const line_breaks = ascii_set("\r\n")

// Where a comment or a literal lies in what deleting leaves. A deleted comment's span is empty.
pub data Span { start: Size, end: Size } where start <= end

// The text has no byte order mark, and the spans are in order.
pub fn trim(text: Str, spans: [Span]) -> Text {
  var out = "", at = 0, index = 0, kept_end = 0, ends_in_token = false
  out.reserve(text.size)
  while at < text.size {
    (end, next) = line_break_from(text, at)
    var has_cut = false
    while spans.get(index) is some(span) and (span.start < next or end == text.size) {
      if span.start == span.end { has_cut = true } else { kept_end = span.end }
      index += 1
    }

    // Whitespace in a literal or a kept comment has to stay, even at the end of a line.
    if not has_cut or kept_end > end {
      out.add(text[at..next])
      ends_in_token = kept_end >= next
    } else {
      from = max(at, kept_end)
      stop = from + text[from..end].trim_end_chars(blanks).size
      next_is_cut = spans.get(index)?.end == next
      if stop > at or would_meet(out, ends_in_token, text[next..], next_is_cut) {
        add_line(edit out, text[at..stop], text[stop..end], text[end..next])
        ends_in_token = false
      }
    }

    at = next
  }

  out
}

// Where the next line break begins and ends. The last line's is empty.
fn line_break_from(text: [u8], at: Size) -> (Size, Size) {
  end = at + (text[at..].find_in(line_breaks) else return (text.size, text.size))
  (end, end + if text[end..].starts_with("\r\n") { 2 } else { 1 })
}

// Whether the lines on either side of an emptied one would become one line without it. If the next
// line is emptied too, that's left for it to decide.
fn would_meet(before: [u8], follows_token: Bool, rest: [u8], next_is_cut: Bool) -> Bool {
  if before.ends_with("\r") and rest.starts_with("\n") { return not next_is_cut }

  // A line break that's part of a token may be escaped, as a splice's is.
  (follows_token or ends_in_splice(before))
    and rest.get(rest.skip(0, blanks)) is some(byte)
    and not is_line_break(byte)
}

// Adds a line without its trailing whitespace, unless that would make a splice or a CR LF.
fn add_line(edit out: Text, code: Str, trailing: Str, line_break: Str) {
  out.add(code)
  if code.ends_with(`\`) and not line_break.is_empty() { out.add(trailing.first_bytes(1)) }
  if out.ends_with("\r") and line_break == "\n" { out.push(' ') }
  out.add(line_break)
}
