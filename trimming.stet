// Clears away the trailing whitespace and the empty lines that deleting leaves.

import ./deleting { delete_with_spans }
import ./matching { ends_in_splice }
import ./meaning/deleting_checks { deleting_is_harmless, have_same_words, spaced }
import ./meaning/deleting_spec { deleted }
import ./meaning/position_spec { first_offset }
import ./meaning/trimming_checks {
  exposes_no_splice, is_left_of, trimming_exposes_no_splice, trimming_keeps_words,
  trimming_spares_the_rest,
}
import ./meaning/trimming_spec {
  are_in_order, break_end, has_cut, is_space_or_tab, is_needed, line_end, spans_fit, spans_of,
  trimmed_from, with_line,
}
import ./position { byte_order_mark_of }
import ./regions { Region, are_apart, are_whole }
import ./spans { Span }
import ./whitespace { is_line_break, line_breaks, spaces_and_tabs }

pub fn delete_and_trim(text: Str, regions: [Region], keep: [Text]) -> Text {
  proved require are_apart(regions, text), are_whole(regions, text)
  spec first = first_offset(text)
  spec untrimmed = deleted(text, regions, keep)
  spec expected = spans_of(text, regions, keep)
  claim result.bytes == text.bytes[..first] + trimming_spec.trimmed(untrimmed, expected)
  claim have_same_words(result.bytes[first..], spaced(text, regions, keep))
  claim is_left_of(result.bytes[first..], untrimmed, expected, untrimmed.size)
  claim exposes_no_splice(result.bytes[first..], untrimmed)

  proof spans_fit(text, regions, keep, text.size)
  proof deleting_is_harmless(text, regions, keep)
  proof trimming_keeps_words(untrimmed, expected)
  proof trimming_spares_the_rest(untrimmed, expected)
  proof trimming_exposes_no_splice(untrimmed, expected)

  (left, spans) = delete_with_spans(text, regions, keep)
  var out = trim(left, spans)
  out.insert(0, byte_order_mark_of(text))
  out
}

// The text has no byte order mark.
fn trim(text: Str, spans: [Span]) -> Text {
  proved require are_in_order(spans, text.size)
  claim result.bytes == trimming_spec.trimmed(text, spans)

  var out = "", at = 0, passed = Passed {}, ends_in_token = false
  out.reserve(text.size)
  while at < text.size {
    invariant at == text.size or passed.is_at(spans, at)
    invariant trimmed_from(text, spans, at, out, ends_in_token)
      == trimming_spec.trimmed(text, spans)

    (end, next) = line_break_from(text, at)
    is_cut = passed.move(spans, at, to: if end == text.size { end + 1 } else { next })

    // Whitespace in a literal or a kept comment has to stay, even at the end of a line.
    stop = if is_cut { trailing_start(text, passed.kept_end.clamp(at, end), end) } else { end }
    is_emptied = is_cut and stop == at and passed.kept_end <= at
    next_is_cut = spans.get(passed.count)?.end == next
    stays = not is_emptied
      or would_meet(out, ends_in_token, text[next..], next_is_cut)
      or (ends_in_splice(out) and is_nothing_left(text, next, spans[passed.count..]))
    if stays {
      add_line(edit out, text[at..stop], text[stop..end], text[end..next])
      ends_in_token = passed.kept_end >= next
    }

    at = next
  }

  out
}

// The spans that begin before some offset: how many there are, and where the last literal or kept
// comment among them ends.
type Passed { count: Size = 0, kept_end: Size = 0 }

spec fn Passed.is_at(self, spans: [Span], at: Int) -> Bool {
  @count <= spans.size
    and (every i, span in spans { (i < @count) == (span.start < at) })
    and is_kept_end(spans, @count, @kept_end)
}

spec fn is_kept_end(spans: [Span], count: Int, end: Int) -> Bool {
  require count <= spans.size

  (every i in 0..count { spans[i].start == spans[i].end or spans[i].end <= end })
    and (end == 0 or any i in 0..count { spans[i].start < spans[i].end and spans[i].end == end })
}

// Moves from one offset to a later one, and returns whether a comment was deleted between them.
fn Passed.move(edit self, spans: [Span], from: Int, to: Int) -> Bool {
  proved require are_in_order(spans, Size.max_items()), @is_at(spans, from), from <= to
  claim @is_at(spans, to) and result == has_cut(spans, from, to)

  var is_cut = false
  while spans.get(@count) is some(span) and span.start < to {
    if span.start == span.end { is_cut = true } else { @kept_end = span.end }
    @count += 1
  }

  is_cut
}

// Where the spaces and tabs before `end` begin.
fn trailing_start(text: [u8], from: Size, end: Size) -> Size {
  require from <= end <= text.size
  claim from <= result <= end and every i in result..end { is_space_or_tab(text[i]) }
  claim result == from or not is_space_or_tab(text[result - 1])

  from + text[from..end].trim_end_chars(spaces_and_tabs).size
}

// Where the next line break begins and ends. The last line's is empty.
fn line_break_from(text: [u8], at: Size) -> (Size, Size) {
  require at <= text.size
  claim result.0 == line_end(text, at) and result.1 == break_end(text, result.0)

  end = at + (text[at..].find_in(line_breaks) else return (text.size, text.size))
  (end, end + if text[end..].starts_with("\r\n") { 2 } else { 1 })
}

// Whether the lines on either side of an emptied one would become one line without it. If the next
// line is emptied too, that's left for it to decide.
fn would_meet(before: [u8], follows_token: Bool, rest: [u8], next_is_cut: Bool) -> Bool {
  claim result == is_needed(before, follows_token, rest, next_is_cut)

  if before.ends_with("\r") and rest.starts_with("\n") { return not next_is_cut }

  // A line break that's part of a token may be escaped, as a splice's is.
  (follows_token or ends_in_splice(before))
    and rest.get(rest.skip(0, spaces_and_tabs)) is some(byte)
    and not is_line_break(byte)
}

// Whether the text ends here, or will once its last line is trimmed.
fn is_nothing_left(text: [u8], at: Size, later_spans: [Span]) -> Bool {
  require at <= text.size

  at == text.size
    or (text.skip(at, spaces_and_tabs) == text.size
      and later_spans.any(span => span.start == span.end))
}

// Adds a line without its trailing whitespace, unless that would make a splice or a CR LF.
fn add_line(edit out: Text, code: Str, trailing: Str, line_break: Str) {
  proved require every byte in trailing.bytes { is_space_or_tab(byte) }
  claim out.bytes == with_line(old out, code, trailing, line_break)

  out.add(code)
  if out.ends_with("\r") and line_break.starts_with("\n") {
    out.push(' ')
  } else if out.ends_with(`\`) and not line_break.is_empty() and not trailing.is_empty() {
    out.push(trailing[0])
  }

  out.add(line_break)
}
