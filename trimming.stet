// Clears away the trailing whitespace and the empty lines that deleting leaves.

import ./deleting { delete_with_landmarks }
import ./landmarks { Landmarks, are_in_order }
import ./matching { ends_in_splice }
import ./meaning/deleting_checks { deleting_is_harmless, have_same_words, spaced }
import ./meaning/deleting_spec { deleted }
import ./meaning/position_spec { first_offset }
import ./meaning/trimming_checks {
  exposes_no_splice, is_left_of, trimming_exposes_no_splice, trimming_keeps_words,
  trimming_spares_the_rest,
}
import ./meaning/trimming_spec {
  break_end, is_space_or_tab, landmarks_fit, landmarks_of, line_end, trimmed_from, with_line,
}
import ./position { byte_order_mark_of }
import ./regions { Region, are_apart, are_whole }
import ./whitespace { is_line_break, line_breaks, spaces_and_tabs }

pub fn delete_and_trim(text: Str, regions: [Region], keep: [Text]) -> Text {
  proved require are_apart(regions, text), are_whole(regions, text)
  spec first = first_offset(text)
  spec untrimmed = deleted(text, regions, keep)
  spec expected = landmarks_of(text, regions, keep)
  claim result.bytes == text.bytes[..first] + trimming_spec.trimmed(untrimmed, expected)
  claim have_same_words(result.bytes[first..], spaced(text, regions, keep))
  claim is_left_of(result.bytes[first..], untrimmed, expected, untrimmed.size)
  claim exposes_no_splice(result.bytes[first..], untrimmed)

  proof landmarks_fit(text, regions, keep, text.size)
  proof deleting_is_harmless(text, regions, keep)
  proof trimming_keeps_words(untrimmed, expected)
  proof trimming_spares_the_rest(untrimmed, expected)
  proof trimming_exposes_no_splice(untrimmed, expected)

  (left, landmarks) = delete_with_landmarks(text, regions, keep)
  var out = trim(left, landmarks)
  out.insert(0, byte_order_mark_of(text))
  out
}

// The text has no byte order mark.
fn trim(text: Str, landmarks: Landmarks) -> Text {
  proved require are_in_order(landmarks, text.size)
  claim result.bytes == trimming_spec.trimmed(text, landmarks)

  var out = "", at = 0, passed = Passed {}, ends_in_token = false
  out.reserve(text.size)
  while at < text.size {
    invariant passed.is_at(landmarks, at)
    invariant trimmed_from(text, landmarks, at, out, ends_in_token)
      == trimming_spec.trimmed(text, landmarks)

    (end, next) = line_break_from(text, at)
    is_cut = passed.next_cut(landmarks) is some(cut) and cut <= end
    passed.move(landmarks, at, to: next)

    stop = if is_cut { trailing_start(text, at, end, passed.kept_end) } else { end }
    is_emptied = is_cut and stop == at and passed.kept_end <= at
    if not is_emptied or is_needed(out, ends_in_token, text, next, passed.next_cut(landmarks)) {
      add_line(edit out, text[at..stop], text[stop..end], text[end..next])
      ends_in_token = passed.kept_end >= next
    }

    at = next
  }

  out
}

// How many cuts and spans begin before some offset, and where the last of those spans ends. It only
// moves forward, so no landmark is searched for.
type Passed { cuts: Size = 0, kept: Size = 0, kept_end: Size = 0 }

spec fn Passed.is_at(self, landmarks: Landmarks, at: Int) -> Bool {
  @cuts <= landmarks.cuts.size
    and @kept <= landmarks.kept.size
    and (every i, cut in landmarks.cuts { (i < @cuts) == (cut < at) })
    and (every i, span in landmarks.kept { (i < @kept) == (span.start < at) })
    and @kept_end == (landmarks.kept.get(@kept - 1)?.end else 0)
}

fn Passed.next_cut(self, landmarks: Landmarks) -> Size? { landmarks.cuts.get(@cuts) }

fn Passed.move(edit self, landmarks: Landmarks, from: Int, to: Int) {
  proved require are_in_order(landmarks, Size.max_items()), @is_at(landmarks, from), from <= to
  claim @is_at(landmarks, to)

  while @next_cut(landmarks) is some(cut) and cut < to { @cuts += 1 }
  while landmarks.kept.get(@kept) is some(span) and span.start < to {
    @kept_end = span.end
    @kept += 1
  }
}

// Where the spaces and tabs that end a line begin. Those before `kept_end` are in a literal or a
// kept comment, and don't count.
fn trailing_start(text: [u8], start: Size, end: Size, kept_end: Size) -> Size {
  require start <= end <= text.size
  claim start <= result <= end and every i in result..end { is_space_or_tab(text[i]) }
  claim result == end or kept_end <= result
  claim result == start or result <= kept_end or not is_space_or_tab(text[result - 1])

  // The line may end inside one, as in a string of several lines.
  if kept_end >= end { return end }
  from = max(start, kept_end)
  from + text[from..end].trim_end_chars(spaces_and_tabs).size
}

// Where the next line break begins and ends. The last line's is empty.
fn line_break_from(text: [u8], at: Size) -> (Size, Size) {
  require at <= text.size
  claim result.0 == line_end(text, at) and result.1 == break_end(text, result.0)

  end = at + (text[at..].find_in(line_breaks) else return (text.size, text.size))
  (end, end + if text[end..].starts_with("\r\n") { 2 } else { 1 })
}

// Whether an emptied line has to stay, for one of the three reasons that README.md gives. `before`
// is what's left of the earlier lines, and `next_cut` is the first cut from the `next` line on.
//
// None of them holds if the next line is emptied too and has a line break, so only the last of a
// run can stay.
fn is_needed(before: [u8], follows_token: Bool, text: [u8], next: Size, next_cut: Size?) -> Bool {
  require next <= text.size

  rest = text[next..]
  would_run_on(before, follows_token, rest)
    or would_end_in_splice(before, rest, is_rest_cut: next_cut is not none)
    or would_make_crlf(before, rest, is_next_cut: next_cut == next)
}

// A line break that's part of a token may be escaped, as a splice's is, and take in the next line.
fn would_run_on(before: [u8], follows_token: Bool, rest: [u8]) -> Bool {
  (follows_token or ends_in_splice(before))
    and rest.get(rest.skip(0, spaces_and_tabs)) is some(byte)
    and not is_line_break(byte)
}

// C forbids a splice at the end of a text. Spaces after one are no help if they'll be trimmed too.
fn would_end_in_splice(before: [u8], rest: [u8], is_rest_cut: Bool) -> Bool {
  ends_in_splice(before)
    and (rest.is_empty() or (is_rest_cut and rest.skip(0, spaces_and_tabs) == rest.size))
}

// The author's empty line would be lost, as its LF joined a lone CR.
fn would_make_crlf(before: [u8], rest: [u8], is_next_cut: Bool) -> Bool {
  before.ends_with("\r") and rest.starts_with("\n") and not is_next_cut
}

// Adds a line without its trailing whitespace, unless that would make a splice or a CR LF.
fn add_line(edit out: Text, code: Str, trailing: Str, line_break: Str) {
  proved require every byte in trailing.bytes { is_space_or_tab(byte) }
  claim out.bytes == with_line(old out, code, trailing, line_break)

  out.add(code)
  if out.ends_with("\r") and line_break.starts_with("\n") {
    out.push(' ')
  } else if out.ends_with(`\`) and not line_break.is_empty() and not trailing.is_empty() {
    out.push(trailing[0])
  }

  out.add(line_break)
}
