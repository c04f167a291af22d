// Trimming does no harm. That's said without the rules for what goes, and so it's a check on them.

import ../landmarks { Landmarks }
import ./deleting_checks { have_same_words, like_a_space }
import ./deleting_spec { splice_size }
import ./position_spec { ends_line }
import ./trimming_spec {
  gap, has_kept, is_space_or_tab, is_break, line_at, line_goes, lost_comment, trimmed, trimmed_from,
  with_line,
}

// No word is joined, split or lost, whether or not a backslash joins a line to the next.
pub proof fn trimming_keeps_words(text: [u8], landmarks: Landmarks) {
  claim have_same_words(trimmed(text, landmarks), text)

  words_from(text, landmarks, 0, [], false)
}

// The space that keeps a CR and an LF apart, where lines between them have gone.
spec fn parting(before: [u8], rest: [u8]) -> [u8] {
  if before.last() == '\r' and rest.first() == '\n' { [' '] } else { [] }
}

proof fn words_from(text: [u8], landmarks: Landmarks, at: Int, before: [u8], is_token: Bool) {
  require 0 <= at <= text.size
  require at == text.size or before.size == 0 or is_break(before[before.size - 1])
  decreases text.size - at
  claim have_same_words(
    trimmed_from(text, landmarks, at, before, is_token),
    before + parting(before, text[at..]) + text[at..],
  )

  if at < text.size {
    (stop, end, next) = line_at(text, landmarks, at)
    space = parting(before, text[at..])
    rest = text[next..]
    if line_goes(text, landmarks, at, before, is_token) {
      like_a_space(before, space + text[at..next], rest)
      like_a_space(before, parting(before, rest), rest)
      words_from(text, landmarks, next, before, is_token)
    } else {
      code = before + text[at..stop]
      old_gap = space + text[stop..end]
      new_gap = gap(code, text[stop..end], text[end..next])
      if old_gap.size > 0 {
        like_a_space(code, old_gap, text[end..])
        like_a_space(code, new_gap, text[end..])
      }

      written = with_line(before, text[at..stop], text[stop..end], text[end..next])
      prove before + space + text[at..] == code + old_gap + text[end..]
      prove written + parting(written, rest) + rest == code + new_gap + text[end..]
      words_from(text, landmarks, next, written, has_kept(landmarks, next - 1, next))
    }
  }
}

// `left` is the text up to `end`, in order, less some bytes that may go. All that it may gain is a
// space between a CR and the LF of a line that lost a comment.
pub spec fn is_left_of(left: [u8], text: [u8], landmarks: Landmarks, end: Int) -> Bool {
  require 0 <= end <= text.size
  decreases end

  if end == 0 { return left.size == 0 }
  at = end - 1
  (left.last() == text[at] and is_left_of(left[..left.size - 1], text, landmarks, at))
    or (may_go(text, landmarks, at) and is_left_of(left, text, landmarks, at))
    or (is_on_cut_line(text, landmarks, at)
      and text[at] == '\n'
      and appears_at(left, "\r \n", left.size - 3)
      and is_left_of(left[..left.size - 2], text, landmarks, at))
}

// It's whitespace outside any literal or kept comment, on a line from which a comment was deleted.
spec fn may_go(text: [u8], landmarks: Landmarks, at: Int) -> Bool {
  text.get(at) is some(' ' | '\t' | '\r' | '\n')
    and (every span in landmarks.kept { not (span.start <= at < span.end) })
    and is_on_cut_line(text, landmarks, at)
}

spec fn is_on_cut_line(text: [u8], landmarks: Landmarks, at: Int) -> Bool {
  any cut in landmarks.cuts { are_on_one_line(text, cut, at) }
}

spec fn are_on_one_line(text: [u8], a: Int, b: Int) -> Bool {
  every at in min(a, b)..max(a, b) { not ends_line(text, at) }
}

pub proof fn trimming_spares_the_rest(text: [u8], landmarks: Landmarks) {
  claim is_left_of(trimmed(text, landmarks), text, landmarks, text.size)

  spared_from(text, landmarks, 0, [], false)
}

proof fn spared_from(text: [u8], landmarks: Landmarks, at: Int, before: [u8], is_token: Bool) {
  require 0 <= at <= text.size, is_left_of(before, text, landmarks, at)
  require parting(before, text[at..]) == [] or lost_comment(text, landmarks, at)
  decreases text.size - at
  claim is_left_of(trimmed_from(text, landmarks, at, before, is_token), text, landmarks, text.size)

  if at < text.size {
    (stop, end, next) = line_at(text, landmarks, at)
    whole_line_is_cut(text, landmarks, at)
    if line_goes(text, landmarks, at, before, is_token) {
      // Every byte of an emptied line may go.
      leaves_out(before, text, landmarks, at, next)
      spared_from(text, landmarks, next, before, is_token)
    } else {
      written = with_line(before, text[at..stop], text[stop..end], text[end..next])
      if before.last() == '\r' and stop == at and text.get(end) == '\n' {
        leaves_out(before, text, landmarks, at, end)
      } else {
        kept = stop + gap(before + text[at..stop], text[stop..end], text[end..next]).size
        copies(before, text, landmarks, at, kept)

        // The rest of the trailing whitespace goes.
        leaves_out(before + text[at..kept], text, landmarks, kept, end)

        // The line break stays.
        copies(before + text[at..kept], text, landmarks, end, next)
      }

      spared_from(text, landmarks, next, written, has_kept(landmarks, next - 1, next))
    }
  }
}

proof fn whole_line_is_cut(text: [u8], landmarks: Landmarks, at: Int) {
  require 0 <= at < text.size

  spec next = line_at(text, landmarks, at).2
  claim if lost_comment(text, landmarks, at) {
    every i in at..next { is_on_cut_line(text, landmarks, i) }
  }
}

proof fn copies(left: [u8], text: [u8], landmarks: Landmarks, from: Int, to: Int) {
  require 0 <= from <= to <= text.size, is_left_of(left, text, landmarks, from)
  decreases to
  claim is_left_of(left + text[from..to], text, landmarks, to)

  if from < to { copies(left, text, landmarks, from, to - 1) }
}

proof fn leaves_out(left: [u8], text: [u8], landmarks: Landmarks, from: Int, to: Int) {
  require 0 <= from <= to <= text.size, is_left_of(left, text, landmarks, from)
  require every at in from..to { may_go(text, landmarks, at) }
  decreases to
  claim is_left_of(left, text, landmarks, to)

  if from < to { leaves_out(left, text, landmarks, from, to - 1) }
}

// `left` only ends in a splice if the text did, but for spaces and tabs.
pub spec fn exposes_no_splice(left: [u8], text: [u8]) -> Bool {
  splice_size(left) == 0 or any end in 0..=text.size { is_last_splice(text, end) }
}

// A splice ends here, with only spaces and tabs after it.
spec fn is_last_splice(text: [u8], end: Int) -> Bool {
  0 <= end <= text.size and splice_size(text[..end]) > 0 and is_blank_from(text, end)
}

spec fn is_blank_from(text: [u8], at: Int) -> Bool {
  require at >= 0

  every i in at..text.size { is_space_or_tab(text[i]) }
}

pub proof fn trimming_exposes_no_splice(text: [u8], landmarks: Landmarks) {
  claim exposes_no_splice(trimmed(text, landmarks), text)

  unexposed_from(text, landmarks, 0, [], false)
}

proof fn unexposed_from(text: [u8], landmarks: Landmarks, at: Int, before: [u8], is_token: Bool) {
  require 0 <= at <= text.size
  require at == text.size or before.size == 0 or is_break(before[before.size - 1])
  require if is_blank_from(text, at) and (at == text.size or lost_comment(text, landmarks, at)) {
    exposes_no_splice(before, text)
  }

  decreases text.size - at
  claim exposes_no_splice(trimmed_from(text, landmarks, at, before, is_token), text)

  if at < text.size {
    (stop, end, next) = line_at(text, landmarks, at)
    if line_goes(text, landmarks, at, before, is_token) {
      unexposed_from(text, landmarks, next, before, is_token)
    } else {
      written = with_line(before, text[at..stop], text[stop..end], text[end..next])

      // A line that stays only ends in a splice if it already did.
      prove if end < next and splice_size(written) > 0 and is_blank_from(text, next) {
        is_last_splice(text, next)
      }

      unexposed_from(text, landmarks, next, written, has_kept(landmarks, next - 1, next))
    }
  }
}
