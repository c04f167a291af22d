// Exactly what trimming makes of what deleting leaves, as README.md says it. This is only for
// claims.

import ../landmarks { Landmarks, Span, are_in_order }
import ../regions { Region, are_apart, are_whole }
import ./deleting_spec { deleted_so_far, deleted_up_to, splice_size }
import ./keeping_spec { goes }
import ./position_spec { first_offset }

// Where the regions lie in what deleting leaves.
pub spec fn landmarks_of(text: Str, regions: [Region], keep: [Text]) -> Landmarks {
  require are_apart(regions, text), are_whole(regions, text)
  require text.size <= Size.max_items(), regions.size <= Size.max_items()
  claim result.cuts.size + result.kept.size == regions.size

  last = regions.last() else return Landmarks {}
  earlier = landmarks_of(text, regions[..regions.size - 1], keep)
  end = deleted_up_to(text, regions, keep, last.end).size
  if goes(last, text, keep) { return Landmarks { ..earlier, cuts: earlier.cuts + [end] } }
  Landmarks { ..earlier, kept: earlier.kept + [Span { start: end - (last.end - last.start), end }] }
}

// One of these bytes is in a literal or a kept comment.
pub spec fn has_kept(landmarks: Landmarks, from: Int, to: Int) -> Bool {
  any span in landmarks.kept { span.start < to and from < span.end }
}

pub spec fn trimmed(text: [u8], landmarks: Landmarks) -> [u8] {
  trimmed_from(text, landmarks, 0, [], false)
}

// A line begins at this offset, and `before` is what's left of the earlier ones. If `is_token`, the
// last byte of that is in a literal or a kept comment.
pub spec fn trimmed_from(
  text: [u8],
  landmarks: Landmarks,
  at: Int,
  before: [u8],
  is_token: Bool,
) -> [u8] {
  require 0 <= at <= text.size
  decreases text.size - at

  if at == text.size { return before }
  (stop, end, next) = line_at(text, landmarks, at)
  if line_goes(text, landmarks, at, before, is_token) {
    return trimmed_from(text, landmarks, next, before, is_token)
  }

  written = with_line(before, text[at..stop], text[stop..end], text[end..next])
  trimmed_from(text, landmarks, next, written, has_kept(landmarks, next - 1, next))
}

// Where the whitespace that this line loses begins, and where its line break begins and ends.
pub spec fn line_at(text: [u8], landmarks: Landmarks, at: Int) -> (Int, Int, Int) {
  require 0 <= at < text.size

  end = line_end(text, at)
  next = break_end(text, end)
  (
    if lost_comment(text, landmarks, at) { code_end(text, landmarks, at, end, next) } else { end },
    end,
    next,
  )
}

// A comment was deleted from the line that begins here, which may have been at its very end.
pub spec fn lost_comment(text: [u8], landmarks: Landmarks, at: Int) -> Bool {
  require 0 <= at <= text.size

  any cut in landmarks.cuts { at <= cut <= line_end(text, at) }
}

pub spec fn line_goes(
  text: [u8],
  landmarks: Landmarks,
  at: Int,
  before: [u8],
  is_token: Bool,
) -> Bool {
  require 0 <= at < text.size

  (stop, _, next) = line_at(text, landmarks, at)
  lost_comment(text, landmarks, at)
    and stop == at
    and not has_kept(landmarks, at, next)
    and not is_needed(text, landmarks, next, before, is_token)
}

// Every reason for keeping an emptied line that's between `before` and the line at `next`.
spec fn is_needed(
  text: [u8],
  landmarks: Landmarks,
  next: Int,
  before: [u8],
  is_token: Bool,
) -> Bool {
  require 0 <= next <= text.size

  end = line_end(text, next)
  is_blank = every i in next..end { is_space_or_tab(text[i]) }
  is_cut = lost_comment(text, landmarks, next)
  is_spliced = splice_size(before) > 0

  would_run_on = (is_token or is_spliced) and not is_blank
  would_end_in_splice = is_spliced and end == text.size and is_blank and (next == end or is_cut)
  would_make_crlf = before.last() == '\r' and text.get(next) == '\n' and not is_cut
  would_run_on or would_end_in_splice or would_make_crlf
}

pub spec fn is_space_or_tab(byte: u8) -> Bool { byte == ' ' or byte == '\t' }
pub spec fn is_break(byte: u8) -> Bool { byte == '\r' or byte == '\n' }

// Where the line's break begins, or else the end of the text.
pub spec fn line_end(text: [u8], at: Int) -> Int {
  require 0 <= at <= text.size
  decreases text.size - at
  claim at <= result <= text.size and (result == text.size or is_break(text[result]))
  claim every i in at..result { not is_break(text[i]) }

  if at == text.size or is_break(text[at]) { at } else { line_end(text, at + 1) }
}

pub spec fn break_end(text: [u8], end: Int) -> Int {
  if appears_at(text, "\r\n", end) { end + 2 } else { min(end + 1, text.size) }
}

// Where the spaces and tabs before `end` begin, as far back as the line's last literal or kept
// comment.
pub spec fn code_end(text: [u8], landmarks: Landmarks, start: Int, end: Int, next: Int) -> Int {
  require 0 <= start <= end <= text.size
  decreases end
  claim start <= result <= end and every i in result..end { is_space_or_tab(text[i]) }
  claim result == end or not has_kept(landmarks, result, next)
  claim result == start
    or not is_space_or_tab(text[result - 1])
    or has_kept(landmarks, result - 1, next)

  if end == start or not is_space_or_tab(text[end - 1]) or has_kept(landmarks, end - 1, next) {
    return end
  }

  code_end(text, landmarks, start, end - 1, next)
}

// The trailing whitespace goes, but a backslash or a CR is kept apart from the line break.
pub spec fn with_line(before: [u8], code: [u8], trailing: [u8], line_break: [u8]) -> [u8] {
  before + code + gap(before + code, trailing, line_break) + line_break
}

pub spec fn gap(before: [u8], trailing: [u8], line_break: [u8]) -> [u8] {
  if before.last() == '\r' and line_break.first() == '\n' { return [' '] }
  if before.last() == '\\' and line_break.size > 0 and trailing.size > 0 {
    [trailing[0]]
  } else {
    []
  }
}

// Each literal and kept comment has a span that holds exactly its source, and there's no other
// span.
pub proof fn landmarks_fit(text: Str, regions: [Region], keep: [Text], end: Int) {
  require are_apart(regions, text), are_whole(regions, text)
  require text.size <= Size.max_items(), regions.size <= Size.max_items()
  require (regions.last()?.end else first_offset(text)) <= end <= text.size
  decreases regions.size

  spec landmarks = landmarks_of(text, regions, keep)
  spec left = deleted_up_to(text, regions, keep, end)
  spec staying = regions.filter(region => region.end <= text.size and not goes(region, text, keep))
  claim are_in_order(landmarks, left.size)
  claim landmarks.kept.size == staying.size and every i, span in landmarks.kept {
    left[span.start..span.end] == text.bytes[staying[i].start..staying[i].end]
  }

  if regions.last() is some(last) {
    landmarks_fit(text, regions[..regions.size - 1], keep, last.start)
  }
}

// No cut is inside a CR LF, so `lost_comment` finds each one on some line.
pub proof fn cuts_split_no_line_break(text: Str, regions: [Region], keep: [Text], end: Int) {
  require are_apart(regions, text), are_whole(regions, text)
  require text.size <= Size.max_items(), regions.size <= Size.max_items()
  require (regions.last()?.end else first_offset(text)) <= end <= text.size
  decreases regions.size

  spec left = deleted_up_to(text, regions, keep, end)
  claim every cut in landmarks_of(text, regions, keep).cuts {
    cut <= deleted_so_far(text, regions, keep).size and not appears_at(left, "\r\n", cut - 1)
  }

  if regions.last() is some(last) {
    cuts_split_no_line_break(text, regions[..regions.size - 1], keep, last.start)
  }
}
