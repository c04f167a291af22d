// Trimming does no harm. That's said without the rules for what goes, and so it's a check on them.

import ../trimming { Span }
import ./spacing { have_same_words, like_a_space }
import ./trims { gap, has_kept, is_break, line_at, line_goes, trimmed, trimmed_from, with_line }

// No word is joined, split or lost, whether or not a backslash joins a line to the next.
pub proof fn trimming_keeps_words(text: [u8], spans: [Span]) {
  claim have_same_words(trimmed(text, spans), text)

  words_from(text, spans, 0, [], false)
}

// The space that keeps a CR and an LF apart, where lines between them have gone.
spec fn parting(before: [u8], rest: [u8]) -> [u8] {
  if before.last() == '\r' and rest.first() == '\n' { [' '] } else { [] }
}

proof fn words_from(text: [u8], spans: [Span], at: Int, before: [u8], is_token: Bool) {
  require 0 <= at <= text.size
  require at == text.size or before.size == 0 or is_break(before[before.size - 1])
  decreases text.size - at
  claim have_same_words(
    trimmed_from(text, spans, at, before, is_token),
    before + parting(before, text[at..]) + text[at..],
  )

  if at < text.size {
    (stop, end, next) = line_at(text, spans, at)
    space = parting(before, text[at..])
    rest = text[next..]
    prove parting(text[..next], rest) == []
    if line_goes(text, spans, at, before, is_token) {
      like_a_space(before, space + text[at..next], rest)
      like_a_space(before, parting(before, rest), rest)
      words_from(text, spans, next, before, is_token)
    } else {
      code = before + text[at..stop]
      old_gap = space + text[stop..end]
      new_gap = gap(code, text[stop..end], text[end..next])
      if old_gap.size > 0 {
        like_a_space(code, old_gap, text[end..])
        like_a_space(code, new_gap, text[end..])
      }

      written = with_line(before, text[at..stop], text[stop..end], text[end..next])
      prove before + space + text[at..] == code + old_gap + text[end..]
      prove written + parting(written, rest) + rest == code + new_gap + text[end..]
      words_from(text, spans, next, written, has_kept(spans, next - 1, next))
    }
  }
}
