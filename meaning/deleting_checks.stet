// Deleting does no harm: what it leaves reads like the text with a space in place of each comment.
// That's said without the rule for where a space is needed, and so it's a check on that rule.

import ../regions { Region, are_apart, are_whole }
import ./deleting_spec {
  cuts_after_token, deleted, deleted_so_far, last_cut, splice_size, would_join,
}
import ./keeping_spec { goes }

// The two texts differ only in their spaces. They have the same number of lines, and the same words
// whether or not a backslash joins a line to the next.
pub spec fn reads_alike(a: [u8], b: [u8]) -> Bool {
  a.filter(byte => byte != ' ') == b.filter(byte => byte != ' ')
    and break_count(a) == break_count(b)
    and have_same_words(a, b)
}

pub spec fn have_same_words(a: [u8], b: [u8]) -> Bool {
  words_of(a) == words_of(b) and words_of(spliced(a)) == words_of(spliced(b))
}

// The text's words, which are its runs of anything but whitespace, with one space between them.
pub spec fn words_of(text: [u8]) -> [u8] {
  last = text.last() else return []
  earlier = text[..text.size - 1]
  words = words_of(earlier)
  if last.is_space() { return words }
  if words.size == 0 or ends_in_word(earlier) { words + [last] } else { words + [' ', last] }
}

pub spec fn ends_in_word(text: [u8]) -> Bool {
  text.size > 0 and not text[text.size - 1].is_space()
}

// CR LF counts as one.
spec fn break_count(text: [u8]) -> Int {
  last = text.last() else return 0
  earlier = text[..text.size - 1]
  break_count(earlier) + Int(last == '\r' or (last == '\n' and earlier.last() != '\r'))
}

// The text as C first reads it, without any line break that follows a backslash, or that backslash.
spec fn spliced(text: [u8]) -> [u8] {
  decreases text.size

  last = text.last() else return []
  if splice_size(text) > 0 { return spliced(text[..text.size - splice_size(text)]) }
  spliced(text[..text.size - 1]) + [last]
}

// The text with a space in place of each comment that goes, so that no tokens can have been joined.
// It leaves out the byte order mark.
pub spec fn spaced(text: Str, regions: [Region], keep: [Text]) -> [u8] {
  require are_apart(regions, text), are_whole(regions, text)

  spaced_so_far(text, regions, keep) + text.bytes[last_cut(text, regions, keep)..]
}

// The same, up to the end of the last comment that goes.
spec fn spaced_so_far(text: Str, regions: [Region], keep: [Text]) -> [u8] {
  require are_apart(regions, text), are_whole(regions, text)
  claim not ends_in_word(result)

  last = regions.last() else return []
  earlier = regions[..regions.size - 1]
  before = spaced_so_far(text, earlier, keep)
  if not goes(last, text, keep) { return before }
  before + text.bytes[last_cut(text, earlier, keep)..last.start] + [' ']
}

pub proof fn deleting_is_harmless(text: Str, regions: [Region], keep: [Text]) {
  require are_apart(regions, text), are_whole(regions, text)
  claim reads_alike(deleted(text, regions, keep), spaced(text, regions, keep))

  before = deleted_so_far(text, regions, keep)
  rest = text.bytes[last_cut(text, regions, keep)..]
  harmless_so_far(text, regions, keep, rest)
  if rest.size == 0 or not would_join(before, cuts_after_token(text, regions, keep), rest[0]) {
    space_is_idle(before, rest)
  }
}

// The spaced text has a space for its last comment, so one is added here before `rest` too.
proof fn harmless_so_far(text: Str, regions: [Region], keep: [Text], rest: [u8]) {
  require are_apart(regions, text), are_whole(regions, text)
  decreases regions.size
  claim reads_alike(
    deleted_so_far(text, regions, keep) + [' '] + rest,
    spaced_so_far(text, regions, keep) + rest,
  )
  claim cuts_after_token(text, regions, keep)
    or not ends_in_word(deleted_so_far(text, regions, keep))

  if regions.last() is some(last) {
    earlier = regions[..regions.size - 1]
    if goes(last, text, keep) {
      before = deleted_so_far(text, earlier, keep)
      piece = text.bytes[last_cut(text, earlier, keep)..last.start]
      after = piece + [' '] + rest
      harmless_so_far(text, earlier, keep, after)
      if piece.size == 0 {
        space_is_idle(before + [' '], rest)
      } else if not would_join(before, cuts_after_token(text, earlier, keep), piece[0]) {
        space_is_idle(before, after)
      }
    } else {
      harmless_so_far(text, earlier, keep, rest)
    }
  } else {
    space_is_idle([], rest)
  }
}

// Wherever the rule leaves no space, one would make no difference.
proof fn space_is_idle(a: [u8], b: [u8]) {
  require b.size == 0 or not would_join(a, ends_in_word(a), b[0])
  claim reads_alike(a + [' '] + b, a + b)

  same_words(a + [' '], a, b)
  breaks_join(a + [' '], b)
  breaks_join(a, b)
  spliced_join(a + [' '], b)
  spliced_join(a, b)
  spliced_start(b)
  same_words(spliced(a) + [' '], spliced(a), spliced(b))
}

// Any whitespace does as well as one space, unless it would splice or be part of a CR LF. It may be
// empty where no space is needed.
pub proof fn like_a_space(a: [u8], gap: [u8], b: [u8]) {
  require every byte in gap { byte.is_space() }
  require if gap.size == 0 {
    b.size == 0 or not would_join(a, ends_in_word(a), b[0])
  } else {
    not would_fuse(a, gap) and not would_fuse(gap, b)
  }

  claim have_same_words(a + gap + b, a + [' '] + b)

  if gap.size == 0 {
    space_is_idle(a, b)
  } else {
    whitespace_has_no_words(a, gap)
    same_words(a + gap, a + [' '], b)
    spliced_join(a, gap)
    spliced_join(a + [' '], b)
    same_words(spliced(a) + gap, spliced(a) + [' '], spliced(b))
  }
}

spec fn would_fuse(a: [u8], b: [u8]) -> Bool {
  (a.last() == '\r' and b.first() == '\n')
    or (a.last() == '\\' and (b.first() == '\n' or b.first() == '\r'))
}

proof fn whitespace_has_no_words(a: [u8], gap: [u8]) {
  require every byte in gap { byte.is_space() }
  claim words_of(a + gap) == words_of(a) and spliced(gap) == gap

  if gap.size > 0 { whitespace_has_no_words(a, gap[..gap.size - 1]) }
}

// Two texts with the same words still have the same words after a piece is added to both, unless it
// would join a word in just one of them.
proof fn same_words(a: [u8], b: [u8], piece: [u8]) {
  claim if words_of(a) == words_of(b)
      and (ends_in_word(a) == ends_in_word(b) or piece.size == 0 or piece[0].is_space()) {
    words_of(a + piece) == words_of(b + piece)
  }

  if piece.size > 0 { same_words(a, b, piece[..piece.size - 1]) }
}

proof fn breaks_join(a: [u8], b: [u8]) {
  require a.last() != '\r' or b.first() != '\n'
  claim break_count(a + b) == break_count(a) + break_count(b)

  if b.size > 0 { breaks_join(a, b[..b.size - 1]) }
}

proof fn spliced_join(a: [u8], b: [u8]) {
  require a.last() != '\r' or b.first() != '\n'
  require a.last() != '\\' or (b.first() != '\n' and b.first() != '\r')
  decreases b.size
  claim spliced(a + b) == spliced(a) + spliced(b)

  if b.size > 0 {
    prove splice_size(a + b) == splice_size(b)
    size = b.size - max(splice_size(b), 1)
    spliced_join(a, b[..size])
  }
}

proof fn spliced_start(text: [u8]) {
  decreases text.size
  claim if text.size > 0 and text[0] != '\\' { spliced(text).first() == text[0] }

  if text.size > 0 { spliced_start(text[..text.size - max(splice_size(text), 1)]) }
}

// The claims above would say little if words_of couldn't tell that two words had been joined.
pub proof fn joining_shows(a: u8, b: u8) {
  require not a.is_space(), not b.is_space()
  claim words_of([' ', a, '\n', ' ', b, '\t']) == [a, ' ', b] and words_of([a, b]) == [a, b]
}

// The same goes for a line break that's lost, and for words that a splice joins.
pub proof fn other_harm_shows() {
  claim not reads_alike("\r\n", "\r \n") and not reads_alike("a\\\nb", "a\\\n b")
}
