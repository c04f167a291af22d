// Cuts comments out, without letting the tokens on either side run together.

import ./keeping { goes, is_removed }
import ./meaning/deletion {
  cuts_after_token, deleted, deleted_so_far, joined, last_cut, would_join,
}
import ./position { first_offset }
import ./scanner { Region, are_apart, are_whole }

pub fn delete(text: Str, regions: [Region], keep: [Text]) -> Text {
  proved require are_apart(regions, text), are_whole(regions, text)
  spec first = first_offset(text)
  claim result.bytes == text.bytes[..first] + deleted(text, regions, keep)
  claim words_of(result.bytes[first..]) == words_of(spaced(text, regions, keep))

  // A byte order mark isn't a token, so it needs no space after it.
  var at = first_offset(text), out: Text = text[..at], ends_in_token = false
  out.reserve(text.size)
  for index, region in regions {
    invariant at == last_cut(text, regions[..index], keep) and text.is_boundary(at)
    invariant out.bytes == text.bytes[..first] + deleted_so_far(text, regions[..index], keep)
    invariant ends_in_token == cuts_after_token(text, regions[..index], keep)
    invariant words_of(out.bytes[first..]) == words_of(spaced_so_far(text, regions[..index], keep))

    // This is why a word is never left open for the next piece to join.
    invariant ends_in_token or not ends_in_word(out.bytes[first..])

    spec model = spaced_so_far(text, regions[..index], keep)
    if not is_removed(region, text, keep) { continue }
    proof same_words(out.bytes[first..] + [' '], model, text.bytes[at..region.start])
    if at < region.start {
      proof same_words(out.bytes[first..], out.bytes[first..] + [' '], text.bytes[at..region.start])
      add_piece(edit out, text[at..region.start], ends_in_token)

      // A literal may end with a space, which is then part of a token.
      follows_region = index > 0 and regions[index - 1].end == region.start
      ends_in_token = follows_region or not text[region.start - 1].is_space()
    }

    at = region.end
  }

  proof same_words(out.bytes[first..] + [' '], spaced_so_far(text, regions, keep), text.bytes[at..])
  proof same_words(out.bytes[first..], out.bytes[first..] + [' '], text.bytes[at..])
  if at < text.size { add_piece(edit out, text[at..], ends_in_token) }
  out
}

// Adds the text that follows a deleted comment, after a space if it needs one.
fn add_piece(edit out: Text, piece: Str, follows_token: Bool) {
  require piece.size > 0
  claim out.bytes == joined(old out, follows_token, piece)

  if needs_space(out, follows_token, piece[0]) { out.push(' ') }
  out.add(piece)
}

fn needs_space(before: [u8], follows_token: Bool, next: u8) -> Bool {
  claim result == would_join(before, follows_token, next)

  // Two line breaks would become one.
  if next == '\n' and before.ends_with("\r") { return true }

  // In many languages, a backslash would escape the whitespace and join the next token after all.
  if next.is_space() { return before.ends_with(`\`) }
  follows_token or ends_in_splice(before)
}

// A backslash before a line break joins the two lines, as in C, so that break separates nothing.
fn ends_in_splice(text: [u8]) -> Bool {
  text.ends_with("\\\n") or text.ends_with("\\\r\n") or text.ends_with("\\\r")
}

// The text's words, which are its runs of anything but whitespace, with one space between them.
pub spec fn words_of(text: [u8]) -> [u8] {
  last = text.last() else return []
  earlier = text[..text.size - 1]
  words = words_of(earlier)
  if last.is_space() { return words }
  if words.size == 0 or ends_in_word(earlier) { words + [last] } else { words + [' ', last] }
}

spec fn ends_in_word(text: [u8]) -> Bool { text.size > 0 and not text[text.size - 1].is_space() }

// The text with a space in place of each comment that goes, so that no tokens can have been joined.
// It leaves out the byte order mark.
pub spec fn spaced(text: Str, regions: [Region], keep: [Text]) -> [u8] {
  require are_apart(regions, text), are_whole(regions, text)

  spaced_so_far(text, regions, keep) + text.bytes[last_cut(text, regions, keep)..]
}

// The same, up to the end of the last comment that goes.
spec fn spaced_so_far(text: Str, regions: [Region], keep: [Text]) -> [u8] {
  require are_apart(regions, text), are_whole(regions, text)
  claim not ends_in_word(result)

  last = regions.last() else return []
  earlier = regions[..regions.size - 1]
  before = spaced_so_far(text, earlier, keep)
  if not goes(last, text, keep) { return before }
  before + text.bytes[last_cut(text, earlier, keep)..last.start] + [' ']
}

// Two texts with the same words still have the same words after a piece is added to both, unless it
// would join a word in just one of them.
proof fn same_words(a: [u8], b: [u8], piece: [u8]) {
  claim if words_of(a) == words_of(b)
      and (ends_in_word(a) == ends_in_word(b) or piece.size == 0 or piece[0].is_space()) {
    words_of(a + piece) == words_of(b + piece)
  }

  if piece.size > 0 { same_words(a, b, piece[..piece.size - 1]) }
}

// The claims above would say little if words_of couldn't tell that two words had been joined.
pub proof fn joining_shows(a: u8, b: u8) {
  require not a.is_space(), not b.is_space()
  claim words_of([' ', a, '\n', ' ', b, '\t']) == [a, ' ', b] and words_of([a, b]) == [a, b]
}
