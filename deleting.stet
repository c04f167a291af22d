// Cuts comments out, without letting the tokens on either side run together.

import ./keeping { is_removed }
import ./matching { ends_in_splice }
import ./meaning/deleting_checks { deleting_is_harmless, have_same_words, reads_alike, spaced }
import ./meaning/deleting_spec {
  cuts_after_token, deleted, deleted_so_far, deleted_up_to, joined, last_cut, would_join,
}
import ./meaning/position_spec { first_offset }
import ./meaning/trimming_checks {
  exposes_no_splice, is_left_of, trimming_exposes_no_splice, trimming_keeps_words,
  trimming_spares_the_rest,
}
import ./meaning/trimming_spec { spans_fit, spans_of, trimmed }
import ./position { skip_byte_order_mark }
import ./regions { Region, are_apart, are_whole }
import ./trimming { Span }

pub fn delete(text: Str, regions: [Region], keep: [Text], trim: Bool) -> Text {
  proved require are_apart(regions, text), are_whole(regions, text)
  spec first = first_offset(text)
  spec left = deleted(text, regions, keep)
  claim result.bytes
    == text.bytes[..first] + if trim { trimmed(left, spans_of(text, regions, keep)) } else { left }
  claim trim or reads_alike(result.bytes[first..], spaced(text, regions, keep))
  claim have_same_words(result.bytes[first..], spaced(text, regions, keep))
  claim if trim {
    is_left_of(result.bytes[first..], left, spans_of(text, regions, keep), left.size)
  }

  claim if trim { exposes_no_splice(result.bytes[first..], left) }

  proof deleting_is_harmless(text, regions, keep)

  // A byte order mark isn't a token, so it needs no space after it.
  proof utf8_match(text, "\u{feff}", 0)
  mark = text[..skip_byte_order_mark(text)]
  var at = mark.size, out: Text = mark, ends_in_token = false, spans = List<Span>()
  out.reserve(text.size)
  for index, region in regions {
    invariant at == last_cut(text, regions[..index], keep) and text.is_boundary(at)
    invariant out.bytes == text.bytes[..first] + deleted_so_far(text, regions[..index], keep)
    invariant ends_in_token == cuts_after_token(text, regions[..index], keep)
    invariant if trim { spans == spans_of(text, regions[..index], keep) }

    spec done = regions[..index + 1]
    if not is_removed(region, text, keep) {
      if trim {
        end = size_with(out.bytes[mark.size..], text.bytes[at..region.end], ends_in_token)
        prove end == deleted_up_to(text, done, keep, region.end).size
        spans.push(Span { start: end - (region.end - region.start), end })
        prove spans == spans_of(text, done, keep)
      }

      continue
    }

    if at < region.start {
      add_piece(edit out, text[at..region.start], ends_in_token)

      // A literal may end with a space, which is then part of a token.
      follows_region = index > 0 and regions[index - 1].end == region.start
      ends_in_token = follows_region or not text[region.start - 1].is_space()
    }

    if trim {
      end = out.size - mark.size
      prove out.bytes == text.bytes[..first] + deleted_so_far(text, done, keep)
      prove last_cut(text, done, keep) == region.end
      prove deleted_up_to(text, done, keep, region.end) == deleted_so_far(text, done, keep)
      spans.push(Span { start: end, end })
      prove spans == spans_of(text, done, keep)
    }

    at = region.end
  }

  if at < text.size { add_piece(edit out, text[at..], ends_in_token) }
  if trim {
    proof spans_fit(text, regions, keep, text.size)
    prove out.bytes[first..] == left and spans == spans_of(text, regions, keep)
    out = trimming.trim(out[mark.size..], spans)
    prove out.bytes == trimmed(left, spans_of(text, regions, keep))
    proof trimming_keeps_words(left, spans)
    proof trimming_spares_the_rest(left, spans)
    proof trimming_exposes_no_splice(left, spans)
    out.insert(0, mark)
  }

  out
}

// Adds the text that follows a deleted comment, after a space if it needs one.
fn add_piece(edit out: Text, piece: Str, follows_token: Bool) {
  require piece.size > 0
  claim out.bytes == joined(old out, follows_token, piece)

  if needs_space(out, follows_token, piece[0]) { out.push(' ') }
  out.add(piece)
}

// The size that the text will have once the piece is added.
fn size_with(before: [u8], piece: [u8], follows_token: Bool) -> Size {
  require piece.size > 0
  claim result == joined(before, follows_token, piece).size

  before.size + Int(needs_space(before, follows_token, piece[0])) + piece.size
}

fn needs_space(before: [u8], follows_token: Bool, next: u8) -> Bool {
  claim result == would_join(before, follows_token, next)

  // Two line breaks would become one.
  if next == '\n' and before.ends_with("\r") { return true }

  // In many languages, a backslash would escape the whitespace and join the next token after all.
  if next.is_space() { return before.ends_with(`\`) }
  follows_token or ends_in_splice(before)
}
