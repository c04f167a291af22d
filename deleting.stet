// Cuts comments out, without letting the tokens on either side run together.

import ./keeping { is_removed }
import ./scanner { Region }

pub fn delete(text: Str, regions: [Region], keep: [Text]) -> Text {
  var out = "", at = 0, ends_in_token = false
  out.reserve(text.size)
  for index, region in regions {
    if not is_removed(region, text, keep) { continue }
    if at < region.start {
      add_piece(edit out, text[at..region.start], ends_in_token)

      // A literal may end with a space, which is then part of a token.
      follows_region = index > 0 and regions[index - 1].end == region.start
      ends_in_token = follows_region or not text[region.start - 1].is_space()
    }

    at = region.end
  }

  if at < text.size { add_piece(edit out, text[at..], ends_in_token) }
  out
}

// Adds the text that follows a deleted comment, after a space if it needs one.
fn add_piece(edit out: Text, piece: Str, follows_token: Bool) {
  require piece.size > 0

  // In many languages, a backslash would escape the whitespace and join the next token after all.
  is_apart = piece[0].is_space() and not out.ends_with(`\`)
  if follows_token and not is_apart { out.push(' ') }
  out.add(piece)
}
