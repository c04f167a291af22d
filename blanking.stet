// Overwrites comments with spaces.

import ./keeping { is_removed }
import ./matching { is_in_splice }
import ./meaning/blanking_checks { extend_places, keeps_places }
import ./meaning/blanking_spec { blanked, blanked_so_far, blanks_for, end_of, first_blank }
import ./meaning/closing_spec { next_boundary }
import ./position { is_continuation }
import ./regions { Region, are_apart, are_whole }

pub fn blank(text: Str, regions: [Region], keep: [Text]) -> Text {
  proved require are_apart(regions, text), are_whole(regions, text)
  claim keeps_places(utf8_chars(text), utf8_chars(result))
  claim result.bytes == blanked(text, regions, keep)

  var out = "", at = 0
  out.reserve(text.size)
  for index, region in regions {
    invariant at == end_of(regions[..index]) and text.is_boundary(at)
    invariant out.bytes == blanked_so_far(text, regions[..index], keep)

    // What has been written has one character for each that has been read.
    invariant keeps_places(utf8_chars(text.bytes[..at]), utf8_chars(out))

    code = text[at..region.start]
    source = text[region.start..region.end]
    proof extend_places(text.bytes[..at], out, code, code)
    out.add(code)
    spec before = out.bytes
    if is_removed(region, text, keep) {
      add_blanks(edit out, source, region.is_spliced)
      spec blanks = blanks_for(source, region.is_spliced)
      proof extend_places(text.bytes[..region.start], before, source, blanks)
    } else {
      out.add(source)
    }

    at = region.end
  }

  rest = text[at..]
  proof utf8_chars_cut(text, at)
  out.add(rest)
  out
}

// Tabs stay too, so that what follows keeps its column however wide a tab is drawn.
fn add_blanks(edit out: Text, comment: Str, is_spliced: Bool) {
  spec blanks = blanks_for(comment, is_spliced)
  claim out.bytes == (old out).bytes + blanks

  for at, byte in comment.bytes {
    spec rest = comment.bytes[next_boundary(comment, at)..]

    invariant out.bytes + blanks_for(rest, is_spliced) == (old out).bytes + blanks

    if is_continuation(byte) { continue }
    proof first_blank(comment, at, is_spliced)
    stays =
      byte is '\n' | '\r' | '\t' or (byte == '\\' and is_spliced and is_in_splice(comment, at))
    out.push(if stays { byte } else { ' ' })
  }
}
