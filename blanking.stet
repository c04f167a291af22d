// Overwrites comments with spaces.

import ./keeping { is_removed }
import ./scanner { Region }

pub fn blank(text: Str, regions: [Region], keep: [Text]) -> Text {
  var out = "", at = 0
  out.reserve(text.size)
  for region in regions {
    if not is_removed(region, text, keep) { continue }
    out.add(text[at..region.start])
    add_blanks(edit out, text[region.start..region.end])
    at = region.end
  }

  out.add(text[at..])
  out
}

// Tabs stay too, so that what follows keeps its column however wide a tab is drawn.
fn add_blanks(edit out: Text, comment: Str) {
  for character in comment.chars {
    out.push_char(if character is '\n' | '\r' | '\t' { character } else { ' ' })
  }
}
