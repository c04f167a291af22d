// Overwrites comments with spaces.

import ./scanner { Region }

pub fn blank(text: Str, regions: [Region]) -> Text {
  var out = "", at = 0
  out.reserve(text.size)
  for region in regions {
    if region.kind is :literal { continue }
    out.add(text[at..region.start])
    add_blanks(edit out, text[region.start..region.end])
    at = region.end
  }

  out.add(text[at..])
  out
}

// Tabs stay too, so that what follows keeps its column however wide a tab is drawn.
fn add_blanks(edit out: Text, comment: Str) {
  for character in comment.chars {
    out.push_char(if character is '\n' | '\r' | '\t' { character } else { ' ' })
  }
}
