// What extracting gives for each comment.

import ./position { Position }

pub data Comment {
  text: Text,    // What it says, without delimiters, decorative stars or shared indentation.
  source: Text,  // Exactly what was written, with its delimiters.
  is_block: Bool,
  start: Position,
  end: Position,  // Just after its last character.
}
