// Lists the comments, with their places and their wording.

import ./position { Position }
import ./scanner { Region, are_apart, are_whole }
import ./stars { undecorated }

pub data Comment {
  text: Text,    // What it says, without delimiters, decorative stars or shared indentation.
  source: Text,  // Exactly what was written, with its delimiters.
  is_block: Bool,
  start: Position,
  end: Position,  // Just after its last character.
}

pub fn extract(text: Str, regions: [Region]) -> List<Comment> {
  proved require are_apart(regions, text), are_whole(regions, text)

  var comments = List<Comment>(), end = Position.start_of(text)
  for region in regions {
    if region.kind is :literal { continue }
    start = end.moved_to(text, region.start)
    end = start.moved_to(text, region.end)
    comments.push(Comment {
      text: undecorated(
        opener: text[region.start..region.body_start],
        body: text[region.body_start..region.body_end],
        closer: text[region.body_end..region.end],
      ),
      source: text[region.start..region.end],
      is_block: region.kind is :block_comment,
      start,
      end,
    })
  }

  comments
}
