// Lists the comments, with their places and their wording.

import ./keeping { goes }
import ./position { Position, is_position_of }
import ./regions { Region, are_apart, are_whole, is_whole }
import ./stars { undecorated }

pub data Comment {
  text: Text,    // What it says, without delimiters, decorative stars or shared indentation.
  source: Text,  // Exactly what was written, with its delimiters.
  is_block: Bool,
  start: Position,
  end: Position,  // Just after its last character.
}

pub fn extract(text: Str, regions: [Region]) -> List<Comment> {
  proved require are_apart(regions, text), are_whole(regions, text)
  claim lists(result, regions, text)

  var comments = List<Comment>(), end = Position.start_of(text)
  for index, region in regions {
    invariant lists(comments, regions[..index], text) and is_position_of(end, text, end.offset)

    if region.kind is :literal { continue }
    start = end.moved_to(text, region.start)
    end = start.moved_to(text, region.end)
    comments.push(Comment {
      text: undecorated(
        opener: text[region.start..region.body_start],
        body: text[region.body_start..region.body_end],
        closer: text[region.body_end..region.end],
      ),
      source: text[region.start..region.end],
      is_block: region.kind is :block_comment,
      start,
      end,
    })
  }

  comments
}

// There's one comment, in order, for each region that blanking and deleting remove if no marker
// keeps it.
pub spec fn lists(comments: [Comment], regions: [Region], text: Str) -> Bool {
  removed = regions.filter(region => region.end <= text.size and goes(region, text, []))
  comments.size == removed.size
    and every i, comment in comments { describes(comment, removed[i], text) }
}

spec fn describes(comment: Comment, region: Region, text: Str) -> Bool {
  is_position_of(comment.start, text, region.start)
    and is_position_of(comment.end, text, region.end)
    and comment.source.bytes == text.bytes[region.start..region.end]
    and comment.is_block == (region.kind is :block_comment)
    and is_whole(region, text)
    and comment.text == undecorated(
      text[region.start..region.body_start],
      text[region.body_start..region.body_end],
      text[region.body_end..region.end],
    )
}
