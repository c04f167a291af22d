// Lists the comments, with their places and their wording.

import ./comment { Comment }
import ./meaning/extracting_spec { lists }
import ./position { Position, is_position_of }
import ./regions { Region, are_apart, are_whole }
import ./stars { undecorated }

pub fn extract(text: Str, regions: [Region]) -> List<Comment> {
  proved require are_apart(regions, text), are_whole(regions, text)
  claim lists(result, regions, text)

  var comments = List<Comment>(), end = Position.start_of(text)
  for index, region in regions {
    invariant lists(comments, regions[..index], text) and is_position_of(end, text, end.offset)

    if region.kind is :literal { continue }
    start = end.moved_to(text, region.start)
    end = start.moved_to(text, region.end)
    comments.push(Comment {
      text: undecorated(
        opener: text[region.start..region.body_start],
        body: text[region.body_start..region.body_end],
        closer: text[region.body_end..region.end],
      ),
      source: text[region.start..region.end],
      is_block: region.kind is :block_comment,
      start,
      end,
    })
  }

  comments
}
