// Which comments extracting lists, and what it says of each. This is only for claims.

import ../comment { Comment }
import ../position { is_position_of }
import ../regions { Region, is_whole }
import ../stars { undecorated }
import ./keeping_spec { goes }

// There's one comment, in order, for each region that blanking and deleting remove if no marker
// keeps it.
pub spec fn lists(comments: [Comment], regions: [Region], text: Str) -> Bool {
  removed = regions.filter(region => region.end <= text.size and goes(region, text, []))
  comments.size == removed.size
    and every i, comment in comments { describes(comment, removed[i], text) }
}

// Removing stars has no definition. So this only says that `undecorated` is given the right parts.
spec fn describes(comment: Comment, region: Region, text: Str) -> Bool {
  is_position_of(comment.start, text, region.start)
    and is_position_of(comment.end, text, region.end)
    and comment.source.bytes == text.bytes[region.start..region.end]
    and comment.is_block == (region.kind is :block_comment)
    and is_whole(region, text)
    and comment.text == undecorated(
      text[region.start..region.body_start],
      text[region.body_start..region.body_end],
      text[region.body_end..region.end],
    )
}
