// What a scan finds, and what the code that uses it may rely on.

import ./meaning/position_spec { first_offset }

pub type Kind = line_comment | block_comment | literal

// A comment or a literal, by its offsets. Its body is what lies between its delimiters. A string
// with code in it is several literals, which take in the openers and closers of its interpolations.
pub data Region {
  kind: Kind,
  start: Size,
  body_start: Size,
  body_end: Size,
  end: Size,
  is_spliced: Bool = false,  // It's a comment whose splices stay when it's blanked.
  opens_code: Bool = false,  // It's a piece of a string, and ends with an interpolation's opener.
} where start < body_start <= body_end <= end

// Where the last comment or literal ended.
pub spec fn last_end(text: [u8], found: [Region]) -> Int {
  found.last()?.end else first_offset(text)
}

// The regions are inside the text and in order, and no two of them share a byte.
pub spec fn are_apart(regions: [Region], text: [u8]) -> Bool {
  every i, region in regions {
    region.end <= text.size and every j in 0..i { regions[j].end <= region.start }
  }
}

// No region splits a character, or takes in the byte order mark.
pub spec fn are_whole(regions: [Region], text: Str) -> Bool {
  every region in regions { is_whole(region, text) }
}

pub spec fn is_whole(region: Region, text: Str) -> Bool {
  first_offset(text) <= region.start
    and text.is_boundary(region.start)
    and text.is_boundary(region.body_start)
    and text.is_boundary(region.body_end)
    and text.is_boundary(region.end)
}
