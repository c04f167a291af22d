// Which comments are blanked or deleted, as README.md says it. This is only for claims.

import ../regions { Region }

// A region goes if it's a comment, and no marker appears anywhere in it.
pub spec fn goes(region: Region, text: [u8], keep: [Text]) -> Bool {
  require region.end <= text.size

  source = text[region.start..region.end]
  region.kind is not :literal and every marker in keep {
    every at in 0..source.size + 1 { not appears_at(source, marker, at) }
  }
}
