// Decides which regions go, for both blanking and deleting.

import ./regions { Region }

// A marker may be anywhere in a comment, and may take in its delimiters, as `/*!` does.
pub fn is_removed(region: Region, text: [u8], keep: [Text]) -> Bool {
  require region.end <= text.size
  claim result == goes(region, text, keep)

  if region.kind is :literal { return false }
  not keep.any(marker => text[region.start..region.end].contains(marker))
}

// A region goes if it's a comment, and no marker appears anywhere in it.
pub spec fn goes(region: Region, text: [u8], keep: [Text]) -> Bool {
  require region.end <= text.size

  source = text[region.start..region.end]
  region.kind is not :literal and every marker in keep {
    every at in 0..source.size + 1 { not appears_at(source, marker, at) }
  }
}
