// Decides which regions go, for both blanking and deleting.

import ./meaning/keeping_spec { goes }
import ./regions { Region }

// A marker may be anywhere in a comment, and may take in its delimiters, as `/*!` does.
pub fn is_removed(region: Region, text: [u8], keep: [Text]) -> Bool {
  require region.end <= text.size
  claim result == goes(region, text, keep)

  if region.kind is :literal { return false }
  not keep.any(marker => text[region.start..region.end].contains(marker))
}
