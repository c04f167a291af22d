// The one way in which a call can fail.

import ./position { Position }

pub type Construct = comment | string

// A comment or a string that never ends. The position is that of its opener.
pub data Unclosed { construct: Construct, opener: Text, position: Position }

Unclosed is Shown {
  fn text(self) -> Text {
    place = "line {@position.line}, column {@position.column}"
    "{place}: the {@construct.name} that begins with {@opener} isn't closed"
  }
}
