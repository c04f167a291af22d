// Short forms of what extracting gives.

import uncomment { Syntax }

pub fn wordings(syntax: Syntax, text: Str) -> List<Text> {
  syntax.extract(text).map(comment => comment.text)
}

// Each is written as `line:column text`.
pub fn located_wordings(syntax: Syntax, text: Str) -> List<Text> {
  syntax.extract(text).map(comment => "{comment.start.line}:{comment.start.column} {comment.text}")
}
