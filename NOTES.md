# Notes

## Open questions
- SPEC.md doesn't say whether a text with an unclosed comment or string should still give a result.
  Here it doesn't: the call fails at the first one, since all that follows it would be a guess.

## Rules that must always hold
1. A comment marker inside a string is never treated as a comment.
2. Blanking keeps every other character on its original line and column.
3. Deleting a comment never joins the tokens on either side into one.
4. Nothing but comments is ever removed, and no comment is left behind unless I asked to keep it.
5. A comment that bears my marker is kept exactly as it was.
6. An unclosed comment or string is reported where it began.
