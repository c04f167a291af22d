# Notes

## Rules that must always hold
1. A comment marker inside a string's own text, a character constant or a regular expression is
   never treated as a comment. Those come back exactly as they were, at any depth of interpolation.
2. Blanking keeps every other character on its original line and column.
3. Deleting a comment never joins the tokens on either side into one.
4. Nothing but comments is ever removed, apart from the spaces, tabs and line breaks that trimming
   takes. Those only come from a line that lost a comment, so every other line comes back exactly as
   it was, even if it's blank or ends in whitespace.
5. A comment that bears my marker is kept exactly as it was, and no other is left behind, even in
   interpolated code. A splice that blanking leaves doesn't count as a comment left behind.
6. An unclosed comment or string is reported where it began. It's the innermost one that's open where
   reading fails, and for an interpolation that never closes, that's its string.
7. Trimming never leaves a splice last in a text, if the untrimmed result has a line break after that
   splice.
8. Extracting removes only stars and whitespace from what lies between a comment's delimiters.
9. Time grows in step with the text, even a long run of splices or of digits and quotes. No depth of
   nesting crashes a call.
10. A new project that adds the package as README.md says can build and run with all that README.md
    offers, and there its examples print exactly what they show.

## Other rules

### Lines
- A line ends at LF, CR LF or a lone CR. A line comment's line break isn't part of the comment.
- A lone CR that doesn't end a line comment, as in Go and Rust, is like a line break in a block
  comment: deleting removes it, blanking leaves it, and positions count it.
- A byte order mark is kept, and takes no column. It isn't a token that deleting has to keep apart
  from the next, and it doesn't keep trimming from removing its line.

### Where a comment or a literal begins
- An opener's tag and `open_end` don't count toward its length, when the longest is chosen.
- A tag is the longest run of its characters. If its `open_end` doesn't follow, the rule doesn't open.
- A `:word_start` opener also counts straight after a comment or a literal. An `:after_space` one
  doesn't count after a space that's part of either.
- Where `#` opens a comment, a `#!` line is one like any other, unless `#!` is a marker.
- In C, a quote that touches the word before it opens a constant if it's closed on its line, which a
  splice continues. A word is made of letters, digits, `_` and characters beyond ASCII.
- A number begins with a digit that begins a word, and runs on over words and dots. A quote is inside
  it if it's directly between one of those and an ASCII letter, a digit or `_`. So `1'//'` ends with
  a constant. A prefix such as `L'` counts wherever it begins a word, even after a number's dot.
- Only the last characters before a `/` decide whether it divides, so `+++` ends in `++` and `...` in
  `.`. A keyword is directly after `.` or `.#` only if not even a space or a comment is between them.

### Where it ends
- A closer is looked for before an escape or a nested opener, and a closer with no opener is code.
- Where several of a string's escapes match, the one that's listed first counts.
- A string that may not span lines is unclosed at its first unescaped line break.
- A nest of comments is one comment, so an unclosed one is reported at its outermost opener, even in
  interpolated code. Quotes mean nothing in a comment.
- In interpolated code, the closer counts unless a rule with a longer opener opens there. The bracket
  counts only where neither does, so `{-` may open a comment.
- A regular expression's flags are code. An unclosed one is reported with the opener `/`.

### Splices
- Where a rule `is_spliced`, a splice's backslash or line break is never part of a comment's
  delimiter. Splices can't split a string's delimiters or escapes, an interpolation's delimiters or a
  doubled opener.
- A comment's source has a split delimiter as it was written, and markers are looked for in that. So
  does the `opener` of an `Unclosed`. An extracted text leaves out the whole delimiter.

### Deleting and trimming
- Markers are case-sensitive. An empty marker keeps every comment.
- Deleting leaves a space where a token would touch anything but whitespace. A literal or a kept
  comment is a token even if it ends in whitespace, and so are a splice and an interpolation's opener
  and closer.
- It also leaves a space between a backslash and whitespace, which that could otherwise escape, and
  between a lone CR and an LF, which would otherwise become one line break.
- Trimming works on what deleting gives without it. A kept comment or a form feed counts as something
  left on a line.
- Where trimming has to leave one of a backslash's spaces and tabs, it leaves the first. Where it has
  to leave one of a run of emptied lines, it leaves the last that has a line break.

### Extracting
- Stars are decorative if they lengthen a delimiter, fill a line, surround a one-line title, or form
  the right side of a box. So are those that begin a comment's later lines, if the first of those
  lines with any wording begins with one.
- If that line's leading stars touch its wording, the comment's last line has to show the column, as
  README.md's limits say. That line includes the closer, and a splice in the closer doesn't begin a
  new one. The same indentation means the same spaces and tabs.
- A one-line comment that holds only `*` or `**` keeps it, if whitespace that isn't part of a delimiter
  sets it apart from them. Any other comment of nothing but stars has an empty text.
- A box is the lines under a row of three or more stars, up to the next, if each is between stars. On
  one of them, the last star has to follow a tab or several spaces, or else be set apart from the
  wording if the first star is. In that case a lone line must also be as wide as the row, give or take
  two characters.
- An extracted comment's lines are joined by LF, and lose their shared indentation and trailing
  whitespace. Blank lines at either end are dropped.
