# Notes

## Rules that must always hold
1. A comment marker inside a string's own text, a character constant or a regular expression is
   never treated as a comment. Those come back exactly as they were, at any depth, and with doubled
   openers too.
2. Blanking keeps every other character on its original line and column.
3. Deleting a comment never joins the tokens on either side into one.
4. Nothing but comments is ever removed, apart from the spaces, tabs and line breaks that trimming
   takes, and no comment is left behind unless I asked to keep it. That goes for interpolated code
   too. A splice that blanking leaves doesn't count as a comment left behind.
5. A comment that bears my marker is kept exactly as it was.
6. An unclosed comment or string is reported where it began. It's the innermost one that's open where
   reading fails, and for an interpolation that never closes, that's its string.
7. A new project that adds the package as README.md says can build and run with all that README.md
   offers.
8. README.md's first example prints exactly what it shows, in such a project.
9. Time grows in step with the text, even a long run of splices or of digits and quotes. No depth of
   nesting crashes a call.
10. Deleting only trims if I ask it to, and is no slower for having the option.
11. A line from which no comment was deleted comes back exactly as it was, even if it's blank or
    ends in whitespace.
12. Trimming never leaves a splice last in a text, if the untrimmed result has a line break after that
    splice.
13. Extracting removes only stars and whitespace, and a real column of stars still goes.

## Other rules
- A text with an unclosed comment or string gives no partial result. The call fails at the first one.
- Interpolated code is read by the whole table, and may span lines even if its string may not. Each
  bracket in it needs its own closer, and neither counts inside a comment or a literal.
- In a string's own text, its closer is looked for first, then its interpolation's opener, then an
  escape. Splices split none of an interpolation's delimiters, nor a doubled opener.
- In interpolated code, the closer counts unless a rule with a longer opener opens there. The bracket
  counts only where neither does, so `{-` may open a comment. Like an opener, neither may begin with
  whitespace.
- A `/` where no other rule opens begins a regular expression, if the table has them, unless the last
  thing before it is a literal that has ended, `)`, `]`, `.`, `++`, `--`, or a word other than a
  keyword that isn't directly after `.` or `.#`. Whitespace and comments are passed over.
- There, a word is a run of letters, digits, `_`, `$` and characters beyond ASCII. Only the last
  characters count, so `+++` ends in `++` and `...` in `.`. A keyword is directly after `.` or `.#`
  only if nothing is between them, not even a space or a comment.
- A regular expression ends at the next `/` outside a class, which runs from `[` to the next `]`. A
  backslash hides any character but a line break. One that isn't closed on its line is an unclosed
  string whose opener is `/`. Its flags are code.
- A result needn't read the same when it's scanned again, where an opener has a placement or ends in
  a space, or where a table has character literals.
- A line ends at LF, CR LF or a lone CR. A byte order mark is kept, takes no column, and isn't a
  token that deleting has to keep apart from the next.
- A line comment's line break isn't part of it. Deleting a block comment deletes the line breaks in
  it, so blank it instead where they end a statement, as they may in Go.
- A Go or Rust line comment ends only at LF, CR LF or the end of the text. A lone CR in it is like a
  line break in a block comment: deleting removes it, blanking leaves it, and positions count it.
- Where a lone CR would meet an LF and become one line break with it, deleting leaves a space between
  them, with or without trimming.
- Trimming works on what deleting gives without it. Each line of that from which a comment was deleted
  loses the spaces and tabs at its end, and goes with its own line break if nothing is then left. A
  byte order mark stays, and doesn't count as something left. A kept comment or a form feed does.
- Trimming gives way to the rules above, in any table:
  - It takes nothing from a literal or a kept comment, even where a line ends inside one (1 and 5).
  - It leaves the first space or tab between a backslash and a line break, so it makes no splice (3).
  - Of a run of emptied lines, it leaves the last if the next line isn't blank, and the line break
    before the run ends a splice, a literal or a kept comment (3).
  - It also leaves the last if the run is between a lone CR and an empty line that ends in LF (11).
  - Where a splice would be last in the text, it leaves the last emptied line after it that has a line
    break (12).
- Deleting leaves a space where a token would touch anything but whitespace. A literal or a kept
  comment is a token even if it ends in whitespace, and so is a line splice (a backslash and a line
  break). So are an interpolation's opener and closer. It also leaves one between a backslash and
  whitespace, which that could otherwise escape.
- Markers are case-sensitive, and each line comment is judged alone. An empty marker keeps every
  comment. Where `#` opens a comment, a `#!` line is one like any other, unless `#!` is a marker. In
  JavaScript it's code.
- A comment's source has a split delimiter as it was written, and markers are looked for in that. So
  does the `opener` of an `Unclosed`. An extracted text leaves out the whole delimiter.
- Where a rule `is_spliced`, a splice's backslash or line break is never part of a comment's
  delimiter. A string's own delimiters and escapes can't be split.
- A string that may not span lines is unclosed at its first unescaped line break.
- A nest of comments is one comment, so an unclosed one is reported at its outermost opener, even in
  interpolated code. Quotes mean nothing in a comment.
- A closer is looked for before an escape or a nested opener, and a closer with no opener is code.
- Where several of a string's escapes match, the one that's listed first counts.
- An opener's tag and `open_end` don't count toward its length, when the longest is chosen.
- A `:word_start` opener also counts straight after a comment or a literal. An `:after_space` one
  doesn't count after a space that's part of either.
- In C, a quote that touches the word before it opens a constant if it's closed on its line, which a
  splice continues. A word is made of letters, digits, `_` and characters beyond ASCII.
- A number begins with a digit that begins a word, and runs on over words and dots. A quote is inside
  it if it's directly between one of those and an ASCII letter, a digit or `_`. So `1'//'` ends with
  a constant. A prefix such as `L'` counts wherever it begins a word, even after a number's dot.
- A tag is the longest run of its characters. If its `open_end` doesn't follow, the rule doesn't open.
- Stars are decorative if they lengthen a delimiter, fill a line, surround a one-line title, or form
  the right side of a box. So are those that begin a comment's later lines, if the first of those
  lines with any text begins with one.
- If that line's leading stars touch the text after them, there's only a column if the comment's last
  line, closer included, has no wording and begins with a star at the same indentation. That means the
  same spaces and tabs. A splice in the closer doesn't begin a new last line.
- A one-line comment that holds only `*` or `**` keeps it, if whitespace that isn't part of a delimiter
  sets it apart from them. Any other comment of nothing but stars has an empty text.
- A box is the lines under a row of three or more stars, up to the next, if each is between stars. On
  one of them, the last star has to follow a tab or several spaces, or else be set apart from the
  wording if the first star is. In that case a lone line must also be about as wide as the row.
- An extracted comment's lines are joined by LF, and lose their shared indentation and trailing
  whitespace. Blank lines at either end are dropped.
