# uncomment
This Stet package deletes, blanks or extracts the comments in source text. It's for line counters,
configuration readers, license tools and anything else that needs the comments set aside. It isn't
fooled by strings, nested comments or raw literals, so the `//` in `"http://a.b"` is left alone.

It works from a table of a language's delimiters. Tables for C and C++, Go, JavaScript and Rust are
ready-made, and you can write one for another language in a few lines.

## Getting started
Add the package to your project with `stet add PATH/TO/THIS/FOLDER me/uncomment`. This program uses the
table for C. The others are `languages.go()`, `languages.javascript()` and `languages.rust()`.

```stet
import me/uncomment/languages

fn main() {
  c = languages.c()
  source = """
    /*! MIT */ #include "a.h"
    char/** the site */url[] = "http://a.b";
    """

  Console.print(c.delete(source, keep: ["/*!"]))
  Console.print(c.blank(source))
  for comment in c.extract(source) {
    Console.print("{comment.start.line}:{comment.start.column} {comment.text}")
  }

  _ = c.delete("a\n  /* b") catch e { return Console.print("{e}") }
}
```
It prints:
```text
/*! MIT */ #include "a.h"
char url[] = "http://a.b";
           #include "a.h"
char               url[] = "http://a.b";
1:1 ! MIT
2:5 the site
line 2, column 3: the comment that begins with /* isn't closed
```

- **`delete(text, keep, trim)`** returns the text without its comments. It leaves a space where two
  tokens would otherwise join, as `char` and `url` would above. With `trim: true`, it also clears away
  the trailing whitespace and the empty lines that the comments leave (see "Trimming").
- **`blank(text, keep)`** returns the text with spaces over its comments, so that everything else stays
  on its line and column. Line breaks and tabs stay, and so does a backslash that continues a line in C.
- **`extract(text)`** returns a list of the comments. Each has its `text` without delimiters or
  decorative stars, its `source` as it was written, `is_block`, and the positions `start` and `end`.

`keep` and `trim` are optional. `keep` is a list of markers, and a comment stays as it is if any of them
is anywhere in it, delimiters included.

Each call fails with `Unclosed` if a comment or a string never ends, and that gives the `position` where
it began. Lines and columns count from 1, and a column is one code point. Text is UTF-8, so read an
older file with `Text.from_latin1`.

demo/main.stet is a filter to start from. In your own project, its imports begin with `me/uncomment`.
You can try it in this folder, and it takes `--trim` too:

    stet build demo/main.stet -o tmp/demo
    echo 'int/* a */x; // Copyright' | tmp/demo delete c --keep Copyright

## What you can rely on
These are proved, for every table and every text:
1. A comment marker inside a string's own text is never treated as a comment.
2. Deleting removes exactly the comments that bear no marker, and never joins the words on either side.
3. Blanking keeps every other character on its line and column.
4. Extracting lists every comment, in order, with its source and its place.
5. A call fails only at an unclosed comment or string, and says where that began. It never panics.

There, a comment or a string is whatever the table reads as one. That a table reads its language as a
compiler does is only tested, and "Limits" has cases where it doesn't, and code is lost. Which stars
extracting removes is only tested too, and so is speed. "Proofs and tests in full" has the details.

## A table of your own
For any other language, list its rules. Where several could begin, the longest opener wins, and then the
rule that's listed first.

```stet
import me/uncomment { Rule, Syntax }

fn main() {
  syntax = Syntax([
    Rule.line_comment("//"),
    Rule.block_comment("/*", "*/", nests: true),
    Rule.string(`"`, `"`, escapes: [`\`]),
  ])

  source = """
    let url = "http://a.b"  // fix
    /* old /* and older */ */
    let port = 80
    """

  Console.print(syntax.delete(source, trim: true))
}
```
It prints:
```text
let url = "http://a.b"
let port = 80
```

These are all the kinds of rule:

| For | Write |
|-|-|
| `# …` | `Rule.line_comment("#")` |
| A line comment that a backslash continues | `Rule.line_comment("//", continuation: "\\")` |
| A line comment that only LF or CR LF ends, as in Go and Rust | `Rule.line_comment("//", ends_at_lone_cr: false)` |
| `(* … (* … *) … *)` | `Rule.block_comment("(*", "*)", nests: true)` |
| `'it\'s'` | `Rule.string("'", "'", escapes: ["\\"])`, and `is_multiline: true` if it may span lines |
| `'it''s'` | `Rule.string("'", "'", escapes: ["'"])` |
| `"a\(f(b))c"`, with code in it | `interpolation: Interpolation { open: "\\(", close: ")", bracket: "(" }` on `Rule.string` |
| `$"{{a}} {b}"`, where only `b` is code | `Interpolation { open: "\{", close: "}", bracket: "\{" }`, and `"\{"` among the string's `escapes` |
| `/[/*]/`, but not `a / b` | `Rule.regular_expression(keywords: ["return", "typeof"])` |
| `<![CDATA[ … ]]>` | `Rule.raw_string("<![CDATA[", "]]>")` |
| `r##"…"##` | `Rule.tagged_string("r", Tag { chars: ascii_set("#"), open_end: "\"", close: "\"" })` |
| `--[==[ … ]==]` | `Rule.tagged_comment("--[", Tag { chars: ascii_set("="), open_end: "[", close: "]", close_end: "]" })` |
| `'"'`, but not the lifetime `'a` | `Rule.character("'", escapes: ["\\"])` |
| `0xAB'CD`, where the quote opens nothing | `Rule.digit_separator()`, before any other rule for `'` |
| `sizeof'ab'`, but not `don't` | `Rule.apostrophe()`, before any string that opens with `'` |
| `\%` outside any string | `Rule.escape("\\")` |
| `# …`, but not `$#` | `Rule.line_comment("#").only(:after_space)`, or `:line_start` or `:first_column` |
| `# …`, but not `a#b` | `Rule.line_comment("#").only(:word_start)` |
| A language with splices (see below) | `is_spliced: true` on `line_comment`, `block_comment`, `string`, `digit_separator` and `apostrophe` |

Making a rule panics if a delimiter is empty, or if an opener, or an interpolation's `close` or
`bracket`, begins with whitespace. If your table comes from input, check each with `Opener.of(text)`
or `Delimiter.of(text)`, which return none for those.

### Splices
A splice is a backslash directly before a line break, which joins the two lines in C. Where a rule
`is_spliced`, any number of them may split a comment's delimiters, or come between a string's escape
and the character that it hides. Blanking leaves each splice in such a comment. A line comment still
needs its `continuation` to run on past one.

### Interpolation
What lies between an interpolation's `open` and `close` is code, and is read by the whole table. It may
hold comments, regular expressions and more strings to any depth, and may span lines even if its string
may not. Each `bracket` in it needs its own `close`, and neither counts in a comment or a literal. In
the string's own text, the string's closer is looked for first, then `open`, and then an escape. So
JavaScript's `\${` opens nothing, and Swift's `\(` does. In a quoted Stet string, write `${` as `"$\{"`.

If you list `open` among the string's escapes, two in a row are its own text, paired from the left, and
a single one opens code. That's how C# and Python write a brace. In code, `{{` is still two brackets.

A failure reports the innermost comment or string that's open. For an interpolation that never closes,
that's its string.

### Regular expressions
A `/` where no comment or other rule opens begins a regular expression, unless the last thing before
it, passing over whitespace and comments, is:
- a literal that has ended, `)`, `]`, `.`, `++` or `--`;
- or a word, other than one of your `keywords` that isn't directly after `.` or `.#`. A word is a run
  of letters, digits, `_`, `$` and characters beyond ASCII.

It ends at the next `/` outside a class, which runs from `[` to the next `]`. A backslash hides any
character but a line break. One that isn't closed on its line is refused as an unclosed string.

## Trimming
Deleting leaves the whitespace around a comment, and the line that it was on, unless you pass
`trim: true`. Take the text `"int a;  // x\n  // y\n\nint b;  \n"`.

| Deleting | Gives |
|-|-|
| without `trim` | `"int a;  \n  \n\nint b;  \n"` |
| with `trim: true` | `"int a;\n\nint b;  \n"` |

Each line from which a comment was deleted loses the spaces and tabs at its end. If nothing is then
left on it, it goes, with its own line break. What comes before and after a block comment is one line.
Every other line stays as it was, even if it's blank or ends in whitespace, and so does a byte order mark.

In any table, trimming leaves what it would do harm to take. It leaves whitespace in a literal or a kept
comment, even where a line ends inside one. It leaves one space or tab between a backslash and a line
break, which would otherwise splice two lines. And it leaves one emptied line in three places:
- One stays between a splice and a line that isn't blank, so a `#define` doesn't take in that line. The
  same goes after a literal or a kept comment that ends with a line break.
- One stays after a splice that would otherwise end the text, which C forbids. It's the last of them
  that has a line break, if any has.
- One stays between a lone CR and an empty line that ends in LF, which would otherwise become one CR LF.
  If its own break is an LF, it holds a space.

## Limits

### In any table
- A text with an unclosed comment or string gives no partial result. The call fails at the first one.
- Where a table misreads a text, the call often succeeds, and nothing warns you of what was lost.
- A table can't describe here documents, so in a shell script a `# title` in one is removed.
- Only `Rule.string` takes an interpolation, and just one kind. Without it, a string ends at its first
  unescaped closer, even in `"${f("a")}"`.
- All of an interpolation is read as code, even a format. So in Python's `f"{n:#x}"` the `#` opens a
  comment, and the call may fail or remove text.
- A marker keeps only the line comment that it's in, so `Copyright` keeps just one line of a license
  that's written in `//` comments.
- Deleting removes a block comment's line breaks. Where one ends a statement, as it may in Go, or after
  JavaScript's `return`, that changes the program, so blank it instead.
- Trimming spares a backslash even where the language has no splices. So in an INI file, an emptied
  line may stay after `dir = C:\tmp\`, and in TeX one that stays after `\\` begins a new paragraph.
- A result may read differently if it's scanned again, where an opener has a placement or ends in a
  space. If `#` only counts after a space, deleting from `a/**/#b` gives `a #b`, in which it opens a
  comment. The same goes where a table has character literals, by `Rule.character` or
  `Rule.apostrophe`. Two quotes that were left as code may then close, as when `'/**/'` becomes `' '`.

### Stars
- Extracting may take a star that's wording from a comment's `text`, though never from its `source`. It
  may take a bullet on the first later line, or the star of a nested closer that begins a line, and
  other lines may then gain indentation.
- It may also take a star that ends a line or makes up a whole one. So `/*void**/` gives `void`, lines
  under `/***` that all end like `char *` pass for a box, and cron's `* * * * *` goes.
- It leaves a column of stars that touches the wording, unless the comment's last line has no wording
  and begins with a star at the same indentation.

### C and C++
- `c()` reads the prose in an `#if 0` or an `#error` as code. It passes over an unclosed quote that
  touches the word before it, as in `don't`, unless that word is `L`, `u`, `U` or `u8`. Any other is
  refused, as in `the '90s`. A second quote on the line closes the first, so `don't // it's` has no
  comment.
- Blanking never adds a backslash. So inside a `#define`, a comment's line break that has none ends the
  macro there. Delete such a comment instead.
- `c()` misreads these, and may then remove code or leave a comment:
  - A splice inside a number, next to one of its quotes, or in a literal's prefix such as `u8R"`.
  - Trigraphs, such as `??/` for a backslash.
  - A backslash with spaces before its line break, which GCC and C++23 take for a splice. Deleting or
    blanking a comment that ends the line after a backslash, as in `a \ // b`, makes one. Trimming may
    pull the next line of code into a macro that ends in one, and deleting a `//` comment that ends in
    one brings the next line to life.
  - A name with a `$` in it, which isn't part of a name here. So `A$R"("` opens a raw string.
  - An `R"` straight after a string, which opens a raw string here and is a suffix to GCC.
  - A marker in a header's name, as in `#include <a//b.h>`.

### Go
- Directives such as `//go:build` are comments, and so is the C code above `import "C"`. They go unless
  a marker keeps them.

### JavaScript
- Only a parser can always tell a regular expression from a division. Where the rule under "Regular
  expressions" is wrong, a call may fail, remove code or leave a comment.
  - It misreads a regular expression after `)`, as in `if (a) /b/.test(c)`, and after `...`, `...await`
    or a space beyond ASCII. It may misread one that begins a statement with no semicolon before it, as
    on the line after `let a`.
  - It misreads a division after `}`, or after a name that's spelled like a keyword, as in `of / 2` or
    `a. default / 2`.
- `javascript()` doesn't cover JSX, HTML-style comments, or U+2028 and U+2029 as line breaks. It may cut
  such a text without refusing it, as it does `<p>See http://a.b</p>`.
- It reads a `#!` line as code, so a path there can get the file refused, and a URL loses all from its
  `//` on.

## Proofs and tests in full

### What's proved
meaning/ says in plain, slow definitions what a table makes of a text, and the three calls are proved
to follow them. Below, a comment or a literal is whatever the table reads as one, and a literal is a
string, a character constant, a regular expression or the like. These hold for every table and text:
- **Reading.** The comments and literals are exactly those that the definitions give: which rule
  opens, with its tag and its placement, and which closer ends it. That includes where
  interpolated code begins and ends at any depth, and which `/` opens a regular expression. None
  overlaps another, so no comment begins inside a string's own text or a regular expression.
- **Failing.** A call fails if and only if a comment, a string, an interpolation or a regular
  expression isn't closed. It then reports the innermost comment or literal that's open where reading
  fails, with its opener, and the offset, line and column where that begins.
- **Blanking** moves no character, and leaves every line break and tab as it was. It changes exactly
  the comments that bear no marker, and leaves their splices if and only if their rule `is_spliced`.
- **Deleting** without `trim` removes exactly the comments that bear no marker, with any line breaks
  inside them. Every other byte stays, in order. All that's added is one space in a comment's place,
  where what's on either side would otherwise join (NOTES.md has the rule).
- **Trimming** gives that same text, with each line trimmed, removed or left as "Trimming" above says.
- **Extracting** lists every comment, in order, with the right `source`, `is_block`, `start` and `end`.
  What its `text` keeps of that comment is only tested, and it can lose a star that's part of the
  wording (see "Limits").
- Each of the three calls ends, and never panics or cuts a character in two, however deep the nesting.
  Running out of memory isn't covered.

### What's proved of the definitions
A definition could share a mistake with the code, so these are proved too, in other words:
- A string without interpolation that ends with `"`, `'` or a backtick, and whose only escape is a
  backslash, ends at the first such quote that follows an even number of backslashes, leaving out
  splices if it `is_spliced`. It's only refused if there's none, or, where it may not span lines, none
  on its first line.
- If such a string has no splices, and an interpolation that begins with a visible ASCII character,
  each stretch of its own text stops at the first quote or interpolation that follows an even number
  of backslashes. The opener may also be listed as an escape, if it's one character and isn't the
  quote. Then code begins just at the last of an odd number in a row, not counting one that's escaped.
- A regular expression holds no line break, and ends at its first `/` that's neither escaped nor in a
  class. It's only refused if its line has none.
- `Rule.apostrophe` never refuses a quote. The literal that it opens ends as a string does above, or
  else there's no such quote on its line and it hides nothing.
- A line comment runs to a line break or the end of the text, and takes in a line break only straight
  after its continuation. With `ends_at_lone_cr: false`, a lone CR doesn't count as one.
- A block comment without a tag stops at its first closer, unless it nests and an opener comes first.
- Where a comment's rule `is_spliced`, a delimiter like `*/` matches if and only if nothing but splices
  lies between its two characters.
- Wherever a line comment's or an untagged block comment's opener appears, and its rule has no
  placement, it begins or lies in a comment or a literal. That goes for interpolated code too, unless
  the opener overlaps a bracket or a closer, which it can't in JavaScript.
- Deleting never joins, splits or loses a word, with or without `trim`. It leaves the same words as
  putting one space in place of each deleted comment would, and without `trim`, as many lines as that
  would. A word is a run of anything but ASCII whitespace. The words also match once splices have
  joined their lines, but only a backslash directly before a line break counts as a splice.
- Trimming takes only spaces, tabs and line breaks, only from lines that lost a comment, and none from
  a literal or a kept comment. All that it may add is a space between a CR and such a line's LF.
- A trimmed text only ends in a splice if the untrimmed result has no line break after that splice.

### What's only tested
- It isn't proved that the definitions say what this page and NOTES.md do, or that `Rule.line_comment`
  and the like make the rule that they describe. Random tables, tags, markers and texts, some with a
  byte order mark, are compared with a separate plain model (tests/model.tests).
- Tests check that trimming never joins a line that lost no comment to another line. That such a line
  keeps all its bytes is proved.
- The four languages' tables are tried on random programs written from each language's grammar, which
  avoid the limits above. That's also the only check that what `Rule.digit_separator` takes for a number
  is one in C, and that the rule for a `/` suits JavaScript.
- Removing stars, the wording of the failure's message and the demo are only tested.
- test/new_project.sh checks that another project can use the package. It adds it to a new one, and there
  releases and runs this page's two programs, the demo, and each call, table and kind of rule.
- test/largest.stet checks that time grows in step with the text, even a hostile one.

### Time and memory
These were measured by hand. Deleting from 90 MB of Go took 0.3 s. Besides the result, a call needs about
40 bytes for each comment, string and interpolation, and 24 for each interpolation or bracket in one
that's open at the time. Trimming took 40% longer, and also needs a second copy of the result and up to
16 bytes for each comment and string. Extracting also needs up to about 60 bytes for each line of the
longest comment.

## Finding your way around
| Where | What's there |
|-|-|
| uncomment.stet, languages.stet | All that a user imports. The other .stet files beside them are the code. |
| meaning/X_spec.stet | The definitions that X.stet is proved to follow. |
| meaning/X_checks.stet | The checks on those definitions, in other words. proved.stet lists them. |
| X.tests | Examples for X.stet, beside it. |
| tests/ | Tests that see only what a user does: each language's table, random texts, and the plain model. |
| test/ | Scripts that only `stet test --scripts` runs. One of them runs tests/user.stet in a new project. |
| NOTES.md | The rules that must always hold, and the finer ones that this page leaves out. |
