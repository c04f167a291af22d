# uncomment
A Stet package that deletes, blanks or extracts the comments in any source text, from a table of its
delimiters. It scans the text once, and isn't fooled by strings, nesting or raw literals.

Add it to a project with `stet add PATH/TO/THIS/FOLDER me/uncomment`.

```stet
import me/uncomment { Rule, Syntax }

fn main() {
  syntax = Syntax([
    Rule.line_comment("//"),
    Rule.block_comment("/*", "*/", nests: true),
    Rule.string(`"`, `"`, escapes: [`\`]),
  ])

  source = `/*! MIT */ let/** the site */url = "http://a.b" // fix`
  Console.print(syntax.delete(source, keep: ["/*!"]))
  Console.print(syntax.blank(source))
  for comment in syntax.extract(source) {
    Console.print("{comment.start.line}:{comment.start.column} {comment.text}")
  }

  _ = syntax.delete("a\n  /* b") catch e { return Console.print("{e}") }
}
```
```text
/*! MIT */ let url = "http://a.b" 
           let               url = "http://a.b"       
1:1 ! MIT
1:15 the site
1:49 fix
line 2, column 3: the comment that begins with /* isn't closed
```

| Call | What it returns |
|-|-|
| `delete(text, keep)` | The text without its comments, and with a space where two tokens would touch. |
| `blank(text, keep)` | The text with spaces over its comments. Line breaks and tabs stay. |
| `extract(text)` | Each comment's `text` without decorative stars, `source`, `is_block`, `start` and `end`. |

A comment is kept if any marker in `keep` is anywhere in it, delimiters included. Each call fails
with `Unclosed` if a comment or a string never ends, and that gives the `position` where it began.
Lines and columns count from 1, and a column is one code point. Text is UTF-8, so read an older file
with `Text.from_latin1`.

demo/main.stet is a filter to start from:

    stet build demo/main.stet -o tmp/demo
    echo 'int/* a */x; // Copyright' | tmp/demo delete c --keep Copyright

## The table
`import me/uncomment/languages` has `c()`, which covers C++ too, `go()` and `rust()`. For any other
language, list its rules. The longest opener wins, and then the rule that's listed first.

| For | Write |
|-|-|
| `# …` | `Rule.line_comment("#")` |
| A line comment that a backslash continues | `Rule.line_comment("//", continuation: "\\")` |
| `(* … (* … *) … *)` | `Rule.block_comment("(*", "*)", nests: true)` |
| `'it\'s'` | `Rule.string("'", "'", escapes: ["\\"])`, and `is_multiline: true` if it may span lines |
| `'it''s'` | `Rule.string("'", "'", escapes: ["'"])` |
| `<![CDATA[ … ]]>` | `Rule.raw_string("<![CDATA[", "]]>")` |
| `r##"…"##` | `Rule.tagged_string("r", Tag { chars: ascii_set("#"), open_end: "\"", close: "\"" })` |
| `--[==[ … ]==]` | `Rule.tagged_comment("--[", Tag { chars: ascii_set("="), open_end: "[", close: "]", close_end: "]" })` |
| `'"'`, but not the lifetime `'a` | `Rule.character("'", escapes: ["\\"])` |
| `\%` outside any string | `Rule.escape("\\")` |
| `# …`, but not `$#` | `Rule.line_comment("#").only(:after_space)`, or `:word_start`, `:line_start` or `:first_column` |

A table can't describe what takes a parser to recognize: regular expression literals, here
documents, and code that's interpolated into a string and has that string's own quotes in it.

## What's proved
For every table and text:
- No comment begins inside a string that was found, or overlaps one.
- No opener of a line comment, a block comment or a string is overlooked in the code, and each
  comment begins at the opener of a comment rule. This leaves out rules that have a tag or a
  placement, and character literals: when those open is only tested.
- Blanking moves no character, and leaves every line break and tab as it was. It changes exactly
  the comments that were found and bear no marker.
- Deleting leaves the same whitespace-separated words as putting a space in place of each of those
  comments would, so it never joins, splits or loses one.
- The scan ends, no index is out of range, and no character is cut in two.

## What's only tested
- Which closer ends a string or a comment, where an unclosed one is reported, lines and columns, and
  the exact whitespace that deleting leaves. Random tables and texts are compared with a plain model.
- Removing stars, and the three languages' tables.
- That time grows in step with the text, even a hostile one (test/largest.stet). Deleting from 90 MB
  of Go took 0.3 s. Besides the result, a call needs about 40 bytes for each comment and string.
