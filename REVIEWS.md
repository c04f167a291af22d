# Reviews

## 2027-01-07, after trimming
⏎ is a line feed, and ␣ a space that might be missed. The table is C's unless another is named.

### What I tried
- 11,044 Go files, blanked and trimmed, against answers built from Go's own scanner. All agree, and
  only one file's tokens changed, by a block comment's line break (3 below).
- 8,205 C and C++ files against GCC's tokens, 791 Rust files against rustdoc's highlighting, and 87
  JavaScript files against Pygments. Trimmed, all agree. No JavaScript was run.
- 60,000 random mixes of splices, the three line breaks, raw strings and kept comments, trimmed. Each
  untouched line stayed a line of its own, and no two lines were joined.
- Extracting 495,000 different real comments. Only stars and whitespace were ever lost.
- From a new project: tables for Lua, Python, SQL, OCaml, Ruby, TeX, HTML and Lisp, and about 20
  hostile texts at two sizes. Time grew in step. Each call took 0.5 s or less on 88 MB of Go.

### Bugs
**1. Extracting takes stars that are wording, from a comment that has no column of stars.**

    /* Stores the result in
       *out and returns 0.
       Never blocks. */

- Right: `Stores the result in⏎*out and returns 0.⏎Never blocks.` SPEC.md only has decorative stars
  removed, and `*out` isn't `out`. With the first line wrapped a word earlier, the star stays.
- Got: `Stores the result in⏎out and returns 0.⏎␣␣␣Never blocks.` The last line is also indented.

Lists go the same way. `/* Modes:⏎   * fast, which skips⏎     the checks⏎   * safe */` gives
`Modes:⏎fast, which skips⏎␣␣␣␣the checks⏎safe`, but keeps its bullets if `Modes:` is on a line below
the `/*`.

It happens in a dozen or so of the real comments. glibc's utime.h loses the star of `*FILE_TIMES`, and
in Python's headers `*surrogateescape*` becomes `surrogateescape*`. NOTES.md's rule for stars gives
these answers, so it has to change too. A comment's `source` is right.

### For the owner to decide
Each of these follows a ticket or a stated limit, but could hurt a user. The worst is first.

1. **JavaScript silently loses code after `export default`.** Deleting from `export default /^\//;`
   gives `export default /^\␣`. From `export default /\/*$/;⏎f(); /* c */⏎g();` it gives
   `export default /\␣⏎g();`. Neither regular expression should change (NOTES.md, rules 1 and 4), but
   `default` isn't among the keywords that you listed. Should it be? The same happens on the line after
   `break`, and after a no-break space. README.md's limits didn't name these, and now do.
2. **So do the misreadings that you've accepted.** JavaScript's `if (a) /^\//.test(b); f();` deletes to
   `if (a) /^\`, and `x = of / 2; // c` keeps its comment. `#include <a//b.h>` becomes `#include <a`.
   No call fails, so nothing warns the user.
3. **Deleting a comment's line break changes a program.** JavaScript's `return /*⏎*/ 1` becomes
   `return␣␣1`, and Go's `a := 1 /* x⏎*/ b := 2` becomes one line. Blanking has the reverse fault: it
   ends the macro early in `#define A 1 /* x⏎*/ + 2`.
4. **For GCC, removing a comment can make a splice.** `#define A 1 \ // c⏎int b;` becomes
   `#define A 1 \␣⏎int b;`, with or without trimming. GCC warns and joins those lines, so `b` is no
   longer declared. Blanking does the same. README.md only gave this limit for the input.
5. **Trimming can end a file with a splice.** `#define A 1 \⏎// c⏎` becomes `#define A 1 \⏎`, as the
   ticket says. C forbids that, and `gcc -pedantic-errors` refuses it, though it accepts the original
   and the untrimmed result. Should that emptied line stay? This goes with NOTES.md's open question.
6. **Trimming spares a backslash in languages that have no splices,** where the ticket would clear the
   line. With the demo's INI table, `dir = C:\tmp\⏎; c⏎k = v` keeps an empty line. So does `\\⏎% c⏎f`
   with a table for TeX, where that begins a new paragraph.
7. **Go's directives are comments.** `//go:build`, `//go:embed` and the C code above `import "C"` all go
   unless a marker keeps them, and README.md doesn't warn of it.
8. **A `#!` line can get a JavaScript file refused or cut.** With
   `#!/usr/bin/env -S deno run --allow-read=/tmp` it's an unclosed string, and a URL there loses all
   from its `//` on.

## 2027-01-07, a second review
The signs are as above. Nothing has changed since that review, so its bug is still open.

### What I tried
- 11,788 short random C++ texts that GCC accepts, deleted, trimmed and blanked, with and without a
  marker, against GCC's preprocessor. Those that I found to differ have a backslash before trailing
  whitespace, end in a splice once trimmed, or are as odd as 8 below.
- 4,000 random runs of Rust's tokens and comments against rustc, in the same three ways. All agree.
- 2,500 Python files, trimmed and blanked with a table of my own. Each parses to the same tree.
- 523,000 different real comments, sorting the stars that extracting took or left by where they stood.
- 40,000 random repeated patterns, in nine tables, looking for time that grows faster than the text.
  I found none, nor with long tags or markers. Memory is about what README.md says.
- The gaps that README.md names and the last review didn't list, and the demo's odd arguments and input.

### Bugs
Both are small, and only touch an extracted `text`. NOTES.md's rule for stars gives these answers, so
it has to change too. I found none in deleting, blanking or trimming.

**1. A comment that only says `*` is extracted as empty.** With Go's table:

    ADD // +
    MUL // *
    QUO // /

- Right: `+`, `*` and `/`. SPEC.md only has decorative stars removed, and this one is all the wording.
- Got: `+`, an empty text and `/`. The comments `// **` and `/* * */` come back empty too.

Those lines are from Go's go/token/token.go, and LLVM's LLToken.h has the same.

**2. Extracting breaks the closer of a nested comment.** With Rust's table:

    /*
     * Turned off:
     * /* old
     */
     * f();
     */

- Right: `Turned off:⏎/* old⏎*/⏎f();`, give or take indentation. That star is half of a delimiter, and
  the opener is left whole.
- Got: `␣Turned off:⏎␣/* old⏎/⏎␣f();`. The closer has become `/`, and the other lines gain a space.

Unlike the last review's bug, this comment does have a column of stars. It happens without one too:
with a table for OCaml, `(* Off: (* old⏎␣*) f () *)` gives `Off: (* old⏎) f ()`. I made these up, and
had no real Rust or OCaml comments to count it in.

### For the owner to decide
Each of these follows a ticket or a stated rule or limit, but could hurt a user. The worst is first.

1. **A table for C# or Python can silently change a string.** They write a literal brace as `{{`. With
   the interpolation `{`, `}` and `{`, deleting from `$"a {{ /* b */ }} {c}"` gives `$"a {{␣␣}} {c}"`.
   Listing `{{` as an escape doesn't help, since the opener is looked for first. Valid
   `$"{{ http://a }}"` and `f"{n:#x}"` are refused. README.md's limits don't name this.
2. **JSX is cut and not refused.** `<p>See http://a.b</p>;` deletes to `<p>See http:`, and
   `x = <p>a</p>; // c` keeps its comment. JSX is a stated limit, but it's common in .js files.
3. **A marker keeps just one line of a license.** With the marker `Copyright`,
   `// Copyright 2020 A⏎// Licensed under MIT.⏎` loses its second line. Each line comment is judged
   alone, as NOTES.md says, but Go's and Rust's notices are usually written that way.
4. **A space after a macro's backslash lets trimming pull code into the macro.**
   `#define A 1 \␣⏎// c⏎int b;` trims to `#define A 1 \␣⏎int b;`, and GCC no longer sees `b` declared.
   Without trimming it does. In reverse, deleting from `// c:\␣⏎int b;` brings `int b;` to life.
5. **JavaScript loses code in more places than README.md names.** `let a⏎/^\//.test(b); f();` deletes to
   `let a⏎/^\`. The same happens on the line after `continue` or `import a from "a"`, and after `extends` or
   `...await`, which a longer list of keywords would only partly mend. `this.#in / 2; // c` keeps its
   comment.
6. **The other stated limits lose text without warning too.** In JavaScript, `// a`, U+2028 and `f();`
   loses the call, and `<!-- a /*⏎f(); /* b */` does too. In C, `s = "a??/"//"; f();` loses its end.
   With a table for the shell, `cat <<E⏎# title⏎E` loses its title.
7. **More stars that are wording pass for decoration.** Under `/***`, the lines `␣* @param p char *` and
   `␣* @return void *` are taken for a box, and give `char` and `void`. The cron line in
   `/**⏎␣* Every minute:⏎␣* * * * * *⏎␣*/` goes altogether, and `/*void**/` gives `void`.
8. **`c()` doesn't take `$` for part of a name,** as GCC does, so `puts(A$R"(");` is refused as an
   unclosed raw string. An `R"` straight after a string is also read as one, where GCC sees a suffix.
