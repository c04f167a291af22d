import ./languages

fn c_like() -> Syntax {
  Syntax([
    Rule.line_comment("//"),
    Rule.block_comment("/*", "*/"),
    Rule.string(`"`, `"`, escapes: [`\`]),
  ])
}

fn blanked(text: Str) -> Text { c_like().blank(text) }

test blanked {
  ""                     => ""
  "a/*b*/c // d"         => "a     c     "
  "a /* b\r\nc\rd\n*/ e" => "a     \r\n \r \n   e"
  "/*\té😀*/é"           => "  \t    é"
  `"/* a */" /**/`       => `"/* a */"     `
  "\u{feff}//\na"        => "\u{feff}  \na"
}

test "blanking reports where an unclosed comment began" {
  expect blanked("a;\nb /* c\nd") fails Unclosed {
    construct: :comment,
    opener: "/*",
    position: Position { offset: 5, line: 2, column: 3 },
  }
}

fn deleted(text: Str) -> Text { c_like().delete(text) }

test deleted {
  ""                        => ""
  "/* a */"                 => ""
  "a;// b\r\nc // d"        => "a;\r\nc "
  "int/**/x"                => "int x"
  "a-/**/-b"                => "a- -b"
  "a/* b\nc */d"            => "a d"
  "a/**//**//**/b"          => "a b"
  "a/**//**/ b/**/"         => "a b"
  "  /* a */b(c, /* d */e)" => "  b(c, e)"
  `"a"/**/"//"`             => `"a" "//"`
  "é/**/é"                  => "é é"
  "\u{feff}/**//**/a"       => "\u{feff}a"
  "\u{feff}\u{feff}/**/a"   => "\u{feff}\u{feff} a"
  "a\\// b\nc"              => "a\\ \nc"
}

test "a line splice doesn't keep two tokens apart" {
  splice = `\` + each("\n", "\r\n", "\r")
  expect deleted("a{splice}/* c */b") == "a{splice} b"
  expect deleted("a/* c */{splice}b") == "a {splice}b"
  expect deleted("a{splice}/* c */ b") == "a{splice} b"
  expect deleted("a{splice}\n\n/* c */b") == "a{splice}\n\nb"
}

test "a CR and an LF with a comment between them stay two line breaks" {
  expect deleted(each("a\r// c\nb", "a\r/**//**/\nb")) == "a\r \nb"
  expect deleted("a\r// c\r\nb") == "a\r\r\nb"
  expect deleted("a\r\n// c\nb") == "a\r\n\nb"
}

test "a space that ends a string doesn't keep it apart from the next token" {
  syntax = Syntax([Rule.block_comment(`{`, `}`), Rule.raw_string("@", " ")])
  expect syntax.delete(`@word {a}next`) == "@word  next"
}

test "a comment that bears a marker is kept as it was" {
  text = "/*! MIT */a/* b */c // @license\n// d"
  keep: List<Text> = ["/*!", "@license"]
  expect c_like().delete(text, keep) == "/*! MIT */a c // @license\n"
  expect c_like().blank(text, keep) == "/*! MIT */a       c // @license\n    "
}

test "a marker only counts if all of it is inside the comment" {
  expect c_like().delete(`KEEP /* keep */ "KEEP" /**/x`, keep: ["KEEP", "*/x"]) == `KEEP  "KEEP" x`
}

test "the empty marker keeps every comment, so no line is trimmed" {
  (c, text) = (languages.c(), "a/* b */c // d \n")
  expect c.delete(text, keep: [""], trim: each(false, true)) == text
  expect c.blank(text, keep: [""]) == text
}

test "a kept comment isn't joined to the token beyond a deleted one" {
  expect c_like().delete("a//**/\nb/*x*//*!*//*y*/c", keep: ["!"]) == "a\nb /*!*/ c"
}

test "extracting gives each comment's wording, source and place" {
  expect c_like().extract("é /**\n * a\n */ \"//\" // b\n") == [
    Comment {
      text: "a",
      source: "/**\n * a\n */",
      is_block: true,
      start: Position { offset: 3, line: 1, column: 3 },
      end: Position { offset: 15, line: 3, column: 4 },
    },
    Comment {
      text: "b",
      source: "// b",
      is_block: false,
      start: Position { offset: 21, line: 3, column: 10 },
      end: Position { offset: 25, line: 3, column: 14 },
    },
  ]
}

test "a byte order mark takes no column, and a character takes one however long it is" {
  text = "\u{feff}😀/* é */"
  expect languages.c().blank(text) == "\u{feff}😀       "
  expect languages.c().extract(text) == [
    Comment {
      text: "é",
      source: "/* é */",
      is_block: true,
      start: Position { offset: 7, line: 1, column: 2 },
      end: Position { offset: 15, line: 1, column: 9 },
    },
  ]
}

test "a space that's part of an opener doesn't set a lone star apart" {
  syntax = Syntax([Rule.line_comment("REM ")])
  expect syntax.extract("REM *").map(comment => comment.text) == [""]
  expect syntax.extract("REM  *").map(comment => comment.text) == ["*"]
}

test "a tag isn't part of a comment's wording" {
  tag = Tag { chars: ascii_set("="), open_end: "[", close: "]", close_end: "]" }
  expect Syntax([Rule.tagged_comment("--[", tag)]).extract("--[=[ a ]=]").map(c => c.text) == ["a"]
}

test "a string without interpolation ends at a quote inside interpolated code" {
  expect deleted(`"${f("/* a */")}"`) == `"${f(" ")}"`
}

test "the space that deleting leaves may complete an opener" {
  syntax = Syntax([Rule.block_comment("/*", "*/"), Rule.line_comment("REM ")])
  expect syntax.delete("REM/**/a") == "REM a"
}

test "comments in Swift's interpolated code are deleted" {
  code = Interpolation { open: `\(`, close: ")", bracket: "(" }
  swift = Syntax([
    Rule.line_comment("//"),
    Rule.block_comment("/*", "*/"),
    Rule.string(`"`, `"`, escapes: [`\`], interpolation: code),
  ])

  expect swift.delete(`"a\(f("//")/* b */)c\\(/* d */"// e`) == `"a\(f("//") )c\\(/* d */"`
  expect swift.delete("\"a\\(x // b\n)c\"") == "\"a\\(x \n)c\""
  expect swift.delete("\"a\\(x)\n\"") fails Unclosed {
    construct: :string,
    opener: `"`,
    position: Position { offset: 0, line: 1, column: 1 },
  }
}

test "a table only has interpolation and regular expressions if it asks for them" {
  syntax = Syntax([Rule.line_comment("//"), Rule.raw_string("`", "`")])
  expect syntax.delete("`$\{a// b\n}`;/x// c") == "`$\{a// b\n}`;/x"
}

fn like_c_sharp(take escapes: List<Delimiter>) -> Syntax {
  code = Interpolation { open: `{`, close: "}", bracket: `{` }
  Syntax([
    Rule.line_comment("//"),
    Rule.block_comment("/*", "*/"),
    Rule.string(`"`, `"`, escapes: [`\`]),
    Rule.string(`$"`, `"`, escapes, interpolation: code),
  ])
}

fn deleted_c_sharp(text: Str) -> Text { like_c_sharp([`\`, `{`]).delete(text) }

test deleted_c_sharp {
  `$"a {{ /* b */ }} {c/* d */}"` => `$"a {{ /* b */ }} {c }"`
  `$"{{ http://a }}"`             => `$"{{ http://a }}"`
  `$"{{{a/* b */}}}"`             => `$"{{{a }}}"`
  `$"{{" // c`                    => `$"{{" `
  `$"{f({{/* b */}})}"`           => `$"{f({{ }})}"`
  `$"{a}{{/* b */\{{c/* d */}"`   => `$"{a}{{/* b */\{{c }"`
}

test "a doubled opener is text for blanking, extracting and trimming too" {
  syntax = like_c_sharp([`\`, `{`])
  text = `$"{{/* a */}}{b/* c */}"`
  expect syntax.blank(text) == `$"{{/* a */}}{b       }"`
  expect syntax.extract(text).map(c => (c.text, c.start.line, c.start.column)) == [("c", 1, 16)]
  expect syntax.delete("$\"\{\{ \{a // b\n  // c\n} }}\"", trim: true) == "$\"\{\{ \{a\n} }}\""
}

test "a third opener begins code, which has to be closed" {
  expect deleted_c_sharp(`$"{{{a`) fails Unclosed {
    construct: :string,
    opener: `$"`,
    position: Position { offset: 0, line: 1, column: 1 },
  }
}

test "a doubled opener is only text if the opener is listed as an escape" {
  expect like_c_sharp([`\`]).delete(`$"a {{ /* b */ }}"`) == `$"a {{  }}"`
}
