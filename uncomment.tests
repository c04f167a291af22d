fn c_like() -> Syntax {
  Syntax([
    Rule.line_comment("//"),
    Rule.block_comment("/*", "*/"),
    Rule.string(`"`, `"`, escapes: [`\`]),
  ])
}

fn blanked(text: Str) -> Text { c_like().blank(text) }

test blanked {
  ""                     => ""
  "a/*b*/c // d"         => "a     c     "
  "a /* b\r\nc\rd\n*/ e" => "a     \r\n \r \n   e"
  "/*\té😀*/é"           => "  \t    é"
  `"/* a */" /**/`       => `"/* a */"     `
  "\u{feff}//\na"        => "\u{feff}  \na"
}

test "blanking reports where an unclosed comment began" {
  expect blanked("a;\nb /* c\nd") fails Unclosed {
    construct: :comment,
    opener: "/*",
    position: Position { offset: 5, line: 2, column: 3 },
  }
}
