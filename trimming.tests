import ./languages
import ./uncomment { Position, Rule, Syntax, Unclosed }

fn trimmed(text: Str) -> Text { languages.c().delete(text, keep: ["!"], trim: true) }

test "the author's blank line and trailing spaces stay" {
  text = "int a;  // x\n  // y\n\nint b;  \n"
  expect trimmed(text) == "int a;\n\nint b;  \n"
  expect languages.c().delete(text) == "int a;  \n  \n\nint b;  \n"
}

test trimmed {
  "/*\n * a\n */\nx /* b\n */ y /* c */\t\n" => "x  y\n"
  "  /* a */ x; \np/* b */q\n/* c */ /* d */\ny" => "   x;\np q\ny"
  "//! a\n// b\n/*! c */ // d\nx"            => "//! a\n/*! c */\nx"
  "a // b\r\n// c\r\nd\r\n"                  => "a\r\nd\r\n"
  "a\r// b\rc"                               => "a\rc"
  "a\r// b\nc"                               => "a\rc"
  "a\n\t// b"                                => "a\n"
  "a \n/* b */"                              => "a \n"
  "// a\n/* b */"                            => ""
  ""                                         => ""
  "\u{feff}// a\nb"                          => "\u{feff}b"
  "\u{feff} \n// a"                          => "\u{feff} \n"
  "\u{c} // a\né\u{a0} // b"                 => "\u{c}\né\u{a0}"
}

test "interpolated code is trimmed" {
  expect languages.javascript().delete("`$\{\n  // a\n  x // b\n}`", trim: true) == "`$\{\n  x\n}`"
}

test "Go's directives stay if they're marked" {
  text = "//go:build linux\n\n// Doc.\npackage a // b\n"
  expect languages.go().delete(text, ["//go:"], trim: true) == "//go:build linux\n\npackage a\n"
}

test "a Rust comment goes whole, with a lone CR or another comment in it" {
  expect languages.rust().delete("a // x\rb\n  /* c /* d */ */\ne", trim: true) == "a\ne"
}

test "a kept comment doesn't change what a slash begins" {
  text = "x = /*! a */ /[//]/ // b\ny /*! c */ / 2 // d/e\n"
  expect languages.javascript().delete(text, keep: ["!"], trim: true)
    == "x = /*! a */ /[//]/\ny /*! c */ / 2\n"
}

test "trimming doesn't move a failure" {
  expect trimmed("// a\n/* b") fails Unclosed {
    construct: :comment,
    opener: "/*",
    position: Position { offset: 5, line: 2, column: 1 },
  }
}

test "a literal or a kept comment keeps the whitespace at the end of its lines" {
  expect trimmed("/* a */R\"(b \t\n \n)\" // c\n") == "R\"(b \t\n \n)\"\n"
  expect trimmed("a/* b *///! c \n/* d *//*! e \n*/ ") == "a //! c \n/*! e \n*/ "
  expect languages.javascript().delete("`$\{a/* b */} \n`", trim: true) == "`$\{a } \n`"
}

test "a space that ends a literal stays, even if it's alone on its line" {
  syntax = Syntax([Rule.line_comment("%"), Rule.escape(`\`), Rule.raw_string("@", " ")])
  expect syntax.delete("a\\   % b\n@c\n  % d\ne", trim: true) == "a\\ \n@c\n \ne"
}

test "trimming makes no splice" {
  line_break = each("\n", "\r\n", "\r")
  expect trimmed("a\\// b{line_break}c") == "a\\ {line_break}c"
  expect trimmed("a\\\t /* b */ {line_break}c") == "a\\\t{line_break}c"
  expect trimmed("/* a */b\\{line_break}c") == "b\\{line_break}c"
  expect trimmed("a\\  // b") == `a\`
}

test "an emptied line stays if a splice would take in the next one" {
  line_break = each("\n", "\r\n", "\r")
  before = each("a", "#define A 1 ") + `\` + line_break
  comments = "  // b{line_break}".repeat(each(1, 3))
  code = each("c", "  int c;")
  expect trimmed(before + comments + code) == before + line_break + code

  harmless = each(" \t", line_break + "c", " {line_break}c")
  expect trimmed(before + comments + harmless) == before + harmless
  expect trimmed(before + comments) == before + line_break
}

fn after_macro(rest: Str) -> Text {
  macro = "#define A 1 \\\n"
  trimmed(macro + rest).strip_prefix(macro) else panic("the macro was changed")
}

// One line break has to stay between a splice and the end of the text, if there was one.
test after_macro {
  "// c\n"           => "\n"
  "// c\n // d\n"    => "\n"
  "// c\n// d"       => "\n"
  "// c\n\n"         => "\n"
  "// c"             => ""
  "// c\n  int b;"   => "\n  int b;"
  "// c\n// d\r\n"   => "\r\n"
  "// c\n//\r /**/ " => "\r"
  "/* c\n*/"         => ""
}

test "a splice isn't left last, whatever its line break and its table" {
  expect trimmed("a\\\r// b\n") == "a\\\r \n"
  expect trimmed("a\\\r\n// b\r\n") == "a\\\r\n\r\n"
  expect Syntax([Rule.line_comment("#")]).delete("a\\\n#b\n", trim: true) == "a\\\n\n"
}

test "an emptied line stays if an escaped line break would take in the next one" {
  syntax = Syntax([Rule.line_comment("::"), Rule.escape("^")])
  expect syntax.delete("a^\n ::b\n::c\nd\n::e\nf", trim: true) == "a^\n\nd\nf"
}

test "the author's empty line isn't lost to a lone CR before it" {
  expect trimmed("a\r// b\n\nc") == "a\r \n\nc"
  expect trimmed("a\r  // b\r\n\nc") == "a\r\r\n\nc"
  expect trimmed("a\r// b\r\n// c\n\nd") == "a\r \n\nd"
  expect trimmed("a\r// b\n// c\nd") == "a\rd"
  expect trimmed("a\\\r// b\n// c\nd") == "a\\\r \nd"
}
