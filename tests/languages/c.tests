import uncomment { Position, Unclosed }
import uncomment/languages { c }
import ./extracted { located_wordings, wordings }

fn wordings_in_c(text: Str) -> List<Text> { wordings(c(), text) }

test wordings_in_c {
  `puts("http://a /* b */"); // c`   => ["c"]
  `f('"', L'"', '\'', '//'); // "a"` => [`"a"`]
  `n = 1'000'000 + 0xa'b; // it's`   => ["it's"]
  `s=u8R"x()" // a)x"; /* b */`      => ["b"]
  `printf(ERROR"(%d" /* a */);`      => ["a"]
  "#error don't /* a */"             => ["a"]
  "// a \\\nb\nc"                    => ["a \\\nb"]
}

test "a C constant of several characters may touch the word before it" {
  code = each(`x = L'//'; y;`, `case'/*': f();`, `f(L'ab','"',"//");`)
  expect c().delete(code + `/* " */`) == code
}

test "a C escape sequence may be split over two lines" {
  line_break = each("\n", "\r\n", "\r")
  code = each(`"a\\` + line_break + `" // b"`, `'\\` + line_break + `n'`)
  expect c().delete(code + "// c") == code
}

test "blanking leaves a C comment's splices, so that a macro stays whole" {
  line_break = each("\n", "\r\n", "\r")
  text = "#define A 1 /* x \\{line_break} y */ + 2"
  expect c().blank(text) == "#define A 1      \\{line_break}      + 2"
  expect c().delete(text) == "#define A 1  + 2"
}

fn blanked_c(text: Str) -> Text { c().blank(text) }

test blanked_c {
  `/* a\b */`      => "         "
  "// é\\\\\nb\nc" => "     \\\n \nc"
  "/* a\n\\ \n*/"  => "    \n  \n  "
  `// \`           => "    "
}

fn deleted_c(text: Str) -> Text { c().delete(text) }

test "a C comment's delimiter may be split by splices" {
  text = "/* a *\\\n/ x; /* b */"
  expect deleted_c(text) == " x; "
  expect located_wordings(c(), text) == ["1:1 a", "2:6 b"]
  expect deleted_c("a/\\\n\\\r\n* c */b") == "a b"
  expect deleted_c("x; /\\\n/ c\ny;") == "x; \ny;"
  expect deleted_c("/*\\\n/ a */b") == "b"
  expect deleted_c("x /\\\n* c") fails Unclosed {
    construct: :comment,
    opener: "/\\\n*",
    position: Position { offset: 2, line: 1, column: 3 },
  }
}

test "a split delimiter is in a comment's source as written, and not in its text" {
  text = "/\\\n*! a *\\\r\n/"
  expect c().extract(text).map(comment => (comment.source, comment.text)) == [(text, "! a")]
  expect c().delete(text, keep: ["/*!"]) == ""
  expect c().delete(text, keep: ["/\\\n*!"]) == text
  expect blanked_c(text) == " \\\n      \\\r\n "
}

test "several splices may come inside a C escape sequence" {
  code = "s = \"a\\\\\n\\\nn\";"
  expect deleted_c(code + "// c") == code
}

test "a splice after a slash needn't begin a comment" {
  code = each("a /\\\n b", "a /\\\n", "a /\\\n\n* b", "R\"(/\\\n* a */)\"")
  expect deleted_c(code) == code and blanked_c(code) == code and wordings_in_c(code).is_empty()
}

test "a quote that's closed on its line opens a C constant, whatever word it touches" {
  code = each(
    "n = sizeof'//'; y;",
    "M'/*' x;",
    "x1'a//' + s.e'a//' + 1+a'a//' + é'//' + xL'//'",
    "M'\\'//' + M'/\\\n/' + x\\\n1'a//'",
    "1'//' + 1'000'//'",
  )

  expect deleted_c(code + each("// c", "/* c */")) == code
}

test "a quote inside a C number opens nothing" {
  code = each("n = 0xAB'CD'EF;", "0x1.a'bp+1'0", ".5'0", "1.e1'0", "1.'0", "0xA\\\nB'C\\\nD'EF")
  expect deleted_c(code + "// it's") == code
}

test "a quote that touches a word and isn't closed on its line is code" {
  code = each("#error this case's bad", "return'", `a'\n`, "xL'ab", "#error 5'11'")
  expect deleted_c(code + "// c\n'a'") == code + "\n'a'"
}

test "any other unclosed quote is refused in C" {
  opener = each("L'", "u'", "U'", "u8'", "'")
  position = Position { offset: 4, line: 1, column: 5 }
  expected = Unclosed { construct: :string, opener, position }
  expect deleted_c("x = {opener}ab;") fails expected
  expect deleted_c(each("#if 0\nthe '90s\n#endif", "\u{feff}'a")) fails Unclosed { .. }
}
