import ./uncomment { Position, Unclosed }

fn in_c(text: Str) -> List<Text> { c().extract(text).map(comment => comment.text) }

test in_c {
  `puts("http://a /* b */"); // c`   => ["c"]
  `f('"', L'"', '\'', '//'); // "a"` => [`"a"`]
  `n = 1'000'000 + 0xa'b; // it's`   => ["it's"]
  `s=u8R"x()" // a)x"; /* b */`      => ["b"]
  `printf(ERROR"(%d" /* a */);`      => ["a"]
  "#error don't /* a */"             => ["a"]
  "// a \\\nb\nc"                    => ["a \\\nb"]
}

test "a star that touches its wording is kept, if the last line has no star below it" {
  expect in_c("/* Stores it in\n   *out and returns.\n   Never blocks. */")
    == ["Stores it in\n*out and returns.\nNever blocks."]
  expect in_c("/*\n  *p = 0;\n  *q = 1;\n*/") == ["*p = 0;\n*q = 1;"]
  expect in_c("/* Stores the result in\n   *out and returns 0. */")
    == ["Stores the result in\n*out and returns 0."]
}

test "a column of stars goes, even if it touches the wording" {
  expect in_c("/**\n *a\n *b\n */") == ["a\nb"]
  expect in_c("/*\n *---\n * a\n */") == ["---\n a"]
  expect in_c("/* a\n * b */") == ["a\nb"]
  expect in_c("/*\n *a\n *\\\n/") == ["a"]
}

fn in_go(text: Str) -> List<Text> { go().extract(text).map(comment => comment.text) }

test in_go {
  "s := `//\n\\` // a"  => ["a"]
  `r := '"' /* /* a */` => ["/* a"]
  "// a \\\nb"          => [`a \`]
}

test "a comment may say just * or **" {
  expect in_go(each("MUL // *", "/* * */")) == ["*"]
  expect in_go("// **") == ["**"]
  expect in_go(each("//*", "// ***", "/***/", "/** */", "/* * * */")) == [""]
}

fn in_rust(text: Str) -> List<Text> { rust().extract(text).map(comment => comment.text) }

test in_rust {
  "//! a\n/// b\n/** c /* d */ */"      => ["a", "b", "c /* d */"]
  `fn f<'a>(s: &'a str) { b'"'; } // a` => ["a"]
  `br#"" // a"# r"\" r#fn // b`         => ["b"]
  "\"a\n// b\" // c"                    => ["c"]
}

test "a C constant of several characters may touch the word before it" {
  code = each(`x = L'//'; y;`, `case'/*': f();`, `f(L'ab','"',"//");`)
  expect c().delete(code + `/* " */`) == code
}

test "a C escape sequence may be split over two lines" {
  line_break = each("\n", "\r\n", "\r")
  code = each(`"a\\` + line_break + `" // b"`, `'\\` + line_break + `n'`)
  expect c().delete(code + "// c") == code
}

// Each comment's line, column and text.
fn placed(syntax: Syntax, text: Str) -> List<Text> {
  syntax.extract(text).map(comment => "{comment.start.line}:{comment.start.column} {comment.text}")
}

test "a lone CR doesn't end a Go or Rust line comment" {
  syntax = each(go(), rust())
  text = "a() // x\rb()\nc()"
  expect syntax.delete(text) == "a() \nc()"
  expect syntax.blank(text) == "a()     \r   \nc()"
  expect syntax.extract(text).map(comment => comment.source) == ["// x\rb()"]
  expect placed(syntax, text + "// d") == ["1:5 x\nb()", "3:4 d"]
  expect syntax.delete("a // x\r\nb") == "a \r\nb"
}

test "a lone CR ends a line comment in C, and in a table that doesn't say otherwise" {
  expect each(c(), Syntax([Rule.line_comment("//")])).delete("a // x\rb") == "a \rb"
}

test "blanking leaves a C comment's splices, so that a macro stays whole" {
  line_break = each("\n", "\r\n", "\r")
  text = "#define A 1 /* x \\{line_break} y */ + 2"
  expect c().blank(text) == "#define A 1      \\{line_break}      + 2"
  expect c().delete(text) == "#define A 1  + 2"
}

fn blanked_c(text: Str) -> Text { c().blank(text) }

test blanked_c {
  `/* a\b */`      => "         "
  "// é\\\\\nb\nc" => "     \\\n \nc"
  "/* a\n\\ \n*/"  => "    \n  \n  "
  `// \`           => "    "
}

test "blanking overwrites every backslash where a table has no splices" {
  own = Syntax([Rule.line_comment("//", continuation: `\`), Rule.block_comment("/*", "*/")])
  expect each(go(), rust(), own).blank("/*\\\n*///\\\n") == "   \n     \n"
}

fn deleted_c(text: Str) -> Text { c().delete(text) }

test "a C comment's delimiter may be split by splices" {
  text = "/* a *\\\n/ x; /* b */"
  expect deleted_c(text) == " x; "
  expect placed(c(), text) == ["1:1 a", "2:6 b"]
  expect deleted_c("a/\\\n\\\r\n* c */b") == "a b"
  expect deleted_c("x; /\\\n/ c\ny;") == "x; \ny;"
  expect deleted_c("/*\\\n/ a */b") == "b"
  expect deleted_c("x /\\\n* c") fails Unclosed {
    construct: :comment,
    opener: "/\\\n*",
    position: Position { offset: 2, line: 1, column: 3 },
  }
}

test "a split delimiter is in a comment's source as written, and not in its text" {
  text = "/\\\n*! a *\\\r\n/"
  expect c().extract(text).map(comment => (comment.source, comment.text)) == [(text, "! a")]
  expect c().delete(text, keep: ["/*!"]) == ""
  expect c().delete(text, keep: ["/\\\n*!"]) == text
  expect blanked_c(text) == " \\\n      \\\r\n "
}

test "several splices may come inside a C escape sequence" {
  code = "s = \"a\\\\\n\\\nn\";"
  expect deleted_c(code + "// c") == code
}

test "a splice after a slash needn't begin a comment" {
  code = each("a /\\\n b", "a /\\\n", "a /\\\n\n* b", "R\"(/\\\n* a */)\"")
  expect deleted_c(code) == code and blanked_c(code) == code and in_c(code).is_empty()
}

test "a delimiter is never split where a table has no splices" {
  own = Syntax([Rule.line_comment("//", continuation: `\`), Rule.block_comment("/*", "*/")])
  expect each(go(), rust(), own).delete("/\\\n/ a /* *\\\n/ b */") == "/\\\n/ a "
}

test "a quote that's closed on its line opens a C constant, whatever word it touches" {
  code = each(
    "n = sizeof'//'; y;",
    "M'/*' x;",
    "x1'a//' + s.e'a//' + 1+a'a//' + é'//' + xL'//'",
    "M'\\'//' + M'/\\\n/' + x\\\n1'a//'",
    "1'//' + 1'000'//'",
  )

  expect deleted_c(code + each("// c", "/* c */")) == code
}

test "a quote inside a C number opens nothing" {
  code = each("n = 0xAB'CD'EF;", "0x1.a'bp+1'0", ".5'0", "1.e1'0", "1.'0", "0xA\\\nB'C\\\nD'EF")
  expect deleted_c(code + "// it's") == code
}

test "a quote that touches a word and isn't closed on its line is code" {
  code = each("#error this case's bad", "return'", `a'\n`, "xL'ab", "#error 5'11'")
  expect deleted_c(code + "// c\n'a'") == code + "\n'a'"
}

test "any other unclosed quote is refused in C" {
  opener = each("L'", "u'", "U'", "u8'", "'")
  position = Position { offset: 4, line: 1, column: 5 }
  expected = Unclosed { construct: :string, opener, position }
  expect deleted_c("x = {opener}ab;") fails expected
  expect deleted_c(each("#if 0\nthe '90s\n#endif", "\u{feff}'a")) fails Unclosed { .. }
}

fn deleted_js(text: Str) -> Text { javascript().delete(text) }

test "a JavaScript string may have strings in it" {
  expect deleted_js("u = `$\{ok ? `http://a` : b}/c`;// d") == "u = `$\{ok ? `http://a` : b}/c`;"
  expect deleted_js("`\\$\{/* a */}$/* b */\{`// c") == "`\\$\{/* a */}$/* b */\{`"
}

test "comments in JavaScript's interpolated code are deleted" {
  expect deleted_js("`a /* b */$\{x/* c */+f(\{k: \"}\"})}//d`")
    == "`a /* b */$\{x +f(\{k: \"}\"})}//d`"
  expect deleted_js("`$\{x // }`\n}`") == "`$\{x \n}`"
  expect deleted_js("`$\{/* b */a/* c */}`") == "`$\{ a }`"
}

test "a JavaScript regular expression hides markers and quotes" {
  expect deleted_js(`s.replace(/\/*$/, '');/* c */`) == `s.replace(/\/*$/, '');`
  expect deleted_js(`r = /[/*]\//g;// c`) == `r = /[/*]\//g;`
  expect deleted_js(`return /* b */ /'/.test(s)`) == `return  /'/.test(s)`
  expect deleted_js("`$\{/\"/.test(s)}`// c") == "`$\{/\"/.test(s)}`"
  expect deleted_js("if (a) \{}\n/'/.test(s)// c") == "if (a) \{}\n/'/.test(s)"
  expect deleted_js(`r = /a//* b */g`) == `r = /a/ g`
}

test "a comment may come before a division, and a #! line is code" {
  expect deleted_js(`y = a /* b *// 2;// c`) == `y = a / 2;`
  expect deleted_js("#!/usr/bin/env node\nx// c") == "#!/usr/bin/env node\nx"
}

test "a comment in interpolated code is extracted, blanked and kept like any other" {
  text = "`a /* b */$\{x/* c */+f(\{k: \"}\"})}//d`"
  expect placed(javascript(), text) == ["1:14 c"]
  expect javascript().blank(text) == text.replace("/* c */", "       ")
  expect javascript().delete(text, keep: ["c"]) == text
  expect javascript().blank(text, keep: ["c"]) == text
}

test "a slash after a JavaScript operand divides" {
  operand = each("a", "f(a)", "a[0]", "i++", "1.", "a.in", "$in", "'a'", "/a/", "`$\{a}`")
  expect deleted_js("y = {operand} / 2;// b/c") == "y = {operand} / 2;"
}

test "a regular expression may follow each of JavaScript's keywords" {
  keywords = "await case delete do else in instanceof new of return throw typeof void yield"
  for keyword in keywords.words() { expect deleted_js("{keyword}/'/// c") == "{keyword}/'/" }
}

test "a regular expression may be exported, extended, or on the line after a jump" {
  code = each(
    `export default /^\//;`,
    `class A extends /^\//.constructor {}`,
    "for (;;) \{ break\n/^\\//.test(b); }",
    "for (;;) \{ continue\n/^\\//.test(b); }",
    "debugger\n/^\\//.test(b);",
  )

  expect deleted_js(code) == code
  expect deleted_js("export default /[/*]/;\nlet a = 1 /* c */")
    == "export default /[/*]/;\nlet a = 1 "
}

test "a slash divides after a property that's spelled like a keyword" {
  property = each("a.default", "this.#default", "this.#in")
  expect deleted_js("{property} / 2; // c") == "{property} / 2; "
}

test "deleting a JavaScript comment removes its line breaks, and it doesn't nest" {
  expect deleted_js("return/* /*\n*/a// b\rc") == "return a\rc"
}

fn refusal(text: Str) -> Text {
  deleted_js(text) catch e {
    "{e.construct.name} {e.opener} at {e.position.line}:{e.position.column}"
  }
}

test refusal {
  "a = `b$\{c"        => "string ` at 1:5"
  "a = `b$\{c}"       => "string ` at 1:5"
  "a = `b$\{ /* c }`" => "comment /* at 1:10"
  "a = `b$\{\n'c}`"   => "string ' at 2:1"
  "x = /a[/]\ny/"     => "string / at 1:5"
  "\"a\n\""           => `string " at 1:1`
}
