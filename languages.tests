fn in_c(text: Str) -> List<Text> { c().extract(text).map(comment => comment.text) }

test in_c {
  `puts("http://a /* b */"); // c`   => ["c"]
  `f('"', L'"', '\'', '//'); // "a"` => [`"a"`]
  `n = 1'000'000 + 0xa'b; // it's`   => ["it's"]
  `s=u8R"x()" // a)x"; /* b */`      => ["b"]
  `printf(ERROR"(%d" /* a */);`      => ["a"]
  "#error don't /* a */"             => ["a"]
  "// a \\\nb\nc"                    => ["a \\\nb"]
}

fn in_go(text: Str) -> List<Text> { go().extract(text).map(comment => comment.text) }

test in_go {
  "s := `//\n\\` // a"  => ["a"]
  `r := '"' /* /* a */` => ["/* a"]
  "// a \\\nb"          => [`a \`]
}

fn in_rust(text: Str) -> List<Text> { rust().extract(text).map(comment => comment.text) }

test in_rust {
  "//! a\n/// b\n/** c /* d */ */"      => ["a", "b", "c /* d */"]
  `fn f<'a>(s: &'a str) { b'"'; } // a` => ["a"]
  `br#"" // a"# r"\" r#fn // b`         => ["b"]
  "\"a\n// b\" // c"                    => ["c"]
}

test "a C constant of several characters may touch the word before it" {
  code = each(`x = L'//'; y;`, `case'/*': f();`, `f(L'ab','"',"//");`)
  expect c().delete(code + `/* " */`) == code
}

test "a C escape sequence may be split over two lines" {
  line_break = each("\n", "\r\n", "\r")
  code = each(`"a\\` + line_break + `" // b"`, `'\\` + line_break + `n'`)
  expect c().delete(code + "// c") == code
}

// Each comment's line, column and text.
fn placed(syntax: Syntax, text: Str) -> List<Text> {
  syntax.extract(text).map(comment => "{comment.start.line}:{comment.start.column} {comment.text}")
}

test "a lone CR doesn't end a Go or Rust line comment" {
  syntax = each(go(), rust())
  text = "a() // x\rb()\nc()"
  expect syntax.delete(text) == "a() \nc()"
  expect syntax.blank(text) == "a()     \r   \nc()"
  expect syntax.extract(text).map(comment => comment.source) == ["// x\rb()"]
  expect placed(syntax, text + "// d") == ["1:5 x\nb()", "3:4 d"]
  expect syntax.delete("a // x\r\nb") == "a \r\nb"
}

test "a lone CR ends a line comment in C, and in a table that doesn't say otherwise" {
  expect each(c(), Syntax([Rule.line_comment("//")])).delete("a // x\rb") == "a \rb"
}

test "blanking leaves a C comment's splices, so that a macro stays whole" {
  line_break = each("\n", "\r\n", "\r")
  text = "#define A 1 /* x \\{line_break} y */ + 2"
  expect c().blank(text) == "#define A 1      \\{line_break}      + 2"
  expect c().delete(text) == "#define A 1  + 2"
}

fn blanked_c(text: Str) -> Text { c().blank(text) }

test blanked_c {
  `/* a\b */`      => "         "
  "// é\\\\\nb\nc" => "     \\\n \nc"
  "/* a\n\\ \n*/"  => "    \n  \n  "
  `// \`           => "    "
}

test "blanking overwrites every backslash where a table has no splices" {
  own = Syntax([Rule.line_comment("//", continuation: `\`), Rule.block_comment("/*", "*/")])
  expect each(go(), rust(), own).blank("/*\\\n*///\\\n") == "   \n     \n"
}
