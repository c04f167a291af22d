fn in_c(text: Str) -> List<Text> { c().extract(text).map(comment => comment.text) }

test in_c {
  `puts("http://a /* b */"); // c`   => ["c"]
  `f('"', L'"', '\'', '//'); // "a"` => [`"a"`]
  `n = 1'000'000 + 0xa'b; // it's`   => ["it's"]
  `s=u8R"x()" // a)x"; /* b */`      => ["b"]
  `printf(ERROR"(%d" /* a */);`      => ["a"]
  "#error don't /* a */"             => ["a"]
  "// a \\\nb\nc"                    => ["a \\\nb"]
}

fn in_go(text: Str) -> List<Text> { go().extract(text).map(comment => comment.text) }

test in_go {
  "s := `//\n\\` // a"  => ["a"]
  `r := '"' /* /* a */` => ["/* a"]
  "// a \\\nb"          => [`a \`]
}

fn in_rust(text: Str) -> List<Text> { rust().extract(text).map(comment => comment.text) }

test in_rust {
  "//! a\n/// b\n/** c /* d */ */"      => ["a", "b", "c /* d */"]
  `fn f<'a>(s: &'a str) { b'"'; } // a` => ["a"]
  `br#"" // a"# r"\" r#fn // b`         => ["b"]
  "\"a\n// b\" // c"                    => ["c"]
}

test "a C constant of several characters may touch the word before it" {
  code = each(`x = L'//'; y;`, `case'/*': f();`, `f(L'ab','"',"//");`)
  expect c().delete(code + `/* " */`) == code
}

test "a C escape sequence may be split over two lines" {
  line_break = each("\n", "\r\n", "\r")
  code = each(`"a\\` + line_break + `" // b"`, `'\\` + line_break + `n'`)
  expect c().delete(code + "// c") == code
}
