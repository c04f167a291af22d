import uncomment/languages { rust }
import ./extracted { wordings }

fn wordings_in_rust(text: Str) -> List<Text> { wordings(rust(), text) }

test wordings_in_rust {
  "//! a\n/// b\n/** c /* d */ */"      => ["a", "b", "c /* d */"]
  `fn f<'a>(s: &'a str) { b'"'; } // a` => ["a"]
  `br#"" // a"# r"\" r#fn // b`         => ["b"]
  "\"a\n// b\" // c"                    => ["c"]
}
