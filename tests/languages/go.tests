import uncomment/languages { go }
import ./extracted { wordings }

fn wordings_in_go(text: Str) -> List<Text> { wordings(go(), text) }

test wordings_in_go {
  "s := `//\n\\` // a"  => ["a"]
  `r := '"' /* /* a */` => ["/* a"]
  "// a \\\nb"          => [`a \`]
}
