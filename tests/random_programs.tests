// Writes random programs from each language's own grammar, so that what's a comment is known
// without scanning. The proofs say that a table is followed, and these that it's the right one.

import random
import uncomment { Syntax }
import uncomment/languages

// A way to write a literal or a comment. Any run of its pieces may lie between its delimiters.
data Form { open: Text, pieces: List<Text>, close: Text }

// `line_ends` are what may end a line comment.
data Grammar {
  code: List<Text>,
  literals: List<Form>,
  comments: List<Form>,
  line_ends: List<Text> = ["\n", "\r\n"],
}

const markers: List<Text> = ["//", "/*", "*/", "a", "é", " ", ","]
const escaped: List<Text> = markers + [`\\`, `\"`, `\'`, `\n`]

// Some programs take these for line breaks, but none of the three compilers does.
const odd_breaks: List<Text> = ["\u{b}", "\u{c}", "\u{85}", "\u{2028}"]
const prose: List<Text> = odd_breaks + [`"`, "'", "`", " // ", "a", `\a`]
const lone_crs: List<Text> = ["\ra", "\r\r ", "\\\ra"]

fn form(take open: Text, take pieces: List<Text>, take close: Text) -> Form {
  Form { open, pieces, close }
}

fn pick<T: Copy>(edit rng: random.Rng, choices: [T]) -> T { choices[rng.below(choices.size)] }

fn written(edit rng: random.Rng, forms: [Form]) -> Text {
  chosen = pick(edit rng, forms)
  body = List.filled_by(1 + rng.below(4), _ => pick(edit rng, chosen.pieces))
  chosen.open + body.join("") + chosen.close
}

fn check(syntax: Syntax, grammar: Grammar, seed: u64) {
  var rng = random.new(seed)
  for _ in 0..50 {
    var program = "", comments = List<Text>()
    for _ in 0..rng.below(8) {
      match rng.below(3) {
        0 => program.add(pick(edit rng, grammar.code) + ",")
        1 => program.add(written(edit rng, grammar.literals) + ",")
        else => {
          comment = written(edit rng, grammar.comments)
          program.add(comment)
          if comment.starts_with("//") { program.add(pick(edit rng, grammar.line_ends)) }
          comments.push(comment)
        }
      }
    }

    expect syntax.extract(program).map(comment => comment.source) == comments
  }
}

test "the C table finds just the comments that were written" (seed: u64) {
  // A splice may follow any character of a literal, even the backslash of an escape.
  var quoted = copy escaped
  for splice in ["\\\n", "\\\r\n", "\\\r"] {
    quoted += escaped.map(piece => piece.char_list().map(c => "{c}{splice}").join(""))
  }

  var literals = List<Form>()
  for word in ["", "L", "u", "U", "u8", "case", "return"] {
    literals.push(form("{word}\"", quoted + ["'"], `"`))
    literals.push(form("{word}'", quoted + [`"`], "'"))
  }

  for prefix in ["", "L", "u", "U", "u8"] {
    literals.push(form("{prefix}R\"(", markers + [`"`, `\`, "\n"], `)"`))
    literals.push(form("{prefix}R\"x*(", markers + [`)"`, `\`, "\n"], `)x*"`))
  }

  code: List<Text> = ["a / b", "*p", "\n", "1'000", "0xa'b'cd", "1'2'3'4", `ERROR"(%d"`]
  comments: List<Form> = [
    form("//", prose + ["/*", "\\\na", "\\\r\na"], ""),
    form("/*", prose + ["/* ", "\n"], "*/"),
  ]

  check(languages.c(), Grammar { code, literals, comments, line_ends: ["\n", "\r\n", "\r"] }, seed)
}

test "the Go table finds just the comments that were written" (seed: u64) {
  grammar = Grammar {
    code: ["a / b", "*p", "\n", `'"'`, "'`'", `'\''`, `'\\'`, "'/'"],
    literals: [form(`"`, escaped + ["'", "`"], `"`), form("`", markers + [`"`, `\`, "\n"], "`")],
    comments: [
      form("//", prose + lone_crs + ["/*", `\`], ""),
      form("/*", prose + ["/* ", "\n"], "*/"),
    ],
  }

  check(languages.go(), grammar, seed)
}

test "the Rust table finds just the comments that were written" (seed: u64) {
  var literals = List<Form>()
  for prefix in ["", "b", "c"] {
    literals.push(form("{prefix}\"", escaped + ["'", "\n", "\\\n"], `"`))
    literals.push(form("{prefix}r\"", markers + [`\`, "\n"], `"`))
    literals.push(form("{prefix}r##\"", markers + [`"`, `"#`, `\`], `"##`))
  }

  code: List<Text> = ["a / b", "\n", "&'a T", "'a", "r#fn", `'"'`, `b'\''`, `'\u{e9}'`, "'é'"]
  comments: List<Form> = [
    form("//", prose + lone_crs + ["/", "!", "/*", `\`], ""),
    form("/*", prose + [" /* a */ ", "\n"], "*/"),
  ]

  check(languages.rust(), Grammar { code, literals, comments }, seed)
}
