// Writes random programs from each language's own grammar, so that what's a comment is known
// without scanning. The proofs say that a table is followed, and these that it's the right one.

import random
import uncomment { Syntax }
import uncomment/languages
import ./picking { pick }

// A way to write a literal or a comment. Any run of its pieces may lie between its delimiters.
// After its prefix, any run of its splices may come between any two characters.
data Form {
  prefix: Text = "",
  open: Text,
  pieces: List<Text>,
  close: Text,
  splices: List<Text> = [],
}

// `line_ends` are what may end a line comment, and `splices` what the compiler first takes out.
data Grammar {
  code: List<Text>,
  literals: List<Form>,
  comments: List<Form>,
  line_ends: List<Text> = ["\n", "\r\n"],
  splices: List<Text> = [],
}

const markers: List<Text> = ["//", "/*", "*/", "a", "é", " ", ","]
const escaped: List<Text> = markers + [`\\`, `\"`, `\'`, `\n`]

// Some programs take these for line breaks, but none of the three compilers does.
const odd_breaks: List<Text> = ["\u{b}", "\u{c}", "\u{85}", "\u{2028}"]
const prose: List<Text> = odd_breaks + [`"`, "'", "`", " // ", "a", `\a`]
const lone_crs: List<Text> = ["\ra", "\r\r ", "\\\ra"]

fn form(take open: Text, take pieces: List<Text>, take close: Text) -> Form {
  Form { open, pieces, close }
}

fn written(edit rng: random.Rng, forms: [Form]) -> Text {
  chosen = pick(edit rng, forms)
  body = List.filled_by(1 + rng.below(4), _ => pick(edit rng, chosen.pieces))
  chosen.prefix + wrapped(edit rng, chosen.open + body.join("") + chosen.close, chosen.splices)
}

fn wrapped(edit rng: random.Rng, text: Str, splices: [Text]) -> Text {
  if splices.is_empty() or rng.below(3) == 0 { return text }

  var out = ""
  for character in text.chars {
    while not out.is_empty() and rng.below(2) == 0 { out.add(pick(edit rng, splices)) }
    out.push_char(character)
  }

  out
}

// The lines as the compiler sees them.
fn joined(text: Str, grammar: Grammar) -> Text {
  var lines: Text = text
  for splice in grammar.splices { lines = lines.replace(splice, "") }
  lines
}

fn spaces_for(comment: Str) -> Text {
  Text.from_chars(comment.char_list().map(c => if c is '\n' | '\r' { c } else { ' ' }))
}

fn check(syntax: Syntax, grammar: Grammar, seed: u64) {
  var rng = random.new(seed)
  for _ in 0..50 {
    var program = "", blanked = "", comments = List<Text>()
    for _ in 0..rng.below(8) {
      code: Text = match rng.below(3) {
        0 => pick(edit rng, grammar.code) + ","
        1 => written(edit rng, grammar.literals) + ","
        else => {
          comment = written(edit rng, grammar.comments)
          seen = joined(comment, grammar)
          program.add(comment)
          blanked.add(spaces_for(seen))
          comments.push(comment)
          if seen.starts_with("//") { pick(edit rng, grammar.line_ends) } else { "" }
        }
      }

      program.add(code)
      blanked.add(joined(code, grammar))
    }

    expect syntax.extract(program).map(comment => comment.source) == comments
    expect joined(syntax.blank(program), grammar) == blanked
  }
}

// A keyword or a macro, perhaps after something that could be taken for the start of a number.
fn c_name(edit rng: random.Rng) -> Text {
  before = pick(edit rng, ["", "", "1+", "1'0-", "e+", "x1.", "x1e-"])
  first = pick(edit rng, ["a", "e", "L", "u", "_", "é", "sizeof"])
  rest = List.filled_by(rng.below(3), _ => pick(edit rng, ["1", "8", "e", "L", "_", "é"]))
  before + first + rest.join("")
}

fn c_number(edit rng: random.Rng) -> Text {
  shape = pick(edit rng, ["D", "DuL", "0xH", "D.D", ".D", "D.eD", "DE-Df", "0xH.Hp+D", "0x.HPD"])
  shape.char_list()
    .map(c => match c {
      'D' => digits(edit rng, "19")
      'H' => digits(edit rng, "0aEF")
      else => "{c}"
    })
    .join("")
}

fn digits(edit rng: random.Rng, choices: Str) -> Text {
  var out = ""
  for index in 0..1 + rng.below(4) {
    if index > 0 and rng.below(2) == 0 { out.add("'") }
    out.push_char(pick(edit rng, choices.char_list()))
  }

  out
}

test "the C table finds just the comments that were written" (seed: u64) {
  splices: List<Text> = ["\\\r\n", "\\\n", "\\\r"]

  var rng = random.new(seed), literals = List<Form>()
  words: List<Text> = ["", "L", "u", "U", "u8", "case", "return"]
  for prefix in words + List.filled_by(8, _ => c_name(edit rng)) {
    literals.push(Form { ..form(`"`, escaped + ["'"], `"`), prefix, splices })
    literals.push(Form { ..form("'", escaped + [`"`], "'"), prefix, splices })
  }

  for prefix in ["", "L", "u", "U", "u8"] {
    literals.push(form("{prefix}R\"(", markers + [`"`, `\`, "\n"], `)"`))
    literals.push(form("{prefix}R\"x*(", markers + [`)"`, `\`, "\n"], `)x*"`))
  }

  var code: List<Text> = ["a / b", "*p", "\n", "1'000", "0xa'b'cd", "1'2'3'4", `ERROR"(%d"`]
  code += List.filled_by(8, _ => c_number(edit rng))

  // After a literal's prefix, an unclosed quote is refused.
  name = c_name(edit rng)
  if name.split_in(ascii_set("+-.")).last() is not some("L" | "u" | "U" | "u8") {
    code.push("\n#error {name}'s\n")
  }

  comments: List<Form> = [
    Form { ..form("//", prose + ["/*", "é"], ""), splices },
    Form { ..form("/*", prose + ["/* ", "é", "\n"], "*/"), splices },
  ]

  line_ends: List<Text> = ["\n", "\r\n", "\r"]
  check(languages.c(), Grammar { code, literals, comments, line_ends, splices }, seed)
}

test "the Go table finds just the comments that were written" (seed: u64) {
  grammar = Grammar {
    code: ["a / b", "*p", "\n", `'"'`, "'`'", `'\''`, `'\\'`, "'/'"],
    literals: [form(`"`, escaped + ["'", "`"], `"`), form("`", markers + [`"`, `\`, "\n"], "`")],
    comments: [
      form("//", prose + lone_crs + ["/*", `\`], ""),
      form("/*", prose + ["/* ", "\n"], "*/"),
    ],
  }

  check(languages.go(), grammar, seed)
}

test "the Rust table finds just the comments that were written" (seed: u64) {
  var literals = List<Form>()
  for prefix in ["", "b", "c"] {
    literals.push(form("{prefix}\"", escaped + ["'", "\n", "\\\n"], `"`))
    literals.push(form("{prefix}r\"", markers + [`\`, "\n"], `"`))
    literals.push(form("{prefix}r##\"", markers + [`"`, `"#`, `\`], `"##`))
  }

  code: List<Text> = ["a / b", "\n", "&'a T", "'a", "r#fn", `'"'`, `b'\''`, `'\u{e9}'`, "'é'"]
  comments: List<Form> = [
    form("//", prose + lone_crs + ["/", "!", "/*", `\`], ""),
    form("/*", prose + [" /* a */ ", "\n"], "*/"),
  ]

  check(languages.rust(), Grammar { code, literals, comments }, seed)
}
