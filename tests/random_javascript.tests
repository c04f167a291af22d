// Writes random JavaScript expressions from the grammar, with comments between any two tokens and
// at any depth. So what's a comment, a division or a regular expression is known without scanning.

import random
import uncomment/languages

type Writer { rng: random.Rng, program: Text = "", comments: List<Text> = [] }

const markers: List<Text> = ["a", " ", "é", "*", `{`, "}", "(", `\\`]
const quotes: List<Text> = [`"`, "'", "`"]
const in_strings: List<Text> = markers + ["//", "/*", "*/", "\\\n", "\\\r\n", `\"`, `\'`, "\\`"]
const in_classes: List<Text> = markers + quotes + ["/", "/*", "//", "[", `\]`]
const in_comments: List<Text> = markers + quotes + [" /*", " //", `${`, `\`, "return", "."]

fn Writer.pick(edit self, choices: [Text]) -> Text { choices[@rng.below(choices.size)] }

fn Writer.run_of(edit self, choices: [Text]) -> Text {
  var run = ""
  for _ in 0..@rng.below(4) { run.add(@pick(choices)) }
  run
}

// Adds a token, and then any whitespace and comments.
fn Writer.token(edit self, token: Str) {
  @program.add(token)
  while @rng.below(2) == 0 {
    wording = @run_of(in_comments)
    comment = @pick(["", "/*{wording}*/", "/*\n{wording}*/", "//{wording}"])
    if not comment.is_empty() { @comments.push(comment) }

    // A division directly before a comment would open one itself.
    if token == "/" { @program.add(" ") }
    @program.add(comment)
    ending = @pick(if comment.starts_with("//") { ["\n", "\r", "\r\n"] } else { ["", " ", "\n"] })
    @program.add(ending)
  }
}

fn Writer.regex(edit self) -> Text {
  class = "[{@run_of(in_classes)}]"
  body = @pick(["a", class, `\/`]) + @run_of(markers + quotes + [class, `\/`, `\/*`, `\[`, "]"])
  "/{body}/{@pick(["", "g"])}"
}

fn Writer.template(edit self, depth: Int) {
  own_text = in_strings + [`"`, "'", "\n", `\${`, "$ "]
  var piece = "`" + @run_of(own_text)
  for _ in 0..@rng.below(3) {
    @token(piece + `${`)
    @expression(depth)
    piece = "}" + @run_of(own_text)
  }

  @token(piece + "`")
}

fn Writer.operand(edit self, depth: Int) {
  match @rng.below(if depth > 0 { 8 } else { 4 }) {
    0 => @token(@pick(["a", "é", "$", "1", "1.", "i++", "i--", "a.in", "a?.of", "$do", "news"]))
    1 => @token(@regex())
    2 => @token("'{@run_of(in_strings + [`"`, "`", `${`])}'")
    3 => @token("\"{@run_of(in_strings + ["'", "`", `${`])}\"")
    4 => {
      // README.md gives a division straight after } as a limit, so the object is in parentheses.
      (open, close) = [("f(", ")"), ("a[", "]"), (`({k:`, "})")][@rng.below(3)]
      @token(open)
      @expression(depth - 1)
      @token(close)
    }
    5 => {
      @token(@pick(["typeof ", "void ", "await ", "!"]))
      @operand(depth - 1)
    }
    else => @template(depth - 1)
  }
}

fn Writer.expression(edit self, depth: Int) {
  @operand(depth)
  while @rng.below(3) == 0 {
    operator = @pick(["/", "/", "/=", " + ", " - ", ",", "<", " in ", " instanceof "])
    @token(operator)
    if operator == "/" { @program.add(" ") }
    @operand(depth)
  }
}

test "the JavaScript table finds just the comments that were written" (seed: u64) {
  syntax = languages.javascript()
  var writer = Writer { rng: random.new(seed) }
  for _ in 0..20 {
    writer.expression(depth: 3)
    writer.token(";")
  }

  expect syntax.extract(writer.program).map(comment => comment.source) == writer.comments
}
