// Writes random JavaScript from the grammar, with comments between any two tokens and at any depth.
// So what's a comment, a division or a regular expression is known without scanning.

import random
import uncomment/languages
import ./picking { pick }

type Writer { rng: random.Rng, program: Text = "", comments: List<Text> = [] }

const markers: List<Text> = ["a", " ", "é", "*", `{`, "}", "(", `\\`]
const quotes: List<Text> = [`"`, "'", "`"]
const in_strings: List<Text> = markers + ["//", "/*", "*/", "\\\n", "\\\r\n", `\"`, `\'`, "\\`"]
const in_classes: List<Text> = markers + quotes + ["/", "/*", "//", "[", `\]`]
const in_comments: List<Text> = markers + quotes + [" /*", " //", `${`, `\`, "return", "."]

// All of ECMAScript's reserved words, and those that are only special in some places.
const special_words = """
  await break case catch class const continue debugger default delete do else enum export extends
  false finally for function if import in instanceof new null return super switch this throw true
  try typeof var void while with yield as async from get let meta of set static target
  """

// Each place in a statement where an expression may directly follow one of those words, with a %
// for the expression. A line break ends a jump, so the next statement may come straight after it.
const statements: List<Text> = [
  "%",
  "return %",
  "throw %",
  "yield %",
  "export default %",
  `class A extends %{}`,
  "do %; while (a)",
  "if (a); else %",
  "for (a in %)",
  "for (a of %)",
  `switch (a) { case %: }`,
  "break\n%",
  "continue\n%",
  "debugger\n%",
]

fn Writer.run_of(edit self, choices: [Text]) -> Text {
  var run = ""
  for _ in 0..@rng.below(4) { run.add(pick(edit @rng, choices)) }
  run
}

// Adds a token, and then any whitespace and comments.
fn Writer.token(edit self, token: Str) {
  @program.add(token)
  while @rng.below(2) == 0 {
    wording = @run_of(in_comments)
    comment = pick(edit @rng, ["", "/*{wording}*/", "/*\n{wording}*/", "//{wording}"])
    if not comment.is_empty() { @comments.push(comment) }

    // A division directly before a comment would open one itself.
    if token == "/" { @program.add(" ") }
    @program.add(comment)
    ending = pick(
      edit @rng,
      if comment.starts_with("//") { ["\n", "\r", "\r\n"] } else { ["", " ", "\n"] },
    )
    @program.add(ending)
  }
}

fn Writer.regex(edit self) -> Text {
  class = "[{@run_of(in_classes)}]"
  body = pick(edit @rng, ["a", class, `\/`])
    + @run_of(markers + quotes + [class, `\/`, `\/*`, `\[`, "]"])
  "/{body}/{pick(edit @rng, ["", "g"])}"
}

fn Writer.template(edit self, depth: Int) {
  own_text = in_strings + [`"`, "'", "\n", `\${`, "$ "]
  var piece = "`" + @run_of(own_text)
  for _ in 0..@rng.below(3) {
    @token(piece + `${`)
    @expression(depth)
    piece = "}" + @run_of(own_text)
  }

  @token(piece + "`")
}

// Any word may be a property's name, or part of a longer one.
fn Writer.name(edit self) -> Text {
  word = pick(edit @rng, special_words.words().map(each => "{each}"))
  pick(edit @rng, ["a.{word}", "a?.{word}", "this.#{word}", "a?.#{word}", "${word}", "{word}_"])
}

fn Writer.operand(edit self, depth: Int) {
  match @rng.below(if depth > 0 { 9 } else { 5 }) {
    0 => @token(pick(edit @rng, [
      "a", "é", "$", "1", "1.", "i++", "i--", "a.in", "a?.of", "$do", "news",
    ]))
    1 => @token(@regex())
    2 => @token("'{@run_of(in_strings + [`"`, "`", `${`])}'")
    3 => @token("\"{@run_of(in_strings + ["'", "`", `${`])}\"")
    4 => {
      name = @name()
      @token(pick(edit @rng, [name, name, name, "this", "null", "true", "false"]))
    }
    5 => {
      // README.md gives a division straight after } as a limit, so the object is in parentheses.
      (open, close) = [("f(", ")"), ("a[", "]"), (`({k:`, "})")][@rng.below(3)]
      @token(open)
      @expression(depth - 1)
      @token(close)
    }
    6 => {
      @token(pick(edit @rng, ["typeof ", "void ", "await ", "delete ", "new ", "!"]))
      @operand(depth - 1)
    }
    else => @template(depth - 1)
  }
}

fn Writer.expression(edit self, depth: Int) {
  @operand(depth)
  while @rng.below(3) == 0 {
    operator = pick(edit @rng, ["/", "/", "/=", " + ", " - ", ",", "<", " in ", " instanceof "])
    @token(operator)
    if operator == "/" { @program.add(" ") }
    @operand(depth)
  }
}

fn Writer.statement(edit self) {
  form = pick(edit @rng, statements)
  (before, after) = form.cut('%')
  @token(before)
  @expression(depth: 3)
  @token((after else panic("each has a place for its expression")) + ";")
}

test "the JavaScript table finds just the comments that were written" (seed: u64) {
  syntax = languages.javascript()
  var writer = Writer { rng: random.new(seed) }
  for _ in 0..20 { writer.statement() }
  expect syntax.extract(writer.program).map(comment => comment.source) == writer.comments
}
