// Uses all that README.md offers, and panics at a wrong answer. test/new_project.sh runs it in a
// project of its own.

import uncomment {
  Comment, Delimiter, Interpolation, Opener, Position, Rule, Syntax, Tag, Unclosed,
}
import uncomment/languages

fn check(found: Str, expected: Str) {
  if found == expected { return }
  Console.print("expected: {expected}\nfound:    {found}")
  panic("a wrong answer")
}

fn ready_made_tables() {
  for syntax in [languages.c(), languages.go(), languages.javascript(), languages.rust()] {
    check(syntax.delete("int/* a */x; // Copyright", keep: ["Copyright"]), "int x; // Copyright")
  }
}

fn calls(syntax: Syntax) {
  check(syntax.delete(`a/*b*/"/*c*/"`), `a "/*c*/"`)
  check(syntax.delete("int a;  // x\n  // y\n\nint b;  \n"), "int a;  \n  \n\nint b;  \n")
  check(syntax.delete("int a;  // x\n  // y\n\nint b;  \n", trim: true), "int a;\n\nint b;  \n")
  check(syntax.blank(`a/*b*/"/*c*/"`), `a     "/*c*/"`)
  check(syntax.blank("/*a*//*b*/", keep: ["b"]), "     /*b*/")
  check(syntax.delete(Text.from_latin1([0xe9, '/', '/', 0xe9])), "é")

  source = "/**\n * One.\n * Two.\n */"
  expected = Comment {
    text: "One.\nTwo.",
    source,
    is_block: true,
    start: Position { offset: 0, line: 1, column: 1 },
    end: Position { offset: 23, line: 4, column: 4 },
  }

  if syntax.extract(source) != [expected] { panic("the wrong comments were extracted") }
}

fn failures(syntax: Syntax) {
  source = "/* a */\nx = \"b"
  expected = "string at 2:5"
  check(syntax.delete(source) catch e { summary(e) }, expected)
  check(syntax.blank(source) catch e { summary(e) }, expected)
  check("{syntax.extract(source).size} comments" catch e { summary(e) }, expected)
}

fn summary(failure: Unclosed) -> Text {
  "{failure.construct.name} at {failure.position.line}:{failure.position.column}"
}

// Deletes with a table of this rule and of /* */ comments.
fn deleted(rule: Rule, text: Str) -> Text {
  Syntax([rule, Rule.block_comment("/*", "*/")]).delete(text)
}

fn kinds_of_rule() {
  check(deleted(Rule.line_comment("#"), "a#b\nc"), "a\nc")
  check(deleted(Rule.line_comment("//", continuation: "\\"), "a//b\\\nc\nd"), "a\nd")
  check(deleted(Rule.line_comment("//", ends_at_lone_cr: false), "a//b\rc\r\nd"), "a\r\nd")
  check(deleted(Rule.block_comment("(*", "*)", nests: true), "a(*b(*c*)d*)e"), "a e")
  check(deleted(Rule.string("'", "'", escapes: ["\\"]), `'\'/*a*/'/*b*/`), `'\'/*a*/'`)
  check(deleted(Rule.string("'", "'", escapes: ["'"]), "'''/*a*/'/*b*/"), "'''/*a*/'")
  check(deleted(Rule.string("'", "'", escapes: [], is_multiline: true), "'\n/*'/**/"), "'\n/*'")
  check(deleted(Rule.raw_string("<![CDATA[", "]]>"), "<![CDATA[/*]]>/**/"), "<![CDATA[/*]]>")
  check(deleted(Rule.character("'", escapes: ["\\"]), "'a/*b*/'*'"), "'a '*'")
  check(deleted(Rule.escape("\\"), `\/*a*/b/*c*/`), `\/*a*/b`)

  quotes = Syntax([Rule.digit_separator(), Rule.apostrophe(), Rule.line_comment("#")])
  check(quotes.delete("a'#' 0xa'b#'\ndon't#c"), "a'#' 0xa'b\ndon't")

  hashes = Tag { chars: ascii_set("#"), open_end: "\"", close: "\"" }
  check(deleted(Rule.tagged_string("r", hashes), `r##""#/*a*/"##/*b*/`), `r##""#/*a*/"##`)

  equals = Tag { chars: ascii_set("="), open_end: "[", close: "]", close_end: "]" }
  check(deleted(Rule.tagged_comment("--[", equals), "a--[==[b]]c]==]d"), "a d")
}

fn code_in_strings_and_regular_expressions() {
  code = Interpolation { open: `\(`, close: ")", bracket: "(" }
  string = Rule.string(`"`, `"`, escapes: [`\`], interpolation: code)
  check(deleted(string, `"/*a*/\(f("/*")/*b*/)"`), `"/*a*/\(f("/*") )"`)

  braces = Interpolation { open: `{`, close: "}", bracket: `{` }
  doubling = Rule.string(`$"`, `"`, escapes: [`\`, `{`], interpolation: braces)
  check(deleted(doubling, `$"{{/*a*/}}{b/*c*/}"`), `$"{{/*a*/}}{b }"`)

  regex = Rule.regular_expression(keywords: ["return"])
  check(deleted(regex, "return /[/*]/ / a/*b*/"), "return /[/*]/ / a")
}

fn splices() {
  syntax = Syntax([
    Rule.line_comment("--", continuation: "\\", is_spliced: true),
    Rule.block_comment("(*", "*)", nests: true, is_spliced: true),
    Rule.string("'", "'", escapes: ["\\"], is_spliced: true),
  ])

  check(syntax.blank("(*\\\n*)a--\\\nb"), "  \\\n  a  \\\n ")
  check(syntax.delete("(*(\\\n*a*\\\n)*)b-\\\n-c"), "b")
  check(syntax.delete("'\\\\\n'--'--"), "'\\\\\n'--'")
}

fn placements() {
  hash = Rule.line_comment("#")
  text = "#a\n #b\nc #d\n$#e\nf#g"
  check(deleted(hash.only(:word_start), text), "\n \nc \n$\nf#g")
  check(deleted(hash.only(:after_space), text), "\n \nc \n$#e\nf#g")
  check(deleted(hash.only(:line_start), text), "\n \nc #d\n$#e\nf#g")
  check(deleted(hash.only(:first_column), text), "\n #b\nc #d\n$#e\nf#g")

  // A second scan would find a comment here, as README.md's limits say.
  check(deleted(hash.only(:after_space), "a/**/#b"), "a #b")
}

fn checked_delimiters() {
  check(deleted(Rule.line_comment(Opener.of("#") else panic("# is an opener")), "a#b"), "a")
  if Opener.of(" #") is not none or Delimiter.of("") is not none { panic("a bad one was accepted") }
}

fn main() {
  // The table from README.md's "A table of your own".
  syntax = Syntax([
    Rule.line_comment("//"),
    Rule.block_comment("/*", "*/", nests: true),
    Rule.string(`"`, `"`, escapes: [`\`]),
  ])

  ready_made_tables()
  calls(syntax)
  failures(syntax)
  kinds_of_rule()
  code_in_strings_and_regular_expressions()
  splices()
  placements()
  checked_delimiters()
}
