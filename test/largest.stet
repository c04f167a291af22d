// Runs large and hostile texts through each call. One that took quadratic time would never finish.

import uncomment { Interpolation, Rule, Syntax, Tag }
import uncomment/languages

const count = 2_000_000

fn check(name: Str, syntax: Syntax, text: Str, deleted: Str, comments: Int) {
  start = Clock.monotonic()
  if syntax.delete(text, keep: ["@license"]) != deleted { panic("the wrong text was deleted") }
  if syntax.blank(text).char_count() != text.char_count() { panic("blanking moved something") }
  if syntax.extract(text).size != comments { panic("the wrong comments were extracted") }
  Console.print("{name}: {text.size} bytes in {Clock.monotonic() - start}")
}

fn javascript() {
  js = languages.javascript()
  inward = "`$\{".repeat(1_000_000)
  outward = "}`".repeat(1_000_000)
  check("strings in strings", js, "{inward}a/* c */{outward}", "{inward}a {outward}", 1)
  reported = js.delete(inward + "a") catch e { "{e.position.offset}" }
  if reported != "{inward.size - 3}" { panic("the innermost string wasn't reported") }

  braces = "`$\{" + `{`.repeat(count) + "}".repeat(count) + "}`"
  check("brackets in a string", js, braces + "//", braces, 1)
  pieces = "`" + `${/"/}//`.repeat(count) + "`"
  check("many interpolations", js, pieces + "//", pieces, 1)
  check("comments before a division", js, "a" + "/**/".repeat(count) + "/b", "a /b", count)

  for unit in ["a/", "/a/ ", "in/[/]/", "/ "] {
    slashes = unit.repeat(count)
    check("divisions and regular expressions", js, slashes + " //", slashes + " ", 1)
  }

  long_operands = "a".repeat(count) + " ".repeat(count) + "/1".repeat(count)
  check("divisions after a long word", js, long_operands + "//", long_operands, 1)
  classes = "/" + `[[/\]`.repeat(count) + "]/"
  check("a long regular expression", js, classes + "//", classes, 1)
}

fn doubled_openers() {
  code = Interpolation { open: `{`, close: "}", bracket: `{` }
  string = Rule.string(`"`, `"`, escapes: [`{`], interpolation: code)
  text = `"` + `{{`.repeat(count) + `{{{a}//`.repeat(count) + `"`
  check("doubled openers", Syntax([string, Rule.line_comment("//")]), text + "//", text, 1)
}

fn check_trimmed(name: Str, text: Str, trimmed: Str) {
  start = Clock.monotonic()
  if languages.c().delete(text, trim: true) != trimmed { panic("the wrong text was trimmed") }
  Console.print("{name}: {text.size} bytes in {Clock.monotonic() - start}")
}

fn trimming() {
  check_trimmed("emptied lines", " // a\n".repeat(1_000_000) + "x", "x")
  check_trimmed("emptied lines after a splice", "a\\\n" + " //\n".repeat(count) + "b", "a\\\n\nb")
  check_trimmed("a splice near the end", "a\\\n" + " //\n".repeat(count) + " //", "a\\\n\n")
  check_trimmed("emptied lines after a CR", "a\r" + "//\n".repeat(count) + "b", "a\rb")
  check_trimmed("one long trimmed line", "a" + " /**/".repeat(count), "a")

  spaces = " ".repeat(count)
  check_trimmed(
    "long indentation",
    spaces + "a/**/".repeat(count),
    spaces + "a ".repeat(count - 1) + "a",
  )
  lines = "R\"(" + " \n".repeat(count) + ")\""
  check_trimmed("a string of many lines", "/**/{lines} //", lines)
}

fn main() {
  javascript()
  doubled_openers()
  trimming()

  c = languages.c()
  check(
    "ordinary code",
    c,
    "f(\"//\",/* a */1); // é\n".repeat(count),
    "f(\"//\", 1); \n".repeat(count),
    2 * count,
  )
  check("one long line", c, "a/**/".repeat(count), "a ".repeat(count).trim_end(), count)
  check("one long comment", c, "/*" + " * a\n".repeat(count) + "*/", "", 1)
  check("many boxes", c, "/*" + " ***\n * a *\n".repeat(count) + "*/", "", 1)
  check("continued lines", c, "//" + "\\\n".repeat(count), "", 1)
  check("lone CRs", languages.go(), "//" + "a\r".repeat(count), "", 1)
  check("deep nesting", languages.rust(), "/* ".repeat(count) + "*/".repeat(count), "", 1)

  splices = "\\\n\\\r\n".repeat(count)
  check("split delimiters", c, "/{splices}**{splices}a*{splices}//{splices}/", "", 2)
  wrapped = "/{splices}a\"{splices}\\{splices}\"\""
  check("splices in code and in a string", c, wrapped, wrapped, 0)
  like_splices = Syntax([Rule.block_comment(`\*`, "\n=", nests: true, is_spliced: true)])
  check("delimiters that begin like a splice", like_splices, "\\*{splices}\n=", "", 1)

  for unit in ["1'", "a'", "1.a'", "1\\\n1'", "don't\n"] {
    quotes = unit.repeat(count)
    check("digits, words and quotes", c, quotes + "// a", quotes, 1)
  }

  long_words = "a{"1".repeat(count)}{splices}1'a{splices}\n1{".a".repeat(count)}'a"
  check("quotes after long words", c, long_words + "// '", long_words, 1)
  hidden_quotes = "a'" + `\'`.repeat(count)
  check("quotes that close nothing", Syntax([Rule.apostrophe()]), hidden_quotes, hidden_quotes, 0)

  hashes = "#".repeat(count)
  near_misses = "r{hashes}\"" + "\"{hashes[1..]}".repeat(5) + "\"{hashes}"
  check("a long tag", languages.rust(), near_misses, near_misses, 0)

  swift = Rule.tagged_string("#", Tag { chars: ascii_set("#"), open_end: `"`, close: `"#` })
  check("a tag that never opens", Syntax([swift]), hashes, hashes, 0)

  indented = " ".repeat(count) + "a" + " ;".repeat(count)
  check(
    "misplaced openers",
    Syntax([Rule.line_comment(";").only(:line_start)]),
    indented,
    indented,
    0,
  )
}
