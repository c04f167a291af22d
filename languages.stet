// Tables for a few languages, to use as they are or to copy from.

pub module

import ./uncomment { Delimiter, Interpolation, Opener, Rule, Syntax, Tag }

// C and C++. README.md's limits list the few things that this misreads.
pub fn c() -> Syntax {
  tag = Tag {
    chars: ascii_set_where(byte => byte is '!'..='~').without(`()\`),
    open_end: "(",
    close: ")",
    close_end: `"`,
  }

  escapes: List<Delimiter> = [`\`]
  rules: List<Rule> = [
    Rule.line_comment("//", continuation: `\`, is_spliced: true),
    Rule.block_comment("/*", "*/", is_spliced: true),
    Rule.string(`"`, `"`, escapes, is_spliced: true),
    Rule.digit_separator(is_spliced: true),
    Rule.apostrophe(is_spliced: true),
  ]

  // Unlike an apostrophe, these are refused if they aren't closed.
  constant_openers: List<Opener> = ["'", "L'", "u'", "U'", "u8'"]
  constants = constant_openers.map(
    open => Rule.string(open, "'", escapes, is_spliced: true).only(:word_start)
  )

  raw_openers: List<Opener> = [`R"`, `LR"`, `uR"`, `UR"`, `u8R"`]
  raw_strings = raw_openers.map(open => Rule.tagged_string(open, tag).only(:word_start))
  Syntax(rules + constants + raw_strings)
}

pub fn go() -> Syntax {
  Syntax([
    Rule.line_comment("//", ends_at_lone_cr: false),
    Rule.block_comment("/*", "*/"),
    Rule.string(`"`, `"`, escapes: [`\`]),
    Rule.string("'", "'", escapes: [`\`]),
    Rule.raw_string("`", "`"),
  ])
}

// README.md's limits say where this mistakes a regular expression for a division, or the reverse.
pub fn javascript() -> Syntax {
  interpolation = Interpolation { open: `${`, close: "}", bracket: `{` }
  keywords: List<Text> = [
    "await", "break", "case", "continue", "debugger", "default", "delete", "do", "else", "extends",
    "in", "instanceof", "new", "of", "return", "throw", "typeof", "void", "yield",
  ]

  Syntax([
    Rule.line_comment("//"),
    Rule.block_comment("/*", "*/"),
    Rule.string(`"`, `"`, escapes: [`\`]),
    Rule.string("'", "'", escapes: [`\`]),
    Rule.string("`", "`", escapes: [`\`], is_multiline: true, interpolation: interpolation),
    Rule.regular_expression(keywords),
  ])
}

pub fn rust() -> Syntax {
  tag = Tag { chars: ascii_set("#"), open_end: `"`, close: `"` }
  Syntax([
    Rule.line_comment("//", ends_at_lone_cr: false),
    Rule.line_comment("///", ends_at_lone_cr: false),
    Rule.line_comment("//!", ends_at_lone_cr: false),
    Rule.block_comment("/*", "*/", nests: true),
    Rule.string(`"`, `"`, escapes: [`\`], is_multiline: true),
    Rule.character("'", escapes: [`\`]),
    Rule.tagged_string("r", tag).only(:word_start),
    Rule.tagged_string("br", tag).only(:word_start),
    Rule.tagged_string("cr", tag).only(:word_start),
  ])
}
