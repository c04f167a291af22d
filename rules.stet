// The rows of a table of delimiters.
//
// A splice is a backslash and the line break directly after it, which C takes out before it reads
// anything else. A rule for such a language says `is_spliced`.

pub type Delimiter = Text where it.size > 0

// Whitespace always separates tokens, so it can't be what begins a comment or a string.
pub type Opener = Text where it.size > 0 and not it[0].is_space()

pub type Rule {
  internal readonly open: Opener,
  internal readonly form: Form,
  internal readonly placement: Placement = :anywhere,
}

// Where an opener counts. Anywhere else it's ordinary code.
pub type Placement =
  | anywhere
  | word_start   // Not after a letter, a digit, an underscore or a character beyond ASCII.
  | after_space  // After whitespace or at the start of a line, like # in YAML.
  | line_start   // With only spaces and tabs before it on its line, like ; in an INI file.
  | first_column

// What follows an opener, and how it ends.
pub type Form =
  | line_comment(Line)
  | block_comment(Block)
  | string(Quoting)
  | interpolated(Interpolated)
  | tagged_comment(Tag)
  | tagged_string(Tag)
  | character(Quoting)
  | apostrophe(Quoting)
  | digit_separator(Number)
  | regular_expression(Keywords)
  | escape

pub data Line { continuation: Delimiter?, ends_at_lone_cr: Bool, is_spliced: Bool }
pub data Block { close: Delimiter, nests: Bool, is_spliced: Bool }
pub data Number { is_spliced: Bool }
pub type Keywords = List<Text>

pub data Quoting {
  close: Delimiter,
  escapes: List<Delimiter>,
  is_multiline: Bool,
  is_spliced: Bool = false,
}

// Code inside a string, which lies between `open` and `close`. Each `bracket` in that code needs
// its own `close`. Those two are read as code, so like an opener they can't begin with whitespace.
pub data Interpolation { open: Delimiter, close: Opener, bracket: Opener }

pub data Interpolated { quoting: Quoting, interpolation: Interpolation }

// Delimiters with a part that the writer chooses, and has to repeat at the end. The text opens with
// the rule's opener, the tag and `open_end`, and closes with `close`, the same tag and `close_end`.
// The tag is a run of `chars`, and may be empty.
pub data Tag { chars: AsciiSet, open_end: Text = "", close: Delimiter, close_end: Text = "" }

// A comment that runs to the end of its line. If the line ends with the continuation, as with a
// backslash in C, the comment takes in the next line too. Without `ends_at_lone_cr`, as in Go, only
// LF and CR LF end its line. If it `is_spliced`, splices may split its opener, and blanking leaves
// all that are in it.
pub fn Rule.line_comment(
  take open: Opener,
  take continuation: Delimiter? = none,
  ends_at_lone_cr: Bool = true,
  is_spliced: Bool = false,
) -> Rule {
  Rule { open, form: :line_comment(Line { continuation, ends_at_lone_cr, is_spliced }) }
}

// A comment that runs to its closer. If it nests, each further `open` in it needs its own `close`.
// If it `is_spliced`, splices may split its delimiters, and blanking leaves all that are in it.
pub fn Rule.block_comment(
  take open: Opener,
  take close: Delimiter,
  nests: Bool = false,
  is_spliced: Bool = false,
) -> Rule {
  Rule { open, form: :block_comment(Block { close, nests, is_spliced }) }
}

// A string. Each escape hides the character after it, which may be a line break. To say that a
// doubled closer doesn't end the string, as in SQL, list the closer as an escape. If it
// `is_spliced`, splices in its body are passed over, even between an escape and what that hides.
// The code in an `interpolation` is read by the whole table, and may always span lines. To say that
// its opener is text when it's doubled, as in C#, list that as an escape too.
pub fn Rule.string(
  take open: Opener,
  take close: Delimiter,
  take escapes: List<Delimiter>,
  is_multiline: Bool = false,
  is_spliced: Bool = false,
  take interpolation: Interpolation? = none,
) -> Rule {
  quoting = Quoting { close, escapes, is_multiline, is_spliced }
  match take interpolation {
    some(code) => Rule { open, form: :interpolated(Interpolated { quoting, interpolation: code }) }
    none => Rule { open, form: :string(quoting) }
  }
}

// A string that has no escapes, and may have many lines.
pub fn Rule.raw_string(take open: Opener, take close: Delimiter) -> Rule {
  Rule.string(open, close, escapes: [], is_multiline: true)
}

// A raw string with a tag, such as Rust's r##"…"## or C++'s R"end(…)end".
pub fn Rule.tagged_string(take open: Opener, take tag: Tag) -> Rule {
  Rule { open, form: :tagged_string(tag) }
}

// A block comment with a tag, such as Lua's --[==[…]==].
pub fn Rule.tagged_comment(take open: Opener, take tag: Tag) -> Rule {
  Rule { open, form: :tagged_comment(tag) }
}

// One character or one escape sequence between quotes. Any other use of the quote is code, as it is
// in Rust's lifetime 'a.
pub fn Rule.character(take quote: Opener, take escapes: List<Delimiter>) -> Rule {
  Rule { open: quote, form: :character(Quoting { close: quote, escapes, is_multiline: false }) }
}

// A ' that touches the word before it. If it's closed on its line, as in sizeof'ab', it opens a
// literal whose escape is a backslash. If it isn't, as in don't, it's passed over. List this before
// any string that opens with ', which would refuse that.
//
// The quote and the escape are fixed, since with some others a line could be read again and again.
pub fn Rule.apostrophe(is_spliced: Bool = false) -> Rule {
  quoting = Quoting { close: "'", escapes: [`\`], is_multiline: false, is_spliced }
  Rule { open: "'", form: :apostrophe(quoting) }
}

// A ' inside a number, as in 0xAB'CD'EF, which is passed over with the rest of the number. List
// this before any other rule that opens with '.
pub fn Rule.digit_separator(is_spliced: Bool = false) -> Rule {
  Rule { open: "'", form: :digit_separator(Number { is_spliced }) }
}

// A /…/ literal. A slash that no other rule takes opens one, unless it follows a literal, one of
// ) ] . ++ --, or a word. A keyword doesn't count as a word there, except directly after . or .#
pub fn Rule.regular_expression(take keywords: List<Text>) -> Rule {
  Rule { open: "/", form: :regular_expression(keywords) }
}

// An escape outside strings, which hides the character after it, as the backslash does in TeX's \%.
pub fn Rule.escape(take open: Opener) -> Rule { Rule { open, form: :escape } }

// The same rule, but with an opener that only counts in some places.
pub fn Rule.only(take self, placement: Placement) -> Rule { Rule { ..self, placement } }

internal fn Rule.is_spliced_comment(self) -> Bool {
  match @form {
    :line_comment(line) => line.is_spliced
    :block_comment(block) => block.is_spliced
    else => false
  }
}
