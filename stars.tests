import ./languages

fn of_c(text: Str) -> List<Text> { languages.c().extract(text).map(comment => comment.text) }

fn of_block(comment: Str) -> Text { undecorated("/*", comment[2..comment.size - 2], "*/") }

test of_block {
  "/**/"                             => ""
  "/*********/"                      => ""
  "/* a */"                          => "a"
  "/**a**/"                          => "a"
  "/* *** Title *** */"              => "Title"
  "/* **bold** */"                   => "**bold**"
  "/* returns char * */"             => "returns char *"
  "/**\n * a\n *\n *   b\n */"       => "a\n\n  b"
  "/* a\r\n * b\r * c */"            => "a\nb\nc"
  "/*\n** a\n** b\n*/"               => "a\nb"
  "/**\n *a\n *b\n */"               => "a\nb"
  "/**\n * * a\n * * **b**\n */"     => "* a\n* **b**"
  "/*\n   List:\n   * a\n   * b\n*/" => "List:\n* a\n* b"
  "/**\n * returns char *\n */"      => "returns char *"
  "/*\n * a\n ******\n * b\n */"     => "a\n\nb"
  "/*\n *   a\n * b\n */"            => "  a\nb"
  "/*\n\n*/"                         => ""
  "/*\n *a\n *b */"                  => "*a\n*b"
  "/*\n *a\n  */"                    => "*a"
  "/*\n\t*a\n */"                    => "*a"
  "/*\n *a\n * */"                   => "a"
  "/*\n *a\n *\n*/"                  => "*a"
  "/****\n *a  *\n ****/"            => "a"
}

test "a star that touches its wording is kept, if the last line has no star below it" {
  expect of_c("/* Stores it in\n   *out and returns.\n   Never blocks. */")
    == ["Stores it in\n*out and returns.\nNever blocks."]
  expect of_c("/*\n  *p = 0;\n  *q = 1;\n*/") == ["*p = 0;\n*q = 1;"]
  expect of_c("/* Stores the result in\n   *out and returns 0. */")
    == ["Stores the result in\n*out and returns 0."]
}

test "a column of stars goes, even if it touches the wording" {
  expect of_c("/**\n *a\n *b\n */") == ["a\nb"]
  expect of_c("/*\n *---\n * a\n */") == ["---\n a"]
  expect of_c("/* a\n * b */") == ["a\nb"]
  expect of_c("/*\n *a\n *\\\n/") == ["a"]
}

test "a lone CR begins the last line, which shows whether there's a column" {
  expect of_c("/*\r *a\r *b\r */") == ["a\nb"]
  expect of_c("/*\r *a\r *b\r*/") == ["*a\n*b"]
}

test "a closer that begins with a line break is a last line of its own" {
  expect undecorated("=begin", "\n*a\n*", "\n=end") == "*a"
  expect undecorated("/*", "\n *a\n *b", "\n */") == "a\nb"
}

test "a box loses all four sides" {
  box = """
    /**************
     * Copyright  *
     *            *
     *   2 * 3    *
     **************/
    """

  expect of_block(box) == "Copyright\n\n  2 * 3"
}

test "a box loses its right side wherever its top is" {
  expect of_block("/*\n *****\n * a *\n *****\n */") == "a"
  expect of_block("/* * * * *\n * a     *\n * * * * */") == "a"
  expect of_block("/*****\n * a *\n *****\n * char *\n * b\n */") == "a\n\nchar *\nb"
}

test "a row of stars above a line doesn't make its last star a box's side" {
  expect of_block("/***\n * returns char *\n */") == "returns char *"
  expect of_block("/**********\n * **bold**\n **********/") == "**bold**"
}

test "a lone line is only a box if it's about as wide as the row above it" {
  expect of_c("/*******\n * a b *\n */") == ["a b"]
  expect of_c("/*********\n * a b *\n */") == ["a b"]
  expect of_c("/**********\n * a b *\n */") == ["a b *"]
}

fn of_line(comment: Str) -> Text { undecorated("//", comment[2..], "") }

test of_line {
  "//"              => ""
  "//  a  "         => "a"
  "//********"      => ""
  "//* a"           => "a"
  "//*** Title ***" => "Title"
  "// * bullet"     => "* bullet"
  "//*p = 0"        => "*p = 0"
  "// char **"      => "char **"
}

fn of_go(text: Str) -> List<Text> { languages.go().extract(text).map(comment => comment.text) }

test "a comment may say just * or **" {
  expect of_go(each("MUL // *", "/* * */")) == ["*"]
  expect of_go("// **") == ["**"]
  expect of_go(each("//*", "// ***", "/***/", "/** */", "/* * * */")) == [""]
}

type Piece = star | space | tab | line_feed | carriage_return | letter | accent

table piece_text(piece: Piece) -> Str {
  :star            => "*"
  :space           => " "
  :tab             => "\t"
  :line_feed       => "\n"
  :carriage_return => "\r"
  :letter          => "a"
  :accent          => "é"
}

fn wording(text: Str) -> List<Char> { text.char_list().filter(c => c != '*' and not c.is_space()) }

test "only stars and whitespace are ever dropped" (pieces: List<Piece>) {
  body = pieces.map(piece_text).join("")
  expect wording(undecorated("/*", body, "*/")) == wording(body)
  expect wording(undecorated("#", body, "")) == wording(body)
}

// The opener, what sets the wording apart from the closer, and the closer.
fn some_delimiters() -> (Str, Str, Str) {
  each(("//", "", ""), ("#", " \t", ""), ("/*", " ", "*/"), ("<!--", "\t", "-->"))
}

test "a comment that names an operator gives it back" {
  signs = "*+-/=<>&|!.".char_list()
  operator = "{signs[each(0..signs.size)]}" + each("", "*", "=", "*=")
  (open, padding, close) = some_delimiters()
  expect undecorated(open, each(" ", "\t ") + operator + padding, close) == operator
}

test "stars that make a row, touch a delimiter or have a line of their own say nothing" {
  (open, padding, close) = some_delimiters()
  stars = each("***", "* *", "** **", "*".repeat(40))
  expect undecorated(open, each("", " ") + stars + padding, close) == ""

  few = each("*", "**")
  expect undecorated(open, few + padding, close) == ""
  expect close.is_empty() or undecorated(open, " {few}", close) == ""
  expect undecorated(open, "\n {few}\n", close) == ""
}

// What a writer might put on a later line, including stars that are part of what it says.
table Line | wording: Str {
  blank    | ""
  plain    | "é b"
  indented | "  a"
  bullet   | "* a"
  bold     | "**a** b"
  pointer  | "char *"
}

test "a decorated comment gives back the lines that were written in it" (middle: List<Line>) {
  lines = ["First"] + middle.map(line => "{line.wording}") + ["last"]
  (top, left, right, bottom) = each(
    ("/**", " * ", "", " */"),
    ("/*", "\t** ", " ", "\t*/"),
    ("/*", "   ", "", "*/"),
    ("/*****", " * ", " *", " *****/"),
  )

  rows = ["{top}"] + lines.map(line => left + line + right) + ["{bottom}"]
  expect of_block(rows.join(each("\n", "\r\n", "\r"))) == lines.join("\n")
}

// Words that begin with a star are common where a comment is about C.
table Word | spelling: Str {
  plain    | "é"
  pointer  | "*out"
  handle   | "**argv"
  stress   | "*not*"
  product  | "a*b"
}

fn said_in(lines: [List<Word>]) -> List<Text> {
  lines.map(words => (words.map(word => "{word.spelling}") + ["end"]).join(" "))
}

test "prose with no column keeps its stars, wherever it wraps" (lines: List<List<Word>>) {
  said = ["First"] + said_in(lines)
  margin = each("   ", "\t")
  line_break = each("\n", "\r\n", "\r")
  body = " " + said.join(line_break + margin)
  (open, close) = each(("/*", "*/"), ("(*", "*)"), ("<!--", "-->"))
  ending = each(" ", line_break, "{line_break} ")
  expect undecorated(open, body + ending, close) == said.join("\n")
}

test "a column goes, whether or not it touches the wording" (lines: List<List<Word>>) {
  said = said_in(lines).map(line => "- {line}")
  column = each("", " ", "\t ") + each("*", "**")
  gap = each("", " ")
  line_break = each("\n", "\r\n", "\r")
  body = said.map(line => line_break + column + gap + line).join("") + line_break
  expect undecorated("/*", body + column[..column.size - 1], "*/") == said.join("\n")
  expect undecorated("<!--", body + column + " ", "-->") == said.join("\n")
}

fn boxed(lines: [Text], side: Str, width: Size) -> Text {
  lines.map(line => " {side} {line.pad_end(width)} {side}\n").join("")
}

test "a box gives back its lines, wherever it is in a comment" (rest: List<Line>) {
  lines = ["First"] + rest.first_items(4).map(line => "{line.wording}")
  width = (lines.map(line => line.char_count()).max() else 0) + each(0, 9)
  side = each("*", "**")
  row = each("**", "* ").repeat(20).first_bytes(width + 2 * side.size + 1) + "*"
  box = "{row}\n{boxed(lines, side, width)} {row}"
  said = lines.join("\n")

  expect of_block("/{box}/") == said.trim_end()
  expect of_block("/*\n {box}\n */") == said.trim_end()
  expect of_block("/{box}\n * int *\n * b\n */") == "{said}\n\nint *\nb"
  expect of_block("/*\n * int *\n {box}\n */") == "int *\n\n{said}".trim_end()
}

test "a comment with no right side keeps the stars that end its wording" {
  said = each("returns char *", "char*", "**a**", "*a*", "int*\nchar**", "**a**\n\n**b**")
  row = "*".repeat(each(1, 2, 3, 40))
  top = each("/{row}", "/*\n {row}")
  bottom = each(" */", " {row}/", " {row}\n */")
  lines = said.lines().map(line => " * {line}\n").join("")
  expect of_block("{top}\n{lines}{bottom}") == said
}
