// Tries random tables on random texts, against the model.

import random
import uncomment { Delimiter, Interpolation, Placement, Position, Rule, Syntax, Tag, Unclosed }
import ./model { Embedding, NeverEnds, Place, Row, Shape, Span }
import ./picking { pick }

// There are few delimiters, and they overlap, so that they often collide.
const delimiters: List<Text> = [
  "/",
  "//",
  "/*",
  "*/",
  "*",
  "'",
  "''",
  `\`,
  "é",
  "=",
  "]",
  "a",
  "a ",
]

// Only an opener mustn't begin with whitespace.
const closers: List<Text> = delimiters + [" ", "\n", "\r"]

// A tag may share its characters with its own delimiters, or have none.
const tag_alphabets: List<Text> = ["=", "=", "=x", "ax", "*/", "'[]", ""]
const tag_endings: List<Text> = ["", "", "[", "]", "'", "=", "é", "[/"]

// Some of these can't be keywords, since they aren't words.
const words: List<Text> = ["x", "x", "xx", "é", "$", "7", "", "+"]

const near_slashes: List<Text> = [
  ")",
  "]",
  ".",
  ".#",
  "#",
  "+",
  "++",
  "-",
  "--",
  "$",
  "[",
  `\`,
  "/x/",
  "/[/]/",
]

const splices: List<Text> = ["\\\n", "\\\r", "\\\r\n"]

const fillers: List<Text> = splices + [
  " ",
  " ",
  "\t",
  "\n",
  "\r",
  "\r\n",
  "x",
  "!",
  "😀",
  "[",
  "=[",
  "]",
  "=]",
  "X",
  "7",
  "_",
  "\u{b}",
  "\u{c}",
  "\u{a0}",
  "\u{feff}",
]

fn random_embedding(edit rng: random.Rng) -> Embedding {
  if rng.below(2) == 0 { return Embedding { open: "$(", close: ")", bracket: "(" } }

  open = pick(edit rng, closers)
  Embedding { open, close: pick(edit rng, delimiters), bracket: pick(edit rng, delimiters) }
}

fn random_row(edit rng: random.Rng) -> Row {
  row = Row {
    shape: pick(edit rng, Shape.all),
    open: pick(edit rng, delimiters),
    close: pick(edit rng, closers),
    escapes: List.filled_by(rng.below(3), _ => pick(edit rng, delimiters)),
    place: if rng.below(2) == 0 { :anywhere } else { pick(edit rng, Place.all) },
    tag_chars: pick(edit rng, tag_alphabets),
    open_end: pick(edit rng, tag_endings),
    close_end: pick(edit rng, tag_endings),
    ends_at_lone_cr: rng.below(2) == 0,
    is_spliced: rng.below(2) == 0,
    embedding: if rng.below(2) == 0 { random_embedding(edit rng) } else { none },
    keywords: List.filled_by(rng.below(3), _ => pick(edit rng, words)),
  }

  if row.shape is :regex { return Row { ..row, open: "/", close: "/" } }
  if row.shape is not :apostrophe | :digit_separator { return row }
  Row { ..row, open: "'", close: "'", escapes: [`\`] }
}

fn split(edit rng: random.Rng, delimiter: Str) -> Text {
  run = List.filled_by(1 + rng.below(2), _ => pick(edit rng, splices)).join("")
  delimiter.char_list().map(c => "{c}").join(run)
}

// A row's delimiters. Tags seldom match by chance, so these include whole ones, and a near miss.
fn pieces_of(edit rng: random.Rng, row: Row) -> List<Text> {
  plain: List<Text> = [
    row.open,
    row.close,
    row.close,
    split(edit rng, row.open),
    split(edit rng, row.close),
  ]
  if row.shape is :apostrophe | :digit_separator { return plain + ["7'", "x'", "7", "x", ".", `\`] }
  if row.shape is :regex { return plain + row.keywords + near_slashes }
  if row.shape is :quoted | :multiline and row.embedding is some(code) {
    return plain + row.escapes + [code.open, code.open + code.open, code.close, code.bracket]
  }

  if row.shape is not :tagged_comment | :tagged_string { return plain + row.escapes }

  letters = [""] + row.tag_chars.char_list().map(c => "{c}")
  label = List.filled_by(rng.below(4), _ => pick(edit rng, letters)).join("")
  closer = row.close + label + row.close_end
  near_miss = row.close + label + pick(edit rng, letters) + row.close_end
  plain + [row.open + label + row.open_end, closer, closer, near_miss]
}

fn random_text(edit rng: random.Rng, rows: [Row]) -> Text {
  own = rows.flat_map(row => pieces_of(edit rng, row))
  var text = if rng.below(4) == 0 { "\u{feff}" } else { "" }
  for _ in 0..rng.below(24) {
    text.add(if rng.below(2) == 0 { pick(edit rng, own) } else { pick(edit rng, fillers) })
  }

  text
}

// Strings seldom nest and close by chance, so this writes them that way, with a few stray pieces.
fn nested_text(edit rng: random.Rng, rows: [Row], depth: Int) -> Text {
  var text = ""
  for _ in 0..rng.below(4) {
    row = pick(edit rng, rows)
    stray = pick(edit rng, pieces_of(edit rng, row) + fillers)
    if depth > 0 and row.shape is :quoted | :multiline and row.embedding is some(code) {
      text.add(row.open)
      for _ in 0..1 + rng.below(2) {
        inner = nested_text(edit rng, rows, depth - 1)
        if row.escapes.has(code.open) { text.add(code.open.repeat(2 * rng.below(3))) }
        text.add(code.open + pick(edit rng, [inner, code.bracket + inner + code.close]))
        text.add(code.close + pick(edit rng, ["", "x", stray]))
      }

      text.add(row.close)
    } else {
      text.add(pick(edit rng, [stray, row.open + stray + row.close]))
    }
  }

  text
}

// Up to three markers. Most are cut from the text, so they may lie across the edge of a comment.
fn random_markers(edit rng: random.Rng, chars: [Char]) -> List<Text> {
  List.filled_by(rng.below(4), _ => match rng.below(16) {
    0 => ""
    1..=5 => pick(edit rng, delimiters + fillers)
    else => Text.from_chars(chars[rng.below(chars.size + 1)..].first_items(1 + rng.below(4)))
  })
}

fn rule_for(row: Row) -> Rule {
  chars = ascii_set_where(byte => row.tag_chars.has(byte))
  tag = Tag { chars, open_end: row.open_end, close: row.close, close_end: row.close_end }
  escapes = row.escapes.map(escape => Delimiter(escape))
  interpolation = row.embedding.map(code => Interpolation {
    open: code.open,
    close: code.close,
    bracket: code.bracket,
  })

  rule = match row.shape {
    :line => Rule.line_comment(row.open, escapes.first(), row.ends_at_lone_cr, row.is_spliced)
    :block | :nested => Rule.block_comment(
      row.open,
      row.close,
      nests: row.shape is :nested,
      is_spliced: row.is_spliced,
    )
    :quoted | :multiline => Rule.string(
      row.open,
      row.close,
      escapes,
      is_multiline: row.shape is :multiline,
      is_spliced: row.is_spliced,
      interpolation,
    )
    :character => Rule.character(row.open, escapes)
    :apostrophe => Rule.apostrophe(row.is_spliced)
    :digit_separator => Rule.digit_separator(row.is_spliced)
    :escape => Rule.escape(row.open)
    :regex => Rule.regular_expression(row.keywords)
    :tagged_comment => Rule.tagged_comment(row.open, tag)
    :tagged_string => Rule.tagged_string(row.open, tag)
  }

  rule.only(Placement.from_name(row.place.name) else panic("the names match"))
}

fn source_of(chars: [Char], span: Span) -> Text { Text.from_chars(chars[span.start..span.end]) }

fn position_at(chars: [Char], at: Int) -> Position {
  (line, column) = model.place_of(chars, at)
  Position { offset: Text.from_chars(chars[..at]).size, line, column }
}

fn check_unclosed(syntax: Syntax, text: Str, keep: [Text], problem: NeverEnds) {
  expected = Unclosed {
    construct: if problem.is_comment { :comment } else { :string },
    opener: problem.opener,
    position: position_at(text.char_list(), problem.start),
  }

  expect syntax.blank(text, keep) fails expected
  expect syntax.delete(text, keep) fails expected
  expect syntax.delete(text, keep, trim: true) fails expected
  expect syntax.extract(text) fails expected
}

fn check_extracted(syntax: Syntax, text: Str, comments: [Span]) {
  chars = text.char_list()
  found = syntax.extract(text)
  expect found.map(comment => comment.source) == comments.map(span => source_of(chars, span))
  for index, comment in found {
    expect comment.is_block == comments[index].is_block
    expect comment.start == position_at(chars, comments[index].start)
    expect comment.end == position_at(chars, comments[index].end)
  }
}

fn has_marker(source: Str, keep: [Text]) -> Bool { keep.any(marker => source.contains(marker)) }

// The text on either side of each comment that goes.
fn pieces_between(chars: [Char], going: [Span]) -> List<Text> {
  var pieces = List<Text>(), at = 0
  for span in going {
    pieces.push(Text.from_chars(chars[at..span.start]))
    at = span.end
  }

  pieces + [Text.from_chars(chars[at..])]
}

fn byte_order_mark(chars: [Char]) -> Text { Text.from_chars(chars[..model.mark_size(chars)]) }

fn check_blanked(blanked: Str, chars: [Char], going: [Span]) {
  var expected = copy chars
  for span in going {
    for i in span.start..span.end {
      if span.is_spliced and model.is_in_splice(chars[..span.end], i) { continue }
      if chars[i] is not '\n' | '\r' | '\t' { expected[i] = ' ' }
    }
  }

  expect blanked == Text.from_chars(expected)
}

fn check_deleted(deleted: Str, chars: [Char], spans: [Span], going: [Span]) {
  expect deleted == model.deleted(chars, spans, going)

  // The same words are left, and nothing but spaces was added.
  pieces = pieces_between(chars, going)
  mark = byte_order_mark(chars)
  expect deleted.strip_prefix(mark)?.words().list()
    == pieces.join(" ").strip_prefix(mark)?.words().list()
  expect deleted.replace(" ", "") == pieces.join("").replace(" ", "")
  expect pieces.all(piece => deleted.contains(piece))
}

fn check_trimmed(trimmed: Str, chars: [Char], spans: [Span], going: [Span]) {
  expect trimmed == model.trimmed(chars, spans, going)

  // Whatever the rules for trimming say, it loses no literal, kept comment or line of the author's.
  expect spans.all(span => going.has(span) or trimmed.contains(source_of(chars, span)))
  var rest = trimmed[byte_order_mark(chars).size..]
  for line in model.untouched_lines(chars, spans, going) {
    while first_line(rest) != line {
      expect not rest.is_empty()
      rest = rest[first_line(rest).size..]
    }

    rest = rest[line.size..]
  }
}

fn first_line(text: Str) -> Str {
  end = text.bytes.find_in(ascii_set("\r\n")) else return text
  text[..end + if text[end..].starts_with("\r\n") { 2 } else { 1 }]
}

// Returns whether the text was accepted, and had a comment.
fn check_calls(edit rng: random.Rng, rows: [Row], text: Str) -> Bool {
  syntax = Syntax(rows.map(rule_for))
  chars = text.char_list()
  markers = random_markers(edit rng, chars)
  spans = model.spans(rows, chars) catch e {
    check_unclosed(syntax, text, markers, e)
    return false
  }

  comments = spans.filter(span => span.is_comment)
  check_extracted(syntax, text, comments)
  for keep in [markers, []] {
    going = comments.filter(span => not has_marker(source_of(chars, span), keep))
    check_blanked(syntax.blank(text, keep), chars, going)
    check_deleted(syntax.delete(text, keep), chars, spans, going)
    check_trimmed(syntax.delete(text, keep, trim: true), chars, spans, going)
  }

  not comments.is_empty()
}

data Case { rows: List<Row>, text: Text }

// Many random texts are unclosed or have no comment, so this goes on until enough have had one.
fn check_cases(seed: u64, with_comments: Int, random_case: fn(edit random.Rng) -> Case) {
  var rng = random.new(seed), count = 0
  while count < with_comments {
    case = random_case(edit rng)
    if check_calls(edit rng, case.rows, case.text) { count += 1 }
  }
}

fn any_case(edit rng: random.Rng) -> Case {
  rows = List.filled_by(1 + rng.below(5), _ => random_row(edit rng))
  Case { rows, text: random_text(edit rng, rows) }
}

test "every call agrees with the model" (seed: u64) {
  check_cases(seed, with_comments: 50, any_case)
}

fn interpolated_case(edit rng: random.Rng) -> Case {
  var rows = List.filled_by(2 + rng.below(3), _ => random_row(edit rng))
  edit string = rows[rng.below(rows.size)]
  string.shape = pick(edit rng, [Shape.quoted, Shape.multiline])
  code = random_embedding(edit rng)
  if rng.below(3) == 0 {
    string.escapes.insert(rng.below(string.escapes.size + 1), code.open)
  }

  string.embedding = code
  Case { rows, text: nested_text(edit rng, rows, depth: 2) }
}

test "every call agrees with the model on strings with code in them" (seed: u64) {
  check_cases(seed, with_comments: 10, interpolated_case)
}

fn slash_case(edit rng: random.Rng) -> Case {
  base = Row { ..random_row(edit rng), place: :anywhere }
  embedding = Embedding { open: pick(edit rng, ["$(", "$x", "."]), close: ")", bracket: "(" }
  rows: List<Row> = [
    Row { ..base, shape: :regex, open: "/" },
    Row { ..base, shape: :block, open: "/*", close: "." },
    Row { ..base, shape: :multiline, open: "'", close: "'", embedding },
    random_row(edit rng),
  ]

  pieces = near_slashes + words + [" ", "\n", "/", "/", "/*.", "/*.", "''"]
  code = List.filled_by(rng.below(12), _ => pick(edit rng, pieces)).join("")
  Case { rows, text: pick(edit rng, [code, "'{embedding.open}{code})'/"]) + "/*." }
}

test "every call agrees with the model on what a slash begins" (seed: u64) {
  check_cases(seed, with_comments: 20, slash_case)
}

// Runs of emptied lines, and all that trimming has to keep apart, are rare in the texts above.
fn short_lines_case(edit rng: random.Rng) -> Case {
  base = Row { ..random_row(edit rng), place: :anywhere }
  rows: List<Row> = [
    Row { ..base, shape: :line, open: "#" },
    Row { ..base, shape: :block, open: "<", close: ">" },
    Row { ..base, shape: :multiline, open: "'", close: pick(edit rng, ["'", " ", "\n", "\r"]) },
    Row { ..base, shape: :escape, open: "^" },
  ]

  pieces: List<Text> = ["#", "<>", "<>", "<\n>", " ", " ", "\t", "x", "'", "^", `\`]
  var text = ""
  for _ in 0..rng.below(8) {
    for _ in 0..rng.below(4) { text.add(pick(edit rng, pieces)) }
    text.add(pick(edit rng, ["\n", "\r", "\r\n", ""]))
  }

  Case { rows, text }
}

test "every call agrees with the model on texts of many short lines" (seed: u64) {
  check_cases(seed, with_comments: 20, short_lines_case)
}
