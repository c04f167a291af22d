// Tries random tables on random texts, against the model.

import random
import uncomment { Delimiter, Placement, Rule, Syntax, Tag }
import ./model { NeverEnds, Place, Row, Shape, Span }

// There are few delimiters, and they overlap, so that they often collide.
const delimiters: List<Text> = ["/", "//", "/*", "*/", "*", "'", "''", `\`, "é", "=", "]", "a"]

const fillers: List<Text> = [
  " ", " ", "\t", "\n", "\r", "\r\n", "x", "!", "😀", "[", "=[", "]", "=]",
]

fn pick<T: Copy>(edit rng: random.Rng, choices: [T]) -> T { choices[rng.below(choices.size)] }

fn random_row(edit rng: random.Rng) -> Row {
  Row {
    shape: pick(edit rng, Shape.all),
    open: pick(edit rng, delimiters),
    close: pick(edit rng, delimiters),
    escapes: List.filled_by(rng.below(3), _ => pick(edit rng, delimiters)),
    place: if rng.below(2) == 0 { :anywhere } else { pick(edit rng, Place.all) },
  }
}

fn random_text(edit rng: random.Rng, rows: [Row]) -> Text {
  own = rows.flat_map(row => [row.open, row.close, row.close] + row.escapes)
  var text = ""
  for _ in 0..rng.below(24) {
    text.add(if rng.below(2) == 0 { pick(edit rng, own) } else { pick(edit rng, fillers) })
  }

  text
}

fn rule_for(row: Row) -> Rule {
  tag = Tag { chars: ascii_set("="), open_end: "[", close: row.close, close_end: "]" }
  escapes = row.escapes.map(escape => Delimiter(escape))
  rule = match row.shape {
    :line => if row.escapes.first() is some(mark) {
      Rule.line_comment(row.open, mark)
    } else {
      Rule.line_comment(row.open)
    }
    :block | :nested => Rule.block_comment(row.open, row.close, nests: row.shape is :nested)
    :quoted | :multiline =>
      Rule.string(row.open, row.close, escapes, is_multiline: row.shape is :multiline)
    :character => Rule.character(row.open, escapes)
    :escape => Rule.escape(row.open)
    :tagged_comment => Rule.tagged_comment(row.open, tag)
    :tagged_string => Rule.tagged_string(row.open, tag)
  }

  rule.only(Placement.from_name(row.place.name) else panic("the names match"))
}

fn source_of(chars: [Char], span: Span) -> Text { Text.from_chars(chars[span.start..span.end]) }

fn check_unclosed(syntax: Syntax, text: Str, expected: NeverEnds) {
  expect syntax.blank(text) fails
  expect syntax.delete(text) fails
  _ = syntax.extract(text) catch e {
    expect (e.construct is :comment) == expected.is_comment
    expect (e.position.line, e.position.column) == model.place_of(text.char_list(), expected.start)
    expect text[..e.position.offset].char_count() == expected.start
    return
  }

  panic("it should have been unclosed")
}

fn check_extracted(syntax: Syntax, text: Str, comments: [Span]) {
  chars = text.char_list()
  found = syntax.extract(text)
  expect found.map(comment => comment.source) == comments.map(span => source_of(chars, span))
  for index, comment in found {
    expect (comment.start.line, comment.start.column)
      == model.place_of(chars, comments[index].start)
    expect (comment.end.line, comment.end.column) == model.place_of(chars, comments[index].end)
  }
}

fn check_removed(syntax: Syntax, text: Str, comments: [Span]) {
  chars = text.char_list()
  var blanked = copy chars, pieces = List<Text>(), at = 0
  for span in comments.filter(each => not source_of(chars, each).contains("!")) {
    for i in span.start..span.end {
      if chars[i] is not '\n' | '\r' | '\t' { blanked[i] = ' ' }
    }

    pieces.push(Text.from_chars(chars[at..span.start]))
    at = span.end
  }

  pieces.push(Text.from_chars(chars[at..]))
  expect syntax.blank(text, keep: ["!"]) == Text.from_chars(blanked)

  // The same words are left, and nothing but spaces was added.
  deleted = syntax.delete(text, keep: ["!"])
  expect deleted.words().list() == Text.from_chars(blanked).words().list()
  expect deleted.replace(" ", "") == pieces.join("").replace(" ", "")
  expect pieces.all(piece => deleted.contains(piece))
}

test "every call agrees with the model" (seed: u64) {
  var rng = random.new(seed), with_comments = 0

  // Many random texts are unclosed or have no comment, so go on until enough have had one.
  while with_comments < 50 {
    rows = List.filled_by(1 + rng.below(5), _ => random_row(edit rng))
    syntax = Syntax(rows.map(rule_for))
    text = random_text(edit rng, rows)
    spans = model.spans(rows, text.char_list()) catch e {
      check_unclosed(syntax, text, e)
      continue
    }

    comments = spans.filter(span => span.is_comment)
    check_extracted(syntax, text, comments)
    check_removed(syntax, text, comments)
    if not comments.is_empty() { with_comments += 1 }
  }
}
