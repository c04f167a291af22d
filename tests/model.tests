// A slow, plain scanner, written from README.md's words. It works on characters, has its own kind
// of table, and calls nothing of the package's.

pub type Shape =
  | line
  | block
  | nested
  | quoted
  | multiline
  | character
  | apostrophe
  | digit_separator
  | escape
  | regex
  | tagged_comment
  | tagged_string

pub type Place = anywhere | word_start | after_space | line_start | first_column

// A tag is a run of `tag_chars`, and has `open_end` after it in the opener and `close_end` after it
// in the closer. A shape ignores the options that its kind of rule doesn't take.
pub data Row {
  shape: Shape,
  open: Text,
  close: Text,
  escapes: List<Text>,
  place: Place,
  tag_chars: Text,
  open_end: Text,
  close_end: Text,
  ends_at_lone_cr: Bool,
  is_spliced: Bool,
  embedding: Embedding?,
  keywords: List<Text>,
}

// The delimiters of code in a string.
pub data Embedding { open: Text, close: Text, bracket: Text }

// These count characters.
pub data Span {
  is_comment: Bool,
  is_block: Bool,
  is_spliced: Bool,
  start: Int,
  end: Int,
  opens_code: Bool,
}

pub data NeverEnds { is_comment: Bool, start: Int, opener: Text }

pub fn spans(rows: [Row], text: [Char]) -> List<Span> fails NeverEnds {
  var found = List<Span>()
  _ = read_code(rows, text, mark_size(text), inside: none, edit found)
  found
}

// Reads as far as the closer of the interpolation or the bracket that this code is inside. Returns
// where that begins, or none at the end of the text.
fn read_code(
  rows: [Row],
  text: [Char],
  from: Int,
  inside: Embedding?,
  edit found: List<Span>,
) -> Int? fails NeverEnds {
  var at = from
  while at < text.size {
    opening = row_at(rows, text, at, found)
    if inside is some(code)
        and sees(text, at, code.close)
        and (opening?.open.size else 0) <= code.close.size {
      return at
    }

    if opening is some(row) {
      at = read_row(rows, row, text, at, edit found)
    } else if inside is some(code) and sees(text, at, code.bracket) {
      closer = try read_code(rows, text, at + code.bracket.char_count(), inside, edit found)
      at = closer + code.close.char_count()
    } else {
      at += 1
    }
  }

  none
}

fn row_at(rows: [Row], text: [Char], at: Int, found: [Span]) -> Row? {
  follows_span = found.last()?.end == at
  code_start = found.last()?.end else mark_size(text)
  candidates = rows.filter(
    row => is_placed(row.place, text, at, follows_span) and opens(row, text, code_start, at)
  )

  candidates.filter(row => row.shape is not :regex).sorted_by(row => -row.open.size).first()
    else candidates.first_where(row => not is_division(row, text, at, found))
}

// Rewrites all that's before the slash, with spaces for comments and brackets for literals.
fn is_division(row: Row, text: [Char], slash: Int, found: [Span]) -> Bool {
  var plain = ""
  for at in mark_size(text)..slash {
    plain.push_char(match found.first_where(span => span.start <= at < span.end) {
      some(span) => if span.is_comment { ' ' } else if span.opens_code { '(' } else { ')' }
      none => text[at]
    })
  }

  before = plain.trim_end()
  chars = before.char_list()
  word =
    Text.from_chars(chars[(chars.find_last_where(c => not is_word(c) and c != '$') else -1) + 1..])
  if word.is_empty() {
    return [")", "]", ".", "++", "--"].any(mark => before.ends_with(mark))
  }

  not row.keywords.has(word) or before.ends_with("." + word) or before.ends_with(".#" + word)
}

// Reads a whole comment or literal, with any code that's in it, and returns where it ends.
fn read_row(rows: [Row], row: Row, text: [Char], at: Int, edit found: List<Span>) -> Int
    fails NeverEnds {
  is_comment = row.shape is :line | :block | :nested | :tagged_comment
  is_block = is_comment and row.shape is not :line
  var start = at, after = delimiter_end(row, text, at, row.open) else panic("the row opens here")
  problem = NeverEnds { is_comment, start, opener: opener_at(row, text, at, after) }
  loop {
    (end, opens_code) = end_of(row, text, after) else fail problem
    found.push(Span {
      is_comment,
      is_block,
      is_spliced: is_spliced_comment(row),
      start,
      end,
      opens_code,
    })

    if not opens_code { return end }

    code = row.embedding else panic("the row opened it")
    start = read_code(rows, text, end, inside: code, edit found) else fail problem
    after = start + code.close.char_count()
  }
}

fn sees(text: [Char], at: Int, word: Str) -> Bool {
  at <= text.size and text[at..].starts_with(word.char_list())
}

fn is_break(c: Char) -> Bool { c == '\n' or c == '\r' }

// Whether this character is part of a backslash and a line break.
pub fn is_in_splice(text: [Char], at: Int) -> Bool {
  ["\\\n", "\\\r", "\\\r\n"].any(splice => {
    [0, 1, 2].any(back => back < splice.size and back <= at and sees(text, at - back, splice))
  })
}

// The places of the characters from here on that aren't in a splice.
fn unspliced(text: [Char], from: Int) -> List<Int> {
  List.filled_by(text.size - from, i => from + i).filter(at => not is_in_splice(text, at))
}

fn is_spliced_comment(row: Row) -> Bool { row.is_spliced and row.shape is :line | :block | :nested }

fn is_spliced_string(row: Row) -> Bool {
  row.is_spliced and row.shape is :quoted | :multiline | :apostrophe
}

fn delimiter_end(row: Row, text: [Char], at: Int, word: Str) -> Int? {
  if not is_spliced_comment(row) {
    return if sees(text, at, word) { at + word.char_count() } else { none }
  }

  places = copy unspliced(text, at).first_items(word.char_count())
  if places.first() != at or places.map(i => text[i]) != word.char_list() { return none }
  places[places.size - 1] + 1
}

fn is_ascii_word(c: Char) -> Bool { c is 'a'..='z' | 'A'..='Z' | '0'..='9' | '_' }
fn is_word(c: Char) -> Bool { is_ascii_word(c) or Int(c) > 127 }

pub fn is_space(c: Char) -> Bool { c is ' ' | '\t' | '\n' | '\r' | '\u{c}' }

// Only the text's first character can be a byte order mark.
pub fn mark_size(text: [Char]) -> Int {
  if sees(text, 0, "\u{feff}") { 1 } else { 0 }
}

fn is_placed(place: Place, text: [Char], at: Int, follows_span: Bool) -> Bool {
  line = text[(text[..at].find_last_where(is_break) else mark_size(text) - 1) + 1..at]
  before = line.last() else return true
  match place {
    :anywhere => true
    :word_start => follows_span or not is_word(before)
    :after_space => not follows_span and is_space(before)
    :line_start => line.all(c => c == ' ' or c == '\t')
    :first_column => false
  }
}

fn tag_at(row: Row, text: [Char], at: Int) -> Text {
  if at == text.size or not row.tag_chars.char_list().has(text[at]) { return "" }
  "{text[at]}" + tag_at(row, text, at + 1)
}

fn opener_at(row: Row, text: [Char], at: Int, after: Int) -> Text {
  if row.shape is not :tagged_comment | :tagged_string { return Text.from_chars(text[at..after]) }
  row.open + tag_at(row, text, after) + row.open_end
}

fn width_at(text: [Char], at: Int) -> Int {
  if sees(text, at, "\r\n") { 2 } else if at < text.size { 1 } else { 0 }
}

// Where the name or the number that goes on here ends.
fn token_end(row: Row, text: [Char], at: Int, is_number: Bool) -> Int {
  c = text.get(at) else return at
  is_separator =
    c == '\'' and not is_in_splice(text, at - 1) and text.get(at + 1).map(is_ascii_word) == true
  goes_on = is_word(c)
    or (row.is_spliced and is_in_splice(text, at))
    or (is_number and (c == '.' or is_separator))
  if goes_on { token_end(row, text, at + 1, is_number) } else { at }
}

// Reads the code a token at a time, until it has passed the quote.
fn is_in_number(row: Row, text: [Char], at: Int, quote: Int) -> Bool {
  if at >= quote { return false }
  end = if is_word(text[at]) { token_end(row, text, at, text[at].is_digit()) } else { at + 1 }
  end > quote or is_in_number(row, text, end, quote)
}

fn opens(row: Row, text: [Char], code_start: Int, at: Int) -> Bool {
  after = delimiter_end(row, text, at, row.open) else return false
  if row.shape is :apostrophe { return at > mark_size(text) and is_word(text[at - 1]) }
  if row.shape is :digit_separator { return is_in_number(row, text, code_start, quote: at) }
  if row.shape is :tagged_comment | :tagged_string {
    return sees(text, after, tag_at(row, text, after) + row.open_end)
  }

  row.shape is not :character
    or row.escapes.any(escape => sees(text, after, escape))
    or (sees(text, after + 1, row.open) and not is_break(text[after]))
}

// Also says whether it ends with an interpolation's opener.
fn end_of(row: Row, text: [Char], at: Int) -> (Int, Bool)? {
  end = try match row.shape {
    :line => line_end(row, text, at)
    :block | :nested => block_end(row, text, at)
    :quoted | :multiline => return string_end(row, text, at)
    :apostrophe => string_end(row, text, at)?.0 else at
    :digit_separator => token_end(row, text, at, is_number: true)
    :regex => regex_end(text, at, is_in_class: false)
    :escape => at + width_at(text, at)
    :character => if row.escapes.any(escape => sees(text, at, escape)) {
      string_end(Row { ..row, close: row.open }, text, at)?.0
    } else {
      at + 1 + row.open.char_count()
    }
    :tagged_comment | :tagged_string => {
      tag = tag_at(row, text, at)
      body = at + tag.size + row.open_end.char_count()
      block_end(Row { ..row, close: row.close + tag + row.close_end }, text, body)
    }
  }

  (end, false)
}

// A line comment's first escape is its continuation.
fn line_end(row: Row, text: [Char], at: Int) -> Int {
  breaks: List<Text> = ["\n", if row.ends_at_lone_cr { "\r" } else { "\r\n" }]
  if at == text.size or breaks.any(each => sees(text, at, each)) { return at }
  if row.escapes.first() is some(mark) and breaks.any(each => sees(text, at, mark + each)) {
    line_break = at + mark.char_count()
    return line_end(row, text, line_break + width_at(text, line_break))
  }

  line_end(row, text, at + 1)
}

fn block_end(row: Row, text: [Char], at: Int) -> Int? {
  if at == text.size { return none }
  if delimiter_end(row, text, at, row.close) is some(end) { return end }
  if row.shape is :nested and delimiter_end(row, text, at, row.open) is some(inside) {
    return block_end(row, text, try block_end(row, text, inside))
  }

  block_end(row, text, at + 1)
}

fn string_end(row: Row, text: [Char], at: Int) -> (Int, Bool)? {
  if at == text.size { return none }
  if is_spliced_string(row) and is_in_splice(text, at) { return string_end(row, text, at + 1) }
  if row.escapes.has(row.close) and sees(text, at, row.close + row.close) {
    return string_end(row, text, at + 2 * row.close.char_count())
  }

  if sees(text, at, row.close) { return (at + row.close.char_count(), false) }
  if row.shape is :quoted | :multiline
      and row.embedding is some(code)
      and sees(text, at, code.open) {
    if row.escapes.has(code.open) and sees(text, at, code.open + code.open) {
      return string_end(row, text, at + 2 * code.open.char_count())
    }

    return (at + code.open.char_count(), true)
  }

  if row.escapes.first_where(each => sees(text, at, each)) is some(escape) {
    var hidden = at + escape.char_count()
    if is_spliced_string(row) { hidden = unspliced(text, hidden).first() else text.size }
    return string_end(row, text, hidden + width_at(text, hidden))
  }

  if is_break(text[at]) and row.shape is not :multiline { return none }
  string_end(row, text, at + 1)
}

fn regex_end(text: [Char], at: Int, is_in_class: Bool) -> Int? {
  c = try text.get(at)
  if is_break(c) or (c == '\\' and is_break(try text.get(at + 1))) { return none }
  if c == '\\' { return regex_end(text, at + 2, is_in_class) }
  if is_in_class { return regex_end(text, at + 1, is_in_class: c != ']') }
  if c == '/' { at + 1 } else { regex_end(text, at + 1, is_in_class: c == '[') }
}

// The line and column of a character.
pub fn place_of(text: [Char], at: Int) -> (Int, Int) {
  // A comment may end between a CR and its LF, and then the line hasn't ended yet.
  if at > 0 and sees(text, at - 1, "\r\n") {
    (line, column) = place_of(text, at - 1)
    return (line, column + 1)
  }

  lines = Text.from_chars(text[mark_size(text)..at])
    .replace("\r\n", "\n")
    .replace("\r", "\n")
    .split_text("\n")
    .map(line => line.char_count())
  (lines.size, lines[lines.size - 1] + 1)
}

// The text without the spans that go, and with a space wherever one of them kept two things apart.
pub fn deleted(text: [Char], spans: [Span], going: [Span]) -> Text {
  var out = Text.from_chars(text[..mark_size(text)]), follows_token = false
  for at in mark_size(text)..text.size {
    if covers(going, at) { continue }
    if covers(going, at - 1) and would_join(out, follows_token, text[at]) { out.add(" ") }
    out.push_char(text[at])
    follows_token = covers(spans, at) or not is_space(text[at])
  }

  out
}

fn covers(spans: [Span], at: Int) -> Bool { spans.any(span => span.start <= at < span.end) }

fn would_join(before: Str, follows_token: Bool, next: Char) -> Bool {
  if before.ends_with(`\`) or (before.ends_with("\r") and next == '\n') { return true }
  is_spliced = ["\n", "\r\n", "\r"].any(line_break => before.ends_with(`\` + line_break))
  (follows_token or is_spliced) and not is_space(next)
}

// A line of what deleting leaves. `kept` counts its characters up to the last that's in a literal
// or a kept comment, and may take in the line break.
data Line { body: Text = "", line_break: Text = "", has_cut: Bool = false, kept: Int = 0 }

fn lines_left(text: [Char], spans: [Span], going: [Span]) -> List<Line> {
  left = deleted(text, spans, going).char_list()
  var cuts = Set<Int>(), kept = Set<Int>()
  for span in spans {
    end = deleted(text[..span.end], spans, going).char_count()
    if going.has(span) {
      cuts.add(end)
    } else {
      for at in end - (span.end - span.start)..end { kept.add(at) }
    }
  }

  var lines: List<Line> = [Line {}]
  for at in mark_size(text)..=left.size {
    edit line = lines[lines.size - 1]
    if cuts.has(at) { line.has_cut = true }
    c = left.get(at) else break
    if is_break(c) { line.line_break.push_char(c) } else { line.body.push_char(c) }
    if kept.has(at) { line.kept = line.body.char_count() + line.line_break.size }
    if is_break(c) and not sees(left, at, "\r\n") { lines.push(Line {}) }
  }

  lines
}

fn is_blank(body: Str) -> Bool { body.char_list().all(c => c is ' ' | '\t') }

fn is_emptied(line: Line) -> Bool { line.has_cut and line.kept == 0 and is_blank(line.body) }

// Whether an emptied line is needed between these two.
fn need_a_line(before: Line, after: Line) -> Bool {
  runs_on =
    before.body.ends_with(`\`) or before.kept == before.body.char_count() + before.line_break.size
  would_merge = before.line_break == "\r" and after.body + after.line_break == "\n"
  not is_emptied(after) and (would_merge or (runs_on and not is_blank(after.body)))
}

fn trimmed_body(line: Line) -> Text {
  var body = line.body.char_list()
  while line.has_cut and body.size > line.kept and body.last() is some(' ' | '\t') {
    if body.get(body.size - 2) == '\\' and line.line_break != "" { break }
    _ = body.pop()
  }

  Text.from_chars(body)
}

// What deleting leaves when it trims.
pub fn trimmed(text: [Char], spans: [Span], going: [Span]) -> Text {
  lines = lines_left(text, spans, going)
  var out = Text.from_chars(text[..mark_size(text)])
  for index, line in lines {
    if is_emptied(line) {
      before = lines[..index].last_where(each => not is_emptied(each)) else continue
      after = lines.get(index + 1) else continue
      is_last = after.line_break == "" and (is_emptied(after) or after.body == "")
      would_end_in_splice = is_last and before.body.ends_with(`\`)
      if not need_a_line(before, after) and not would_end_in_splice { continue }
    }

    written = trimmed_body(line) + line.line_break
    out.add(if out.ends_with("\r") and written == "\n" { " \n" } else { written })
  }

  out
}

// The lines from which no comment was deleted, each with its line break.
pub fn untouched_lines(text: [Char], spans: [Span], going: [Span]) -> List<Text> {
  lines_left(text, spans, going)
    .filter(line => not line.has_cut)
    .map(line => line.body + line.line_break)
}
