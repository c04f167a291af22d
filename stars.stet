// Takes the decoration off a comment. A star that may be part of what it says, such as a bullet or
// the one in `char *`, is left alone.

import ./whitespace { line_breaks, spaces_and_tabs }

const star = ascii_set("*")
const decoration = ascii_set("* \t\u{c}")

// Returns the body's lines, joined by LF, without decorative stars, shared indentation, trailing
// whitespace, or blank lines at either end.
pub fn undecorated(opener: Str, body: Str, closer: Str) -> Text {
  if body.bytes.find_in(line_breaks) is none { return one_line(opener, body, closer) }

  inner = without_delimiter_stars(opener, body, closer).replace("\r\n", "\n").replace("\r", "\n")
  (first, rest) = inner.cut('\n')
  var lines = (rest else panic("only stars were trimmed")).split('\n').list()

  // The first line of text decides, so that a list further down keeps its bullets.
  if lines.first_where(has_text) is some(line) and begins_column(line, body, closer) {
    top_width = row_width(top_row(opener, body))
    lines = without_right_sides(lines, top_width).map(without_left_side)
  }

  lines = lines.map(without_rule)
  margin = shared_indentation(lines)
  all = [without_rule(first).trim_start()] + lines.map(line => line.trim_prefix(margin))
  all.join("\n").trim_chars("\n")
}

fn one_line(opener: Str, body: Str, closer: Str) -> Str {
  if is_star_operator(body, closer) { return body.trim() }

  line = without_rule(body).trim_start()
  if is_title(line) { return line.trim_chars(star).trim() }
  without_rule(without_delimiter_stars(opener, body, closer)).trim_start()
}

// Whether all that a comment says is `*` or `**`, which touches neither delimiter.
fn is_star_operator(body: Str, closer: Str) -> Bool {
  body.trim() is "*" | "**"
    and not body.starts_with("*")
    and (closer.is_empty() or not body.ends_with("*"))
}

// Whether a line looks like `** Title **`.
fn is_title(line: Str) -> Bool {
  inner = line.trim_chars(star)
  line.starts_with("**")
    and line.ends_with("**")
    and inner.starts_with(" ")
    and inner.ends_with(" ")
}

// Drops the stars that only lengthen a delimiter, as in `/** … **/` and `//* …`.
fn without_delimiter_stars(opener: Str, body: Str, closer: Str) -> Str {
  after = body.trim_start_chars(star)
  stands_apart = after.is_empty() or after[0].is_space()
  rest = if opener.ends_with("*") or stands_apart { after } else { body }
  if closer.starts_with("*") { rest.trim_end_chars(star) } else { rest }
}

fn has_text(line: Str) -> Bool { not line.trim_chars(decoration).is_empty() }

// A star that touches the text may be part of it, as in `*out`. So then it's only a column's if the
// comment's last line has one below it, and no wording.
fn begins_column(line: Str, body: Str, closer: Str) -> Bool {
  rest = line.trim_start()
  if not rest.starts_with("*") { return false }

  touches_text = rest.trim_start_chars(star).get(0) is some(next) and not next.is_space()
  margin = line[..line.size - rest.size]
  not touches_text or (bottom_row(body, closer) is some(row) and row.starts_with("{margin}*"))
}

// The comment's last line, with its closer, if it has no wording.
fn bottom_row(body: Str, closer: Str) -> Text? {
  if closer.bytes.find_in(line_breaks) == 0 { return closer.trim_start_chars(line_breaks) }
  tail = body.cut_last('\n').1 else body
  line = tail.cut_last('\r').1 else tail
  if has_text(line) { none } else { line + closer }
}

// Empties a line that's only a row of stars, and trims the end of any other.
fn without_rule(line: Str) -> Str {
  if has_text(line) { line.trim_end() } else { "" }
}

fn without_left_side(line: Str) -> Str {
  if line.trim_start().starts_with("*") { line.trim_start().trim_start_chars(star) } else { line }
}

// The comment's first line, with the star that its opener adds to a row of them.
fn top_row(opener: Str, body: Str) -> Text {
  line = body.cut('\n').0.cut('\r').0
  if opener.ends_with("*") { "*{line}" } else { line }
}

// Each row of stars may be the top of a box, which runs to the next such row or the comment's end.
fn without_right_sides(lines: [Str], top_width: Size?) -> List<Str> {
  var out = List<Str>(), section = List<Str>(), width = top_width
  for line in lines {
    section.push(line)
    if row_width(line) is some(next_width) {
      out.append(unboxed(section, width))
      section.clear()
      width = next_width
    }
  }

  out.append(unboxed(section, width))
  out
}

// How wide a line is, if it's a row of stars. A box's blank line, with just its two sides, isn't.
fn row_width(line: Str) -> Size? {
  if has_text(line) or not (line.contains("***") or line.contains("* * *")) { return none }
  line.trim().size
}

fn unboxed(lines: [Str], top_width: Size?) -> List<Str> {
  has_side = top_width is some(width) and is_box(lines, width)
  lines.map(line => if has_side { line.trim_end().trim_end_chars(star) } else { line })
}

// Every line of a box is between stars, and at least one shows that its last star isn't wording.
fn is_box(lines: [Str], top_width: Size) -> Bool {
  rows = lines.filter(has_text).map(line => line.trim())
  rows.all(row => row.starts_with("*") and row.ends_with("*")) and rows.any(row => {
    inside = row.trim_chars(star)
    is_padded = inside.ends_with("  ") or inside.ends_with("\t") or inside.ends_with("\t ")
    is_even = inside.ends_with(" ") or not inside.starts_with(" ")
    fits_top = (row.char_count() - top_width).abs() <= 2
    is_padded or (is_even and (rows.size > 1 or fits_top))
  })
}

fn shared_indentation(lines: [Str]) -> Text {
  var margin: Str? = none
  for line in lines {
    if line.is_empty() { continue }
    own = line[..line.bytes.skip(0, spaces_and_tabs)]
    margin = if margin is some(so_far) { so_far.common_prefix(own) } else { own }
  }

  margin else ""
}
