// Takes the decorative stars off a comment. They're told from wording by where they stand, so one
// that's wording may still be taken, such as a bullet on the first later line. NOTES.md has the
// rules, and README.md the limits.
//
//   /*********   A row is a line of stars.
//    * Title *   A box is the lines under a row, if each has a star on both sides.
//    *********
//    * More.     A column is the stars that begin the later lines.
//    */

import ./whitespace { line_breaks, spaces_and_tabs }

const star = ascii_set("*")
const decoration = ascii_set("* \t\u{c}")

// A box's row may stop short of its sides, or overhang them, by a character at each end.
const row_slack = 2

// Returns the body's lines, joined by LF, without decorative stars, shared indentation, trailing
// whitespace, or blank lines at either end.
pub fn undecorated(opener: Str, body: Str, closer: Str) -> Text {
  if body.bytes.find_in(line_breaks) is none { return one_line(opener, body, closer) }

  with_line_feeds = body.replace("\r\n", "\n").replace("\r", "\n")
  var lines = with_line_feeds.split('\n').list()
  [first, .., last] = lines else panic("the body has a line break")
  lines[lines.size - 1] = without_closer_stars(last, closer)

  // The first line begins at the opener, so it has no column or margin like the later ones.
  _ = lines.remove(0)

  // The first later line with wording decides, so that a list further down keeps its bullets.
  if lines.first_where(has_wording) is some(line) and begins_column(line, last, closer) {
    lines = without_right_sides(lines, top_row_width(opener, first)).map(without_column)
  }

  lines = lines.map(wording_or_empty)
  margin = shared_indentation(lines)
  top = wording_or_empty(without_opener_stars(opener, first)).trim_start()
  all = [top] + lines.map(line => line.trim_prefix(margin))
  all.join("\n").trim_chars("\n")
}

fn one_line(opener: Str, body: Str, closer: Str) -> Str {
  if is_star_operator(body, closer) { return body.trim() }

  line = wording_or_empty(body).trim_start()
  if is_title(line) { return line.trim_chars(star).trim() }
  wording_or_empty(without_closer_stars(without_opener_stars(opener, body), closer)).trim_start()
}

// Whether all that a comment says is `*` or `**`, which touches neither delimiter.
fn is_star_operator(body: Str, closer: Str) -> Bool {
  body.trim() is "*" | "**"
    and not body.starts_with("*")
    and (closer.is_empty() or not body.ends_with("*"))
}

// Whether a line looks like `** Title **`.
fn is_title(line: Str) -> Bool {
  inner = line.trim_chars(star)
  line.starts_with("**")
    and line.ends_with("**")
    and inner.starts_with(" ")
    and inner.ends_with(" ")
}

// Drops the stars that only lengthen the opener, as in `/**a` and `//* a`, but not `//*p`.
fn without_opener_stars(opener: Str, line: Str) -> Str {
  after = line.trim_start_chars(star)
  stands_apart = after.is_empty() or after[0].is_space()
  if opener.ends_with("*") or stands_apart { after } else { line }
}

// Drops the stars that only lengthen the closer, as in `a**/`.
fn without_closer_stars(line: Str, closer: Str) -> Str {
  if closer.starts_with("*") { line.trim_end_chars(star) } else { line }
}

fn has_wording(line: Str) -> Bool { not line.trim_chars(decoration).is_empty() }

// Empties a line that's only stars and whitespace, and trims the end of any other.
fn wording_or_empty(line: Str) -> Str {
  if has_wording(line) { line.trim_end() } else { "" }
}

// A star that touches the wording may be part of it, as in `*out`. So then it's only a column's if
// the comment's last line has one below it.
fn begins_column(line: Str, last_line: Str, closer: Str) -> Bool {
  rest = line.trim_start()
  if not rest.starts_with("*") { return false }

  touches_wording = rest.trim_start_chars(star).get(0) is some(next) and not next.is_space()
  not touches_wording or ends_column(last_line, closer, margin: line[..line.size - rest.size])
}

// Whether the last line has no wording, and begins with this margin and a star, which may be the
// closer's.
fn ends_column(last_line: Str, closer: Str, margin: Str) -> Bool {
  column = "{margin}*"

  // A closer that begins with a line break is a last line of its own.
  if closer.bytes.find_in(line_breaks) == 0 {
    return closer.trim_start_chars(line_breaks).starts_with(column)
  }

  not has_wording(last_line) and (last_line + closer).starts_with(column)
}

fn without_column(line: Str) -> Str {
  if line.trim_start().starts_with("*") { line.trim_start().trim_start_chars(star) } else { line }
}

// How wide a line is, if it's a row. A box's blank line, with just its two sides, isn't one.
fn row_width(line: Str) -> Size? {
  if has_wording(line) or not (line.contains("***") or line.contains("* * *")) { return none }
  line.trim().size
}

// The star that an opener ends with is part of a row on the first line.
fn top_row_width(opener: Str, first_line: Str) -> Size? {
  if opener.ends_with("*") { row_width("*{first_line}") } else { row_width(first_line) }
}

// Each row may be the top of a box, which runs to the next row or the comment's end.
fn without_right_sides(lines: [Str], top_width: Size?) -> List<Str> {
  var out = List<Str>(), section = List<Str>(), width = top_width
  for line in lines {
    section.push(line)
    if row_width(line) is some(next_width) {
      out.append(unboxed(section, width))
      section.clear()
      width = next_width
    }
  }

  out.append(unboxed(section, width))
  out
}

fn unboxed(lines: [Str], top_width: Size?) -> List<Str> {
  has_side = top_width is some(width) and is_box(lines, width)
  lines.map(line => if has_side { line.trim_end().trim_end_chars(star) } else { line })
}

// Every line of a box is between stars, and at least one shows that its last star isn't wording.
fn is_box(lines: [Str], top_width: Size) -> Bool {
  worded = lines.filter(has_wording).map(line => line.trim())
  worded.all(line => line.starts_with("*") and line.ends_with("*"))
    and worded.any(line => shows_right_side(line, top_width, is_alone: worded.size == 1))
}

// Whether the star that ends this line looks like a box's side.
fn shows_right_side(line: Str, top_width: Size, is_alone: Bool) -> Bool {
  inside = line.trim_chars(star)

  // A tab or several spaces are only there to line the star up with others.
  if inside.ends_with("  ") or inside.ends_with("\t") or inside.ends_with("\t ") { return true }

  // A box is spaced alike on both sides, which `* char*` isn't.
  if inside.starts_with(" ") and not inside.ends_with(" ") { return false }

  // `* returns char *` still passes, so a lone line also has to be about as wide as its row.
  not is_alone or (line.char_count() - top_width).abs() <= row_slack
}

fn shared_indentation(lines: [Str]) -> Text {
  var margin: Str? = none
  for line in lines {
    if line.is_empty() { continue }
    own = line[..line.bytes.skip(0, spaces_and_tabs)]
    margin = if margin is some(so_far) { so_far.common_prefix(own) } else { own }
  }

  margin else ""
}
