// Takes the decoration off a comment. A star that may be part of what it says, such as a bullet or
// the one in `char *`, is left alone.

const star = ascii_set("*")
const indentation = ascii_set(" \t")
const decoration = ascii_set("* \t\u{c}")

// Returns the body's lines, joined by LF, without decorative stars, shared indentation, trailing
// whitespace, or blank lines at either end.
pub fn undecorated(opener: Str, body: Str, closer: Str) -> Text {
  if body.bytes.find_in(ascii_set("\r\n")) is none { return one_line(opener, body, closer) }

  inner = without_delimiter_stars(opener, body, closer).replace("\r\n", "\n").replace("\r", "\n")
  (first, rest) = inner.cut('\n')
  var lines = (rest else panic("only stars were trimmed")).split('\n').map(without_rule)

  // The first line of text decides, so that a list further down keeps its bullets.
  if lines.first_where(has_text) is some(line) and line.trim_start().starts_with("*") {
    is_box = body.starts_with("**")
      and not has_text(first)
      and lines.all(each => each.is_empty() or each.ends_with("*"))

    lines = lines.map(each => without_margins(each, is_box))
  }

  margin = shared_indentation(lines)
  all = [without_rule(first).trim_start()] + lines.map(line => line.trim_prefix(margin))
  all.join("\n").trim_chars("\n")
}

fn one_line(opener: Str, body: Str, closer: Str) -> Str {
  line = without_rule(body).trim_start()
  if is_title(line) { return line.trim_chars(star).trim() }
  without_rule(without_delimiter_stars(opener, body, closer)).trim_start()
}

// Whether a line looks like `** Title **`.
fn is_title(line: Str) -> Bool {
  inner = line.trim_chars(star)
  line.starts_with("**")
    and line.ends_with("**")
    and inner.starts_with(" ")
    and inner.ends_with(" ")
}

// Drops the stars that only lengthen a delimiter, as in `/** … **/` and `//* …`.
fn without_delimiter_stars(opener: Str, body: Str, closer: Str) -> Str {
  after = body.trim_start_chars(star)
  stands_apart = after.is_empty() or after[0].is_space()
  rest = if opener.ends_with("*") or stands_apart { after } else { body }
  if closer.starts_with("*") { rest.trim_end_chars(star) } else { rest }
}

fn has_text(line: Str) -> Bool { not line.trim_chars(decoration).is_empty() }

// Empties a line that's only a row of stars, and trims the end of any other.
fn without_rule(line: Str) -> Str {
  if has_text(line) { line.trim_end() } else { "" }
}

// Drops the stars down a comment's left side, and down its right side if it's a box.
fn without_margins(line: Str, is_box: Bool) -> Str {
  left = if line.trim_start().starts_with("*") {
    line.trim_start().trim_start_chars(star)
  } else {
    line
  }

  if is_box { left.trim_end_chars(star).trim_end() } else { left }
}

fn shared_indentation(lines: [Str]) -> Text {
  var margin: Str? = none
  for line in lines {
    if line.is_empty() { continue }
    own = line[..line.bytes.skip(0, indentation)]
    margin = if margin is some(so_far) { so_far.common_prefix(own) } else { own }
  }

  margin else ""
}
