// Each comment and literal ends where it should. That's said in words that don't follow the rules
// for where it ends, and so it's a check on them.

import ../rules { Block, Delimiter, Interpolated, Line, Quoting, Rule }
import ./closing_spec { closes }
import ./matching_spec { has_delimiter, is_in_splice, splices_end }
import ./opening_spec { begins, opener_end }
import ./reading_spec { piece_at, region_at }

// In a string like C's, a quote is escaped if an odd number of backslashes comes before it. The
// string never ends at one that is, or runs past one that isn't. It's only refused when every quote
// is escaped, or, if it may not span lines, every quote on its first line.
pub proof fn string_ends_at_unescaped_quote(rule: Rule, text: Str, start: Size, quote: u8) {
  require begins(rule, text, start)

  spec from = start + rule.open.size
  claim if rule.form is :string(quoting) and is_like_c(quoting, quote) {
    if region_at(rule, text, start) returns region {
      is_unescaped(text, from, region.body_end, quoting)
        and every at in from..region.body_end { not is_unescaped(text, from, at, quoting) }
    } else {
      every at in from..reach(text, from, quoting) { not is_unescaped(text, from, at, quoting) }
    }
  }

  if rule.form is :string(quoting) and is_like_c(quoting, quote) {
    quotes_from(text, from, from, quoting, quote)
  }
}

// An apostrophe is never refused. It hides all that's before the next unescaped quote, and so any
// marker there. Or else it hides nothing, and then its line has no such quote.
pub proof fn apostrophe_hides_just_its_constant(rule: Rule, text: Str, start: Size) {
  require begins(rule, text, start)

  spec from = start + rule.open.size
  claim if rule.form is :apostrophe(quoting) and is_like_c(quoting, '\'') {
    region_at(rule, text, start) returns region
      and if region.end == from {
        every at in from..reach(text, from, quoting) { not is_unescaped(text, from, at, quoting) }
      } else {
        region.end == region.body_end + 1
          and is_unescaped(text, from, region.body_end, quoting)
          and every at in from..region.body_end { not is_unescaped(text, from, at, quoting) }
      }
  }

  if rule.form is :apostrophe(quoting) and is_like_c(quoting, '\'') {
    quotes_from(text, from, from, quoting, '\'')
  }
}

spec fn is_like_c(quoting: Quoting, quote: u8) -> Bool {
  quote is '"' | '\'' | '`'
    and quoting.close.bytes == [quote]
    and quoting.escapes.size == 1
    and quoting.escapes[0] == `\`
}

// A string can't be refused until it has been read this far.
spec fn reach(text: [u8], from: Int, quoting: Quoting) -> Int {
  require 0 <= from <= text.size

  if quoting.is_multiline {
    text.size
  } else {
    closing_spec.line_end(text, from, ends_at_lone_cr: true)
  }
}

spec fn is_unescaped(text: [u8], from: Int, at: Int, quoting: Quoting) -> Bool {
  appears_at(text, quoting.close, at)
    and backslashes_before(text, from, at, quoting.is_spliced) % 2 == 0
}

// Where there are splices, these are counted as if those had been taken out.
spec fn backslashes_before(text: [u8], from: Int, at: Int, is_spliced: Bool) -> Int {
  decreases at
  claim result >= 0

  if not (0 <= from < at <= text.size) { return 0 }
  earlier = backslashes_before(text, from, at - 1, is_spliced)
  if is_spliced and is_in_splice(text, at - 1) { return earlier }
  if text[at - 1] == '\\' { earlier + 1 } else { 0 }
}

proof fn quotes_from(text: [u8], from: Int, at: Int, quoting: Quoting, quote: u8) {
  require 0 <= from <= at <= text.size, is_like_c(quoting, quote)
  require at == text.size or backslashes_before(text, from, at, quoting.is_spliced) % 2 == 0
  decreases text.size - at

  spec closer = closing_spec.string_closer(text, at, quoting, none)
  claim if closer is some(end) { is_unescaped(text, from, end, quoting) }
  claim every i in at..(closer else reach(text, at, quoting)) {
    not is_unescaped(text, from, i, quoting)
  }

  if at < text.size and text[at] != quote {
    if text[at] == '\\' and not (quoting.is_spliced and is_in_splice(text, at)) {
      hidden = splices_end(text, at + 1, quoting.is_spliced)
      splices_keep_count(text, from, at + 1, quoting.is_spliced)
      quotes_from(text, from, closing_spec.character_end(text, hidden), quoting, quote)
    } else {
      quotes_from(text, from, at + 1, quoting, quote)
    }
  }
}

proof fn splices_keep_count(text: [u8], from: Int, at: Int, is_spliced: Bool) {
  require 0 <= from <= at <= text.size
  decreases text.size - at
  claim backslashes_before(text, from, splices_end(text, at, is_spliced), is_spliced)
    == backslashes_before(text, from, at, is_spliced)

  if at < text.size { splices_keep_count(text, from, at + 1, is_spliced) }
}

// A line comment never takes in the next line, unless its own ends with the continuation. Nor does
// it stop short, at a lone CR that its rule says is part of the line.
pub proof fn line_comment_stays_on_its_line(rule: Rule, text: Str, start: Size) {
  require begins(rule, text, start)
  claim if rule.form is :line_comment(line) {
    region_at(rule, text, start) returns region
      and (region.end == text.size or is_break_for(line, text, region.end))
      and every at in region.body_start..region.end {
        if is_break_for(line, text, at) { is_continued(text, at, line.continuation) }
      }
  }

  if rule.form is :line_comment(line) { lines_from(text, opener_end(rule, text, start), line) }
}

spec fn is_break_for(line: Line, text: [u8], at: Int) -> Bool {
  appears_at(text, "\n", at)
    or appears_at(text, "\r\n", at)
    or (line.ends_at_lone_cr and appears_at(text, "\r", at))
}

// The line break that this byte is part of comes straight after the continuation.
spec fn is_continued(text: [u8], at: Int, continuation: Delimiter?) -> Bool {
  continuation is some(mark)
    and (appears_at(text, mark, at - mark.size)
      or (appears_at(text, "\r\n", at - 1) and appears_at(text, mark, at - 1 - mark.size)))
}

proof fn lines_from(text: [u8], from: Int, line: Line) {
  require 0 <= from <= text.size
  decreases text.size - from
  claim every at in from..closing_spec.line_comment_end(text, from, line) {
    if is_break_for(line, text, at) { is_continued(text, at, line.continuation) }
  }

  end = closing_spec.line_end(text, from, line.ends_at_lone_cr)
  if end < text.size {
    lines_from(text, closing_spec.character_end(text, end), line)
  }
}

// A block comment never runs past a closer, and is never refused if there's one, unless the rule
// nests and another opener comes first.
pub proof fn block_comment_stops_at_its_closer(rule: Rule, text: Str, start: Size, closer: Size) {
  require begins(rule, text, start)

  spec from = opener_end(rule, text, start)
  claim if rule.form is :block_comment(block) and from <= closer and closes(text, closer, block) {
    (block.nests
        and any at in from..closer { has_delimiter(text, at, rule.open, block.is_spliced) })
      or (region_at(rule, text, start) returns region and region.body_end <= closer)
  }

  if rule.form is :block_comment(block) { unnested_from(text, from, closer, rule.open, block) }
}

proof fn unnested_from(text: [u8], from: Int, closer: Int, open: [u8], block: Block) {
  require 0 <= from <= text.size, open.size > 0
  decreases text.size - from
  claim if from <= closer
      and closes(text, closer, block)
      and every at in from..closer { not has_delimiter(text, at, open, block.is_spliced) } {
    closing_spec.nested_closer(text, from, open, block) is some(end) and end <= closer
  }

  if from < text.size { unnested_from(text, from + 1, closer, open, block) }
}

// A string's own text runs to its first quote or interpolation that isn't escaped. So none of it is
// read as code, and no code is hidden in it. That holds after an interpolation as it does before.
// Where the opener is listed as an escape, only the last of an odd number in a row begins code.
pub proof fn own_text_stops_at_code_or_quote(
  string: Interpolated,
  text: Str,
  from: Size,
  quote: u8,
) {
  require 0 < from <= text.size, is_plainly_interpolated(string, quote)
  claim every start in 0..from {
    if piece_at(string, text, start, from) is some(piece) {
      stops(text, from, piece.body_end, string)
        and piece.opens_code == (text[piece.body_end] != quote)
        and piece.end
          == piece.body_end + (if piece.opens_code { string.interpolation.open.size } else { 1 })
        and every at in from..piece.body_end { not stops(text, from, at, string) }
    } else {
      every at in from..reach(text, from, string.quoting) { not stops(text, from, at, string) }
    }
  }

  stops_from(text, from, from, string, quote)
}

// The interpolation begins with a visible ASCII character, which may be the backslash itself. If
// that's all of its opener, it may be an escape beside the backslash.
spec fn is_plainly_interpolated(string: Interpolated, quote: u8) -> Bool {
  open = string.interpolation.open
  quote is '"' | '\'' | '`'
    and string.quoting.close.bytes == [quote]
    and not string.quoting.is_spliced
    and open[0] is '!'..='~'
    and (any escape in string.quoting.escapes { escape == `\` })
    and every escape in string.quoting.escapes {
      escape == `\` or (escape == open and open.size == 1 and open[0] != quote)
    }
}

spec fn stops(text: [u8], from: Int, at: Int, string: Interpolated) -> Bool {
  open = string.interpolation.open
  is_bare(text, from, at, string.quoting.close)
    or (is_bare(text, from, at, open)
      and if string.quoting.escapes.has(open) {
        openers_before(text, from, at, open) % 2 == 0 and not appears_at(text, open, at + 1)
      })
}

// How many openers of one character, with no backslash to hide them, come directly before this.
spec fn openers_before(text: [u8], from: Int, at: Int, open: [u8]) -> Int {
  decreases at - from
  claim result >= 0

  if at <= from or not is_bare(text, from, at - 1, open) { return 0 }
  openers_before(text, from, at - 1, open) + 1
}

// These bytes are here, after an even number of backslashes.
spec fn is_bare(text: [u8], from: Int, at: Int, part: [u8]) -> Bool {
  appears_at(text, part, at) and backslashes_before(text, from, at, is_spliced: false) % 2 == 0
}

proof fn stops_from(text: [u8], from: Int, at: Int, string: Interpolated, quote: u8) {
  require 0 <= from <= at <= text.size, is_plainly_interpolated(string, quote)
  require at == text.size or backslashes_before(text, from, at, is_spliced: false) % 2 == 0
  require at == text.size or openers_before(text, from, at, string.interpolation.open) % 2 == 0
  decreases text.size - at

  spec stop = closing_spec.string_closer(text, at, string.quoting, string.interpolation.open.bytes)
  claim if stop is some(end) { stops(text, from, end, string) }
  claim every i in at..(stop else reach(text, at, string.quoting)) {
    not stops(text, from, i, string)
  }

  if at < text.size and not stops(text, from, at, string) {
    if is_bare(text, from, at, string.interpolation.open) {
      stops_from(text, from, at + 2, string, quote)
    } else {
      next = if text[at] == '\\' { closing_spec.character_end(text, at + 1) } else { at + 1 }
      stops_from(text, from, next, string, quote)
    }
  }
}

// A regular expression never takes in a line break. It ends at its first slash that's neither
// escaped nor in a class, and is only refused if its line has none.
pub proof fn regex_ends_at_free_slash(rule: Rule, text: Str, start: Size) {
  require begins(rule, text, start)

  spec from = start + rule.open.size
  spec line_end = closing_spec.line_end(text, from, ends_at_lone_cr: true)
  claim if rule.form is :regular_expression(_) {
    if region_at(rule, text, start) returns region {
      region.kind is :literal
        and region.end == region.body_end + 1
        and region.end <= line_end
        and is_free_slash(text, from, region.body_end)
        and every at in from..region.body_end { not is_free_slash(text, from, at) }
    } else {
      every at in from..line_end { not is_free_slash(text, from, at) }
    }
  }

  slashes_from(text, from, from)
}

spec fn is_free_slash(text: [u8], from: Int, at: Int) -> Bool {
  is_bare(text, from, at, "/") and not is_in_class(text, from, at)
}

// The last square bracket before this offset that isn't escaped is a [.
spec fn is_in_class(text: [u8], from: Int, at: Int) -> Bool {
  decreases at - from

  if at <= from or is_bare(text, from, at - 1, "]") { return false }
  is_bare(text, from, at - 1, "[") or is_in_class(text, from, at - 1)
}

proof fn slashes_from(text: [u8], from: Int, at: Int) {
  require 0 <= from <= at <= text.size,
    backslashes_before(text, from, at, is_spliced: false) % 2 == 0
  decreases text.size - at

  spec outside = if is_in_class(text, from, at) {
    closing_spec.class_end(text, at)
  } else {
    some(at)
  }

  spec closer = if outside is some(next) { closing_spec.regex_closer(text, next) } else { none }
  spec line_end = closing_spec.line_end(text, at, ends_at_lone_cr: true)
  claim if closer is some(end) { end < line_end and is_free_slash(text, from, end) }
  claim every i in at..(closer else line_end) { not is_free_slash(text, from, i) }

  if at < text.size and text[at] != '\\' { slashes_from(text, from, at + 1) }
  if at + 1 < text.size and text[at] == '\\' { slashes_from(text, from, at + 2) }
}
