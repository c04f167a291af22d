// Reads one comment or literal, given the rule that opens it.

import ./closing
import ./matching { after_delimiter, has_at }
import ./meaning/matching_spec { delimiter_is_whole }
import ./meaning/opening_spec { begins, has_tag }
import ./meaning/position_spec { first_offset }
import ./meaning/reading_spec { NeverEnds, region_at, reports }
import ./meaning/scanner_checks { is_made_by }
import ./numbers { number_end }
import ./position { Position }
import ./regions { Kind, Region, is_whole }
import ./rules { Interpolated, Rule, Tag }
import ./unclosed { Construct, Unclosed }

pub fn read_region(rule: Rule, text: Str, start: Size) -> Region fails Unclosed {
  proved require first_offset(text) <= start, begins(rule, text, start)
  claim if succeeds { result.start == start and result.end <= text.size }
  claim if succeeds { is_made_by(result, rule, text) and is_whole(result, text) }
  spec expected = region_at(rule, text, start)
  claim if expected succeeds { succeeds and result == expected }
  claim if expected fails problem { fails failure and reports(failure, problem, text) }

  is_spliced = rule.is_spliced_comment()
  proof delimiter_is_whole(text, start, rule.open, is_spliced)
  body_start = after_delimiter(text, start, rule.open, is_spliced) else panic("the rule opens here")
  match rule.form {
    :line_comment(line) => {
      end = closing.line_comment_end(text, body_start, line)
      Region { kind: :line_comment, start, body_start, body_end: end, end, is_spliced }
    }
    :block_comment(block) => {
      (body_end, end) = closing.block_closer(text, body_start, rule.open, block)
        else fail unclosed_at(:comment, text, start, body_start)

      Region { kind: :block_comment, start, body_start, body_end, end, is_spliced }
    }
    :string(quoting) => {
      body_end = closing.string_closer(text, body_start, quoting)
        else fail unclosed_at(:string, text, start, body_start)

      quoted_literal(start, body_start, body_end, quoting.close)
    }
    :interpolated(string) => read_piece(string, text, start, body_start)
      else fail unclosed_at(:string, text, start, body_start)
    :character(quoting) => {
      body_end = closing.character_closer(text, body_start, quoting)
        else fail unclosed_at(:string, text, start, body_start)

      quoted_literal(start, body_start, body_end, quoting.close)
    }
    :apostrophe(quoting) => {
      // One that isn't closed is a literal by itself, so that no later rule can refuse it.
      body_end = closing.string_closer(text, body_start, quoting)
        else return unquoted_literal(start, body_start, end: body_start)

      quoted_literal(start, body_start, body_end, quoting.close)
    }
    :digit_separator(number) =>
      unquoted_literal(start, body_start, number_end(text, body_start, number.is_spliced))
    :regular_expression(_) => {
      body_end = closing.regex_closer(text, body_start)
        else fail unclosed_at(:string, text, start, body_start)

      quoted_literal(start, body_start, body_end, close: "/")
    }
    :escape => unquoted_literal(start, body_start, closing.after_character(text, body_start))
    :tagged_comment(tag) => read_tagged(:comment, tag, text, start, body_start)
    :tagged_string(tag) => read_tagged(:string, tag, text, start, body_start)
  }
}

// Reads a string's own text, as far as its closer or its next interpolation.
pub fn read_piece(string: Interpolated, text: Str, start: Size, body_start: Size) -> Region? {
  proved require first_offset(text) <= start < body_start <= text.size
  proved require text.is_boundary(start), text.is_boundary(body_start)
  claim if result is some(piece) { piece.end <= text.size and is_whole(piece, text) }
  claim result == reading_spec.piece_at(string, text, start, body_start)

  code_opener = string.interpolation.open.bytes
  body_end = try closing.string_closer(text, body_start, string.quoting, code_opener)
  proof utf8_match(text, string.quoting.close, body_end)
  opens_code = not has_at(text, body_end, string.quoting.close)
  end = body_end + if opens_code { code_opener.size } else { string.quoting.close.size }
  Region { kind: :literal, start, body_start, body_end, end, opens_code }
}

fn quoted_literal(start: Size, body_start: Size, body_end: Size, close: Str) -> Region {
  require start < body_start <= body_end, body_end + close.size <= Size.max_items()

  Region { kind: :literal, start, body_start, body_end, end: body_end + close.size }
}

fn unquoted_literal(start: Size, body_start: Size, end: Size) -> Region {
  require start < body_start <= end

  Region { kind: :literal, start, body_start, body_end: end, end }
}

fn read_tagged(construct: Construct, tag: Tag, text: Str, start: Size, label_start: Size) -> Region
    fails Unclosed {
  proved require first_offset(text) <= start < label_start <= text.size
  proved require text.is_boundary(start),
    text.is_boundary(label_start),
    has_tag(tag, text, label_start)
  claim if succeeds {
    result.start == start and result.end <= text.size and is_whole(result, text)
  }

  claim if succeeds { (construct is :comment) == (result.kind is not :literal) }
  spec expected = reading_spec.tagged(construct, tag, text, start, label_start)
  claim if expected succeeds { succeeds and result == expected }
  claim if expected fails problem { fails failure and reports(failure, problem, text) }

  label_end = text.bytes.skip(label_start, tag.chars)
  proof utf8_match(text, tag.open_end, label_end)
  body_start = label_end + tag.open_end.size
  (body_end, end) = closing.tagged_closer(text, body_start, tag, text.bytes[label_start..label_end])
    else fail unclosed_at(construct, text, start, body_start)

  kind: Kind = if construct is :comment { :block_comment } else { :literal }
  Region { kind, start, body_start, body_end, end }
}

pub fn unclosed_at(construct: Construct, text: Str, start: Size, body_start: Size) -> Unclosed {
  proved require first_offset(text) <= start <= body_start
  proved require text.is_boundary(start), text.is_boundary(body_start)
  claim reports(result, NeverEnds { construct, start, body_start }, text)

  position = Position.start_of(text).moved_to(text, start)
  Unclosed { construct, opener: text[start..body_start], position }
}
