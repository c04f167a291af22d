// The one comment or literal that a rule opens, or else why it never ends. This is only for claims.

import ../position { is_position_of }
import ../regions { Kind, Region }
import ../rules { Interpolated, Rule, Tag }
import ../unclosed { Construct, Unclosed }
import ./closing_spec
import ./numbers_spec { number_end }
import ./opening_spec { begins, has_tag, is_spliced_comment, opener_end }

// The opener, with any tag, lies between the two offsets.
pub spec data NeverEnds { construct: Construct, start: Int, body_start: Int }

// A string's own text, from its opener or an interpolation's closer, to its closer or the next
// interpolation's opener.
pub spec fn piece_at(string: Interpolated, text: [u8], start: Int, body_start: Int) -> Region? {
  require 0 <= start < body_start <= text.size <= Size.max_items()

  body_end = try closing_spec.string_closer(
    text, body_start, string.quoting, string.interpolation.open.bytes,
  )
  opens_code = not appears_at(text, string.quoting.close, body_end)
  size = if opens_code { string.interpolation.open.size } else { string.quoting.close.size }
  Region { kind: :literal, start, body_start, body_end, end: body_end + size, opens_code }
}

// The comment or the literal that this rule opens here.
pub spec fn region_at(rule: Rule, text: [u8], start: Int) -> Region fails NeverEnds {
  require begins(rule, text, start), text.size <= Size.max_items()
  claim if succeeds { result.start == start and result.end <= text.size }
  claim if succeeds and result.opens_code { rule.form is :interpolated(_) }

  after = opener_end(rule, text, start)
  is_spliced = is_spliced_comment(rule)
  match rule.form {
    :line_comment(line) => {
      end = closing_spec.line_comment_end(text, after, line)
      Region { kind: :line_comment, start, body_start: after, body_end: end, end, is_spliced }
    }
    :escape => {
      end = closing_spec.character_end(text, after)
      Region { kind: :literal, start, body_start: after, body_end: end, end }
    }
    :block_comment(block) => {
      body_end = closing_spec.block_closer(text, after, rule.open, block)
        else fail NeverEnds { construct: :comment, start, body_start: after }

      end = closing_spec.closer_end(text, body_end, block)
      Region { kind: :block_comment, start, body_start: after, body_end, end, is_spliced }
    }
    :string(quoting) => closed(
      :string,
      start,
      after,
      closing_spec.string_closer(text, after, quoting, none),
      quoting.close.size,
    )
    :interpolated(string) => piece_at(string, text, start, after)
      else fail NeverEnds { construct: :string, start, body_start: after }
    :character(quoting) => closed(
      :string,
      start,
      after,
      closing_spec.character_closer(text, after, quoting),
      quoting.close.size,
    )
    :apostrophe(quoting) => if closing_spec.string_closer(text, after, quoting, none)
        is some(closer) {
      closed(:string, start, after, closer, quoting.close.size)
    } else {
      Region { kind: :literal, start, body_start: after, body_end: after, end: after }
    }
    :digit_separator(number) => {
      end = number_end(text, after, number.is_spliced)
      Region { kind: :literal, start, body_start: after, body_end: end, end }
    }
    :regular_expression(_) =>
      closed(:string, start, after, closing_spec.regex_closer(text, after), 1)
    :tagged_comment(tag) => tagged(:comment, tag, text, start, after)
    :tagged_string(tag) => tagged(:string, tag, text, start, after)
  }
}

pub spec fn tagged(
  construct: Construct,
  tag: Tag,
  text: [u8],
  start: Int,
  label_start: Int,
) -> Region fails NeverEnds {
  require 0 <= start < label_start, has_tag(tag, text, label_start), text.size <= Size.max_items()

  label_end = text.skip(label_start, tag.chars)
  body_start = label_end + tag.open_end.size
  close = tag.close.bytes + text[label_start..label_end] + tag.close_end.bytes
  closed(
    construct,
    start,
    body_start,
    closing_spec.first_match(text, body_start, close),
    close.size,
  )
}

spec fn closed(
  construct: Construct,
  start: Int,
  body_start: Int,
  closer: Int?,
  close_size: Int,
) -> Region fails NeverEnds {
  require 0 <= start < body_start, close_size > 0
  require if closer is some(at) { body_start <= at and at + close_size <= Size.max_items() }

  body_end = closer else fail NeverEnds { construct, start, body_start }
  kind: Kind = if construct is :comment { :block_comment } else { :literal }
  Region { kind, start, body_start, body_end, end: body_end + close_size }
}

// The failure says what never ends, quotes its opener, and gives the place where that begins.
pub spec fn reports(failure: Unclosed, problem: NeverEnds, text: [u8]) -> Bool {
  failure.construct == problem.construct
    and is_position_of(failure.position, text, problem.start)
    and problem.start <= problem.body_start <= text.size
    and failure.opener.bytes == text[problem.start..problem.body_start]
}
