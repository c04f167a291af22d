// What a table makes of a whole text: its comments and literals, or the first one that never ends.
// This is only for claims, and the scan is proved to give exactly this.

import ../nesting { Nest, is_nest }
import ../position { is_position_of }
import ../regions { Kind, Region, last_end }
import ../rules { Interpolated, Rule, Tag }
import ../unclosed { Construct, Unclosed }
import ./closing_spec
import ./numbers_spec { number_end }
import ./opening_spec { begins, has_tag, is_spliced_comment, opener_end, regex_winner, winner }
import ./position_spec { first_offset }

// The opener, with any tag, lies between the two offsets.
pub spec data NeverEnds { construct: Construct, start: Int, body_start: Int }

pub spec fn regions_of(rules: [Rule], text: Str) -> List<Region> fails NeverEnds {
  require rules.size <= Size.max_items(), text.size <= Size.max_items()

  regions_from(rules, text, [], [], first_offset(text))
}

// A region begins wherever a rule opens in the code, or an interpolation closes, and the code goes
// on where it ends. `found` has the regions so far, and `nests` what's open, with the innermost
// last.
pub spec fn regions_from(
  rules: [Rule],
  text: Str,
  found: [Region],
  nests: [Nest],
  at: Int,
) -> List<Region> fails NeverEnds {
  require 0 <= last_end(text, found) <= at <= text.size <= Size.max_items()
  require rules.size <= Size.max_items(), every nest in nests { is_nest(nest, rules) }
  decreases text.size - at

  if at == text.size {
    nest = nests.last() else return found
    fail never_ends(nest, rules)
  }

  opening = winner(rules, text, last_end(text, found), at) else regex_winner(rules, text, found, at)
  if nests.last() is some(nest) and rules[nest.rule].form is :interpolated(string) {
    close = string.interpolation.close
    if appears_at(text, close, at)
        and if opening is some(index) { rules[index].open.size <= close.size } {
      outer = nests[..nests.size - 1]
      after = at + close.size
      if nest.is_bracket { return regions_from(rules, text, found, outer, after) }

      piece = piece_at(string, text, at, after) else fail never_ends(nest, rules)
      still_open = if piece.opens_code { nests } else { outer }
      return regions_from(rules, text, found + [piece], still_open, piece.end)
    }

    if opening is none and appears_at(text, string.interpolation.bracket, at) {
      after = at + string.interpolation.bracket.size
      return regions_from(rules, text, found, nests + [Nest { ..nest, is_bracket: true }], after)
    }
  }

  index = opening else return regions_from(rules, text, found, nests, at + 1)
  region = region_at(rules[index], text, at)
  now_open = if region.opens_code { nests + [Nest { rule: index, start: at }] } else { nests }
  regions_from(rules, text, found + [region], now_open, region.end)
}

// Whatever part of a string is left open, it's reported where the string began.
pub spec fn never_ends(nest: Nest, rules: [Rule]) -> NeverEnds {
  require is_nest(nest, rules)

  body_start = nest.start + rules[nest.rule].open.size
  NeverEnds { construct: :string, start: nest.start, body_start }
}

// A string's own text, from its opener or an interpolation's closer, to its closer or the next
// interpolation's opener.
pub spec fn piece_at(string: Interpolated, text: [u8], start: Int, body_start: Int) -> Region? {
  require 0 <= start < body_start <= text.size <= Size.max_items()

  body_end = try closing_spec.string_closer(
    text, body_start, string.quoting, string.interpolation.open.bytes,
  )
  opens_code = not appears_at(text, string.quoting.close, body_end)
  size = if opens_code { string.interpolation.open.size } else { string.quoting.close.size }
  Region { kind: :literal, start, body_start, body_end, end: body_end + size, opens_code }
}

// The comment or the literal that this rule opens here.
pub spec fn region_at(rule: Rule, text: [u8], start: Int) -> Region fails NeverEnds {
  require begins(rule, text, start), text.size <= Size.max_items()
  claim if succeeds { result.start == start and result.end <= text.size }
  claim if succeeds and result.opens_code { rule.form is :interpolated(_) }

  after = opener_end(rule, text, start)
  is_spliced = is_spliced_comment(rule)
  match rule.form {
    :line_comment(line) => {
      end = closing_spec.line_comment_end(text, after, line)
      Region { kind: :line_comment, start, body_start: after, body_end: end, end, is_spliced }
    }
    :escape => {
      end = closing_spec.character_end(text, after)
      Region { kind: :literal, start, body_start: after, body_end: end, end }
    }
    :block_comment(block) => {
      body_end = closing_spec.block_closer(text, after, rule.open, block)
        else fail NeverEnds { construct: :comment, start, body_start: after }

      end = closing_spec.closer_end(text, body_end, block)
      Region { kind: :block_comment, start, body_start: after, body_end, end, is_spliced }
    }
    :string(quoting) => closed(
      :string,
      start,
      after,
      closing_spec.string_closer(text, after, quoting, none),
      quoting.close.size,
    )
    :interpolated(string) => piece_at(string, text, start, after)
      else fail NeverEnds { construct: :string, start, body_start: after }
    :character(quoting) => closed(
      :string,
      start,
      after,
      closing_spec.character_closer(text, after, quoting),
      quoting.close.size,
    )
    :apostrophe(quoting) => if closing_spec.string_closer(text, after, quoting, none)
        is some(closer) {
      closed(:string, start, after, closer, quoting.close.size)
    } else {
      Region { kind: :literal, start, body_start: after, body_end: after, end: after }
    }
    :digit_separator(number) => {
      end = number_end(text, after, number.is_spliced)
      Region { kind: :literal, start, body_start: after, body_end: end, end }
    }
    :regular_expression(_) =>
      closed(:string, start, after, closing_spec.regex_closer(text, after), 1)
    :tagged_comment(tag) => tagged(:comment, tag, text, start, after)
    :tagged_string(tag) => tagged(:string, tag, text, start, after)
  }
}

pub spec fn tagged(
  construct: Construct,
  tag: Tag,
  text: [u8],
  start: Int,
  label_start: Int,
) -> Region fails NeverEnds {
  require 0 <= start < label_start, has_tag(tag, text, label_start), text.size <= Size.max_items()

  label_end = text.skip(label_start, tag.chars)
  body_start = label_end + tag.open_end.size
  close = tag.close.bytes + text[label_start..label_end] + tag.close_end.bytes
  closed(
    construct,
    start,
    body_start,
    closing_spec.first_match(text, body_start, close),
    close.size,
  )
}

spec fn closed(
  construct: Construct,
  start: Int,
  body_start: Int,
  closer: Int?,
  close_size: Int,
) -> Region fails NeverEnds {
  require 0 <= start < body_start, close_size > 0
  require if closer is some(at) { body_start <= at and at + close_size <= Size.max_items() }

  body_end = closer else fail NeverEnds { construct, start, body_start }
  kind: Kind = if construct is :comment { :block_comment } else { :literal }
  Region { kind, start, body_start, body_end, end: body_end + close_size }
}

// The failure says what never ends, quotes its opener, and gives the place where that begins.
pub spec fn reports(failure: Unclosed, problem: NeverEnds, text: [u8]) -> Bool {
  failure.construct == problem.construct
    and is_position_of(failure.position, text, problem.start)
    and problem.start <= problem.body_start <= text.size
    and failure.opener.bytes == text[problem.start..problem.body_start]
}
