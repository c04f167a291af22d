// Finds the comments and literals of a text, in one pass from left to right.

import ./closing
import ./matching { after_delimiter, has_at }
import ./meaning/matching_spec { delimiter_is_whole }
import ./meaning/opening_spec { begins, has_tag }
import ./meaning/position_spec { first_offset }
import ./meaning/scanner_checks { is_made_by, misses_nothing, resumes }
import ./meaning/scanner_spec { NeverEnds, region_at, regions_from, regions_of, reports }
import ./nesting { Nest, is_nest }
import ./numbers { number_end }
import ./opening { opening_rule, regex_rule, remembers }
import ./position { Position, skip_byte_order_mark }
import ./regions { Kind, Region, are_apart, are_whole, is_whole, last_end }
import ./rules { Interpolated, Rule, Tag }
import ./unclosed { Construct, Unclosed }

// `may_open` says which bytes begin an opener, or an interpolation's closer or bracket, so that
// most code is passed over without trying any rule.
pub type Scanner { pub readonly rules: List<Rule>, may_open: [Bool; 256], has_regexes: Bool }
  claim every rule in @rules {
    if rule.form is :regular_expression(_) { @has_regexes }
  }
  claim every rule in @rules { @may_open[rule.open[0]] }
  claim every rule in @rules {
    if rule.form is :interpolated(string) {
      @may_open[string.interpolation.close[0]] and @may_open[string.interpolation.bracket[0]]
    }
  }

pub fn Scanner.new(take rules: List<Rule>) -> Scanner {
  claim identical(result.rules, old rules)

  var may_open = [false; 256]
  for rule in rules {
    may_open[rule.open[0]] = true
    if rule.form is :interpolated(string) {
      may_open[string.interpolation.close[0]] = true
      may_open[string.interpolation.bracket[0]] = true
    }
  }

  has_regexes = rules.any(rule => rule.form is :regular_expression(_))
  Scanner { rules, may_open, has_regexes }
}

// Returns the regions in order. Whatever lies between them is code.
pub fn Scanner.scan(self, text: Str) -> List<Region> fails Unclosed {
  spec whole = regions_of(@rules, text)
  claim if whole succeeds { succeeds and result == whole }
  claim if whole fails problem { fails failure and reports(failure, problem, text) }

  // So no comment begins inside a string, or runs into one.
  claim if succeeds { are_apart(result, text) and are_whole(result, text) }
  claim if succeeds {
    every region in result {
      any rule in @rules {
        is_made_by(region, rule, text) or resumes(region, rule, text)
      }
    }
  }

  claim if succeeds { misses_nothing(result, @rules, text, text.size) }
  claim terminates

  var regions = List<Region>(), nests = List<Nest>(), code_start = skip_byte_order_mark(text)
  var at = code_start, tag_ends: List<Size> = List.filled(@rules.size, 0)
  while at < text.size {
    spec rest = regions_from(@rules, text, regions, nests, at)

    invariant code_start == last_end(text, regions)
    invariant every nest in nests {
      is_nest(nest, @rules)
        and begins(@rules[nest.rule], text, nest.start)
        and first_offset(text) <= nest.start
    }

    invariant if whole succeeds { rest succeeds and whole == rest }
    invariant if whole fails problem { rest fails problem }

    if not @may_open[text[at]] {
      at += 1
      continue
    }

    var opening = opening_rule(@rules, text, code_start, at, edit tag_ends)
    if @has_regexes and opening is none { opening = regex_rule(@rules, text, regions, at) }
    if nests.last() is some(nest) and nest.closes_at(@rules, text, at, rival: opening) {
      string = nest.string(@rules)
      after = at + string.interpolation.close.size
      if nest.is_bracket {
        _ = nests.pop()
        at = after
        continue
      }

      proof utf8_match(text, string.interpolation.close, at)
      piece = read_piece(string, text, at, after) else fail unclosed_nest(nest, @rules, text)
      if not piece.opens_code { _ = nests.pop() }
      regions.push(piece)
      code_start = piece.end
      at = piece.end
    } else if opening is some(index) {
      region = read_region(@rules[index], text, at)
      if region.opens_code { nests.push(Nest { rule: index, start: at }) }
      regions.push(region)
      code_start = region.end
      at = region.end
    } else if nests.last() is some(nest)
        and has_at(text, at, nest.string(@rules).interpolation.bracket) {
      at += nest.string(@rules).interpolation.bracket.size
      nests.push(Nest { ..nest, is_bracket: true })
    } else {
      at += 1
    }
  }

  if nests.last() is some(nest) { fail unclosed_nest(nest, @rules, text) }
  regions
}

fn read_region(rule: Rule, text: Str, start: Size) -> Region fails Unclosed {
  proved require first_offset(text) <= start, begins(rule, text, start)
  claim if succeeds { result.start == start and result.end <= text.size }
  claim if succeeds { is_made_by(result, rule, text) and is_whole(result, text) }
  spec expected = region_at(rule, text, start)
  claim if expected succeeds { succeeds and result == expected }
  claim if expected fails problem { fails failure and reports(failure, problem, text) }

  is_spliced = rule.is_spliced_comment()
  proof delimiter_is_whole(text, start, rule.open, is_spliced)
  body_start = after_delimiter(text, start, rule.open, is_spliced) else panic("the rule opens here")
  match rule.form {
    :line_comment(line) => {
      end = closing.line_comment_end(text, body_start, line)
      Region { kind: :line_comment, start, body_start, body_end: end, end, is_spliced }
    }
    :block_comment(block) => {
      (body_end, end) = closing.block_closer(text, body_start, rule.open, block)
        else fail unclosed(:comment, text, start, body_start)

      Region { kind: :block_comment, start, body_start, body_end, end, is_spliced }
    }
    :string(quoting) => {
      body_end = closing.string_closer(text, body_start, quoting)
        else fail unclosed(:string, text, start, body_start)

      Region { kind: :literal, start, body_start, body_end, end: body_end + quoting.close.size }
    }
    :interpolated(string) => read_piece(string, text, start, body_start)
      else fail unclosed(:string, text, start, body_start)
    :character(quoting) => {
      body_end = closing.character_closer(text, body_start, quoting)
        else fail unclosed(:string, text, start, body_start)

      Region { kind: :literal, start, body_start, body_end, end: body_end + quoting.close.size }
    }
    :apostrophe(quoting) => {
      // One that isn't closed is a literal by itself, so that no later rule can refuse it.
      body_end = closing.string_closer(text, body_start, quoting)
        else return unquoted_literal(start, body_start, end: body_start)

      Region { kind: :literal, start, body_start, body_end, end: body_end + quoting.close.size }
    }
    :digit_separator(number) =>
      unquoted_literal(start, body_start, number_end(text, body_start, number.is_spliced))
    :regular_expression(_) => {
      body_end =
        closing.regex_closer(text, body_start) else fail unclosed(:string, text, start, body_start)

      Region { kind: :literal, start, body_start, body_end, end: body_end + 1 }
    }
    :escape => unquoted_literal(start, body_start, closing.after_character(text, body_start))
    :tagged_comment(tag) => read_tagged(:comment, tag, text, start, body_start)
    :tagged_string(tag) => read_tagged(:string, tag, text, start, body_start)
  }
}

// Reads a string's own text, as far as its closer or its next interpolation.
fn read_piece(string: Interpolated, text: Str, start: Size, body_start: Size) -> Region? {
  proved require first_offset(text) <= start < body_start <= text.size
  proved require text.is_boundary(start), text.is_boundary(body_start)
  claim if result is some(piece) { piece.end <= text.size and is_whole(piece, text) }
  claim result == scanner_spec.piece_at(string, text, start, body_start)

  code_opener = string.interpolation.open.bytes
  body_end = try closing.string_closer(text, body_start, string.quoting, code_opener)
  proof utf8_match(text, string.quoting.close, body_end)
  opens_code = not has_at(text, body_end, string.quoting.close)
  end = body_end + if opens_code { code_opener.size } else { string.quoting.close.size }
  Region { kind: :literal, start, body_start, body_end, end, opens_code }
}

fn unquoted_literal(start: Size, body_start: Size, end: Size) -> Region {
  require start < body_start <= end

  Region { kind: :literal, start, body_start, body_end: end, end }
}

fn read_tagged(construct: Construct, tag: Tag, text: Str, start: Size, label_start: Size) -> Region
    fails Unclosed {
  proved require first_offset(text) <= start < label_start <= text.size
  proved require text.is_boundary(start),
    text.is_boundary(label_start),
    has_tag(tag, text, label_start)
  claim if succeeds {
    result.start == start and result.end <= text.size and is_whole(result, text)
  }

  claim if succeeds { (construct is :comment) == (result.kind is not :literal) }
  spec expected = scanner_spec.tagged(construct, tag, text, start, label_start)
  claim if expected succeeds { succeeds and result == expected }
  claim if expected fails problem { fails failure and reports(failure, problem, text) }

  label_end = text.bytes.skip(label_start, tag.chars)
  proof utf8_match(text, tag.open_end, label_end)
  body_start = label_end + tag.open_end.size
  (body_end, end) = closing.tagged_closer(text, body_start, tag, text.bytes[label_start..label_end])
    else fail unclosed(construct, text, start, body_start)

  kind: Kind = if construct is :comment { :block_comment } else { :literal }
  Region { kind, start, body_start, body_end, end }
}

fn unclosed(construct: Construct, text: Str, start: Size, body_start: Size) -> Unclosed {
  proved require first_offset(text) <= start <= body_start
  proved require text.is_boundary(start), text.is_boundary(body_start)
  claim reports(result, NeverEnds { construct, start, body_start }, text)

  position = Position.start_of(text).moved_to(text, start)
  Unclosed { construct, opener: text[start..body_start], position }
}

fn unclosed_nest(nest: Nest, rules: [Rule], text: Str) -> Unclosed {
  proved require is_nest(nest, rules), first_offset(text) <= nest.start
  proved require begins(rules[nest.rule], text, nest.start)
  claim reports(result, scanner_spec.never_ends(nest, rules), text)

  proof utf8_match(text, rules[nest.rule].open, nest.start)
  unclosed(:string, text, nest.start, nest.start + rules[nest.rule].open.size)
}
