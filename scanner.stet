// Finds the comments and literals of a text, in one pass from left to right.

import ./meaning/opening_spec { begins }
import ./meaning/position_spec { first_offset }
import ./meaning/reading_spec { reports }
import ./meaning/scanner_checks { is_made_by, misses_nothing, resumes }
import ./meaning/scanner_spec { never_ends, regions_from, regions_of }
import ./nesting { Nest, is_nest, pass_bracket }
import ./opening { opening_rule, regex_rule }
import ./position { skip_byte_order_mark }
import ./reading { read_piece, read_region, unclosed_at }
import ./regions { Region, are_apart, are_whole, last_end }
import ./rules { Rule }
import ./unclosed { Unclosed }

// `may_open` says which bytes begin an opener, or an interpolation's closer or bracket, so that
// most code is passed over without trying any rule.
pub type Scanner { pub readonly rules: List<Rule>, may_open: [Bool; 256], has_regexes: Bool }
  claim every rule in @rules {
    if rule.form is :regular_expression(_) { @has_regexes }
  }
  claim every rule in @rules { @may_open[rule.open[0]] }
  claim every rule in @rules {
    if rule.form is :interpolated(string) {
      @may_open[string.interpolation.close[0]] and @may_open[string.interpolation.bracket[0]]
    }
  }

pub fn Scanner.new(take rules: List<Rule>) -> Scanner {
  claim identical(result.rules, old rules)

  var may_open = [false; 256]
  for rule in rules {
    may_open[rule.open[0]] = true
    if rule.form is :interpolated(string) {
      may_open[string.interpolation.close[0]] = true
      may_open[string.interpolation.bracket[0]] = true
    }
  }

  has_regexes = rules.any(rule => rule.form is :regular_expression(_))
  Scanner { rules, may_open, has_regexes }
}

// Returns the regions in order. Whatever lies between them is code.
pub fn Scanner.scan(self, text: Str) -> List<Region> fails Unclosed {
  spec whole = regions_of(@rules, text)
  claim if whole succeeds { succeeds and result == whole }
  claim if whole fails problem { fails failure and reports(failure, problem, text) }

  // So no comment begins inside a string, or runs into one.
  claim if succeeds { are_apart(result, text) and are_whole(result, text) }
  claim if succeeds {
    every region in result {
      any rule in @rules {
        is_made_by(region, rule, text) or resumes(region, rule, text)
      }
    }
  }

  claim if succeeds { misses_nothing(result, @rules, text, text.size) }
  claim terminates

  var regions = List<Region>(), nests = List<Nest>(), code_start = skip_byte_order_mark(text)
  var at = code_start, tag_ends: List<Size> = List.filled(@rules.size, 0)
  while at < text.size {
    spec rest = regions_from(@rules, text, regions, nests, at)

    invariant code_start == last_end(text, regions)
    invariant have_openers(nests, @rules, text)
    invariant if whole succeeds { rest succeeds and whole == rest }
    invariant if whole fails problem { rest fails problem }

    if not @may_open[text[at]] {
      at += 1
      continue
    }

    var opening = opening_rule(@rules, text, code_start, at, edit tag_ends)
    if @has_regexes and opening is none { opening = regex_rule(@rules, text, regions, at) }
    if pass_bracket(edit nests, @rules, text, at, rival: opening) is some(after) {
      at = after
    } else if read_next(edit nests, @rules, text, at, opening) is some(region) {
      regions.push(region)
      code_start = region.end
      at = region.end
    } else {
      at += 1
    }
  }

  if nests.last() is some(nest) { fail unclosed_nest(nest, @rules, text) }
  regions
}

// Reads the region that begins here, if one does. That's more of a string where its interpolation
// closes, and otherwise whatever the `opening` rule opens. It's inline for the scan's speed.
inline fn read_next(
  edit nests: List<Nest>,
  rules: [Rule],
  text: Str,
  at: Size,
  opening: Size?,
) -> Region? fails Unclosed {
  proved require first_offset(text) <= at <= text.size, have_openers(nests, rules, text)
  proved require if opening is some(index) { index < rules.size and begins(rules[index], text, at) }

  if nests.last() is some(nest)
      and not nest.is_bracket
      and nest.closes_at(rules, text, at, rival: opening) {
    string = nest.string(rules)
    proof utf8_match(text, string.interpolation.close, at)
    piece = read_piece(string, text, at, at + string.interpolation.close.size)
      else fail unclosed_nest(nest, rules, text)

    if not piece.opens_code { _ = nests.pop() }
    return piece
  }

  index = try opening
  region = read_region(rules[index], text, at)
  if region.opens_code { nests.push(Nest { rule: index, start: at }) }
  region
}

fn unclosed_nest(nest: Nest, rules: [Rule], text: Str) -> Unclosed {
  proved require is_nest(nest, rules), first_offset(text) <= nest.start
  proved require begins(rules[nest.rule], text, nest.start)
  claim reports(result, never_ends(nest, rules), text)

  proof utf8_match(text, rules[nest.rule].open, nest.start)
  unclosed_at(:string, text, nest.start, nest.start + rules[nest.rule].open.size)
}

// Each nest's string opens where the nest says, so it can be reported there.
spec fn have_openers(nests: [Nest], rules: [Rule], text: Str) -> Bool {
  every nest in nests {
    is_nest(nest, rules)
      and begins(rules[nest.rule], text, nest.start)
      and first_offset(text) <= nest.start
  }
}
