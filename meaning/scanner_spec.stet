// What a table makes of a whole text: its comments and literals, or the first one that never ends.
// This is only for claims, and the scan is proved to give exactly this.

import ../nesting { Nest, is_nest }
import ../regions { Region, last_end }
import ../rules { Rule }
import ./opening_spec { regex_winner, winner }
import ./position_spec { first_offset }
import ./reading_spec { NeverEnds, piece_at, region_at }

pub spec fn regions_of(rules: [Rule], text: Str) -> List<Region> fails NeverEnds {
  require rules.size <= Size.max_items(), text.size <= Size.max_items()

  regions_from(rules, text, [], [], first_offset(text))
}

// A region begins wherever a rule opens in the code, or an interpolation closes, and the code goes
// on where it ends. `found` has the regions so far, and `nests` what's open, with the innermost
// last.
pub spec fn regions_from(
  rules: [Rule],
  text: Str,
  found: [Region],
  nests: [Nest],
  at: Int,
) -> List<Region> fails NeverEnds {
  require 0 <= last_end(text, found) <= at <= text.size <= Size.max_items()
  require rules.size <= Size.max_items(), every nest in nests { is_nest(nest, rules) }
  decreases text.size - at

  if at == text.size {
    nest = nests.last() else return found
    fail never_ends(nest, rules)
  }

  opening = winner(rules, text, last_end(text, found), at) else regex_winner(rules, text, found, at)
  if nests.last() is some(nest) and rules[nest.rule].form is :interpolated(string) {
    close = string.interpolation.close
    if appears_at(text, close, at)
        and if opening is some(index) { rules[index].open.size <= close.size } {
      outer = nests[..nests.size - 1]
      after = at + close.size
      if nest.is_bracket { return regions_from(rules, text, found, outer, after) }

      piece = piece_at(string, text, at, after) else fail never_ends(nest, rules)
      still_open = if piece.opens_code { nests } else { outer }
      return regions_from(rules, text, found + [piece], still_open, piece.end)
    }

    if opening is none and appears_at(text, string.interpolation.bracket, at) {
      after = at + string.interpolation.bracket.size
      return regions_from(rules, text, found, nests + [Nest { ..nest, is_bracket: true }], after)
    }
  }

  index = opening else return regions_from(rules, text, found, nests, at + 1)
  region = region_at(rules[index], text, at)
  now_open = if region.opens_code { nests + [Nest { rule: index, start: at }] } else { nests }
  regions_from(rules, text, found + [region], now_open, region.end)
}

// Whatever part of a string is left open, it's reported where the string began.
pub spec fn never_ends(nest: Nest, rules: [Rule]) -> NeverEnds {
  require is_nest(nest, rules)

  body_start = nest.start + rules[nest.rule].open.size
  NeverEnds { construct: :string, start: nest.start, body_start }
}
