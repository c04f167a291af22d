// A scan makes up no region, and misses no opener. That's said without the rules for which opener
// wins, and so it's a check on them.

import ../regions { Region }
import ../rules { Rule }
import ./opening_spec { has_opener }
import ./position_spec { first_offset }

// The region begins with the rule's opener, and is a comment only if the rule is for comments.
pub spec fn is_made_by(region: Region, rule: Rule, text: [u8]) -> Bool {
  is_comment = rule.form is :line_comment(_) | :block_comment(_) | :tagged_comment(_)
  has_opener(rule, text, region.start) and is_comment == (region.kind is not :literal)
}

// The region is more of a string's own text, and begins with its interpolation's closer.
pub spec fn resumes(region: Region, rule: Rule, text: [u8]) -> Bool {
  rule.form is :interpolated(string)
    and region.kind is :literal
    and appears_at(text, string.interpolation.close, region.start)
}

// Each opener before `end` either begins a region or is inside one, unless a bracket or its closer
// takes in its first byte. In JavaScript or Swift, none can.
pub spec fn misses_nothing(regions: [Region], rules: [Rule], text: Str, end: Int) -> Bool {
  every at in first_offset(text)..end {
    (every rule in rules { not surely_opens(rule, text, at) })
      or any region in regions { region.start <= at < region.end }
      or any rule in rules { is_in_bracket(rule, text, at) }
  }
}

// The rule's opener is here, and the rule asks for nothing more.
pub spec fn surely_opens(rule: Rule, text: [u8], at: Int) -> Bool {
  has_opener(rule, text, at)
    and rule.placement is :anywhere
    and rule.form is :line_comment(_) | :block_comment(_) | :string(_) | :interpolated(_) | :escape
}

// This byte is part of an interpolation's closer, or of its bracket but not the first.
spec fn is_in_bracket(rule: Rule, text: [u8], at: Int) -> Bool {
  rule.form is :interpolated(string)
    and (covers(text, string.interpolation.close, at, skipped: 0)
      or covers(text, string.interpolation.bracket, at, skipped: 1))
}

spec fn covers(text: [u8], part: [u8], at: Int, skipped: Int) -> Bool {
  any start in at + 1 - part.size..at + 1 - skipped { appears_at(text, part, start) }
}
