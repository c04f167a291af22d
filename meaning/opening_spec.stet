// Which rule opens at an offset, as README.md says it. This is only for claims.

import ../regions { Region, last_end }
import ../rules { Placement, Rule, Tag }
import ./closing_spec { character_closer, starts_escape }
import ./matching_spec { delimiter_end, has_delimiter, is_in_word }
import ./numbers_spec { is_inner_quote, token_before }
import ./operands_spec { divides }
import ./position_spec { first_offset }

// Of the rules that open here, the one with the longest opener, and the first of them in a tie.
// `code_start` is where the last comment or literal ended.
pub spec fn winner(rules: [Rule], text: [u8], code_start: Int, at: Int) -> Int? {
  require 0 <= code_start <= at <= text.size
  claim if result is some(index) {
    0 <= index < rules.size and opens_at(rules[index], text, code_start, at)
  }

  claim every i, rule in rules {
    if opens_at(rule, text, code_start, at) {
      result is some(index) and rules[index].open.size >= rule.open.size + Int(i < index)
    }
  }

  last = rules.last() else return none
  earlier = winner(rules[..rules.size - 1], text, code_start, at)
  is_longer = last.open.size > if earlier is some(index) { rules[index].open.size } else { 0 }
  if is_longer and opens_at(last, text, code_start, at) { rules.size - 1 } else { earlier }
}

// The rule's opener is here, in a place where it counts, and with what the rule needs after it.
pub spec fn opens_at(rule: Rule, text: [u8], code_start: Int, at: Int) -> Bool {
  require 0 <= code_start <= at <= text.size

  if not has_opener(rule, text, at) { return false }
  after = opener_end(rule, text, at)
  counts_at(rule.placement, text, code_start, at) and match rule.form {
    :line_comment(_) | :block_comment(_) | :string(_) | :interpolated(_) | :escape => true
    :character(quoting) =>
      starts_escape(text, after, quoting) or character_closer(text, after, quoting) is not none
    :apostrophe(_) => touches_word(text, at)
    :digit_separator(number) =>
      is_inner_quote(text, at) and token_before(text, code_start, at, number.is_spliced) is :number
    :tagged_comment(tag) | :tagged_string(tag) => has_tag(tag, text, after)
    :regular_expression(_) => false
  }
}

// A regular expression only opens where there's no `winner`. `found` has the regions before it.
pub spec fn regex_winner(rules: [Rule], text: [u8], found: [Region], at: Int) -> Int? {
  require last_end(text, found) <= at <= text.size
  claim if result is some(index) {
    0 <= index < rules.size and opens_regex(rules[index], text, found, at)
  }

  claim every i in 0..(result else rules.size) { not opens_regex(rules[i], text, found, at) }

  last = rules.last() else return none
  earlier = regex_winner(rules[..rules.size - 1], text, found, at)
  if earlier is none and opens_regex(last, text, found, at) { rules.size - 1 } else { earlier }
}

pub spec fn opens_regex(rule: Rule, text: [u8], found: [Region], at: Int) -> Bool {
  require last_end(text, found) <= at <= text.size

  rule.form is :regular_expression(keywords)
    and appears_at(text, rule.open, at)
    and counts_at(rule.placement, text, last_end(text, found), at)
    and not divides(text, found, at, keywords)
}

// The rule's opener is here, and so is its tag if it has one.
pub spec fn begins(rule: Rule, text: [u8], at: Int) -> Bool {
  has_opener(rule, text, at)
    and if rule.form is :tagged_comment(tag) | :tagged_string(tag) {
      has_tag(tag, text, at + rule.open.size)
    }
}

pub spec fn has_opener(rule: Rule, text: [u8], at: Int) -> Bool {
  has_delimiter(text, at, rule.open, is_spliced_comment(rule))
}

pub spec fn opener_end(rule: Rule, text: [u8], at: Int) -> Int {
  require has_opener(rule, text, at)

  delimiter_end(text, at, rule.open, is_spliced_comment(rule))
}

// Only a comment's opener may be split.
pub spec fn is_spliced_comment(rule: Rule) -> Bool {
  (rule.form is :line_comment(line) and line.is_spliced)
    or (rule.form is :block_comment(block) and block.is_spliced)
}

pub spec fn has_tag(tag: Tag, text: [u8], at: Int) -> Bool {
  0 <= at <= text.size and appears_at(text, tag.open_end, text.skip(at, tag.chars))
}

pub spec fn counts_at(placement: Placement, text: [u8], code_start: Int, at: Int) -> Bool {
  require 0 <= code_start <= at <= text.size

  match placement {
    :anywhere => true
    :word_start => at == code_start or not is_in_word(text[at - 1])
    :after_space => begins_line(text, at) or (at > code_start and text[at - 1].is_space())
    :line_start => begins_line(text, indentation_start(text, at))
    :first_column => begins_line(text, at)
  }
}

// A byte order mark isn't a word.
spec fn touches_word(text: [u8], at: Int) -> Bool {
  first_offset(text) < at <= text.size and is_in_word(text[at - 1])
}

spec fn begins_line(text: [u8], at: Int) -> Bool {
  at <= first_offset(text) or appears_at(text, "\n", at - 1) or appears_at(text, "\r", at - 1)
}

// Where the spaces and tabs just before this offset begin.
spec fn indentation_start(text: [u8], at: Int) -> Int {
  require 0 <= at <= text.size
  claim 0 <= result <= at and (result == 0 or text[result - 1] is not ' ' | '\t')
  claim every i in result..at { text[i] is ' ' | '\t' }

  if at > 0 and text[at - 1] is ' ' | '\t' { indentation_start(text, at - 1) } else { at }
}
