// Decides which rule, if any, opens at an offset.

import ./closing { character_closer, starts_escape }
import ./matching { after_delimiter, has_at, is_word_byte }
import ./meaning/opening_spec { begins, counts_at, opens_at, regex_winner, winner }
import ./meaning/scanner_checks { surely_opens }
import ./numbers { follows_number, is_inner_quote }
import ./operands { follows_operand }
import ./position { skip_byte_order_mark }
import ./regions { Region, are_apart, are_whole, last_end }
import ./rules { Placement, Rule }
import ./whitespace { is_line_break, spaces_and_tabs }

// Of the rules that open here, the one with the longest opener, and the first of them in a tie.
// `code_start` is where the last comment or literal ended.
//
// `tag_ends` remembers where each rule's last run of tag characters ended. Without it, a long run
// of Swift's # with no quote after it would be read again from each of its bytes.
pub fn opening_rule(
  rules: [Rule],
  text: [u8],
  code_start: Size,
  at: Size,
  edit tag_ends: [Size],
) -> Size? {
  require code_start <= at <= text.size, tag_ends.size == rules.size
  proved require every i, rule in rules { remembers(rule, text, at, tag_ends[i]) }
  claim every i, rule in rules { remembers(rule, text, at, tag_ends[i]) }
  claim if result is some(index) { index < rules.size and begins(rules[index], text, at) }

  claim every rule in rules {
    if surely_opens(rule, text, at) {
      result is some(index) and rules[index].open.size >= rule.open.size
    }
  }

  claim result == winner(rules, text, code_start, at)

  var best: Size? = none, longest = 0
  for index, rule in rules {
    invariant longest == if best is some(i) { rules[i].open.size } else { 0 }
    invariant best == winner(rules[..index], text, code_start, at)

    if rule.open.size > longest and opens(rule, text, code_start, at, edit tag_ends[index]) {
      best = index
      longest = rule.open.size
    }
  }

  best
}

// The first rule for regular expressions that opens here, given that no other rule does.
pub fn regex_rule(rules: [Rule], text: Str, regions: [Region], at: Size) -> Size? {
  proved require are_apart(regions, text), are_whole(regions, text)
  proved require last_end(text, regions) <= at <= text.size
  claim result == regex_winner(rules, text, regions, at)

  code_start = regions.last()?.end else skip_byte_order_mark(text)
  for index, rule in rules {
    if rule.form is :regular_expression(keywords)
        and has_at(text, at, rule.open)
        and is_placed(rule.placement, text, code_start, at)
        and not follows_operand(text, regions, at, keywords) {
      return index
    }
  }

  none
}

fn opens(rule: Rule, text: [u8], code_start: Size, at: Size, edit tag_end: Size) -> Bool {
  require code_start <= at <= text.size
  proved require remembers(rule, text, at, tag_end)
  claim remembers(rule, text, at, tag_end)
  claim if result { begins(rule, text, at) } else { not surely_opens(rule, text, at) }
  claim result == opens_at(rule, text, code_start, at)

  // This is only for speed, since most rules differ at their first byte.
  if text.get(at) != rule.open[0] { return false }

  after = after_delimiter(text, at, rule.open, rule.is_spliced_comment()) else return false
  if not is_placed(rule.placement, text, code_start, at) { return false }

  match rule.form {
    :line_comment(_) | :block_comment(_) | :string(_) | :interpolated(_) | :escape => true
    :character(quoting) =>
      starts_escape(text, after, quoting) or character_closer(text, after, quoting) is not none
    :apostrophe(_) => at > skip_byte_order_mark(text) and is_word_byte(text[at - 1])
    :digit_separator(number) =>
      is_inner_quote(text, at) and follows_number(text, code_start, at, number.is_spliced)
    :tagged_comment(tag) | :tagged_string(tag) => {
      if tag_end < after { tag_end = text.skip(after, tag.chars) }
      has_at(text, tag_end, tag.open_end)
    }
    // It gives way to every other rule, so `regex_rule` is asked afterward.
    :regular_expression(_) => false
  }
}

fn is_placed(placement: Placement, text: [u8], code_start: Size, at: Size) -> Bool {
  require code_start <= at <= text.size
  claim result == counts_at(placement, text, code_start, at)

  match placement {
    :anywhere => true
    :word_start => at == code_start or not is_word_byte(text[at - 1])
    // A space that's escaped is part of a word, so only one in the code counts.
    :after_space => is_first_column(text, at) or (at > code_start and text[at - 1].is_space())
    :line_start => is_first_column(text, text[..at].trim_end_chars(spaces_and_tabs).size)
    :first_column => is_first_column(text, at)
  }
}

fn is_first_column(text: [u8], at: Size) -> Bool {
  require at <= text.size

  at <= skip_byte_order_mark(text) or is_line_break(text[at - 1])
}

// If the rule's tag began here and reached as far as `tag_end`, it would end there.
pub spec fn remembers(rule: Rule, text: [u8], at: Size, tag_end: Size) -> Bool {
  tag_end <= text.size
    and if rule.form is :tagged_comment(tag) | :tagged_string(tag) {
      (tag_end == 0 or tag_end == text.size or not tag.chars.has(text[tag_end]))
        and every i in at + rule.open.size..tag_end { tag.chars.has(text[i]) }
    }
}
