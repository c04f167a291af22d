// Decides which rule, if any, opens at an offset.

import ./closing { character_closer, has_at, starts_escape }
import ./rules { Rule, Tag }

// Of the rules that open here, the one with the longest opener, and the first of them in a tie.
pub fn opening_rule(rules: [Rule], text: [u8], at: Size) -> Size? {
  require at <= text.size

  var best: Size? = none, longest = 0
  for index, rule in rules {
    if rule.open.size > longest and opens(rule, text, at) {
      best = index
      longest = rule.open.size
    }
  }

  best
}

fn opens(rule: Rule, text: [u8], at: Size) -> Bool {
  require at <= text.size

  if not has_at(text, at, rule.open) { return false }
  after = at + rule.open.size
  match rule.form {
    :line_comment(_) | :block_comment(_) | :string(_) | :escape => true
    :character(quoting) =>
      starts_escape(text, after, quoting) or character_closer(text, after, quoting) is not none
    :tagged_comment(tag) | :tagged_string(tag) => opens_tag(rule.open, tag, text, at)
  }
}

fn opens_tag(open: [u8], tag: Tag, text: [u8], at: Size) -> Bool {
  require at + open.size <= text.size

  // An opener that looks like its own tag, as in Swift's ##"…"##, only counts at the start of a
  // run. Otherwise a long run with no quote after it would be read again from each of its bytes.
  if at > 0 and tag.chars.has(text[at - 1]) and open.all(byte => tag.chars.has(byte)) {
    return false
  }

  has_at(text, text.skip(at + open.size, tag.chars), tag.open_end)
}
