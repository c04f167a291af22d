// Keeps track of the interpolations and brackets that are open. They're held in a list and not on
// the call stack, so that no depth is too great.

import ./matching { has_at }
import ./rules { Interpolated, Rule }

// An interpolation, or a bracket in one, that's waiting for its closer. `rule` is the index of its
// string's rule, and `start` is where that string began.
pub data Nest { rule: Size, start: Size, is_bracket: Bool = false }

pub fn Nest.string(self, rules: [Rule]) -> read Interpolated {
  proved require is_nest(self, rules)
  claim rules[@rule].form is :interpolated(expected) and identical(result, expected)

  :interpolated(string) = rules[@rule].form else panic("no other rule opens a nest")
  string
}

// `rival` is the rule that would otherwise open here.
pub fn Nest.closes_at(self, rules: [Rule], text: [u8], at: Size, rival: Size?) -> Bool {
  proved require is_nest(self, rules), at <= text.size
  proved require if rival is some(index) { index < rules.size }

  close = @string(rules).interpolation.close
  has_at(text, at, close) and not (rival is some(index) and rules[index].open.size > close.size)
}

// If a bracket opens or closes here in interpolated code, notes that and returns where it ends.
// It's inline since the scan asks at nearly every delimiter.
pub inline fn pass_bracket(
  edit nests: List<Nest>,
  rules: [Rule],
  text: [u8],
  at: Size,
  rival: Size?,
) -> Size? {
  proved require at <= text.size, every nest in nests { is_nest(nest, rules) }
  proved require if rival is some(index) { index < rules.size }

  nest = try nests.last()
  interpolation = nest.string(rules).interpolation
  if nest.is_bracket and nest.closes_at(rules, text, at, rival) {
    _ = nests.pop()
    return at + interpolation.close.size
  }

  // A bracket gives way to any rule, and to the closer.
  if rival is not none or not has_at(text, at, interpolation.bracket) { return none }
  if nest.closes_at(rules, text, at, rival) { return none }
  nests.push(Nest { ..nest, is_bracket: true })
  at + interpolation.bracket.size
}

pub spec fn is_nest(nest: Nest, rules: [Rule]) -> Bool {
  nest.rule < rules.size and rules[nest.rule].form is :interpolated(_)
}
