// Tells a division, which follows an operand, from the start of a regular expression.

import ./matching { is_word_byte }
import ./meaning/operands_spec
import ./position { skip_byte_order_mark }
import ./regions { Region, are_apart, are_whole, last_end }

// Whether the last thing before this offset, passing over whitespace and comments, ends an operand.
// `regions` has all the comments and literals before it.
//
// This is only asked at a slash that opens no comment, and so it stops at the last one where it was
// asked. No byte or comment is read twice.
pub fn follows_operand(text: Str, regions: [Region], at: Size, keywords: [Text]) -> Bool {
  proved require are_apart(regions, text), are_whole(regions, text)
  proved require last_end(text, regions) <= at <= text.size
  spec expected = operands_spec.divides(text, regions, at, keywords)
  claim result == expected

  var end = at
  for index, region in reverse regions {
    invariant expected == operands_spec.divides(text, regions[..index], end, keywords)

    code = text.bytes[region.end..end].trim_end()
    if not code.is_empty() { return ends_in_operand(code, keywords) }
    if region.kind is :literal { return not region.opens_code }
    end = region.start
  }

  ends_in_operand(text.bytes[skip_byte_order_mark(text)..end].trim_end(), keywords)
}

fn ends_in_operand(code: [u8], keywords: [Text]) -> Bool {
  claim result == operands_spec.ends_operand(code, keywords)

  var start = code.size
  while start > 0 and (is_word_byte(code[start - 1]) or code[start - 1] == '$') { start -= 1 }

  if start == code.size {
    return code.last() is some(')' | ']' | '.') or code.ends_with("++") or code.ends_with("--")
  }

  is_property = code[..start].ends_with(".") or code[..start].ends_with(".#")
  is_property or not keywords.any(keyword => keyword.bytes == code[start..])
}
