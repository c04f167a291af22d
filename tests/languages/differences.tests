// Where the tables differ from one another, and from one that leaves its options alone.

import uncomment { Rule, Syntax }
import uncomment/languages { c, go, rust }
import ./extracted { located_wordings }

test "a lone CR doesn't end a Go or Rust line comment" {
  syntax = each(go(), rust())
  text = "a() // x\rb()\nc()"
  expect syntax.delete(text) == "a() \nc()"
  expect syntax.blank(text) == "a()     \r   \nc()"
  expect syntax.extract(text).map(comment => comment.source) == ["// x\rb()"]
  expect located_wordings(syntax, text + "// d") == ["1:5 x\nb()", "3:4 d"]
  expect syntax.delete("a // x\r\nb") == "a \r\nb"
}

test "a lone CR ends a line comment in C, and in a table that doesn't say otherwise" {
  expect each(c(), Syntax([Rule.line_comment("//")])).delete("a // x\rb") == "a \rb"
}

test "blanking overwrites every backslash where a table has no splices" {
  own = Syntax([Rule.line_comment("//", continuation: `\`), Rule.block_comment("/*", "*/")])
  expect each(go(), rust(), own).blank("/*\\\n*///\\\n") == "   \n     \n"
}

test "a delimiter is never split where a table has no splices" {
  own = Syntax([Rule.line_comment("//", continuation: `\`), Rule.block_comment("/*", "*/")])
  expect each(go(), rust(), own).delete("/\\\n/ a /* *\\\n/ b */") == "/\\\n/ a "
}
