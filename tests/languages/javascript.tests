import uncomment/languages { javascript }
import ./extracted { located_wordings }

fn deleted_js(text: Str) -> Text { javascript().delete(text) }

test "a JavaScript string may have strings in it" {
  expect deleted_js("u = `$\{ok ? `http://a` : b}/c`;// d") == "u = `$\{ok ? `http://a` : b}/c`;"
  expect deleted_js("`\\$\{/* a */}$/* b */\{`// c") == "`\\$\{/* a */}$/* b */\{`"
}

test "comments in JavaScript's interpolated code are deleted" {
  expect deleted_js("`a /* b */$\{x/* c */+f(\{k: \"}\"})}//d`")
    == "`a /* b */$\{x +f(\{k: \"}\"})}//d`"
  expect deleted_js("`$\{x // }`\n}`") == "`$\{x \n}`"
  expect deleted_js("`$\{/* b */a/* c */}`") == "`$\{ a }`"
}

test "a JavaScript regular expression hides markers and quotes" {
  expect deleted_js(`s.replace(/\/*$/, '');/* c */`) == `s.replace(/\/*$/, '');`
  expect deleted_js(`r = /[/*]\//g;// c`) == `r = /[/*]\//g;`
  expect deleted_js(`return /* b */ /'/.test(s)`) == `return  /'/.test(s)`
  expect deleted_js("`$\{/\"/.test(s)}`// c") == "`$\{/\"/.test(s)}`"
  expect deleted_js("if (a) \{}\n/'/.test(s)// c") == "if (a) \{}\n/'/.test(s)"
  expect deleted_js(`r = /a//* b */g`) == `r = /a/ g`
}

test "a comment may come before a division, and a #! line is code" {
  expect deleted_js(`y = a /* b *// 2;// c`) == `y = a / 2;`
  expect deleted_js("#!/usr/bin/env node\nx// c") == "#!/usr/bin/env node\nx"
}

test "a comment in interpolated code is extracted, blanked and kept like any other" {
  text = "`a /* b */$\{x/* c */+f(\{k: \"}\"})}//d`"
  expect located_wordings(javascript(), text) == ["1:14 c"]
  expect javascript().blank(text) == text.replace("/* c */", "       ")
  expect javascript().delete(text, keep: ["c"]) == text
  expect javascript().blank(text, keep: ["c"]) == text
}

test "a slash after a JavaScript operand divides" {
  operand = each("a", "f(a)", "a[0]", "i++", "1.", "a.in", "$in", "'a'", "/a/", "`$\{a}`")
  expect deleted_js("y = {operand} / 2;// b/c") == "y = {operand} / 2;"
}

test "a regular expression may follow each of JavaScript's keywords" {
  keywords = """
    await break case continue debugger default delete do else extends in instanceof new of return
    throw typeof void yield
    """

  for keyword in keywords.words() { expect deleted_js("{keyword}/'/// c") == "{keyword}/'/" }
}

test "a regular expression may be exported, extended, or on the line after a jump" {
  code = each(
    `export default /^\//;`,
    `class A extends /^\//.constructor {}`,
    "for (;;) \{ break\n/^\\//.test(b); }",
    "for (;;) \{ continue\n/^\\//.test(b); }",
    "debugger\n/^\\//.test(b);",
  )

  expect deleted_js(code) == code
  expect deleted_js("export default /[/*]/;\nlet a = 1 /* c */")
    == "export default /[/*]/;\nlet a = 1 "
}

test "a slash divides after a property that's spelled like a keyword" {
  property = each("a.default", "this.#default", "this.#in")
  expect deleted_js("{property} / 2; // c") == "{property} / 2; "
}

test "deleting a JavaScript comment removes its line breaks, and it doesn't nest" {
  expect deleted_js("return/* /*\n*/a// b\rc") == "return a\rc"
}

fn refusal(text: Str) -> Text {
  deleted_js(text) catch e {
    "{e.construct.name} {e.opener} at {e.position.line}:{e.position.column}"
  }
}

test refusal {
  "a = `b$\{c"        => "string ` at 1:5"
  "a = `b$\{c}"       => "string ` at 1:5"
  "a = `b$\{ /* c }`" => "comment /* at 1:10"
  "a = `b$\{\n'c}`"   => "string ' at 2:1"
  "x = /a[/]\ny/"     => "string / at 1:5"
  "\"a\n\""           => `string " at 1:1`
}
